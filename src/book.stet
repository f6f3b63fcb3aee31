// All the observations, and which of them may be planned.
import ./admission
import ./blocks { Block }
import ./failures { Failures }
import ./observations { Observation, Request, Visit }
import ./planner { Candidate }
import ./refusals { Refusal }
import ./series { Repeat }
import ./site { Site }

// It keeps planning quick, and it's far more than a dish can observe in the days that are planned.
pub const max_waiting = 1000

pub type Book { pub readonly observations: Map<Int, Observation> = Map(), last_id: Int = 0 }
  claim every id, observation in @observations { observation.id == id and id <= @last_id }

  // No observation is ever forgotten.
  claim every method {
    every id, _ in old @observations { @observations.has(id) }
  }

// New ids come after those of the observations, and after `last_id`.
pub fn Book.of(observations: [Observation], last_id: Int = 0) -> Book {
  claim every observation in observations { result.observations.has(observation.id) }

  var book = Book { last_id }
  for observation in observations { book.put(observation) }
  book
}

pub fn Book.get(self, id: Int) -> Observation { @observations.get(id) else fail Refusal.unknown }

// Adds an observation, or replaces the one that has its id.
pub fn Book.put(edit self, take observation: Observation) {
  claim identical(@observations.get(observation.id), some(observation))
  claim every other: Int {
    other == observation.id or identical(@observations.get(other), (old @observations).get(other))
  }

  id = observation.id
  @last_id = max(@last_id, id)
  @observations[id] = observation
}

pub fn Book.put_all(edit self, observations: [Observation]) {
  claim every observation in observations { @observations.has(observation.id) }
  claim every id, kept in @observations {
    (any given in observations { identical(given, kept) })
      or (identical((old @observations).get(id), some(kept))
        and every other in observations { other.id != id })
  }

  for observation in observations { @put(observation) }
}

// Returns what a request would become: one observation, or one for each visit. They aren't in the
// book until they've been saved and `put`.
pub fn Book.draft(
  self,
  site: Site,
  request: Request,
  user: Int,
  now: Moment,
  repeat: Repeat? = none,
) -> List<Observation> {
  // Each id is new, so it takes the place of no other, here or on the disk.
  claim if succeeds {
    every observation in result { not @observations.has(observation.id) }
  }

  claim if succeeds { are_drafts_of(result, request, repeat, now) }
  claim if succeeds { @waiting_count() + result.size <= 1000 }
  claim if succeeds {
    every observation in result { is_timely(observation.request, now) }
  }

  requests = admission.admit(site, request, repeat, now)
  if @waiting_count() + requests.size > max_waiting { fail Refusal.too_many }

  List.filled_by(requests.size, index => Observation {
    id: @last_id + 1 + index,
    request: requests[index],
    user,
    submitted: now,
    max_attempts: site.max_attempts,
    visit: repeat.map(series => Visit { number: index + 1, times: series.times }),
  })
}

// Whether there's one fresh observation for a request, or one for each of its visits, with
// consecutive ids and each with its own dates.
pub spec fn are_drafts_of(
  drafts: [Observation],
  request: Request,
  repeat: Repeat?,
  now: Moment,
) -> Bool {
  drafts.size == (repeat?.times else 1) and every index, draft in drafts {
    draft.id == drafts[0].id + index
      and draft.attempts.is_empty()
      and draft.state() is :waiting
      and match repeat {
        none => draft.request == request and draft.visit is none
        some(series) => {
          interval = 1s * series.every_seconds
          from = request.from else now
          until = request.until else from + interval
          shift = interval * index
          draft.request == Request { ..request, from: from + shift, until: until + shift }
            and draft.visit is some(visit)
            and visit.number == index + 1
            and visit.times == series.times
        }
      }
  }
}

// Whether a request's dates are in order, and neither is over 730 days ahead.
spec fn is_timely(request: Request, now: Moment) -> Bool {
  limit = now.micros() + 730 * 86_400_000_000
  (if request.from is some(from) { from.micros() <= limit })
    and (if request.until is some(until) { until.micros() <= limit })
    and (if request.from is some(from) and request.until is some(until) { from < until })
}

pub fn Book.waiting_count(self) -> Int {
  @observations.count((_, each) => each.state() is :waiting)
}

// Whether an observation is waiting, and a candidate has its target, its length and its dates.
pub spec fn Book.wants(self, site: Site, candidate: Candidate) -> Bool {
  observation = @observations.get(candidate.id) else return false
  observation.state() is :waiting
    and observation.request.has_track(site.place, candidate.track)
    and candidate.seconds == observation.request.seconds
    and candidate.dates == observation.request.dates()
}

// Whether a block has the target, the length and the dates of an observation, between reference
// scans.
pub spec fn Book.has_block(self, site: Site, id: Int, block: Block) -> Bool {
  observation = @observations.get(id) else return false
  observation.request.has_track(site.place, block.target.track)
    and block.brackets(site, observation.request.seconds)
    and observation.request.dates().contain(block.target)
}

pub fn Book.candidates(self, site: Site, failures: Failures, now: Moment) -> List<Candidate> {
  claim every candidate in result { @wants(site, candidate) }

  // Each track is for now, or for less than four weeks before dates that are further off.
  claim every candidate in result {
    start = max(now, candidate.dates.from else now)
    now <= candidate.track.date <= start and start - candidate.track.date < 24h * 28
  }

  claim every candidate in result {
    start = max(now, candidate.dates.from else now)
    candidate.is_on_last_day == (candidate.dates.until is some(until) and until - start <= 24h)
  }

  claim every id, observation in @observations {
    if observation.state() is :waiting {
      any candidate in result { candidate.id == id }
    }
  }

  var candidates = List<Candidate>()
  for id, observation in @observations {
    if observation.state() is not :waiting { continue }
    request = observation.request
    candidates.push(Candidate {
      id,
      track: request.track(site.place, now),
      seconds: request.seconds,
      not_before: failures.retry_time(id) else now,
      dates: request.dates(),
      is_on_last_day: request.dates().are_on_last_day(now),
      times_behind: failures.times_behind(id),
      source_failures: failures.by_source(id),
    })
  }

  candidates
}
