// All the observations, and which of them may be planned.
import ./admission
import ./blocks { Block }
import ./observations { Observation, Request, Visit }
import ./planner { Candidate }
import ./refusals { Refusal }
import ./series { Repeat }
import ./site { AttemptLimit, Site, Source }

// It keeps planning quick, and it's far more than a dish can observe in the days that are planned.
pub const max_waiting = 1000

// Why an observation didn't get through its first reference scan.
pub type FalseStart = failed_turn | failed_scan | interrupted

// One more try in its own place, for an observation that's behind for failed turns alone.
type Reprieve = available | granted | gone

data FalseStarts { count: Int = 0, reprieve: Reprieve = :available }

// A false start costs no attempt, so without this one that can never start could keep the dish all
// night.
fn FalseStarts.demotion(self, max_attempts: AttemptLimit) -> Int {
  if @reprieve is :granted { 0 } else { @count / max_attempts }
}

pub type Book {
  pub readonly observations: Map<Int, Observation> = Map(),
  // When each observation that has had a setback may be tried again.
  holds: Map<Int, Moment> = Map(),
  // How often each has failed to get through its first reference scan, since any last did.
  false_starts: Map<Int, FalseStarts> = Map(),
  // How often each reference source has failed each, in a first scan or the turn to one.
  source_failures: Map<Int, Map<Source, Int>> = Map(),
  last_id: Int = 0,
}
  claim every id, observation in @observations { observation.id == id and id <= @last_id }

  // No observation is ever forgotten.
  claim every method {
    every id, _ in old @observations { @observations.has(id) }
  }

// New ids come after those of the observations, and after `last_id`.
pub fn Book.of(observations: [Observation], last_id: Int = 0) -> Book {
  claim every observation in observations { result.observations.has(observation.id) }

  var book = Book { last_id }
  for observation in observations { book.put(observation) }
  book
}

pub fn Book.get(self, id: Int) -> Observation { @observations.get(id) else fail Refusal.unknown }

// Adds an observation, or replaces the one that has its id.
pub fn Book.put(edit self, take observation: Observation) {
  claim identical(@observations.get(observation.id), some(observation))
  claim every other: Int {
    other == observation.id or identical(@observations.get(other), (old @observations).get(other))
  }

  id = observation.id
  @last_id = max(@last_id, id)
  @observations[id] = observation
}

pub fn Book.put_all(edit self, observations: [Observation]) {
  claim every observation in observations { @observations.has(observation.id) }
  claim every id, kept in @observations {
    (any given in observations { identical(given, kept) })
      or (identical((old @observations).get(id), some(kept))
        and every other in observations { other.id != id })
  }

  for observation in observations { @put(observation) }
}

// Returns what a request would become: one observation, or one for each visit. They aren't in the
// book until they've been saved and `put`.
pub fn Book.draft(
  self,
  site: Site,
  request: Request,
  user: Int,
  now: Moment,
  repeat: Repeat? = none,
) -> List<Observation> {
  // Each id is new, so it takes the place of no other, here or on the disk.
  claim if succeeds {
    every observation in result { not @observations.has(observation.id) }
  }

  claim if succeeds { are_drafts_of(result, request, repeat, now) }
  claim if succeeds { @waiting_count() + result.size <= 1000 }
  claim if succeeds {
    every observation in result { is_timely(observation.request, now) }
  }

  requests = admission.admit(site, request, repeat, now)
  if @waiting_count() + requests.size > max_waiting { fail Refusal.too_many }

  List.filled_by(requests.size, index => Observation {
    id: @last_id + 1 + index,
    request: requests[index],
    user,
    submitted: now,
    max_attempts: site.max_attempts,
    visit: repeat.map(series => Visit { number: index + 1, times: series.times }),
  })
}

// Whether there's one fresh observation for a request, or one for each of its visits, with
// consecutive ids and each with its own dates.
pub spec fn are_drafts_of(
  drafts: [Observation],
  request: Request,
  repeat: Repeat?,
  now: Moment,
) -> Bool {
  drafts.size == (repeat?.times else 1) and every index, draft in drafts {
    draft.id == drafts[0].id + index
      and draft.attempts.is_empty()
      and draft.state() is :waiting
      and match repeat {
        none => draft.request == request and draft.visit is none
        some(series) => {
          interval = 1s * series.every_seconds
          from = request.from else now
          until = request.until else from + interval
          shift = interval * index
          draft.request == Request { ..request, from: from + shift, until: until + shift }
            and draft.visit is some(visit)
            and visit.number == index + 1
            and visit.times == series.times
        }
      }
  }
}

// Whether a request's dates are in order, and neither is over 730 days ahead.
spec fn is_timely(request: Request, now: Moment) -> Bool {
  limit = now.micros() + 730 * 86_400_000_000
  (if request.from is some(from) { from.micros() <= limit })
    and (if request.until is some(until) { until.micros() <= limit })
    and (if request.from is some(from) and request.until is some(until) { from < until })
}

pub fn Book.waiting_count(self) -> Int {
  @observations.count((_, each) => each.state() is :waiting)
}

pub fn Book.hold(edit self, id: Int, until: Moment) { @holds[id] = until }

pub fn Book.clear_holds(edit self) { @holds.clear() }

pub fn Book.count_false_start(edit self, id: Int, reference: Source, cause: FalseStart) {
  if cause is not :interrupted {
    @source_failures.get_or_insert(id, Map()).increment(reference)
  }

  edit starts = @false_starts.get_or_insert(id, FalseStarts {})
  starts.count += 1
  if cause is not :failed_turn or starts.reprieve is :granted { starts.reprieve = :gone }
}

// Call this when a turn has succeeded. Returns the observations that get their places back.
pub fn Book.grant_reprieves(edit self) -> Set<Int> {
  var granted = Set<Int>()
  for id, edit starts in @false_starts {
    if starts.reprieve is :available and starts.demotion(@observations[id].max_attempts) > 0 {
      starts.reprieve = :granted
      granted.add(id)
    }
  }

  granted
}

pub fn Book.clear_false_starts(edit self) { @false_starts.clear() }

// Whether an observation is waiting, and a candidate has its target, its length and its dates.
pub spec fn Book.wants(self, site: Site, candidate: Candidate) -> Bool {
  observation = @observations.get(candidate.id) else return false
  observation.state() is :waiting
    and observation.request.has_track(site.place, candidate.track)
    and candidate.seconds == observation.request.seconds
    and candidate.dates == observation.request.dates()
}

// Whether a block has the target, the length and the dates of an observation, between reference
// scans.
pub spec fn Book.has_block(self, site: Site, id: Int, block: Block) -> Bool {
  observation = @observations.get(id) else return false
  observation.request.has_track(site.place, block.target.track)
    and block.brackets(site, observation.request.seconds)
    and observation.request.dates().contain(block.target)
}

pub fn Book.candidates(self, site: Site, now: Moment) -> List<Candidate> {
  claim every candidate in result { @wants(site, candidate) }

  // Each track is for now, or for less than four weeks before dates that are further off.
  claim every candidate in result {
    start = max(now, candidate.dates.from else now)
    now <= candidate.track.date <= start and start - candidate.track.date < 24h * 28
  }

  claim every candidate in result {
    start = max(now, candidate.dates.from else now)
    candidate.is_on_last_day == (candidate.dates.until is some(until) and until - start <= 24h)
  }

  claim every id, observation in @observations {
    if observation.state() is :waiting {
      any candidate in result { candidate.id == id }
    }
  }

  var candidates = List<Candidate>()
  for id, observation in @observations {
    if observation.state() is not :waiting { continue }
    track = observation.request.track(site.place, now)
    not_before = @holds.get(id) else now
    demotion = @false_starts.get(id)?.demotion(observation.max_attempts) else 0
    seconds = observation.request.seconds
    dates = observation.request.dates()
    is_on_last_day = dates.are_on_last_day(now)
    source_failures = @source_failures.get(id) else Map()
    candidates.push(Candidate {
      id,
      track,
      seconds,
      not_before,
      dates,
      is_on_last_day,
      demotion,
      source_failures,
    })
  }

  candidates
}
