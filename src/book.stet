// All the observations, and which of them may be planned.
import ./blocks { Block }
import ./mount { Stance }
import ./observations { Observation, Request }
import ./planner { Candidate, Plan }
import ./site { Site }

// It keeps planning quick, and it's far more than a dish can observe in the days that are planned.
pub const max_waiting = 1000

pub table Refusal | message: Str {
  never_rises     | "the target never rises above the dish's limit"
  sets_too_soon   | "the target doesn't stay above the dish's limit for that long"
  no_reference    | "no reference source can be scanned within the allowed gap on both sides of it"
  too_many        | "too many observations are waiting"
  unknown         | "there's no such observation"
  finished        | "that observation has already finished"
}

pub type Book {
  pub readonly observations: Map<Int, Observation> = Map(),
  // When each observation that has had a setback may be tried again.
  holds: Map<Int, Moment> = Map(),
  // How often each has failed to get through its first reference scan, since any last did.
  false_starts: Map<Int, Int> = Map(),
  last_id: Int = 0,
}
  claim every id, observation in @observations { observation.id == id and id <= @last_id }

  // No observation is ever forgotten.
  claim every method {
    every id, _ in old @observations { @observations.has(id) }
  }

// New ids come after those of the observations, and after `last_id`.
pub fn Book.of(observations: [Observation], last_id: Int = 0) -> Book {
  claim every observation in observations { result.observations.has(observation.id) }

  var book = Book { last_id }
  for observation in observations { book.put(observation) }
  book
}

pub fn Book.get(self, id: Int) -> Observation { @observations.get(id) else fail Refusal.unknown }

// Adds an observation, or replaces the one that has its id.
pub fn Book.put(edit self, take observation: Observation) {
  claim @observations.get(observation.id) == observation
  claim every other: Int {
    other == observation.id or @observations.get(other) == (old @observations).get(other)
  }

  id = observation.id
  @last_id = max(@last_id, id)
  @observations[id] = observation
}

// Returns what a request would become. It isn't in the book until it has been saved and `put`.
pub fn Book.draft(self, site: Site, request: Request, user: Int, now: Moment) -> Observation {
  // Its id is new, so it takes the place of no other, here or on the disk.
  claim if succeeds { not @observations.has(result.id) }
  claim if succeeds {
    result.request == request and result.attempts.is_empty() and result.state() is :waiting
  }

  track = request.target.track(site.place, now)
  if track.next_window(now, 0s) is none { fail Refusal.never_rises }
  if track.next_window(now, site.scan_length(request.seconds)) is none {
    fail Refusal.sets_too_soon
  }

  // If it doesn't fit on an empty dish, it never will.
  id = @last_id + 1
  alone = Candidate { id, track, seconds: request.seconds, not_before: now }
  if Plan.new(site, Stance { free_at: now }, [alone]).entries.is_empty() {
    fail Refusal.no_reference
  }

  if @observations.count((_, each) => each.state() is :waiting) >= max_waiting {
    fail Refusal.too_many
  }

  Observation { id, request, user, submitted: now, max_attempts: site.max_attempts }
}

pub fn Book.hold(edit self, id: Int, until: Moment) { @holds[id] = until }

pub fn Book.clear_holds(edit self) { @holds.clear() }

pub fn Book.count_false_start(edit self, id: Int) { @false_starts.increment(id) }

pub fn Book.clear_false_starts(edit self) { @false_starts.clear() }

// Whether an observation is waiting, and a candidate has its target and its length.
pub spec fn Book.wants(self, site: Site, candidate: Candidate) -> Bool {
  observation = @observations.get(candidate.id) else return false
  observation.state() is :waiting
    and observation.request.target.has_track(site.place, candidate.track)
    and candidate.seconds == observation.request.seconds
}

// Whether a block has the target and the length of an observation, between reference scans.
pub spec fn Book.has_block(self, site: Site, id: Int, block: Block) -> Bool {
  observation = @observations.get(id) else return false
  observation.request.target.has_track(site.place, block.target.track)
    and block.brackets(site, observation.request.seconds)
}

pub fn Book.candidates(self, site: Site, now: Moment) -> List<Candidate> {
  claim every candidate in result { @wants(site, candidate) and candidate.track.date == now }
  claim every id, observation in @observations {
    if observation.state() is :waiting {
      any candidate in result { candidate.id == id }
    }
  }

  var candidates = List<Candidate>()
  for id, observation in @observations {
    if observation.state() is not :waiting { continue }
    track = observation.request.target.track(site.place, now)
    not_before = @holds.get(id) else now

    // A false start costs no attempt, so without this one bad reference could keep the dish all
    // night.
    demotion = (@false_starts.get(id) else 0) / observation.max_attempts
    seconds = observation.request.seconds
    candidates.push(Candidate { id, track, seconds, not_before, demotion })
  }

  candidates
}
