// What the daemon remembers of each observation's failures, until it restarts.
//
// A failure to start costs no attempt, so an observation that can never start could keep the dish
// all night. It therefore goes behind the others after each `max_attempts` of them, until any first
// scan succeeds. But failed turns may be the dish's own fault. So when a turn succeeds, one that's
// behind for those alone gets its place back for one more try, and another may have to make way.
import ./blocks { Block }
import ./mount { Stance }
import ./planner { Candidate, Plan }
import ./site { AttemptLimit, Site, Source }

// What failed. It's neither after a cancel, a stop or a jump of the clock, or if there was no time
// left to begin the turn.
pub type Cause = turn | scan | neither

// How an observation has fared since any first scan last succeeded.
data Standing { failed_starts: Int = 0, times_behind: Int = 0, may_get_place_back: Bool = true }

data History {
  retry_time: Moment? = none,
  // How often each reference source has failed it, in a first scan or the turn to one.
  by_source: Map<Source, Int> = Map(),
  standing: Standing = Standing {},
}

pub type Failures { by_id: Map<Int, History> = Map() }

pub fn Failures.new() -> Failures { Failures {} }

// When an observation that was given up may be tried again.
pub fn Failures.retry_time(self, id: Int) -> Moment? { @by_id.get(id)?.retry_time }

pub fn Failures.by_source(self, id: Int) -> Map<Source, Int> {
  @by_id.get(id)?.by_source else Map()
}

pub fn Failures.times_behind(self, id: Int) -> Int { @by_id.get(id)?.standing.times_behind else 0 }

pub fn Failures.set_retry_time(edit self, id: Int, time: Moment) {
  @by_id.get_or_insert(id, History {}).retry_time = time
}

pub fn Failures.clear_retry_times(edit self) {
  for _, edit history in @by_id { history.retry_time = none }
}

// Call this when an observation is given up before its first scan has succeeded.
pub fn Failures.start_failed(
  edit self,
  id: Int,
  max_attempts: AttemptLimit,
  reference: Source,
  cause: Cause,
) {
  edit history = @by_id.get_or_insert(id, History {})
  if cause is :turn | :scan { history.by_source.increment(reference) }

  edit standing = history.standing
  standing.failed_starts += 1
  standing.times_behind = standing.failed_starts / max_attempts
  if cause is not :turn { standing.may_get_place_back = false }
}

pub fn Failures.first_scan_succeeded(edit self) {
  for _, edit history in @by_id { history.standing = Standing {} }
}

// Call this when a turn has succeeded. Returns the observations that get their places back. Their
// failures still count, so one more puts them behind again.
pub fn Failures.give_places_back(edit self) -> Set<Int> {
  var given = Set<Int>()
  for id, edit history in @by_id {
    edit standing = history.standing
    if standing.times_behind > 0 and standing.may_get_place_back {
      standing.times_behind = 0
      standing.may_get_place_back = false
      given.add(id)
    }
  }

  given
}

// The dish has just turned for the observation with this id and block. Returns the one that it has
// to make way for, which has its place back, chooses before it and would take some of its time.
pub fn who_to_make_way_for(
  site: Site,
  candidates: [Candidate],
  given_back: Set<Int>,
  id: Int,
  block: Block,
  now: Moment,
) -> Int? {
  by_id = Map.of(candidates, candidate => (candidate.id, candidate))
  pass = try by_id[id].next_pass(block.target.start, 0s)
  rank = by_id[id].rank(pass.set)
  plan = Plan.new(site, Stance { free_at: now }, candidates)
  plan.entries.first_where(entry => {
    given_back.has(entry.id)
      and by_id[entry.id].rank(entry.sets) < rank
      and not plan.mount.has_time_to_turn(block.after.stance_after(), entry.block.before)
  })?.id
}
