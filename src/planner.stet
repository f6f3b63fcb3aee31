// Plans each target's next two passes. The one that sets soonest takes the earliest time that it
// can use, then the one that sets next takes the earliest that's left, and so on. Those that are on
// the last day of their dates choose before the rest.
import ./blocks { Block, Opening }
import ./dates { Dates }
import ./fitter { Fitter }
import ./mount { Mount, Stance }
import ./site { Seconds, Site, Source }
import ./sky { Track, Window }

// An observation that wants time on the dish. It chooses after all those that have gone behind
// fewer times, whenever they set, and even if it's on its last day.
pub data Candidate {
  id: Int,
  track: Track,
  seconds: Seconds,
  not_before: Moment,
  dates: Dates = Dates {},
  is_on_last_day: Bool = false,
  times_behind: Int = 0,
  // How often each reference source has failed it, in a first scan or the turn to one.
  source_failures: Map<Source, Int> = Map(),
}

fn Candidate.failures_of(self, source: Source) -> Int { @source_failures.get(source) else 0 }

// Whether a block has a candidate's own target, length and dates, between reference scans.
pub spec fn Candidate.has_block(self, site: Site, block: Block) -> Bool {
  identical(block.target.track, @track)
    and block.brackets(site, @seconds)
    and @dates.contain(block.target)
}

// The lower this is, the sooner a candidate chooses its time in a pass that ends at `sets`.
pub fn Candidate.rank(self, sets: Moment) -> (Int, Bool, Moment, Int) {
  (@times_behind, not @is_on_last_day, sets, @id)
}

// `sets` is the end of the pass that the block is in.
pub data Entry { id: Int, block: Block, sets: Moment }

pub spec fn Entry.is_for(self, site: Site, candidate: Candidate) -> Bool {
  @id == candidate.id and candidate.has_block(site, @block)
}

// The entries are in order of time, and the dish begins at `stance`.
pub type Plan {
  pub readonly mount: Mount,
  pub readonly stance: Stance,
  pub readonly entries: List<Entry> = [],
}
  // There's time for every turn.
  claim every i in 0..@entries.size {
    @entries[i].block.is_reachable(@mount, stance_before(@stance, @entries, i))
  }

  // No two observations overlap.
  claim every j in 0..@entries.size {
    every i in 0..j { @entries[i].block.after.end < @entries[j].block.before.start }
  }

// One pass of a candidate's target above the limit, or the part of it that's within its dates.
data Chance { candidate: Candidate, window: Window }

spec fn Chance.may_choose_before(self, other: Chance) -> Bool {
  if @candidate.times_behind != other.candidate.times_behind {
    @candidate.times_behind < other.candidate.times_behind
  } else if @candidate.is_on_last_day != other.candidate.is_on_last_day {
    @candidate.is_on_last_day
  } else {
    @window.set <= other.window.set
  }
}

// A block, and the index that it would have among a plan's entries.
data Room { index: Int, block: Block }

// How long after its pass begins a target may start. It only limits those that never set.
pub const horizon = 48h

fn stance_before(first: Stance, entries: [Entry], index: Int) -> Stance {
  if index == 0 { first } else { entries[index - 1].block.after.stance_after() }
}

// A candidate is left out if neither of the first two passes in its dates has room for it.
pub fn Plan.new(site: Site, stance: Stance, candidates: [Candidate]) -> Plan {
  claim site.has_mount(result.mount) and result.stance == stance
  claim every entry in result.entries {
    any candidate in candidates { entry.is_for(site, candidate) }
  }

  // Among those that are equally far behind, no target on its last day is given its time after one
  // that isn't. Apart from that, none is given its time after one that sets later.
  claim before Plan.place(_, _, _, later) {
    every Plan.place(_, _, _, earlier) returned _ { earlier.may_choose_before(later) }
  }

  fitter = Fitter.new(site, stance.free_at)
  var chances = candidates.flat_map(candidate => chances_of(site, candidate, stance.free_at))
  chances.sort_by(chance => chance.candidate.rank(chance.window.set))

  var plan = Plan { mount: fitter.mount, stance }, placed = Set<Int>()
  prove every chance in chances {
    any candidate in candidates { identical(chance.candidate, candidate) }
  }

  prove every j in 0..chances.size {
    every i in 0..j { chances[i].may_choose_before(chances[j]) }
  }

  for at, chance in chances {
    invariant every Plan.place(_, _, _, earlier) returned _ {
      every j in at..chances.size { earlier.may_choose_before(chances[j]) }
    }

    invariant every entry in plan.entries {
      any candidate in candidates { entry.is_for(site, candidate) }
    }

    if placed.has(chance.candidate.id) { continue }

    // A target that's far off needs the reference sources' tracks for its own date.
    date = chance.candidate.track.date
    is_placed = if date > stance.free_at {
      plan.place(site, Fitter.new(site, date), chance)
    } else {
      plan.place(site, fitter, chance)
    }

    if is_placed { placed.add(chance.candidate.id) }
  }

  plan
}

fn chances_of(site: Site, candidate: Candidate, now: Moment) -> List<Chance> {
  claim every chance in result { identical(chance.candidate, candidate) }

  length = site.scan_length(candidate.seconds)
  window = candidate.next_pass(max(now, candidate.not_before), length) else return []
  var chances: List<Chance> = [Chance { candidate, window }]
  if window.set - window.start < horizon and candidate.next_pass(window.set, length) is some(next) {
    chances.push(Chance { candidate, window: next })
  }

  chances
}

// A pass counts as setting at `until`, if that's sooner.
pub fn Candidate.next_pass(self, not_before: Moment, length: Duration) -> Window? {
  window = try @track.next_window(@dates.start_from(not_before), length)
  if not @dates.last_until(window.start + length) { return none }
  Window { ..window, set: @dates.end_by(window.set) }
}

// Returns false if the pass has no room for the observation.
fn Plan.place(edit self, site: Site, fitter: Fitter, chance: Chance) -> Bool {
  proved require fitter.mount == @mount and identical(fitter.site, site)
  claim @mount == old @mount and @stance == old @stance

  // It adds one entry at most, and those that were placed earlier keep their times.
  claim if result {
    any at, entry in @entries {
      entry.is_for(site, chance.candidate)
        and identical(@entries[..at] + @entries[at + 1..], old @entries)
    }
  } else {
    identical(@entries, old @entries)
  }

  room = @best_room(site, fitter, chance) else return false
  Room { index, block } = room

  // The block comes after all those before the opening, and before all the rest.
  prove every i in 0..index { @entries[i].block.after.end < block.before.start }
  prove every j in index..@entries.size { block.after.end < @entries[j].block.before.start }
  @entries.insert(index, Entry { id: chance.candidate.id, block, sets: chance.window.set })
  true
}

// Whether a room has a candidate's own block, with time to turn to it and from it.
spec fn Plan.has_room(self, site: Site, candidate: Candidate, room: Room) -> Bool {
  Room { index, block } = room
  0 <= index <= @entries.size
    and block.is_reachable(@mount, stance_before(@stance, @entries, index))
    and (if @entries.get(index) is some(next) {
      @mount.has_time_to_turn(block.after.stance_after(), next.block.before)
    })
    and candidate.has_block(site, block)
}

// It uses the reference source that has failed the candidate least, of those that finish at most
// twice the allowed gap after the soonest. Among equals, it's the one that finishes first.
fn Plan.best_room(self, site: Site, fitter: Fitter, chance: Chance) -> Room? {
  proved require fitter.mount == @mount and identical(fitter.site, site)
  claim if result is some(room) { @has_room(site, chance.candidate, room) }

  candidate = chance.candidate
  var best = try @first_room(site, fitter, chance)
  limit = best.block.after.end + site.allowed_gap() * 2
  loop {
    failures = candidate.failures_of(best.block.reference)
    if failures == 0 { return best }

    better = fitter.only(source => candidate.failures_of(source) < failures)
    room = @first_room(site, better, chance) else return best
    if room.block.after.end > limit { return best }
    best = room
  }
}

// The block that ends soonest, in the first opening that has room for one.
fn Plan.first_room(self, site: Site, fitter: Fitter, chance: Chance) -> Room? {
  proved require fitter.mount == @mount and identical(fitter.site, site)
  claim if result is some(room) { @has_room(site, chance.candidate, room) }

  Chance { candidate, window } = chance
  length = site.scan_length(candidate.seconds)
  reference_length = site.scan_length(site.reference_seconds)

  // The first reference scan can be made while the target is still rising.
  not_before = max(candidate.not_before, window.start - reference_length - site.allowed_gap())
  latest = min(window.set, window.start + horizon + length)

  for index in 0..=@entries.size {
    stance = stance_before(@stance, @entries, index)
    if stance.free_at > latest { break }
    next = @entries.get(index)?.block.before
    deadline = if next is some(scan) { min(latest, scan.start - reference_length) } else { latest }
    if max(stance.free_at, not_before) + reference_length + length > deadline { continue }

    opening = Opening { stance, not_before, deadline, next, dates: candidate.dates }
    block = fitter.fit(candidate.track, candidate.seconds, opening) else continue
    return Room { index, block }
  }

  none
}

// When to begin the turn to the first block. It's as late as is safe, so that the dish stays free
// for whatever is submitted meanwhile.
pub fn Plan.first_turn_at(self) -> Moment? {
  first = try @entries.first()
  max(@stance.free_at, first.block.before.start - @mount.longest_turn())
}
