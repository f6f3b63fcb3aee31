// Looks for the earliest times for one target and one reference source. Neither scan has to be as
// near the target's as it could be, since a source may be about to set, rise or go overhead.
import ./blocks { Block, Opening }
import ./mount { Mount, Scan, Stance }
import ./site { Source }
import ./sky { Direction, Track }

// The lengths are of whole scans, and a recorder that keeps good time ends `spare` sooner. `pause`
// is the most that may be planned between two scans.
pub data Search {
  mount: Mount,
  reference: Track,
  reference_length: Duration,
  target: Track,
  target_length: Duration,
  spare: Duration,
  pause: Duration,
  opening: Opening,
}

// How far a search has got. No first scan or target's scan that starts sooner is of any use.
data Earliest { first_scan: Moment, target: Moment }

// If a gap is too long, the search moves on by at least this much.
const search_step = 1s

// A recorder starts a moment after it's due. If its dates had no room for that, it never would.
const time_to_start = 100ms

// How late a first scan may be, if it's been put off as long as its source and the turn allow.
const leeway = 1s

spec fn is_scan_of(scan: Scan, track: Track, length: Duration) -> Bool {
  identical(scan.track, track) and scan.end == scan.start + length
}

// Returns the block whose target starts first. Its first scan is as late as that allows.
//
// The search ends, since neither of its earliest times goes back, each round that fails moves one
// of them on, and the target has to follow the first scan and be over by the deadline.
//
// It skips nothing that fits, since a time only moves past starts that are ruled out: a source is
// down, the dish can't have turned yet, or a gap is too long and the sky can't have mended that
// yet. Where it can't tell, it moves by `search_step`. So it can miss a fit that lasts under a
// second, but the margin refuses those. All of this is only tested, against timetables.tests.
pub fn Search.first_block(self, source: Source) -> Block? {
  claim if result is some(block) { block.fits(@mount, @opening) and block.reference == source }
  claim if result is some(block) {
    is_scan_of(block.before, @reference, @reference_length)
      and is_scan_of(block.target, @target, @target_length)
      and is_scan_of(block.after, @reference, @reference_length)
      and block.target.start - block.before.end <= @pause
      and block.after.start - block.target.end <= @pause
  }

  not_before = @opening.not_before
  var earliest = Earliest { first_scan: not_before, target: @opening.dates.start_from(not_before) }
  loop {
    invariant if @opening.dates.from is some(from) { from <= earliest.target }

    (first, target) = try @next_pair(edit earliest)
    after = try @mount.first_scan(target.stance_after(), @reference, @reference_length, target.end)
    delay = @delay_for(target, after)
    if delay is none and @block_of(source, first, target, after) is some(block) {
      // A later block would end later still, so the search doesn't go on.
      return if @leaves_time_to_turn(after) { block } else { none }
    }

    earliest.target = target.start + (delay else search_step)
  }
}

// Moves on to the earliest first scan and target's scan that keep the first gap, and returns them.
fn Search.next_pair(self, edit earliest: Earliest) -> (Scan, Scan)? {
  claim earliest.target >= old earliest.target
  claim if result is some((_, target)) {
    is_scan_of(target, @target, @target_length)
      and target.start >= earliest.target
      and not @is_too_late(target.start)
  }

  loop {
    // Each scan limits the other. The first can't end over a gap before the target begins, and the
    // target can't begin until the first is over.
    earliest.first_scan = max(earliest.first_scan, earliest.target - @pause - @reference_length)
    first =
      try @mount.first_scan(@opening.stance, @reference, @reference_length, earliest.first_scan)
    settled = max(earliest.target, first.end + @mount.shortest_turn())
    earliest.target = (try @target.next_window(settled, @target_length)).start
    if @is_too_late(earliest.target) { return none }

    // The target had to wait for its next pass, so the next round brings the first scan up to it.
    if earliest.target - first.end > @pause { continue }

    target = try @first_target(first, earliest.target)
    delay = @delay_for(first, target)
      else return if @is_too_late(target.start) { none } else { (first, target) }
    earliest.first_scan = first.start + delay
  }
}

// Puts the first scan off for as long as the target allows. Returns none if no such scan leaves
// time to turn, or if recorders that keep good time would break a gap even though the target waits.
fn Search.block_of(self, source: Source, first: Scan, target: Scan, after: Scan) -> Block? {
  before = try @last_scan_before(first, target)
  target_waits = not @keeps_gaps(before, target, @opening.dates.start_from(before.start))
  if target_waits and not @keeps_gaps(before, target, target.start) { return none }
  Block { reference: source, before, target, after, target_waits }
}

// Whether the dish can get from a second scan to whatever follows the opening.
fn Search.leaves_time_to_turn(self, after: Scan) -> Bool {
  next = @opening.next else return true
  @mount.has_time_to_turn(after.stance_after(), next)
}

fn Search.is_too_late(self, target_start: Moment) -> Bool {
  end = target_start + @target_length
  end > @opening.deadline or not @opening.dates.last_until(end + time_to_start)
}

// The first scan of the target, from `not_before` on, that can follow `first` or a later scan of
// its source. A later one can be better near the zenith, where the turn shrinks faster than time
// passes.
fn Search.first_target(self, first: Scan, not_before: Moment) -> Scan? {
  claim if result is some(scan) {
    is_scan_of(scan, @target, @target_length) and scan.start >= not_before
  }

  var best = try @mount.first_scan(first.stance_after(), @target, @target_length, not_before)
  best = try @mount.first_scan(@in_good_time(first), @target, @target_length, best.start)

  // If that breaks the gap, the later scans get their own tries, unless the pass ends first.
  due = first.end + @pause
  if best.start > due and @target.is_up_throughout(due, due + @target_length) { return best }

  var step = search_step
  while best.start > not_before and step >= search_step {
    start = max(try @target.last_start(best.start - step, @target_length), not_before)
    sooner = try Scan.of(@target, start, start + @target_length)
    if @last_scan_before(first, sooner) is none {
      step = step / 2
    } else {
      best = sooner
      step = step * 2
    }
  }

  best
}

// The last scan of the reference source, from `first` on, that leaves time to turn to the target.
fn Search.last_scan_before(self, first: Scan, target: Scan) -> Scan? {
  claim if result is some(scan) {
    is_scan_of(scan, @reference, @reference_length)
      and scan.start >= first.start
      and @mount.has_time_to_turn(@opening.stance, scan)
      and @mount.has_time_to_turn(scan.stance_after(), target)
  }

  var latest = target.start - @mount.shortest_turn() - @reference_length
  loop {
    while_up = @reference.last_start(latest, @reference_length + leeway) else first.start
    start = max(while_up, first.start)
    scan = try Scan.of(@reference, start, start + @reference_length)
    move = @move_for(scan.stance_after(), target, scan.last)
      else @move_for(@opening.stance, scan, scan.first)
      else @move_for(@in_good_time(scan), target, scan.last)
      else return scan
    if start == first.start { return none }
    latest = start - move
  }
}

// Returns none if there's time for a turn to or from a first scan. Otherwise it returns how far
// that scan would have to move, at the least, given where its source is.
fn Search.move_for(self, stance: Stance, next: Scan, source: Direction) -> Duration? {
  claim (result is none) == @mount.has_time_to_turn(stance, next)

  (allowed, needed) = (next.start - stance.free_at, @mount.turn_time(stance.pointing, next.first))
  if allowed >= needed { none } else { @mount.least_move(@reference, source, needed - allowed) }
}

// How a first scan leaves the dish if its recorder keeps good time. That's sooner than is planned,
// but near the zenith the turn from there can take much longer.
fn Search.in_good_time(self, scan: Scan) -> Stance {
  end = scan.end - @spare
  Stance { free_at: end + leeway, pointing: scan.track.direction(end) }
}

// Returns none if one scan follows another within the gap. Otherwise it returns how much later they
// would have to be, at the least, for the next source to have risen and be near enough.
fn Search.delay_for(self, last: Scan, next: Scan) -> Duration? {
  claim (result is none) == (next.start - last.end <= @pause)

  if next.start - last.end <= @pause { return none }

  due = last.end + @pause
  window = next.track.next_window(due, next.end - next.start) else panic("the scan is in one")
  max(max(window.start - due, @mount.time_to_come_within(last, next.track, @pause)), search_step)
}

// Whether both gaps are kept if the recorders keep good time. Each scan then moves up, but not past
// its rising or `not_before`, so the dish may wait longer, and it turns from other directions.
fn Search.keeps_gaps(self, before: Scan, target: Scan, not_before: Moment) -> Bool {
  first = before.cut_by(@spare)
  moved_up = @next_like(target, first, not_before)
  recorded = moved_up.cut_by(@spare)
  moved_up.start - first.end <= @pause
    and @next_like(before, recorded, recorded.end).start - recorded.end <= @pause
}

// The first scan after `last` that has this one's source and length.
fn Search.next_like(self, scan: Scan, last: Scan, not_before: Moment) -> Scan {
  @mount.first_scan(last.stance_after(), scan.track, scan.end - scan.start, not_before)
    else panic("the source is up for that long every day")
}
