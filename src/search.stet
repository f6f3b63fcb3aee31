// Looks for the earliest times for one target and one reference source. Neither scan has to be as
// near the target's as it could be, since a source may be about to set, rise or go overhead.
import ./blocks { Block, Opening }
import ./mount { Mount, Scan, Stance }
import ./site { Source }
import ./sky { Track }

// The lengths are of whole scans, and a recorder that keeps good time ends `spare` sooner. `pause`
// is the most that may be planned between two scans.
pub data Search {
  mount: Mount,
  reference: Track,
  reference_length: Duration,
  target: Track,
  target_length: Duration,
  spare: Duration,
  pause: Duration,
  opening: Opening,
}

// If a gap is too long, the search moves on by at least this much.
const search_step = 1s

// A recorder starts a moment after it's due. If its dates had no room for that, it never would.
const start_margin = 100ms

// How late a first scan may be, if it's been put off as long as its source and the turn allow.
const leeway = 1s

spec fn is_scan_of(scan: Scan, track: Track, length: Duration) -> Bool {
  identical(scan.track, track) and scan.end == scan.start + length
}

// A stricter search. If this finds a block, the usual one will too, though it's made weeks later
// from other tracks, whose turns may be rounded up to another second.
pub fn Search.with_margin(self) -> Search {
  Search {
    ..self,
    mount: Mount { ..@mount, settle: @mount.settle + 1s },
    reference: @reference.allowing_for_drift(),
    target: @target.allowing_for_drift(),
  }
}

// Returns the block whose target starts first. Its first scan is as late as that allows.
pub fn Search.first_block(self, source: Source) -> Block? {
  claim if result is some(block) { block.fits(@mount, @opening) and block.reference == source }
  claim if result is some(block) {
    is_scan_of(block.before, @reference, @reference_length)
      and is_scan_of(block.target, @target, @target_length)
      and is_scan_of(block.after, @reference, @reference_length)
      and block.target.start - block.before.end <= @pause
      and block.after.start - block.target.end <= @pause
  }

  // No first scan that starts before `start` is of any use, and no target's scan before `from`.
  var start = @opening.not_before, from = @opening.dates.start_from(@opening.not_before)
  loop {
    start = max(start, from - @pause - @reference_length)
    first = try @mount.first_scan(@opening.stance, @reference, @reference_length, start)
    from = (try @target.next_window(max(from, first.end + @mount.settle), @target_length)).start
    if @is_too_late(from) { return none }
    if from - first.end > @pause { continue }

    target = try @first_target(first, from)
    if @is_too_late(target.start) { return none }
    if @delay_for(first, target) is some(needed) {
      start = first.start + needed
      continue
    }

    after = try @mount.first_scan(target.stance_after(), @reference, @reference_length, target.end)
    if @delay_for(target, after) is some(needed) {
      from = target.start + needed
      continue
    }

    from = target.start + search_step
    before = @last_scan_before(first, target) else continue
    is_held = not @keeps_gaps(before, target, @opening.dates.start_from(before.start))
    if is_held and not @keeps_gaps(before, target, target.start) { continue }

    if @opening.next is some(next) and not @mount.has_time_to_turn(after.stance_after(), next) {
      return none
    }

    return Block { reference: source, before, target, after, is_held }
  }
}

fn Search.is_too_late(self, target_start: Moment) -> Bool {
  end = target_start + @target_length
  end > @opening.deadline or not @opening.dates.last_until(end + start_margin)
}

// The first scan of the target, from `from` on, that can follow `first` or a later scan of its
// source. A later one can be better near the zenith, where the turn shrinks faster than time
// passes.
fn Search.first_target(self, first: Scan, from: Moment) -> Scan? {
  claim if result is some(scan) {
    is_scan_of(scan, @target, @target_length) and scan.start >= from
  }

  var best = try @mount.first_scan(first.stance_after(), @target, @target_length, from)
  while best.start > from {
    start = max(try @target.last_start(best.start - search_step, @target_length), from)
    sooner = try Scan.of(@target, start, start + @target_length)
    if @last_scan_before(first, sooner) is none { break }
    best = sooner
  }

  best
}

// The last scan of the reference source, from `first` on, that leaves time to turn to the target.
fn Search.last_scan_before(self, first: Scan, target: Scan) -> Scan? {
  claim if result is some(scan) {
    is_scan_of(scan, @reference, @reference_length)
      and scan.start >= first.start
      and @mount.has_time_to_turn(@opening.stance, scan)
      and @mount.has_time_to_turn(scan.stance_after(), target)
  }

  var turn: Duration = @mount.settle
  loop {
    latest =
      @reference.last_start(target.start - turn - @reference_length, @reference_length + leeway)
    start = max(latest else first.start, first.start)
    end = start + @reference_length
    direction = @reference.direction(end)
    (allowed, needed) = (target.start - end, @mount.turn_time(direction, target.first))
    if allowed >= needed {
      scan = try Scan.of(@reference, start, end)

      // Near the zenith, the turn can be longer after a recorder that keeps good time.
      on_time = Stance {
        free_at: end - @spare + leeway,
        pointing: @reference.direction(end - @spare),
      }

      if @mount.has_time_to_turn(on_time, target)
          and @mount.has_time_to_turn(@opening.stance, scan) {
        return scan
      }
    }

    if start == first.start { return none }
    turn = @mount.next_allowance(@reference, direction, allowed, needed)
  }
}

// Returns none if one scan follows another within the gap. Otherwise it returns how much later they
// would have to be, at the least, for the next source to have risen and be near enough.
fn Search.delay_for(self, last: Scan, next: Scan) -> Duration? {
  claim (result is none) == (next.start - last.end <= @pause)

  due = last.end + @pause
  if next.start <= due { return none }

  window = next.track.next_window(due, next.end - next.start) else panic("the scan is in one")
  max(max(window.start - due, @mount.time_to_come_within(last, next.track, @pause)), search_step)
}

// Whether both gaps are kept if the recorders keep good time. Each scan then moves up, but not past
// its rising or `target_from`, so the dish may wait longer, and it turns from other directions.
fn Search.keeps_gaps(self, before: Scan, target: Scan, target_from: Moment) -> Bool {
  first = before.cut_by(@spare)
  moved_up = @next_like(target, first, target_from)
  recorded = moved_up.cut_by(@spare)
  moved_up.start - first.end <= @pause
    and @next_like(before, recorded, recorded.end).start - recorded.end <= @pause
}

// The first scan after `last` that has this one's source and length.
fn Search.next_like(self, scan: Scan, last: Scan, not_before: Moment) -> Scan {
  @mount.first_scan(last.stance_after(), scan.track, scan.end - scan.start, not_before)
    else panic("the source is up for that long every day")
}
