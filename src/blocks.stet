// Fits one observation between two scans of a reference source.
import ./dates { Dates }
import ./mount { Mount, Scan, Stance }
import ./site { Seconds, Site, Source }
import ./sky { Track }

// The scans of one observation. Both reference scans are of the same source.
pub data Block { reference: Source, before: Scan, target: Scan, after: Scan }

// Free time on the dish. The target has to be within `dates` and finished by `deadline`, and the
// dish has to be left time to turn to `next`.
pub data Opening {
  stance: Stance,
  not_before: Moment,
  deadline: Moment,
  next: Scan? = none,
  dates: Dates = Dates {},
}

data Reference { source: Source, track: Track }

spec fn Reference.is_at(self, site: Site) -> Bool {
  site.references.has(@source) and @source.has_track(site.place, @track, none)
}

// A site, with the tracks of its reference sources around one date.
pub type Fitter { pub readonly site: Site, pub readonly mount: Mount, references: List<Reference> }
  claim @site.has_mount(@mount)
  claim every reference in @references { reference.is_at(@site) }

// If a gap is too long, the search moves on by at least this much.
const search_step = 1s

// A recorder starts a moment after it's due. If its dates had no room for that, it never would.
const start_margin = 100ms

pub fn Fitter.new(site: Site, date: Moment) -> Fitter {
  claim identical(result.site, site)

  references =
    site.references.map(source => Reference { source, track: source.track(site.place, date) })
  Fitter { site, mount: site.mount(), references }
}

// The same fitter, with only some of its reference sources.
pub fn Fitter.only(self, is_wanted: fn(Source) -> Bool) -> Fitter {
  claim identical(result.site, @site) and result.mount == @mount

  Fitter { ..self, references: @references.filter(reference => is_wanted(reference.source)) }
}

// Whether the dish can get to each scan of a block in turn.
pub fn Block.is_reachable(self, mount: Mount, stance: Stance) -> Bool {
  claim if result { stance.free_at < @before.start < @after.end }

  mount.has_time_to_turn(stance, @before)
    and mount.has_time_to_turn(@before.stance_after(), @target)
    and mount.has_time_to_turn(@target.stance_after(), @after)
}

pub spec fn Block.fits(self, mount: Mount, opening: Opening) -> Bool {
  @is_reachable(mount, opening.stance)
    and opening.dates.contain(@target)
    and if opening.next is some(next) { mount.has_time_to_turn(@after.stance_after(), next) }
}

// Whether a block has room for a recording of this length, between scans of one of the site's
// reference sources. Each gap counts from when a recorder that keeps good time would end.
pub spec fn Block.brackets(self, site: Site, seconds: Seconds) -> Bool {
  gap = 1s * site.allowed_gap_seconds
  site.references.has(@reference)
    and site.is_scan_of(@before, @reference, site.reference_seconds)
    and site.has_room_for(@target, seconds)
    and site.is_scan_of(@after, @reference, site.reference_seconds)
    and @target.start - @before.start <= 1s * site.reference_seconds + gap
    and @after.start - @target.start <= 1s * seconds + gap
}

// Returns the block that ends first, whichever reference source that takes.
pub fn Fitter.fit(self, target: Track, seconds: Seconds, opening: Opening) -> Block? {
  claim if result is some(block) { block.fits(@mount, opening) }
  claim if result is some(block) {
    identical(block.target.track, target) and block.brackets(@site, seconds)
  }

  var best: Block? = none
  for reference in @references {
    deadline = min(opening.deadline, best?.after.end else opening.deadline)
    block = @fit_with(reference, target, seconds, Opening { ..opening, deadline }) else continue
    if best is some(earlier) and earlier.after.end <= block.after.end { continue }
    best = block
  }

  best
}

fn Fitter.fit_with(
  self,
  reference: Reference,
  track: Track,
  seconds: Seconds,
  opening: Opening,
) -> Block? {
  proved require reference.is_at(@site)
  claim if result is some(block) { block.fits(@mount, opening) }
  claim if result is some(block) {
    identical(block.target.track, track) and block.brackets(@site, seconds)
  }

  reference_length = @site.scan_length(@site.reference_seconds)
  target_length = @site.scan_length(seconds)
  dates = opening.dates
  var start = opening.not_before
  loop {
    before = try @mount.first_scan(opening.stance, reference.track, reference_length, start)
    earliest = dates.start_from(before.end)
    target = try @mount.first_scan(before.stance_after(), track, target_length, earliest)
    if target.end > opening.deadline or not dates.last_until(target.end + start_margin) {
      return none
    }

    // If the dish would have to wait for the target's rising or its dates, the first scan can be
    // later. The turn changes as the sky does, so this gets close before it goes by the exact one.
    rise = (try track.next_window(earliest, target_length)).start
    idle = rise - before.end - @mount.turn_time(before.last, track.direction(rise))

    // That can still overshoot by seconds, which dates may not have. So those close in by halves.
    var step = if dates.are_given() { (idle / 2).round_down(search_step) } else { idle }

    // A pass above a chosen elevation may be brief, so no step is taken that would miss its start.
    is_raised = track.limit > @site.place.elevation_limit
    while is_raised and step > 0s and @would_be_late(before, step, track, rise) {
      step = (step / 2).round_down(search_step)
    }

    if step > 0s {
      close = rise - reference_length - @mount.longest_turn()
      start = if close > before.start { close } else { before.start + step }
      continue
    }

    after = try @mount.first_scan(target.stance_after(), reference.track, reference_length, start)

    delay = @delay_for(before, target)
      else @delay_for(target, after)
      else @delay_in_good_time(before, target, dates)
    if delay is some(needed) {
      start = before.start + needed
      continue
    }

    if opening.next is some(next) and not @mount.has_time_to_turn(after.stance_after(), next) {
      return none
    }

    return Block { reference: reference.source, before, target, after }
  }
}

// Whether the dish would get to a target after it's due, if the first scan were this much later.
// Near the zenith, the turn can be longer after a recorder that keeps good time and so ends sooner.
fn Fitter.would_be_late(self, before: Scan, delay: Duration, target: Track, due: Moment) -> Bool {
  [before.end + delay, before.end + delay - @site.spare_time()].any(end => {
    end + @mount.turn_time(before.track.direction(end), target.direction(due)) > due
  })
}

// Returns none if one scan follows another within the gap. Otherwise it returns how much later they
// would have to be, at the least, for the next source to have risen and be near enough.
fn Fitter.delay_for(self, last: Scan, next: Scan) -> Duration? {
  claim (result is none) == (next.start - last.end <= @site.longest_pause())

  pause = @site.longest_pause()
  due = last.end + pause
  if next.start <= due { return none }

  window = next.track.next_window(due, next.end - next.start) else panic("the scan is in one")
  max(max(window.start - due, @mount.time_to_come_within(last, next.track, pause)), search_step)
}

// The same for both gaps, if the recorders keep good time. Each scan then moves up, but no rising
// or date does, so the dish may wait longer than was planned, and it turns from other directions.
fn Fitter.delay_in_good_time(self, before: Scan, target: Scan, dates: Dates) -> Duration? {
  first = before.cut_by(@site.spare_time())
  moved_up = @next_like(target, first, dates.start_from(first.end))
  recorded = moved_up.cut_by(@site.spare_time())
  @delay_for(first, moved_up) else @delay_for(recorded, @next_like(before, recorded, recorded.end))
}

// The first scan after `last` that has this one's source and length.
fn Fitter.next_like(self, scan: Scan, last: Scan, not_before: Moment) -> Scan {
  @mount.first_scan(last.stance_after(), scan.track, scan.end - scan.start, not_before)
    else panic("the source is up for that long every day")
}
