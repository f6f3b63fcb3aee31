// The last word on whether a recording may start. It goes by what has really happened, so the rules
// hold however wrong or out of date the plan is.
import ./mount { Mount, Scan, Stance }
import ./sky { Direction }

// A recording that has ended, and where the dish was pointing at each end of it.
data Finished { start: Moment, end: Moment, first: Direction, last: Direction }

// How long the dish may stand idle before it's no longer known where it points. Its last source
// moves by 0.04° in that time.
const max_idle = 10s

pub type Dish {
  pub readonly mount: Mount,
  pub readonly stance: Stance,
  pub readonly recording: Scan? = none,
  // When the dish was last known to be on its source.
  on_source_at: Moment,
  history: ProofOnly<List<Finished>> = proof_only([]),
}
  // No two recordings overlap.
  claim every j in 0..@history.size {
    every i in 0..j { @history[i].end < @history[j].start }
  }

  // Each had time for the turn from where the one before it ended.
  claim every i in 1..@history.size {
    left_time_to_turn(@mount, @history[i - 1], @history[i].start, @history[i].first)
  }

  // The same goes for the one that's running.
  claim if @recording is some(scan) { @mount.has_time_to_turn(@stance, scan) }
  claim every past in @history { past.start <= past.end <= @stance.free_at }
  claim if @history.last() is some(past) and @stance.pointing is some(pointing) {
    pointing == past.last
  }

// A direction below the horizon only comes of a recorder that outlived its source.
spec fn left_time_to_turn(mount: Mount, past: Finished, start: Moment, first: Direction) -> Bool {
  start - past.end >= mount.turn_time(past.last, first)
    or past.last.elevation < 0
    or first.elevation < 0
}

pub fn Dish.new(mount: Mount, now: Moment) -> Dish {
  Dish { mount, stance: Stance { free_at: now }, on_source_at: now }
}

// Says that no turn begins before this, so the time until then doesn't count as turning time.
pub fn Dish.idle_until(edit self, moment: Moment) {
  require @recording is none
  claim @stance.free_at >= moment

  @stance.free_at = max(@stance.free_at, moment)
  if @stance.free_at - @on_source_at > max_idle { @stance.pointing = none }
}

// Call this when the dish is left alone, or a turn is given up. It may then end up anywhere.
pub fn Dish.forget_pointing(edit self) {
  require @recording is none

  @stance.pointing = none
}

// Returns false if a recording is running, or if the dish hasn't had time to turn.
pub fn Dish.begin_recording(edit self, scan: Scan) -> Bool {
  claim result == (old @recording is none and @mount.has_time_to_turn(old @stance, scan))
  claim if result { identical(@recording, some(scan)) }

  if @recording is not none or not @mount.has_time_to_turn(@stance, scan) { return false }
  @recording = scan
  true
}

// Call this only once the recorder is gone. That may be well before or after the scan's end.
pub fn Dish.end_recording(edit self, now: Moment) {
  claim @recording is none and @stance.free_at >= now
  claim old @recording is some(scan) and @stance.pointing == scan.track.direction(@stance.free_at)

  scan = @recording else panic("nothing is being recorded")
  end = max(now, scan.start)
  last = scan.track.direction(end)
  @history = proof_only(@history + [Finished { start: scan.start, end, first: scan.first, last }])
  @stance = Stance { free_at: end, pointing: last }
  @recording = none

  // Once its scan is over, the source may set, and the dish can't follow it there.
  @on_source_at = min(end, scan.end)
}
