// How long the dish takes to turn, and how soon that lets a scan begin.
import ./sky { Direction, Track }

// In thousandths of a degree each minute.
pub type Rate = Int where 1 <= it <= 100_000_000

// It's never zero, so there's a pause between any two recordings.
pub type SettleTime = Duration where 1s <= it <= 1h

// Added to every turn, by a search that wants time to spare. The real dish has none.
pub type PaddingSeconds = Int where 0 <= it <= 1

pub data Mount {
  azimuth_rate: Rate,
  elevation_rate: Rate,
  settle: SettleTime,
  padding_seconds: PaddingSeconds = 0,
}

// When the dish can begin a turn, and where from. If that isn't known, any turn may be the longest.
pub data Stance { free_at: Moment, pointing: Direction? = none }

// The time that's set aside to record one source, and where that source is at each end of it.
pub type Scan {
  pub readonly track: Track,
  pub readonly start: Moment,
  pub readonly end: Moment,
  pub readonly first: Direction,
  pub readonly last: Direction,
}
  claim @start < @end and @track.is_up_throughout(@start, @end)
  claim @first == @track.direction(@start) and @last == @track.direction(@end)

// Returns none unless the source is above the limit for all of that time.
pub fn Scan.of(track: Track, start: Moment, end: Moment) -> Scan? {
  claim (result is not none) == (start < end and track.is_up_throughout(start, end))
  claim if result is some(scan) {
    identical(scan.track, track) and scan.start == start and scan.end == end
  }

  if start >= end or not track.is_up_throughout(start, end) { return none }
  Scan { track, start, end, first: track.direction(start), last: track.direction(end) }
}

// No scan has a moment at which its source is down.
pub proof fn never_below_the_limit(scan: Scan, at: Moment) {
  claim if scan.start <= at <= scan.end { scan.track.is_up(at) }
}

pub fn Scan.stance_after(self) -> Stance { Stance { free_at: @end, pointing: @last } }

// What's left of a scan if its recorder ends this much earlier.
pub fn Scan.cut_by(self, time: Duration) -> Scan {
  Scan.of(@track, @start, @end - time) else panic("some of it is left")
}

// Whether both drives can get from one direction to the other in this many seconds.
spec fn Mount.can_reach(self, from: Direction, to: Direction, seconds: Int) -> Bool {
  clockwise = (to.azimuth - from.azimuth).floor_mod(360_000)
  counterclockwise = (from.azimuth - to.azimuth).floor_mod(360_000)
  seconds * @azimuth_rate >= min(clockwise, counterclockwise) * 60
    and seconds * @elevation_rate >= (to.elevation - from.elevation).abs() * 60
}

// The drives move together, so the slower one sets the time. It's a whole number of seconds more
// than the shortest turn.
pub fn Mount.turn_time(self, from: Direction?, to: Direction) -> Duration {
  claim result >= @settle
  claim if from is some(known) { @can_reach(known, to, (result - @settle).seconds()) }

  // If the dish could be anywhere above the horizon, there's time to come from any such place.
  claim if from is none and to.elevation >= 0 {
    every place: Direction {
      if place.elevation >= 0 { @can_reach(place, to, (result - @settle).seconds()) }
    }
  }

  known = from else return @longest_turn()
  @time_to_move(azimuth_between(known, to), (to.elevation - known.elevation).abs())
}

fn azimuth_between(from: Direction, to: Direction) -> Int {
  apart = (to.azimuth - from.azimuth).abs()
  min(apart, 360_000 - apart)
}

// Returns how long the sky needs, at the least, before the dish could turn from the end of a scan
// to another source in this time.
pub fn Mount.time_to_come_within(self, scan: Scan, other: Track, turn: Duration) -> Duration {
  (from, to) = (scan.last, other.direction(scan.end + turn))
  seconds = (turn - @shortest_turn()).seconds()
  azimuth = F64(max(azimuth_between(from, to) - seconds * @azimuth_rate / 60, 0))
  elevation = F64(max((to.elevation - from.elevation).abs() - seconds * @elevation_rate / 60, 0))

  // One source or the other has to cover its share of what's too far.
  share = scan.track.speed() / (scan.track.speed() + other.speed())
  min(
    scan.track.time_to_move(from, azimuth * share, elevation * share),
    other.time_to_move(to, azimuth * (1.0 - share), elevation * (1.0 - share)),
  )
}

// A turn to or from a source is short of time. Moving that end of it along the source's track gives
// it more, and may also shorten it, by minutes near the zenith. Returns the least move, in whole
// seconds, that could be enough.
pub fn Mount.least_move(self, track: Track, direction: Direction, shortfall: Duration) -> Duration {
  claim result >= 1s

  var move = shortfall
  while move > 1s {
    (azimuth, elevation) = track.most_movement(direction, move)
    left = shortfall - Duration.from_seconds(@drive_seconds(azimuth, elevation))
    if left >= max(move / 2, 1s) { return min(left, move).round_down(1s) }
    move = move / 2
  }

  1s
}

pub fn Mount.shortest_turn(self) -> Duration { Duration.from_seconds(@padding_seconds) + @settle }

pub fn Mount.longest_turn(self) -> Duration { @time_to_move(180_000, 90_000) }

fn Mount.time_to_move(self, azimuth: Int, elevation: Int) -> Duration {
  Duration.from_seconds(@drive_seconds(azimuth, elevation) + @padding_seconds) + @settle
}

fn Mount.drive_seconds(self, azimuth: Int, elevation: Int) -> Int {
  max((azimuth * 60).ceil_div(@azimuth_rate), (elevation * 60).ceil_div(@elevation_rate))
}

// Whether the dish has time to turn from a stance to the start of a scan.
pub fn Mount.has_time_to_turn(self, stance: Stance, scan: Scan) -> Bool {
  claim if result { scan.start - stance.free_at >= @settle }

  scan.start - stance.free_at >= @turn_time(stance.pointing, scan.first)
}

// Returns the first scan of this length that the dish can turn to, from `not_before` on. Returns
// none if the source is never up for that long.
pub fn Mount.first_scan(
  self,
  stance: Stance,
  track: Track,
  length: Duration,
  not_before: Moment,
) -> Scan? {
  claim if result is some(scan) { @has_time_to_turn(stance, scan) }
  claim if result is some(scan) {
    identical(scan.track, track) and scan.end == scan.start + length and scan.start >= not_before
  }

  // The source moves while the dish turns, so this takes a few rounds. Each one allows a longer
  // turn than the last, and there's a limit to how long a turn can be.
  var start = max(not_before, stance.free_at)
  loop {
    start = (try track.next_window(start, length)).start
    direction = track.direction(start)
    (allowed, needed) = (start - stance.free_at, @turn_time(stance.pointing, direction))
    if allowed >= needed { return Scan.of(track, start, start + length) }
    turn = if stance.pointing is none {
      needed
    } else {
      (allowed + @least_move(track, direction, needed - allowed)).round_down(1s)
    }

    start = stance.free_at + turn
  }
}
