// Where a source is in the sky, and when it's above the dish's limit. The formulas are from
// chapters 12, 13 and 21 of Meeus, "Astronomical Algorithms".
import json { Json }

// The time that the sky takes to turn once, which is 3 min 56 s short of a day.
pub const sidereal_day = 86_164_090_500us

// How far above the limit a source has to be, in degrees. It's twice the sum of what's left out
// here: nutation, aberration, the difference between UT1 and UTC, and two seconds of clock error.
pub const limit_margin = 0.05

pub type RightAscension = Text
  where right_ascension_degrees(it) is not none, "must be HH:MM:SS, as in 08:35:20.6"

pub type Declination = Text
  where declination_degrees(it) is not none, "must be DD:MM:SS from -90 to +90, as in -45:10:35"

// J2000 coordinates. They stay as text, so that a command gets just what the astronomer wrote.
pub data Position { ra: RightAscension, dec: Declination }

pub type Latitude = F64 where -90.0 < it < 90.0, "must be between -90 and 90 degrees"
pub type Longitude = F64 where -180.0 <= it <= 180.0, "must be from -180 to 180 degrees east"
pub type Limit = F64 where 0.0 <= it <= 89.0, "must be from 0 to 89 degrees"

// The elevation that a request wants its target to be above.
pub type Above = F64 where 0.0 <= it <= 90.0, "must be from 0 to 90 degrees"

pub fn in_degrees(above: Above) -> Text { "{above.without_exponent()} degrees" }

// Where the dish is, and the lowest elevation that it may point at.
pub data Place { latitude: Latitude, longitude: Longitude, elevation_limit: Limit }
pub Place is Json

// Directions are in thousandths of a degree, and an azimuth is counted from north through east.
pub type Azimuth = Int where 0 <= it < 360_000
pub type Elevation = Int where -90_000 <= it <= 90_000
pub data Direction { azimuth: Azimuth, elevation: Elevation }

type Visibility =
  | always_down
  | always_up
  | daily(rise: Moment, up_for: Duration)  // `rise` is any one of its risings.

// Planning spends most of its time on directions, so a track works these out just once.
data Angle { sin: F64, cos: F64 }

fn Angle.new(degrees: F64) -> Angle {
  Angle { sin: degrees.to_radians().sin(), cos: degrees.to_radians().cos() }
}

// A source's path across the sky of one place. It's accurate for weeks around `date`.
pub type Track {
  pub readonly date: Moment,
  // The elevation at which its passes begin and end, before the margin is added.
  pub readonly limit: F64,
  latitude: Angle,
  declination: Angle,
  transit: Moment,
  visibility: Visibility,
}

// What's left of one pass above the limit. A source that never sets has the last Moment as `set`.
pub data Window { start: Moment, set: Moment }

// Coordinates in degrees.
data Equatorial { ra: F64, dec: F64 }

// Reads "A:MM:SS" or "A:MM:SS.sss" as a number of A's.
fn sexagesimal(text: Str) -> F64? {
  [whole, minutes, seconds] = text.split(':').list() else return none
  (whole_seconds, fraction) = seconds.cut('.')
  if whole.size > 2 or minutes.size != 2 or whole_seconds.size != 2 { return none }
  if fraction is some(digits) and digits.parse_digits(10) is none { return none }
  minute_count = try minutes.parse_digits(10)
  if minute_count >= 60 or (try whole_seconds.parse_digits(10)) >= 60 { return none }
  F64(try whole.parse_digits(10)) + F64(minute_count) / 60.0 + (try seconds.to_float()) / 3600.0
}

pub fn right_ascension_degrees(text: Str) -> F64? {
  hours = try sexagesimal(text)
  if hours < 24.0 { hours * 15.0 } else { none }
}

pub fn declination_degrees(text: Str) -> F64? {
  // The sign is taken from the text, since the degrees of -00:30:00 have none.
  south = text.strip_prefix("-")
  degrees = try sexagesimal(south else text.trim_prefix("+"))
  if degrees > 90.0 { none } else if south is none { degrees } else { -degrees }
}

fn Position.degrees(self) -> Equatorial {
  Equatorial {
    ra: right_ascension_degrees(@ra) else panic("its type says that it parses"),
    dec: declination_degrees(@dec) else panic("its type says that it parses"),
  }
}

fn days_since_j2000(at: Moment) -> F64 {
  (at - Moment.from_seconds(946_728_000)).float_seconds() / 86_400.0
}

// The mean sidereal time at Greenwich, in degrees.
fn sidereal_time(at: Moment) -> F64 {
  days = days_since_j2000(at)
  centuries = days / 36_525.0
  (280.46061837 + 360.98564736629 * days + 0.000387933 * centuries * centuries).floor_mod(360.0)
}

// Moves J2000 coordinates to the equator of a date. By 2027 that's over a third of a degree.
fn precess(j2000: Equatorial, at: Moment) -> Equatorial {
  t = days_since_j2000(at) / 36_525.0
  zeta = t * (2306.2181 + t * (0.30188 + t * 0.017998)) / 3600.0
  z = t * (2306.2181 + t * (1.09468 + t * 0.018203)) / 3600.0
  theta = (t * (2004.3109 - t * (0.42665 + t * 0.041833)) / 3600.0).to_radians()

  ra = (j2000.ra + zeta).to_radians()
  dec = j2000.dec.to_radians()
  a = dec.cos() * ra.sin()
  b = theta.cos() * dec.cos() * ra.cos() - theta.sin() * dec.sin()
  c = theta.sin() * dec.cos() * ra.cos() + theta.cos() * dec.sin()
  Equatorial { ra: a.atan2(b).to_degrees() + z, dec: c.atan2(a.hypot(b)).to_degrees() }
}

fn time_for_sky_to_turn(degrees: F64) -> Duration {
  seconds = degrees / 360.0 * sidereal_day.float_seconds()
  Duration.from_float_seconds(seconds) else panic("the angle is at most a full turn")
}

// Its passes are above both the dish's limit and `above`.
pub fn Track.new(place: Place, position: Position, date: Moment, above: Above? = none) -> Track {
  claim result.date == date
  claim result.limit >= place.elevation_limit and if above is some(asked) { result.limit >= asked }
  claim result.limit == place.elevation_limit or result.limit == above

  track_of(place, precess(position.degrees(), date), date, above)
}

fn track_of(place: Place, of_date: Equatorial, date: Moment, above: Above? = none) -> Track {
  limit = max(place.elevation_limit, above else place.elevation_limit)
  hour_angle = (sidereal_time(date) + place.longitude - of_date.ra).floor_mod(360.0)
  transit = date - time_for_sky_to_turn(hour_angle)
  latitude = Angle.new(place.latitude)
  declination = Angle.new(of_date.dec)
  visibility = visibility_of(latitude, declination, transit, limit)
  Track { date, limit, latitude, declination, transit, visibility }
}

fn visibility_of(latitude: Angle, declination: Angle, transit: Moment, limit: F64) -> Visibility {
  // The sine of the elevation is `middle + swing * cos(hour angle)`.
  middle = latitude.sin * declination.sin
  swing = latitude.cos * declination.cos
  lowest = limit + limit_margin
  needed = lowest.to_radians().sin() - middle

  // The margin can take it past the zenith, where the sine falls again.
  if lowest >= 90.0 or needed >= swing {
    :always_down
  } else if needed <= -swing {
    :always_up
  } else {
    half = time_for_sky_to_turn((needed / swing).acos().to_degrees())
    :daily(rise: transit - half, up_for: half * 2)
  }
}

// The same path, with passes that begin and end this many degrees higher.
pub fn Track.with_limit_raised(self, degrees: F64) -> Track {
  limit = @limit + degrees
  Track { ..self, limit, visibility: visibility_of(@latitude, @declination, @transit, limit) }
}

fn thousandths(angle: F64) -> Int {
  (angle.to_degrees() * 1000.0).round().to_int() else panic("the angle is at most a full turn")
}

fn radians(angle: F64) -> F64 { (angle / 1000.0).to_radians() }

pub fn Track.direction(self, at: Moment) -> Direction {
  turns = F64(time_since_last(@transit, at).micros()) / F64(sidereal_day.micros())
  hour_angle = (turns * 360.0).to_radians()
  toward_pole = @declination.sin
  toward_meridian = @declination.cos * hour_angle.cos()

  east = -@declination.cos * hour_angle.sin()
  north = toward_pole * @latitude.cos - toward_meridian * @latitude.sin
  up = toward_pole * @latitude.sin + toward_meridian * @latitude.cos
  Direction {
    azimuth: thousandths(east.atan2(north)).floor_mod(360_000),
    elevation: thousandths(up.atan2(east.hypot(north))),
  }
}

// How fast a source crosses the sky, as a part of the speed of one on the equator.
pub fn Track.speed(self) -> F64 { @declination.cos }

// The least time in which a source could move from a direction by both of these angles, in
// thousandths of a degree. Its azimuth can change faster the higher it is.
pub fn Track.time_to_move(self, from: Direction, azimuth: F64, elevation: F64) -> Duration {
  swing = (radians(F64(from.elevation)).cos() * radians(min(azimuth, 90_000.0)).sin()).asin()
  degrees = max(swing, radians(elevation)).to_degrees()
  time_for_sky_to_turn(min(degrees / @speed(), 360.0))
}

// The most that a source's azimuth and elevation can change within this time of its being in a
// direction, in thousandths of a degree. One more allows for the rounding of directions.
pub fn Track.most_movement(self, from: Direction, time: Duration) -> (Int, Int) {
  arc = 360_000.0 * @speed() * time.float_seconds() / sidereal_day.float_seconds() + 1.0
  highest = F64(from.elevation.abs()) + arc
  swing = if highest < 90_000.0 { arc / radians(highest).cos() } else { 180_000.0 }

  // No two directions are more than half a circle apart.
  (swing.ceil().to_int_clamped(0, 180_000), arc.ceil().to_int_clamped(0, 180_000))
}

// How long before `at` something last happened, if it happens at `event` and every sidereal day.
fn time_since_last(event: Moment, at: Moment) -> Duration {
  (at - event).micros().floor_mod(sidereal_day.micros()) * 1us
}

// Whether a moment is between one of the source's risings and the setting that follows it.
pub spec fn Track.is_up(self, at: Moment) -> Bool {
  match @visibility {
    :always_down => false
    :always_up => true
    :daily(rise, up_for) => (at - rise).micros().floor_mod(sidereal_day.micros()) <= up_for.micros()
  }
}

pub fn Track.is_up_throughout(self, start: Moment, end: Moment) -> Bool {
  // It isn't enough to be up at both ends, as a source that sets and rises again is.
  claim if result {
    every at: Moment {
      if start <= at <= end { @is_up(at) }
    }
  }

  match @visibility {
    :always_down => false
    :always_up => true
    :daily(rise, up_for) => time_since_last(rise, start) + (end - start) <= up_for
  }
}

// Returns the first window from `not_before` on that's at least `length` long, or none if the
// source is never up for that long.
pub fn Track.next_window(self, not_before: Moment, length: Duration) -> Window? {
  claim if result is some(window) { window.start >= not_before }

  match @visibility {
    :always_down => none
    :always_up => Window { start: not_before, set: not_before + forever }
    :daily(rise, up_for) => {
      if up_for < length { return none }
      last_rise = not_before - time_since_last(rise, not_before)
      if not_before + length <= last_rise + up_for {
        Window { start: not_before, set: last_rise + up_for }
      } else {
        Window { start: last_rise + sidereal_day, set: last_rise + sidereal_day + up_for }
      }
    }
  }
}

// Returns the last moment up to `not_after` from which the source stays up for `length`, or none if
// it's never up for that long.
pub fn Track.last_start(self, not_after: Moment, length: Duration) -> Moment? {
  match @visibility {
    :always_down => none
    :always_up => not_after
    :daily(rise, up_for) => {
      if up_for < length { return none }
      min(not_after, not_after - time_since_last(rise, not_after) + up_for - length)
    }
  }
}
