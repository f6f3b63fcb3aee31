import random
import ./samples { DecDegrees, RaMinutes, moment, parkes, polaris, position, south_pole, vela }

fn is_near(found: F64?, expected: F64, tolerance: F64 = 0.00001) -> Bool {
  found is some(value) and (value - expected).abs() <= tolerance
}

test "coordinates are read with their signs and fractions" {
  expect is_near(right_ascension_degrees("19:39:25.026"), 294.854275)
  expect is_near(declination_degrees("-63:42:45.63"), -63.712675)
  expect is_near(declination_degrees("+2:30:00"), 2.5)
  expect is_near(declination_degrees("-00:30:00"), -0.5)
}

test "what isn't a coordinate is refused" {
  text = each(
    "",
    "12",
    "12.5",
    "12:30",
    "12:60:00",
    "12:00:60",
    "1:2:3",
    "::",
    ":00:00",
    "12:00:00.",
    "12:00:00.1e3",
    "12:00:00:00",
    "12:-1:00",
    "-+1:00:00",
    " 1:00:00",
    "91:00:00",
  )
  expect right_ascension_degrees(text) is none and declination_degrees(text) is none
  expect right_ascension_degrees(each("24:00:00", "-01:00:00")) is none
  expect declination_degrees("-90:00:01") is none
}

test "sidereal time matches Meeus's examples 12.a and 12.b" {
  expect is_near(sidereal_time(moment("1987-04-10T00:00:00Z")), 197.693195)
  expect is_near(sidereal_time(moment("1987-04-10T19:21:00Z")), 128.737873)
}

test "precession matches Meeus's example 21.b" {
  moved = precess(Equatorial { ra: 41.054063, dec: 49.227750 }, moment("2028-11-13T04:33:36Z"))
  expect is_near(moved.ra, 41.547214) and is_near(moved.dec, 49.348483)
}

test "a direction matches Meeus's example 13.b, even from a track that's a week old" {
  washington = Place { latitude: 38.921389, longitude: -77.065556, elevation_limit: 0.0 }
  at = moment("1987-04-10T19:21:00Z")
  venus = track_of(washington, Equatorial { ra: 347.319337, dec: -6.719892 }, at - each(0h, 168h))

  // His answer includes nutation, which is a thousandth of a degree here.
  expect (venus.direction(at).azimuth - 248_034).abs() <= 1
  expect (venus.direction(at).elevation - 15_125).abs() <= 1
}

fn rise_after(source: Position, at: Moment) -> Moment {
  window = Track.new(parkes, source, at).next_window(at, 1s) else panic("it rises")
  window.start
}

test "a star rises about four minutes earlier each day" {
  today = rise_after(vela, moment("2027-01-07T00:00:00Z"))
  tomorrow = rise_after(vela, moment("2027-01-08T00:00:00Z"))
  expect (today + 24h - tomorrow).seconds() == 3 * 60 + 55
}

test "some sources never rise, and some never set" {
  now = moment("2027-01-07T00:00:00Z")
  expect Track.new(parkes, polaris, now).next_window(now, 1s) is none
  expect Track.new(parkes, vela, now).next_window(now, 12h) is none
  expect Track.new(parkes, south_pole, now).is_up_throughout(now, now + 100h)
}

test "a source that's up at both ends of a day isn't up throughout" {
  rise = rise_after(vela, moment("2027-01-07T00:00:00Z"))
  track = Track.new(parkes, vela, rise)
  expect track.is_up_throughout(rise + 1h, rise + 2h)
  expect not track.is_up_throughout(rise + 1h, rise + 25h)
}

type AnyLatitude = Int where -89 <= it <= 89

test "a window is the whole time that the source is above the limit" (
  ra: RaMinutes,
  dec: DecDegrees,
  latitude: AnyLatitude,
  seconds_since_1970: u32,
) {
  now = Moment.from_seconds(seconds_since_1970)
  track = Track.new(Place { ..parkes, latitude: F64(latitude) }, position(ra, dec), now)
  window = track.next_window(now, 0s)
  for minutes in 0..1440 by 7 {
    at = now + 1m * minutes
    elevation = track.direction(at).elevation
    if window is some(open) and open.start <= at <= open.set {
      expect elevation >= 30_300 and track.is_up_throughout(open.start, at)
    } else if window is none or at < (window?.start else now) {
      expect elevation <= 30_300 and not track.is_up_throughout(at, at)
    }
  }

  if window is some(open) and open.set < now + 48h {
    expect track.direction(open.set).elevation == 30_300
  }
}

test "a pass begins and ends at the elevation that's asked for, or at the limit if that's higher" (
  seed: u32,
) {
  var rng = random.new(seed)
  now = moment("2027-01-07T00:00:00Z") + 1m * rng.below(1440)
  thousandths_asked = rng.below(90_001)
  source = position(rng.below(1440), rng.below(120) - 90)
  track = Track.new(parkes, source, now, F64(thousandths_asked) / 1000.0)
  lowest = max(thousandths_asked, 30_250) + 50
  for minutes in 0..1440 by 7 {
    at = now + 1m * minutes
    elevation = track.direction(at).elevation
    expect if track.is_up_throughout(at, at) { elevation >= lowest } else { elevation <= lowest }
  }
}

test "even a source that goes right overhead has no pass if the margin would be past the zenith" {
  now = moment("2027-01-07T00:00:00Z")
  overhead = Equatorial { ra: 0.0, dec: parkes.latitude }
  expect track_of(parkes, overhead, now, 89.9).next_window(now, 20s) is not none
  expect track_of(parkes, overhead, now, each(89.95, 89.97, 90.0)).next_window(now, 0s) is none
}
