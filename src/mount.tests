import random
import ./samples { DecDegrees, RaMinutes, moment, parkes, parkes_mount, polaris, position, vela }

fn toward(azimuth: Int, elevation: Int) -> Direction {
  Direction { azimuth: azimuth * 1000, elevation: elevation * 1000 }
}

test "the slower drive sets the time of a turn" {
  expect parkes_mount.turn_time(toward(0, 40), toward(48, 46)) == 2m + 10s
  expect parkes_mount.turn_time(toward(0, 40), toward(48, 76)) == 3m + 10s
  expect parkes_mount.turn_time(toward(0, 40), toward(0, 40)) == 10s
}

test "the dish turns the short way past north" {
  expect parkes_mount.turn_time(toward(348, 40), toward(12, 40)) == 1m + 10s
}

test "a turn from an unknown direction may be half a circle" {
  expect parkes_mount.turn_time(none, toward(0, 40)) == 7m + 30s + 10s
}

test "a scan waits for its source to rise" {
  now = moment("2027-01-07T00:00:00Z")
  track = Track.new(parkes, vela, now)
  scan = parkes_mount.first_scan(Stance { free_at: now }, track, 1h, now) else panic("it rises")
  expect scan.first.elevation == 30_300 and scan.last.elevation > 40_000
  expect scan.end - scan.start == 1h
}

test "there's no scan of a source that isn't up for long enough" {
  now = moment("2027-01-07T00:00:00Z")
  stance = Stance { free_at: now }
  expect parkes_mount.first_scan(stance, Track.new(parkes, vela, now), 12h, now) is none
  expect parkes_mount.first_scan(stance, Track.new(parkes, polaris, now), 1s, now) is none
}

test "a scan is found whenever its source is up for long enough" (
  ra: RaMinutes,
  dec: DecDegrees,
  pointing: Direction?,
  minutes: u8,
) {
  now = moment("2027-01-07T00:00:00Z")
  track = Track.new(parkes, position(ra, dec), now)
  length = 1m * minutes + 1s
  scan = parkes_mount.first_scan(Stance { free_at: now, pointing }, track, length, now)
  expect (scan is none) == (track.next_window(now, length) is none)
  if scan is some(found) {
    expect found.end - found.start == length and found.start < now + 25h
    expect found.first.elevation >= 30_300 and found.last.elevation >= 30_300
  }
}

test "no scan could start a second sooner than the first, even of a source that goes overhead" (
  seed: u32,
) {
  var rng = random.new(seed)
  now = moment("2027-01-07T14:00:00Z")  // A right ascension of 07:00 is on the meridian.
  for _ in 0..20 {
    track = Track.new(parkes, position(6 * 60 + 50 + rng.below(30), -31 - rng.below(5)), now)
    mount = Mount { ..parkes_mount, azimuth_rate: 2000 + rng.below(30_000) }
    stance = Stance { free_at: now, pointing: toward(rng.below(360), 30 + rng.below(60)) }
    var seconds = 0
    while mount.turn_time(stance.pointing, track.direction(now + 1s * seconds)) > 1s * seconds {
      seconds += 1
    }

    expect mount.first_scan(stance, track, 1m, now)?.start == now + 1s * seconds
  }
}
