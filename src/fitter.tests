import random
import ./mount { Scan, Stance }
import ./samples { DecDegrees, RaMinutes, moment, parkes, parkes_site, position, source_at, vela }
import ./sky { Position }

fn fit_from(site: Site, now: Moment, target: Position, seconds: Seconds) -> Block? {
  opening = Opening { stance: Stance { free_at: now }, not_before: now, deadline: now + 48h }
  Fitter.new(site, now).fit(Track.new(parkes, target, now), seconds, opening)
}

fn with_one_reference(at: Position) -> Site {
  Site { ..parkes_site(), references: [source_at(at)] }
}

test "the first reference scan is timed so that the target begins as it rises" {
  now = moment("2027-01-07T00:00:00Z")
  block = fit_from(parkes_site(), now, vela, 3600) else panic("it fits")
  expect block.target.first.elevation <= 30_320
  expect block.target.start - block.before.end < 3m and block.after.start - block.target.end < 3m
}

test "the nearest reference that's up is used" {
  now = moment("2027-01-07T14:00:00Z")
  expect fit_from(parkes_site(), now, position(9 * 60, -15), 600)?.reference.name == "Hydra A"
  expect fit_from(parkes_site(), now, position(5 * 60, -60), 600)?.reference.name == "0407-658"
}

test "a target waits for a reference source to rise" {
  now = moment("2027-01-07T14:00:00Z")
  site = with_one_reference(position(12 * 60 + 29, 2))
  block = fit_from(site, now, vela, 600) else panic("it fits")
  expect block.before.first.elevation == 30_300 and block.before.start > now + 1h
}

test "nothing fits if the reference would set before the second scan" {
  site = with_one_reference(position(8 * 60, 20))
  expect fit_from(site, moment("2027-01-07T00:00:00Z"), vela, 3600) is not none
  expect fit_from(site, moment("2027-01-07T00:00:00Z"), vela, 5 * 3600) is none
}

test "nothing fits if the turn to the reference is longer than the gap" {
  site = Site { ..with_one_reference(position(8 * 60, 20)), allowed_gap_seconds: 60 }
  expect fit_from(site, moment("2027-01-07T00:00:00Z"), vela, 600) is none
}

test "a block leaves time to turn to the next one" {
  now = moment("2027-01-07T14:00:00Z")
  track = Track.new(parkes, vela, now)
  block = fit_from(parkes_site(), now, vela, 600) else panic("it fits")
  pause = each(5s, 10m)
  next = Scan.of(track, block.after.end + pause, block.after.end + 1h)
  opening = Opening { stance: Stance { free_at: now }, not_before: now, deadline: now + 2h, next }
  expect (Fitter.new(parkes_site(), now).fit(track, 600, opening) is none) == (pause == 5s)
}

type GapSeconds = Int where 30 <= it <= 900

test "a block keeps both gaps, and its sources stay above the limit" (
  ra: RaMinutes,
  dec: DecDegrees,
  minutes: u8,
  gap: GapSeconds,
) {
  now = moment("2027-01-07T00:00:00Z")
  site = Site { ..parkes_site(), allowed_gap_seconds: gap }
  seconds = Int(minutes) * 60 + 1
  block = fit_from(site, now, position(ra, dec), seconds) else return
  expect block.target.start - (block.before.start + 120s) <= 1s * gap
  expect block.after.start - (block.target.start + 1s * seconds) <= 1s * gap
  expect block.target.end - block.target.start == 1s * seconds + 15s
  for scan in [block.before, block.target, block.after] {
    for part in 0..=20 {
      at = scan.start + (scan.end - scan.start) * part / 20
      expect scan.track.direction(at).elevation > 30_250
    }
  }
}

// Plays a block from one start, with each recorder ending this late. Returns its last scan, or none
// if the dish would be between two scans for longer than `most`.
fn play(
  site: Site,
  tracks: [(Track, Seconds)],
  start: Moment,
  late: Duration,
  most: Duration,
) -> Scan? {
  var stance = Stance { free_at: start - site.mount().longest_turn() }
  var last: Scan? = none
  for (track, seconds) in tracks {
    scan = try site.mount().first_scan(stance, track, site.scan_length(seconds), start)
    if last is not none and scan.start - stance.free_at > most { return none }
    end = scan.start + 1s * seconds + late
    stance = Stance { free_at: end, pointing: track.direction(end) }
    last = scan
  }

  last
}

fn compare_with_every_start(seed: u32) {
  var rng = random.new(seed)
  now = moment("2027-01-07T00:00:00Z") + 1m * rng.below(1440)
  (ra, dec) = (rng.below(1440), -rng.below(90))
  reference = position(ra + rng.below(240) - 120, -rng.below(90))
  site = Site { ..with_one_reference(reference), allowed_gap_seconds: 40 + rng.below(200) }
  seconds = 1 + rng.below(3600)
  found = fit_from(site, now, position(ra, dec), seconds)

  around = (Track.new(parkes, reference, now), site.reference_seconds)
  tracks = [around, (Track.new(parkes, position(ra, dec), now), seconds), around]

  // Turns are rounded to seconds, so this only counts a start that has one more to spare.
  most = site.allowed_gap() - 15s - 1s
  for offset in 0..86_400 by 20 {
    start = now + site.mount().longest_turn() + 1s * offset
    last = play(site, tracks, start, 15s, most) else continue
    if play(site, tracks, start, 0s, most) is none { continue }

    // The target's time has to work either way, and right overhead the turn to it can take longer
    // after a first scan that keeps good time than after one that overruns.
    target_starts = [0s, 15s].filter_map(late => play(site, tracks[..2], start, late, most)?.start)
    if target_starts[0] > target_starts[1] { continue }

    block = found else panic("a block was passed over")
    expect block.after.end <= last.end + 2s
    return
  }
}

test "the search finds a block that ends as soon as any that's found by trying every start" (
  seed: u32,
) {
  compare_with_every_start(seed)
}

test "the search is as good as trying every start when the first scan ends right overhead" {
  compare_with_every_start(168_804_000)
}
