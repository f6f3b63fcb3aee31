// If no command fails, whatever is accepted is observed, however little room it has.
import random
import ./dates { Dates }
import ./night { Night, draw_site, night_with }
import ./observations { Observation, Request }
import ./samples { moment, near_pole, parkes, parkes_site, position, request_for }
import ./site { Site }
import ./sky { Place }
import ./timetables { Timetable }

// A night that begins at any hour, at a drawn site, on which every command keeps good time.
fn draw_good_night(edit rng: random.Rng) -> Night {
  var night = night_with([], site: draw_site(edit rng))
  night.now += 1m * rng.below(1440)
  night
}

fn check_calibrated_at_first_try(night: Night) {
  for _, observation in night.saved {
    expect observation.last_setback is none and observation.state() == :calibrated
  }
}

type Squeeze = longer | higher | shorter_gap | sooner

// A night on which a timetable's request has been made harder by this much, and submitted.
fn squeezed(timetable: Timetable, from: Moment?, squeeze: Squeeze, amount: Int) -> Night {
  var site = timetable.site, request = Request { ..timetable.request, from }
  match squeeze {
    :longer => request.seconds = 1 + (86_399 * amount) / 1_000_000
    :higher => request.above = 90.0 * F64(amount) / 1_000_000.0
    :shorter_gap => site.allowed_gap_seconds = 1200 - (1150 * amount) / 1_000_000
    :sooner => request.until = timetable.start + 25h - 200ms * amount
  }

  var night = night_with([], site: site)
  night.submit_request(request)
  night
}

test "an observation that lasts until its reference source rises again is calibrated" {
  var night = night_with([])
  night.now = moment("2027-01-07T20:04:00Z")
  night.submit(position(114, -88), 51_102)
  night.run_for(120h)
  expect night.story() == "1:before 1:target 1:after" and night.saved[1].state() == :calibrated
}

test "a target waits after its first scan, if it has to last until its reference source rises again" {
  // The source is down for 12 hours and 9 minutes.
  var night =
    night_with([], site: Site { ..parkes_site(), references: [parkes_site().references[1]] })
  night.submit(near_pole, (11h + 52m).seconds())
  night.run_for(48h)
  expect night.story() == "1:before 1:target 1:after" and night.saved[1].state() == :calibrated
  expect night.made[1].step.scan.start - night.made[0].end > 5m
}

test "an observation that begins overhead, where a moment changes the turn by minutes, is calibrated" {
  place = Place { ..parkes, elevation_limit: 25.0 }
  site = Site { ..parkes_site(), place, allowed_gap_seconds: 302, overrun_seconds: 108 }
  var night = night_with([], site: site)
  night.now = moment("2027-01-07T16:24:00Z")
  night.submit(position(673, -33), 4752)
  night.run_for(48h)
  expect night.story() == "1:before 1:target 1:after" and night.saved[1].state() == :calibrated
}

test "an observation that only fits for a few seconds each day is still made" {
  place = Place { ..parkes, elevation_limit: 15.0 }
  site = Site { ..parkes_site(), place, allowed_gap_seconds: 188, overrun_seconds: 81 }
  var night = night_with([], site: site)
  night.now = moment("2027-01-08T07:41:00Z")

  // That's too close to call, so it's refused, but an earlier version may have accepted it.
  request = request_for(position(21 * 60 + 16, -34), 3366)
  night.submit_request(request)
  expect night.saved.is_empty()
  night.put([Observation { id: 1, request, user: 0, submitted: night.now, max_attempts: 3 }])
  night.run_for(30h)
  expect night.saved[1].state() == :calibrated
}

test "a request that nearly fills a pass weeks ahead is either refused or observed" {
  var night = night_with([])
  night.now = moment("2027-01-07T16:00:00Z")
  seconds = each(3610, 3300)
  from = moment("2027-02-03T00:00:00Z")
  request = request_for(position(12 * 60, -80), seconds)
  night.submit_request(Request { ..request, above: 42.7, from, until: from + 72h })
  if seconds == 3610 and night.saved.is_empty() { return }

  night.run_for(from + (if seconds == 3610 { 72h } else { 24h }) - night.now)
  expect night.saved[1].state() == :calibrated
}

// The cases come from a seed, since generated numbers are mostly small, and these need every size.
test "if every command keeps good time, whatever is accepted is calibrated at its first try" (
  seed: u32,
) {
  var rng = random.new(seed)
  for _ in 0..5 {
    var night = draw_good_night(edit rng)
    for _ in 0..=rng.below(4) {
      longest = if rng.below(3) == 0 { 3600 } else { 86_400 }
      night.submit(position(rng.below(1440), rng.below(100) - 90), 1 + rng.below(longest))
    }

    night.run_for(48h * (1 + night.saved.size))
    check_calibrated_at_first_try(night)
  }
}

test "on a free dish, whatever dates are accepted are met at the first try" (seed: u32) {
  var rng = random.new(seed)
  for _ in 0..20 {
    var night = draw_good_night(edit rng)
    night.submit_request(night.draw_dated(edit rng))
    night.run_for(24h)
    check_calibrated_at_first_try(night)
  }
}

test "on a busy dish, whatever is begun within its dates is calibrated, if commands keep good time" (
  seed: u32,
) {
  var rng = random.new(seed)
  var night = draw_good_night(edit rng)
  for _ in 0..30 { night.submit_request(night.draw_dated(edit rng)) }
  planned = night.observer.blocks_ahead(night.now).size
  night.run_for(24h)
  expect night.made.is_empty() == (planned == 0)
  for _, observation in night.saved {
    expect observation.last_setback is none and observation.state() is :calibrated | :expired
  }
}

test "if commands keep good time, whatever elevation is accepted is met at the first try" (
  seed: u32,
) {
  var rng = random.new(seed)
  for _ in 0..5 {
    var night = draw_good_night(edit rng)
    for _ in 0..=rng.below(4) {
      night.submit_request(night.draw_raised(edit rng, position(rng.below(1440), -rng.below(90))))
    }

    night.run_for(48h * (1 + night.saved.size))
    check_calibrated_at_first_try(night)
  }
}

test "whatever timetable fits an empty dish, its request is accepted, and observed no later" (
  seed: u32,
) {
  var rng = random.new(seed)
  for _ in 0..20 {
    timetable = timetables.draw(edit rng, night_with([]).now)
    (site, start) = (timetable.site, timetable.start)
    until = start + site.scan_length(timetable.request.seconds) + 1s
    for dates in [Dates {}, Dates { from: start }, Dates { until }, Dates { from: start, until }] {
      var night = night_with([], site: site)
      night.submit_request(Request { ..timetable.request, from: dates.from, until: dates.until })
      expect night.saved.size == 1
      night.run_for(until + 2h - night.now)
      expect night.saved[1].last_setback is none and night.saved[1].state() == :calibrated
      expect night.made[1].step.scan.start <= start + 100ms
    }
  }
}

test "if nothing fails, a lone request is observed, however narrowly it was accepted" (seed: u32) {
  var rng = random.new(seed)
  for squeeze in Squeeze.all {
    ahead = if rng.below(3) == 0 { 0s } else { 1h * rng.below(24 * 60) }
    now = night_with([]).now
    timetable = timetables.draw(edit rng, now + ahead)
    from = if ahead == 0s { none } else { some(now + ahead) }

    var accepted = 0, refused = 1_000_000
    while refused - accepted > 1 {
      middle = (accepted + refused) / 2
      is_refused = squeezed(timetable, from, squeeze, middle).saved.is_empty()
      if is_refused { refused = middle } else { accepted = middle }
    }

    // It takes a moment to save the request, and only then is it planned.
    var night = squeezed(timetable, from, squeeze, accepted)
    night.now += 1ms * rng.below(1000)
    night.run_for(ahead + 96h)
    check_calibrated_at_first_try(night)
  }
}
