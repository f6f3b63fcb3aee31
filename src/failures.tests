import random
import ./night { Behavior, Fault, Night, early, night_with }
import ./observations { Recording, Request }
import ./observer { fresh_plan }
import ./samples {
  fast_site, fast_site_with_two_sources, moment, near_pole, parkes_site, position, request_for,
  source_at, vela,
}

// How often a source has failed in a first scan or the turn to one, if only `faults` fail.
fn failures_of(night: Night, name: Str) -> Int {
  if night.faults.has(:turns_to(name)) {
    night.turns_run.count(turn => turn.step.source.name == name)
  } else if night.faults.has(:scans_of(name)) {
    night.sources().count(source => source == name)
  } else {
    0
  }
}

test "an observation whose first scan keeps failing lets the others go first" {
  var night = night_with([early(), vela], [:breaks, :breaks, :breaks])
  night.run_for(2h)
  expect night.story()
    == "1:before 1:before 1:before 2:before 2:target 2:after 1:before 1:target 1:after"
}

test "an observation whose turns keep failing, even at its one more try, lets the others go first" {
  var night = night_with([early(), vela])
  night.turns = [:breaks, :breaks, :breaks, :works, :breaks]
  night.run_for(2h)
  expect night.story() == "2:before 2:target 2:after 1:before 1:target 1:after"
}

test "an observation that went behind is in its own place again once a first scan succeeds" {
  var night = night_with([early(), position(7 * 60, -45), vela], [:breaks, :breaks, :breaks])
  night.run_for(3h)
  expect night.targets() == [2, 1, 3]
}

test "an observation that the dish can never turn for gets one more try, and then others go on" {
  var night = night_with([], site: fast_site())
  began = night.now
  night.faults = [:turns_for(1)]
  night.submit_request(Request { ..request_for(near_pole, 10), until: began + 70s })
  night.submit(near_pole, 60)
  night.run_for(2m)
  expect night.turns_run.map(turn => turn.step.id) == [1, 1, 1, 2, 1, 2, 2, 2]
  expect night.story() == "2:before 2:target 2:after"
    and night.made[1].step.scan.start < began + 30s
  expect night.saved[1].state() == :expired and night.saved[1].attempts.is_empty()
  expect night.saved[2].state() == :calibrated and night.saved[2].last_setback is none
}

test "however long the dish is down, the targets that it can turn to are recorded by urgency" (
  seed: u32,
) {
  var rng = random.new(seed)
  var night = night_with([], site: Site { ..fast_site(), max_attempts: 1 + rng.below(4) })
  night.turns = List.filled(rng.below(40), Behavior.breaks)
  var possible = List<(Moment, Int)>()
  for id in 1..=2 + rng.below(4) {
    until = night.now + 15m + 1s * rng.below(300)
    night.submit_request(Request { ..request_for(near_pole, 1 + rng.below(60)), until })
    if rng.below(4) == 0 { night.faults.push(:turns_for(id)) } else { possible.push((until, id)) }
  }

  night.run_for(21m)
  expect night.targets() == possible.sorted().map(((_, id)) => id)
  for (_, id) in possible { expect night.saved[id].state() == :calibrated }
}

test "an observation that's behind gets its place back only if none of its first scans failed" {
  var night = night_with([early(), vela])
  has_scan_failed = each(false, true)
  night.turns = [if has_scan_failed { :works } else { :breaks }, :breaks, :breaks]
  if has_scan_failed { night.recorders = [:breaks] }
  night.run_for(2h)
  expect night.targets() == if has_scan_failed { [2, 1] } else { [1, 2] }
  expect night.saved[2].last_setback is none
  night.check_heights_and_turns()
}

test "no observation makes way for one whose place is later, or that no longer has room" {
  var night = night_with([], site: Site { ..fast_site(), retry_seconds: 4 })
  has_room = each(false, true)
  until = night.now + if has_room { 10m } else { 32s }
  night.submit_request(Request { ..request_for(near_pole, 10), until })
  night.turns = [:breaks, :breaks, :breaks]
  night.run_for(10s)

  // This one has no time for a second turn.
  night.submit_request(Request { ..request_for(near_pole, 20), until: night.now + 35s })
  night.run_for(5m)
  expect night.turns_run[..6].map(turn => turn.step.id) == [1, 1, 1, 2, 2, 2]
  expect night.targets() == if has_room { [2, 1] } else { [2] }
}

test "no observation makes way for one that has been submitted since its turn began" {
  var night = night_with([], site: fast_site())
  night.submit(near_pole, 10)
  night.turns = [:breaks, :breaks, :breaks]
  night.run_for(6s)
  night.submit_request(Request { ..request_for(near_pole, 10), until: night.now + 10m })
  night.now += 2s
  while night.observer.next_action(night.now) is not :turn(_, _) {}
  night.begin_turn()
  night.submit_request(Request { ..request_for(near_pole, 10), until: night.now + 5m })
  turn = Recording { start: night.now, end: night.now, outcome: :succeeded }
  night.observer.command_ended(turn, night.now)
  night.run_for(5m)
  expect night.targets() == [2, 3, 1]
}

test "a reference source that fails is swapped for another" {
  var night = night_with([], site: fast_site_with_two_sources())
  (bad, good) = each(("A", "B"), ("B", "A"))
  night.faults = [each(Fault.scans_of(bad), Fault.turns_to(bad))]
  night.submit_request(Request { ..request_for(near_pole, 5), until: night.now + 60s })
  night.run_for(2m)
  expect night.saved[1].state() == :calibrated and night.saved[1].attempts.size == 1
  expect night.sources().last_items(3) == [good, "target", good] and night.made.size <= 4
}

test "an observation whose reference source fails doesn't wait hours for another to rise" {
  var night = night_with([])
  night.now = moment("2027-02-01T00:00:00Z")
  always_fails = each(false, true)
  if always_fails { night.faults = [:scans_of("0407-658")] }
  if not always_fails { night.recorders = [:breaks_at_once] }
  night.submit_request(Request {
    ..request_for(near_pole, 1800),
    from: moment("2027-03-01T06:00:00Z"),
  })

  night.run_for(24h * 29)

  (source, latest) = if always_fails { ("Hydra A", "09:00") } else { ("0407-658", "06:15") }
  [attempt] = night.saved[1].attempts else panic("it takes one attempt")
  expect attempt.is_calibrated() and attempt.reference.name == source
  expect attempt.target is some(target) and target.start <= moment("2027-03-01T{latest}:00Z")
}

test "whichever sources fail, the next try uses the least failed of those that finish soon enough" (
  seed: u32,
) {
  var rng = random.new(seed)
  references = List.filled_by(2 + rng.below(5), index => {
    Source { ..source_at(position(rng.below(1440), -rng.below(80))), name: "{index}" }
  })

  site = Site { ..parkes_site(), references, allowed_gap_seconds: 200 + rng.below(1500) }
  var night = night_with([position(rng.below(1440), -40 - rng.below(50))], site: site)
  for source in references {
    if rng.below(5) == 0 { continue }
    night.faults.push(
      if rng.below(2) == 0 { :turns_to(source.name) } else { :scans_of(source.name) }
    )
  }

  for _ in 0..300 {
    night.run_for(5m)
    plan = fresh_plan(edit night.observer, night.now) else continue
    wanted = night.observer.book.candidates(site, night.observer.failures, night.now)
    blocks = references.filter_map(source => {
      Plan.new(Site { ..site, references: [source] }, plan.stance, wanted).entries.first()?.block
    })

    soonest = blocks.map(block => block.after.end).min() else return
    in_time = blocks.filter(block => block.after.end - soonest <= 2s * site.allowed_gap_seconds)
    best = in_time.min_by(block => (failures_of(night, block.reference.name), block.after.end))
    expect plan.entries[0].block.reference == best?.reference
  }
}

test "a clock that's set back doesn't prolong the pause before a retry" {
  site = Site { ..parkes_site(), retry_seconds: 1800 }
  var night = night_with([position(0, -90)], [:breaks], site)
  night.run_for(15m)
  expect night.story() == "1:before"
  night.now -= 48h
  night.observer.clock_jumped()
  night.run_for(3h)
  expect night.saved[1].state() == :calibrated
}
