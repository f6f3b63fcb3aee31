import random
import ./night { Behavior, Night, TurnRun, draw_site, early, least_turn, longest_turn, night_with }
import ./observations { Attempt, Request }
import ./samples {
  DecDegrees, RaMinutes, moment, near_pole, parkes, parkes_site, position, request_for, source_at,
  vela,
}
import ./series { Repeat }
import ./sky { Place }
import ./timetables { Timetable }

// Plans again, unless an observation has the dish.
pub fn fresh_plan(edit observer: Observer, now: Moment) -> Plan? {
  if observer.job is not none { return none }
  observer.plan = none
  observer.current_plan(now)
}

// Whether there are tries and time left after a failed turn to the second scan.
fn may_turn_again(night: Night, failed: TurnRun) -> Bool {
  site = night.observer.site
  Step { id, attempt, source, .. } = failed.step
  failures = night.turns_run.count(turn => {
    (turn.step.id, turn.step.attempt, turn.step.role) == (id, attempt, :after)
      and turn.behavior is not :works
      and turn.end <= failed.end
  })

  target = night.saved[id].attempts[attempt - 1].target else panic("it came first")
  arrival = failed.end + 1s * site.retry_seconds + longest_turn
  length = 1s * (site.reference_seconds + site.overrun_seconds + site.stop_seconds)
  window = source.track(site.place, arrival).next_window(arrival, length) else return false
  failures < site.max_attempts and window.start < target.end + 1s * site.allowed_gap_seconds
}

type SaveSeconds = Int where 0 <= it <= 15

// A night that begins at any hour, on which saves are slow and commands may do anything.
fn draw_troubled_night(edit rng: random.Rng) -> Night {
  var night = night_with([])
  night.now += 1m * rng.below(1440)
  night.save_time = 1s * rng.below(3)
  behaviors = Behavior.all.list() + List.filled(12, Behavior.works)
  night.recorders = List.filled_by(30, _ => behaviors[rng.below(behaviors.size)])
  night.turns = List.filled_by(30, _ => behaviors[rng.below(behaviors.size)])
  night
}

fn filed_in(attempt: Attempt) -> List<(Role, Moment, Moment)> {
  var filed: List<(Role, Moment, Moment)> = [(:before, attempt.before.start, attempt.before.end)]
  if attempt.target is some(scan) { filed.push((:target, scan.start, scan.end)) }
  for scan in attempt.after { filed.push((:after, scan.start, scan.end)) }
  filed
}

// A night that begins at any hour, at a drawn site, on which every command keeps good time.
fn draw_good_night(edit rng: random.Rng) -> Night {
  var night = night_with([], site: draw_site(edit rng))
  night.now += 1m * rng.below(1440)
  night
}

fn check_calibrated_at_first_try(night: Night) {
  for _, observation in night.saved {
    expect observation.last_setback is none and observation.state() == :calibrated
  }
}

type Squeeze = longer | higher | shorter_gap | sooner

// A night on which a timetable's request has been made harder by this much, and submitted.
fn squeezed(timetable: Timetable, from: Moment?, squeeze: Squeeze, amount: Int) -> Night {
  var site = timetable.site, request = Request { ..timetable.request, from }
  match squeeze {
    :longer => request.seconds = 1 + (86_399 * amount) / 1_000_000
    :higher => request.above = 90.0 * F64(amount) / 1_000_000.0
    :shorter_gap => site.allowed_gap_seconds = 1200 - (1150 * amount) / 1_000_000
    :sooner => request.until = timetable.start + 25h - 200ms * amount
  }

  var night = night_with([], site: site)
  night.submit_request(request)
  night
}

test "each observation is bracketed, and the one that sets first goes first" {
  var night = night_with([vela, early()])
  night.run_for(2h)
  expect night.story() == "2:before 2:target 2:after 1:before 1:target 1:after"
  expect night.saved[1].state() == :calibrated and night.saved[2].state() == :calibrated
  expect night.made[0].step.command[0] == "sh" and night.made[1].step.command == ["record"]
}

test "a failed recorder gives up the rest of its block, and is tried again" {
  var night = night_with([vela], [:works, each(:breaks, :hangs)])
  night.run_for(2h)
  expect night.story() == "1:before 1:target 1:before 1:target 1:after"
  expect night.made.map(made => made.step.attempt) == [1, 1, 2, 2, 2]
  expect night.saved[1].state() == :calibrated
  expect night.made[2].step.scan.start - night.made[1].end < 5m
}

test "others use the dish while a failed observation is held back" {
  site = Site { ..parkes_site(), retry_seconds: 1800 }
  var night = night_with([early(), vela], [:works, :breaks], site)
  night.run_for(2h)
  expect night.story() == "1:before 1:target 2:before 2:target 2:after 1:before 1:target 1:after"
}

test "an observation fails after its last attempt" {
  var night = night_with([vela], [:works, :breaks, :works, :breaks, :works, :breaks])
  night.run_for(48h)
  expect night.made.size == 6 and night.saved[1].state() == :failed
  expect night.saved[1].last_setback?.reason == "the target's recording exited with code 1"
}

test "a failed first scan or turn costs no attempt, and the target isn't recorded without it" {
  var night = night_with([vela], [:breaks, :breaks, :hangs])
  night.turns = [:breaks, :hangs, :breaks]
  night.run_for(2h)
  expect night.story() == "1:before 1:before 1:before 1:before 1:target 1:after"
  expect night.saved[1].attempts.size == 1 and night.saved[1].state() == :calibrated
}

test "a failed turn rests the whole dish" {
  var night = night_with([early(), vela], site: Site { ..parkes_site(), retry_seconds: 1800 })
  began = night.now
  night.turns = [:breaks]
  night.run_for(3h)
  expect night.made[0].turn.began >= began + 30m
}

test "a failed second scan is tried again while the gap allows" {
  var night = night_with([vela], [:works, :works, :breaks])
  night.run_for(2h)
  expect night.story() == "1:before 1:target 1:after 1:after"
  expect night.saved[1].state() == :calibrated
}

test "the turns to the second scan and the scan itself each have their own tries" {
  site = Site { ..parkes_site(), allowed_gap_seconds: 3600 }
  var night = night_with([vela, vela], [:works, :works, :breaks, :breaks], site)
  night.turns = [:works, :works, :breaks, :works, :breaks, :works]
  night.run_for(4h)
  expect night.story() == "1:before 1:target 1:after 1:after 1:after 2:before 2:target 2:after"
  expect night.saved[1].state() == :calibrated
}

test "failed turns add up over an attempt's second scans" {
  site = Site { ..parkes_site(), allowed_gap_seconds: 3600 }
  var night = night_with([vela], [:works, :works, :breaks], site)
  night.turns = [:works, :works, :breaks, :breaks, :works, :breaks]
  night.run_for(4h)
  expect night.story() == "1:before 1:target 1:after 1:before 1:target 1:after"
}

test "a turn isn't tried again if the reference source would have set" {
  // It sets at 14:48, which leaves room for a rest of a minute but not of half an hour.
  retry_seconds = each(60, 1800)
  references = [source_at(position(2 * 60 + 35, -45))]
  site = Site { ..parkes_site(), references, allowed_gap_seconds: 3600, retry_seconds }
  var night = night_with([early()], site: site)
  night.turns = [:works, :works, :breaks]
  while night.turns_run.size < 3 { night.run_for(1s) }
  night.run_for(1s)
  expect night.observer.state_of(night.saved[1])
    == if retry_seconds == 60 { :running } else { :waiting }
}

test "once the gap has passed, the data stays uncalibrated" {
  site = Site { ..parkes_site(), allowed_gap_seconds: 200, max_attempts: each(1, 2) }
  var night = night_with([vela], [:works, :works, :hangs], site)
  night.run_for(2h)
  expect night.story().starts_with("1:before 1:target 1:after")
  expect night.saved[1].attempts[0].after.size == 1
  expect night.saved[1].state() == if site.max_attempts == 1 { :uncalibrated } else { :calibrated }
}

test "whichever turns fail, a good recording is given up only for lack of tries or time" (
  seed: u32,
) {
  var rng = random.new(seed)
  site = Site {
    ..draw_site(edit rng),
    allowed_gap_seconds: 400 + rng.below(2000),
    retry_seconds: 1 + rng.below(300),
    max_attempts: 1 + rng.below(4),
  }

  var night = night_with([], site: site)
  night.now += 1m * rng.below(1440)
  night.recorders = List.filled_by(30, _ => if rng.below(4) == 0 { :breaks } else { :works })
  night.turns = List.filled_by(60, _ => match rng.below(12) {
    0 => :hangs
    1..=4 => :breaks
    else => :works
  })

  for _ in 0..6 {
    night.submit(position(rng.below(1440), rng.below(70) - 90), 1 + rng.below(3600))
  }

  night.run_for(96h)
  for index, turn in night.turns_run {
    if turn.behavior is :works { continue }
    next = night.turns_run.get(index + 1)
    rested = turn.end + 1s * site.retry_seconds
    if next is some(later) { expect later.start >= rested }

    is_retried = next is some(later) and later.step.role is not :before
    expect is_retried == (turn.step.role is :after and may_turn_again(night, turn))
    if is_retried {
      expect next?.step.id == turn.step.id and next?.start == rested + 1ms
    }
  }

  for made in night.made {
    expect made.step.scan.track.is_up_throughout(made.step.scan.start, made.end)
    expect made.turn.is_from_last_source or made.turning_time() >= longest_turn
  }
}

test "nine tenths of a recorder's time is enough, and the next scan moves up" {
  var night = night_with([vela], [:is_quick, :is_quick, :is_quick])
  night.run_for(2h)
  expect night.saved[1].attempts.size == 1 and night.saved[1].state() == :calibrated
  expect night.story() == "1:before 1:target 1:after"
  expect night.made[2].turn.began == night.made[1].end
}

test "a recorder that runs for under nine tenths of its time has failed" {
  short = each(Behavior.quits, Behavior.is_too_quick)
  var night = night_with([vela], [short, :works, short, :works, :works, short])
  night.run_for(2h)
  expect night.story() == "1:before 1:before 1:target 1:before 1:target 1:after 1:after"
  attempts = night.saved[1].attempts
  expect attempts[0].target?.outcome == :ended_early
  expect attempts[1].after.map(scan => scan.outcome) == [:ended_early, :succeeded]
}

test "a plan that's over an hour old is made again" {
  var night = night_with([position(18 * 60, -45)])
  night.run_for(1m)
  night.now += 1h
  expect night.observer.current_plan(night.now).stance.free_at == night.now
}

test "the plan is made again when a last day begins" {
  // Both rise in about 45 minutes, and the first sets a little sooner.
  var night = night_with([position(13 * 60, -45)])
  begins = each(10m, 2h)
  until = night.now + begins + 24h
  night.submit_request(Request { ..request_for(position(13 * 60 + 1, -45), 600), until })
  night.run_for(3h)
  first = night.made[0].step

  // The plan isn't yet old enough to be made again for that reason.
  expect first.scan.start < moment("2027-01-07T15:00:00Z")
  expect first.id == if begins == 10m { 2 } else { 1 }
}

test "an observation on its last day doesn't interrupt the one that has the dish" {
  var night = night_with([vela])
  night.run_for(1m)
  night.submit_request(Request { ..request_for(early(), 600), until: night.now + 2h })
  night.run_for(2h)
  expect night.story() == "1:before 1:target 1:after 2:before 2:target 2:after"
}

test "a block whose time has gone by is planned again" {
  var night = night_with([position(14 * 60, -45)])
  night.run_for(1m)
  night.now += 14h
  night.run_for(1h)
  expect night.story() == ""
  night.run_for(24h)
  expect night.saved[1].state() == :calibrated
}

test "a turn from the last source is timed from there" {
  var night = night_with([vela])
  night.run_for(2h)
  expect night.made[0].turning_time() >= longest_turn
  for index in 1..=2 {
    made = night.made[index]
    expect least_turn(night.made[index - 1], made) <= made.turning_time() < longest_turn
  }
}

test "after a turn that failed or was canceled, the dish could be anywhere" {
  // The save outlasts the dish's rest, so the next turn begins without an idle spell.
  var night = night_with([early(), vela], site: Site { ..parkes_site(), retry_seconds: 1 })
  night.save_time = 2s
  night.turns = [:works, each(:breaks, :is_canceled)]
  night.run_for(2h)
  expect night.made[1].step.role is :before and night.made[1].turning_time() >= longest_turn
}

test "a dish that stood idle while the daemon was held up could be anywhere" {
  var night = night_with([vela, early()])
  night.save_time = each(11s, 1m)
  night.run_for(3h)
  expect night.story() == "2:before 2:target 2:after 1:before 1:target 1:after"
  expect night.made.all(made => made.turning_time() >= longest_turn)
  expect night.saved.all((_, observation) => observation.last_setback is none)
}

test "a dish that was left with nothing to do, however briefly, could be anywhere" {
  var night = night_with([vela])
  while night.made.size < 3 { night.run_for(1s) }
  night.run_for(5s)
  night.submit(vela)
  night.run_for(1h)
  expect night.made[3].turning_time() >= longest_turn
}

test "whatever the commands do, the rules hold and every observation is finished" (
  targets: List<(RaMinutes, DecDegrees)>,
  recorders: List<Behavior>,
  turns: List<Behavior>,
  save_seconds: SaveSeconds,
) {
  var night = night_with([], recorders)
  night.save_time = 1s * save_seconds
  night.turns = turns
  for (ra, dec) in targets.first_items(8) {
    night.submit(position(ra, dec))
    night.run_for(7m)
  }

  night.run_for(24h * (2 + recorders.size + turns.size))
  night.check_heights_and_turns()
  for id, observation in night.saved {
    expect observation == night.observer.book.observations[id]
    expect (observation.state() is :calibrated | :uncalibrated | :failed) != observation.is_canceled
    for index, attempt in observation.attempts {
      // The folder has the data of these recorders, after that of any first scans that failed.
      in_folder = night.made.filter(made => made.step.id == id and made.step.attempt == index + 1)
      from = in_folder.find_last_where(made => made.step.role is :before) else panic("it began")
      expect filed_in(attempt)
        == in_folder[from..].map(made => (made.step.role, made.step.scan.start, made.end))
    }

    expect night.made.count(made => made.step.id == id and made.step.role is :target) <= 3
  }
}

test "whatever the commands do, targets keep to their dates, and no other rule gives way" (
  seed: u32,
) {
  var rng = random.new(seed)
  var night = draw_troubled_night(edit rng)
  for _ in 0..16 {
    repeat = if rng.below(3) == 0 { Repeat { every_seconds: 86_164, times: 2 } } else { none }
    night.submit_request(night.draw_dated(edit rng), repeat)
    night.run_for(7m)
  }

  night.run_for(72h)
  night.check_heights_and_turns()
  for made in night.made.filter(made => made.step.role is :target) {
    request = night.saved[made.step.id].request
    start = made.step.scan.start
    expect request.from is some(from) and from <= start
    expect request.until is some(until) and start + 1s * request.seconds + 15s <= until
  }

  for _, observation in night.saved { expect observation.state() is not :waiting }
}

test "whatever the commands do, no target is recorded lower than it asked, even after a restart" (
  seed: u32,
) {
  var rng = random.new(seed)
  var night = draw_troubled_night(edit rng)

  // Several requests share each target.
  targets = List.filled_by(3, _ => position(rng.below(1440), -rng.below(90)))
  for _ in 0..12 {
    night.submit_request(night.draw_raised(edit rng, targets[rng.below(3)]))
    night.run_for(7m)
  }

  night.run_for(1h * rng.below(24))
  night.observer = Observer.new(parkes_site(), Book.of(night.saved.values()), night.now)
  night.run_for(72h)
  night.check_heights_and_turns()
  for made in night.made.filter(made => made.step.role is :target) {
    request = night.saved[made.step.id].request
    start = made.step.scan.start
    track = request.target.track(parkes, start)
    for part in 0..=20 {
      elevation = track.direction(start + (1s * request.seconds + 15s) * part / 20).elevation
      expect request.above is some(above) and F64(elevation) / 1000.0 > above + 0.04
    }
  }
}

test "an observation that lasts until its reference source rises again is calibrated" {
  var night = night_with([])
  night.now = moment("2027-01-07T20:04:00Z")
  night.submit(position(114, -88), 51_102)
  night.run_for(120h)
  expect night.story() == "1:before 1:target 1:after" and night.saved[1].state() == :calibrated
}

test "a target waits after its first scan, if it has to last until its reference source rises again" {
  // The source is down for 12 hours and 9 minutes.
  var night =
    night_with([], site: Site { ..parkes_site(), references: [parkes_site().references[1]] })
  night.submit(near_pole, (11h + 52m).seconds())
  night.run_for(48h)
  expect night.story() == "1:before 1:target 1:after" and night.saved[1].state() == :calibrated
  expect night.made[1].step.scan.start - night.made[0].end > 5m
}

test "an observation that begins overhead, where a moment changes the turn by minutes, is calibrated" {
  place = Place { ..parkes, elevation_limit: 25.0 }
  site = Site { ..parkes_site(), place, allowed_gap_seconds: 302, overrun_seconds: 108 }
  var night = night_with([], site: site)
  night.now = moment("2027-01-07T16:24:00Z")
  night.submit(position(673, -33), 4752)
  night.run_for(48h)
  expect night.story() == "1:before 1:target 1:after" and night.saved[1].state() == :calibrated
}

test "an observation that only fits for a few seconds each day is still made" {
  place = Place { ..parkes, elevation_limit: 15.0 }
  site = Site { ..parkes_site(), place, allowed_gap_seconds: 188, overrun_seconds: 81 }
  var night = night_with([], site: site)
  night.now = moment("2027-01-08T07:41:00Z")

  // That's too close to call, so it's refused, but an earlier version may have accepted it.
  request = request_for(position(21 * 60 + 16, -34), 3366)
  night.submit_request(request)
  expect night.saved.is_empty()
  night.put([Observation { id: 1, request, user: 0, submitted: night.now, max_attempts: 3 }])
  night.run_for(30h)
  expect night.saved[1].state() == :calibrated
}

test "a request that nearly fills a pass weeks ahead is either refused or observed" {
  var night = night_with([])
  night.now = moment("2027-01-07T16:00:00Z")
  seconds = each(3610, 3300)
  from = moment("2027-02-03T00:00:00Z")
  request = request_for(position(12 * 60, -80), seconds)
  night.submit_request(Request { ..request, above: 42.7, from, until: from + 72h })
  if seconds == 3610 and night.saved.is_empty() { return }

  night.run_for(from + (if seconds == 3610 { 72h } else { 24h }) - night.now)
  expect night.saved[1].state() == :calibrated
}

// The cases come from a seed, since generated numbers are mostly small, and these need every size.
test "if every command keeps good time, whatever is accepted is calibrated at its first try" (
  seed: u32,
) {
  var rng = random.new(seed)
  for _ in 0..5 {
    var night = draw_good_night(edit rng)
    for _ in 0..=rng.below(4) {
      longest = if rng.below(3) == 0 { 3600 } else { 86_400 }
      night.submit(position(rng.below(1440), rng.below(100) - 90), 1 + rng.below(longest))
    }

    night.run_for(48h * (1 + night.saved.size))
    check_calibrated_at_first_try(night)
  }
}

test "on a free dish, whatever dates are accepted are met at the first try" (seed: u32) {
  var rng = random.new(seed)
  for _ in 0..20 {
    var night = draw_good_night(edit rng)
    night.submit_request(night.draw_dated(edit rng))
    night.run_for(24h)
    check_calibrated_at_first_try(night)
  }
}

test "on a busy dish, whatever is begun within its dates is calibrated, if commands keep good time" (
  seed: u32,
) {
  var rng = random.new(seed)
  var night = draw_good_night(edit rng)
  for _ in 0..30 { night.submit_request(night.draw_dated(edit rng)) }
  planned = night.observer.blocks_ahead(night.now).size
  night.run_for(24h)
  expect night.made.is_empty() == (planned == 0)
  for _, observation in night.saved {
    expect observation.last_setback is none and observation.state() is :calibrated | :expired
  }
}

test "if commands keep good time, whatever elevation is accepted is met at the first try" (
  seed: u32,
) {
  var rng = random.new(seed)
  for _ in 0..5 {
    var night = draw_good_night(edit rng)
    for _ in 0..=rng.below(4) {
      night.submit_request(night.draw_raised(edit rng, position(rng.below(1440), -rng.below(90))))
    }

    night.run_for(48h * (1 + night.saved.size))
    check_calibrated_at_first_try(night)
  }
}

test "whatever timetable fits an empty dish, its request is accepted, and observed no later" (
  seed: u32,
) {
  var rng = random.new(seed)
  for _ in 0..20 {
    timetable = timetables.draw(edit rng, night_with([]).now)
    (site, start) = (timetable.site, timetable.start)
    until = start + site.scan_length(timetable.request.seconds) + 1s
    for dates in [Dates {}, Dates { from: start }, Dates { until }, Dates { from: start, until }] {
      var night = night_with([], site: site)
      night.submit_request(Request { ..timetable.request, from: dates.from, until: dates.until })
      expect night.saved.size == 1
      night.run_for(until + 2h - night.now)
      expect night.saved[1].last_setback is none and night.saved[1].state() == :calibrated
      expect night.made[1].step.scan.start <= start + 100ms
    }
  }
}

test "if nothing fails, a lone request is observed, however narrowly it was accepted" (seed: u32) {
  var rng = random.new(seed)
  for squeeze in Squeeze.all {
    ahead = if rng.below(3) == 0 { 0s } else { 1h * rng.below(24 * 60) }
    now = night_with([]).now
    timetable = timetables.draw(edit rng, now + ahead)
    from = if ahead == 0s { none } else { some(now + ahead) }

    var accepted = 0, refused = 1_000_000
    while refused - accepted > 1 {
      middle = (accepted + refused) / 2
      is_refused = squeezed(timetable, from, squeeze, middle).saved.is_empty()
      if is_refused { refused = middle } else { accepted = middle }
    }

    // It takes a moment to save the request, and only then is it planned.
    var night = squeezed(timetable, from, squeeze, accepted)
    night.now += 1ms * rng.below(1000)
    night.run_for(ahead + 96h)
    check_calibrated_at_first_try(night)
  }
}
