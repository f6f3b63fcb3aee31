import random
import ./night { Behavior, Night, TurnRun, draw_site, early, least_turn, longest_turn, night_with }
import ./observations { Request }
import ./samples { moment, parkes_site, position, request_for, source_at, vela }

// Plans again, unless an observation has the dish.
pub fn fresh_plan(edit observer: Observer, now: Moment) -> Plan? {
  if observer.job is not none { return none }
  observer.plan = none
  observer.current_plan(now)
}

// Whether there are tries and time left after a failed turn to the second scan.
fn may_turn_again(night: Night, failed: TurnRun) -> Bool {
  site = night.observer.site
  Step { id, attempt, source, .. } = failed.step
  failures = night.turns_run.count(turn => {
    (turn.step.id, turn.step.attempt, turn.step.role) == (id, attempt, :after)
      and turn.behavior is not :works
      and turn.end <= failed.end
  })

  target = night.saved[id].attempts[attempt - 1].target else panic("it came first")
  arrival = failed.end + 1s * site.retry_seconds + longest_turn
  length = 1s * (site.reference_seconds + site.overrun_seconds + site.stop_seconds)
  window = source.track(site.place, arrival).next_window(arrival, length) else return false
  failures < site.max_attempts and window.start < target.end + 1s * site.allowed_gap_seconds
}

test "each observation is bracketed, and the one that sets first goes first" {
  var night = night_with([vela, early()])
  night.run_for(2h)
  expect night.story() == "2:before 2:target 2:after 1:before 1:target 1:after"
  expect night.saved[1].state() == :calibrated and night.saved[2].state() == :calibrated
  expect night.made[0].step.command[0] == "sh" and night.made[1].step.command == ["record"]
}

test "a failed recorder gives up the rest of its block, and is tried again" {
  var night = night_with([vela], [:works, each(:breaks, :hangs)])
  night.run_for(2h)
  expect night.story() == "1:before 1:target 1:before 1:target 1:after"
  expect night.made.map(made => made.step.attempt) == [1, 1, 2, 2, 2]
  expect night.saved[1].state() == :calibrated
  expect night.made[2].step.scan.start - night.made[1].end < 5m
}

test "others use the dish while a failed observation waits to be tried again" {
  site = Site { ..parkes_site(), retry_seconds: 1800 }
  var night = night_with([early(), vela], [:works, :breaks], site)
  night.run_for(2h)
  expect night.story() == "1:before 1:target 2:before 2:target 2:after 1:before 1:target 1:after"
}

test "an observation fails after its last attempt" {
  var night = night_with([vela], [:works, :breaks, :works, :breaks, :works, :breaks])
  night.run_for(48h)
  expect night.made.size == 6 and night.saved[1].state() == :failed
  expect night.saved[1].last_setback?.reason == "the target's recording exited with code 1"
}

test "a failed first scan or turn costs no attempt, and the target isn't recorded without it" {
  var night = night_with([vela], [:breaks, :breaks, :hangs])
  night.turns = [:breaks, :hangs, :breaks]
  night.run_for(2h)
  expect night.story() == "1:before 1:before 1:before 1:before 1:target 1:after"
  expect night.saved[1].attempts.size == 1 and night.saved[1].state() == :calibrated
}

test "a failed turn rests the whole dish" {
  var night = night_with([early(), vela], site: Site { ..parkes_site(), retry_seconds: 1800 })
  began = night.now
  night.turns = [:breaks]
  night.run_for(3h)
  expect night.made[0].turn.began >= began + 30m
}

test "a failed second scan is tried again while the gap allows" {
  var night = night_with([vela], [:works, :works, :breaks])
  night.run_for(2h)
  expect night.story() == "1:before 1:target 1:after 1:after"
  expect night.saved[1].state() == :calibrated
}

test "the turns to the second scan and the scan itself each have their own tries" {
  site = Site { ..parkes_site(), allowed_gap_seconds: 3600 }
  var night = night_with([vela, vela], [:works, :works, :breaks, :breaks], site)
  night.turns = [:works, :works, :breaks, :works, :breaks, :works]
  night.run_for(4h)
  expect night.story() == "1:before 1:target 1:after 1:after 1:after 2:before 2:target 2:after"
  expect night.saved[1].state() == :calibrated
}

test "failed turns add up over an attempt's second scans" {
  site = Site { ..parkes_site(), allowed_gap_seconds: 3600 }
  var night = night_with([vela], [:works, :works, :breaks], site)
  night.turns = [:works, :works, :breaks, :breaks, :works, :breaks]
  night.run_for(4h)
  expect night.story() == "1:before 1:target 1:after 1:before 1:target 1:after"
}

test "a turn isn't tried again if the reference source would have set" {
  // It sets at 14:48, which leaves room for a rest of a minute but not of half an hour.
  retry_seconds = each(60, 1800)
  references = [source_at(position(2 * 60 + 35, -45))]
  site = Site { ..parkes_site(), references, allowed_gap_seconds: 3600, retry_seconds }
  var night = night_with([early()], site: site)
  night.turns = [:works, :works, :breaks]
  while night.turns_run.size < 3 { night.run_for(1s) }
  night.run_for(1s)
  expect night.observer.state_of(night.saved[1])
    == if retry_seconds == 60 { :running } else { :waiting }
}

test "once the gap has passed, the data stays uncalibrated" {
  site = Site { ..parkes_site(), allowed_gap_seconds: 200, max_attempts: each(1, 2) }
  var night = night_with([vela], [:works, :works, :hangs], site)
  night.run_for(2h)
  expect night.story().starts_with("1:before 1:target 1:after")
  expect night.saved[1].attempts[0].after.size == 1
  expect night.saved[1].state() == if site.max_attempts == 1 { :uncalibrated } else { :calibrated }
}

test "whichever turns fail, a good recording is given up only for lack of tries or time" (
  seed: u32,
) {
  var rng = random.new(seed)
  site = Site {
    ..draw_site(edit rng),
    allowed_gap_seconds: 400 + rng.below(2000),
    retry_seconds: 1 + rng.below(300),
    max_attempts: 1 + rng.below(4),
  }

  var night = night_with([], site: site)
  night.now += 1m * rng.below(1440)
  night.recorders = List.filled_by(30, _ => if rng.below(4) == 0 { :breaks } else { :works })
  night.turns = List.filled_by(60, _ => match rng.below(12) {
    0 => :hangs
    1..=4 => :breaks
    else => :works
  })

  for _ in 0..6 {
    night.submit(position(rng.below(1440), rng.below(70) - 90), 1 + rng.below(3600))
  }

  night.run_for(96h)
  for index, turn in night.turns_run {
    if turn.behavior is :works { continue }
    next = night.turns_run.get(index + 1)
    rested = turn.end + 1s * site.retry_seconds
    if next is some(later) { expect later.start >= rested }

    is_retried = next is some(later) and later.step.role is not :before
    expect is_retried == (turn.step.role is :after and may_turn_again(night, turn))
    if is_retried {
      expect next?.step.id == turn.step.id and next?.start == rested + 1ms
    }
  }

  for made in night.made {
    expect made.step.scan.track.is_up_throughout(made.step.scan.start, made.end)
    expect made.turn.is_from_last_source or made.turning_time() >= longest_turn
  }
}

test "nine tenths of a recorder's time is enough, and the next scan moves up" {
  var night = night_with([vela], [:is_quick, :is_quick, :is_quick])
  night.run_for(2h)
  expect night.saved[1].attempts.size == 1 and night.saved[1].state() == :calibrated
  expect night.story() == "1:before 1:target 1:after"
  expect night.made[2].turn.began == night.made[1].end
}

test "a recorder that runs for under nine tenths of its time has failed" {
  short = each(Behavior.quits, Behavior.is_too_quick)
  var night = night_with([vela], [short, :works, short, :works, :works, short])
  night.run_for(2h)
  expect night.story() == "1:before 1:before 1:target 1:before 1:target 1:after 1:after"
  attempts = night.saved[1].attempts
  expect attempts[0].target?.outcome == :ended_early
  expect attempts[1].after.map(scan => scan.outcome) == [:ended_early, :succeeded]
}

test "a plan that's over an hour old is made again" {
  var night = night_with([position(18 * 60, -45)])
  night.run_for(1m)
  night.now += 1h
  expect night.observer.current_plan(night.now).stance.free_at == night.now
}

test "the plan is made again when a last day begins" {
  // Both rise in about 45 minutes, and the first sets a little sooner.
  var night = night_with([position(13 * 60, -45)])
  begins = each(10m, 2h)
  until = night.now + begins + 24h
  night.submit_request(Request { ..request_for(position(13 * 60 + 1, -45), 600), until })
  night.run_for(3h)
  first = night.made[0].step

  // The plan isn't yet old enough to be made again for that reason.
  expect first.scan.start < moment("2027-01-07T15:00:00Z")
  expect first.id == if begins == 10m { 2 } else { 1 }
}

test "an observation on its last day doesn't interrupt the one that has the dish" {
  var night = night_with([vela])
  night.run_for(1m)
  night.submit_request(Request { ..request_for(early(), 600), until: night.now + 2h })
  night.run_for(2h)
  expect night.story() == "1:before 1:target 1:after 2:before 2:target 2:after"
}

test "a block whose time has gone by is planned again" {
  var night = night_with([position(14 * 60, -45)])
  night.run_for(1m)
  night.now += 14h
  night.run_for(1h)
  expect night.story() == ""
  night.run_for(24h)
  expect night.saved[1].state() == :calibrated
}

test "a turn from the last source is timed from there" {
  var night = night_with([vela])
  night.run_for(2h)
  expect night.made[0].turning_time() >= longest_turn
  for index in 1..=2 {
    made = night.made[index]
    expect least_turn(night.made[index - 1], made) <= made.turning_time() < longest_turn
  }
}

test "after a turn that failed or was canceled, the dish could be anywhere" {
  // The save outlasts the dish's rest, so the next turn begins without an idle spell.
  var night = night_with([early(), vela], site: Site { ..parkes_site(), retry_seconds: 1 })
  night.save_time = 2s
  night.turns = [:works, each(:breaks, :is_canceled)]
  night.run_for(2h)
  expect night.made[1].step.role is :before and night.made[1].turning_time() >= longest_turn
}

test "a dish that stood idle while the daemon was held up could be anywhere" {
  var night = night_with([vela, early()])
  night.save_time = each(11s, 1m)
  night.run_for(3h)
  expect night.story() == "2:before 2:target 2:after 1:before 1:target 1:after"
  expect night.made.all(made => made.turning_time() >= longest_turn)
  expect night.saved.all((_, observation) => observation.last_setback is none)
}

test "a dish that was left with nothing to do, however briefly, could be anywhere" {
  var night = night_with([vela])
  while night.made.size < 3 { night.run_for(1s) }
  night.run_for(5s)
  night.submit(vela)
  night.run_for(1h)
  expect night.made[3].turning_time() >= longest_turn
}
