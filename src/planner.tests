import random
import ./samples {
  DecDegrees, RaMinutes, moment, parkes, parkes_site, polaris, position, south_pole,
}
import ./sky { Position }

// The sidereal time at Parkes is about 07:00.
fn now() -> Moment { moment("2027-01-07T14:00:00Z") }

fn candidate(id: Int, target: Position, minutes: Int) -> Candidate {
  Candidate {
    id,
    track: Track.new(parkes, target, now()),
    seconds: minutes * 60,
    not_before: now(),
  }
}

fn plan_of(candidates: [Candidate]) -> Plan {
  Plan.new(parkes_site(), Stance { free_at: now() }, candidates)
}

fn order(plan: Plan) -> List<Int> { plan.entries.map(entry => entry.id) }

test "of the targets that are up, the one that sets soonest goes first" {
  plan = plan_of([
    candidate(1, south_pole, 20),
    candidate(2, position(8 * 60, -45), 20),
    candidate(3, position(4 * 60, -45), 20),
    candidate(4, position(6 * 60, -45), 20),
  ])
  expect order(plan) == [3, 4, 2, 1]
}

test "a tie goes to the earlier request" {
  target = position(6 * 60, -45)
  expect order(plan_of([candidate(2, target, 20), candidate(1, target, 20)])) == [1, 2]
}

test "a long observation doesn't block a short pass that's about to begin, but a short one may go first" {
  brief = candidate(3, position(9 * 60, 25), 60)
  plan = plan_of([candidate(1, position(9 * 60, -60), 150), candidate(2, south_pole, 10), brief])
  expect order(plan) == [2, 3, 1]
  expect plan.entries[2].block.after.end < now() + 8h
}

test "what doesn't fit in today's pass goes in tomorrow's, and the rest is left for later" {
  brief = position(9 * 60, 25)
  plan = plan_of([candidate(1, brief, 90), candidate(2, brief, 90), candidate(3, brief, 90)])
  expect order(plan) == [1, 2]
  expect plan.entries[1].sets - plan.entries[0].sets == sky.sidereal_day
}

test "nothing is planned for no requests, or for a target that never rises" {
  expect plan_of([]).first_turn_at() is none
  expect order(plan_of([candidate(1, polaris, 1)])).is_empty()
}

test "an observation that's waiting to be tried again lets others go first" {
  paused = Candidate { ..candidate(1, position(5 * 60, -45), 20), not_before: now() + 1h }
  plan = plan_of([paused, candidate(2, position(8 * 60, -45), 20)])
  expect order(plan) == [2, 1] and plan.entries[1].block.before.start >= now() + 1h
}

test "the dish doesn't turn until it has to" {
  plan = plan_of([candidate(1, position(18 * 60, -45), 20)])
  expect plan.first_turn_at() == plan.entries[0].block.before.start - 460s
  expect plan_of([candidate(1, south_pole, 20)]).first_turn_at() == now()
}

fn dated(id: Int, target: Position, minutes: Int, from: Duration?, until: Duration?) -> Candidate {
  dates = Dates { from: from.map(time => now() + time), until: until.map(time => now() + time) }
  Candidate { ..candidate(id, target, minutes), dates }
}

test "a target starts right at `from`, and its reference scans lie outside its dates" {
  block = plan_of([dated(1, position(8 * 60, -45), 20, 1h, 1h + 20m + 16s)]).entries[0].block
  expect block.target.start == now() + 1h
  expect block.before.end < now() + 1h and block.after.start > now() + 1h + 20m + 16s
}

test "dates need room for the overrun and the stop, and a moment to start" {
  spare = each(0s, 14s, 15s)
  expect plan_of([dated(1, south_pole, 20, 1h, 1h + 20m + spare)]).entries.is_empty()
}

test "a pass counts as setting at `until`, if that's sooner" {
  until = each(2h, 20h)
  plan = plan_of([candidate(1, position(6 * 60, -45), 20), dated(2, south_pole, 20, none, until)])
  expect order(plan) == if until == 2h { [2, 1] } else { [1, 2] }
}

test "targets on their last day go first, by their setting, unless they keep failing to start" {
  urgent = [(2, 8), (3, 7)].map(((id, hour)) => {
    Candidate { ..dated(id, position(hour * 60, -45), 20, none, 20h), is_on_last_day: true }
  })

  early = candidate(1, position(6 * 60, -45), 20)
  expect order(plan_of([early, urgent[0], urgent[1]])) == [3, 2, 1]
  expect order(plan_of([early, urgent[0], Candidate { ..urgent[1], times_behind: 1 }])) == [2, 1, 3]
}

test "the plan covers the first two passes in the dates, however far off" {
  brief = position(9 * 60, 25)
  from = sky.sidereal_day * 700
  plan = plan_of([1, 2, 3].map(id => dated(id, brief, 90, from, none)))
  expect order(plan) == [1, 2]
  expect now() + from < plan.entries[0].sets < now() + from + 4h
  expect plan.entries[1].sets - plan.entries[0].sets == sky.sidereal_day
}

test "whatever fits from some moment on also fits in dates that have one second more" (seed: u32) {
  var rng = random.new(seed)
  for _ in 0..20 {
    (target, minutes) = (position(rng.below(1440), -rng.below(90)), 1 + rng.below(120))
    from = 1h + 1s * rng.below(86_400)
    open = plan_of([dated(1, target, minutes, from, none)]).entries.first() else continue
    scan = open.block.target
    expect scan.start >= now() + from

    tight = plan_of([dated(1, target, minutes, from, scan.end + 1s - now())])
    expect tight.entries[0].block.target.start == scan.start
  }
}

test "on a free dish, a target that's up starts right at `from`, however the sky has moved" (
  seed: u32,
) {
  var rng = random.new(seed)
  reference = position(rng.below(1440), -rng.below(70))
  site = Site { ..parkes_site(), references: [samples.source_at(reference)] }
  for _ in 0..20 {
    from = 1h + 1s * rng.below(86_400)
    wanted = dated(1, position(rng.below(1440), -rng.below(90)), 10, from, none)
    start = now() + from
    are_up = wanted.track.is_up_throughout(start, start + 11m)
      and Track.new(parkes, reference, now()).is_up_throughout(start - 15m, start + 25m)
    if not are_up { continue }

    plan = Plan.new(site, Stance { free_at: now() }, [wanted])
    expect plan.entries[0].block.target.start == start
  }
}

test "on a free dish, a target starts as it climbs through its elevation, with no second to spare" (
  seed: u32,
) {
  var rng = random.new(seed)
  reference = position(rng.below(1440), -rng.below(70))
  site = Site { ..parkes_site(), references: [samples.source_at(reference)] }
  for _ in 0..50 {
    target = position(rng.below(1440), -rng.below(90))
    track = Track.new(parkes, target, now(), F64(31 + rng.below(59)))
    pass = track.next_window(now(), 1m) else continue
    is_reference_up =
      Track.new(parkes, reference, now()).is_up_throughout(pass.start - 15m, pass.set + 15m)
    if pass.start < now() + 1h or not is_reference_up { continue }

    seconds = (pass.set - pass.start).seconds() - 15
    wanted = Candidate { id: 1, track, seconds, not_before: now() }
    plan = Plan.new(site, Stance { free_at: now() }, [wanted])
    expect plan.entries.first()?.block.target.start == pass.start
  }
}

test "a target starts as its pass begins, though its reference source goes overhead just before" {
  site = Site { ..parkes_site(), references: [samples.source_at(position(3 * 60 + 39, -33))] }
  for tenths in 740..=755 {
    track = Track.new(parkes, position(4 * 60 + 3, -19), now(), F64(tenths) / 10.0)
    pass = track.next_window(now(), 1m) else panic("it gets to 76 degrees")
    seconds = (pass.set - pass.start).seconds() - 15
    wanted = Candidate { id: 1, track, seconds, not_before: now() }
    plan = Plan.new(site, Stance { free_at: now() }, [wanted])
    expect plan.entries.first()?.block.target.start == pass.start
  }
}

test "a source that has failed less is used even if it only fits after the next observation" {
  target = position(5 * 60, -60)
  (near, far) = (samples.source_at(target), samples.source_at(position(5 * 60, -52)))
  site = Site { ..parkes_site(), references: [near, far] }

  // Before the urgent one, there's just room with the near source. After a long one, the far source
  // would be over twice the gap late.
  minutes = each(1, 20)
  urgent = dated(1, target, minutes, 21m, 21m + 1m * minutes + 16s)
  other = Candidate { ..candidate(2, target, 5), source_failures: Map.of_pairs([(near, 1)]) }
  plan = Plan.new(site, Stance { free_at: now() }, [urgent, other])
  expect plan.entries.map(entry => (entry.id, entry.block.reference))
    == if minutes == 1 { [(1, near), (2, far)] } else { [(2, near), (1, near)] }
}

fn candidates_for(requests: [(RaMinutes, DecDegrees, u8)]) -> List<Candidate> {
  var candidates = List<Candidate>()
  for id, (ra, dec, minutes) in requests {
    candidates.push(candidate(id, position(ra, dec), Int(minutes) + 1))
  }

  candidates
}

test "no target loses its place to one that sets later" (
  requests: List<(RaMinutes, DecDegrees, u8)>,
) {
  candidates = candidates_for(requests.first_items(12))
  entries = plan_of(candidates).entries
  for entry in entries {
    later = entries.filter(other => other.sets > entry.sets).map(other => other.id)
    without_later = plan_of(candidates.filter(each => not later.has(each.id)))
    same = without_later.entries.first_where(other => other.id == entry.id)
    expect same?.block.target.start == entry.block.target.start
  }
}

test "each observation is planned once at most, in a pass of its own target" (
  requests: List<(RaMinutes, DecDegrees, u8)>,
) {
  candidates = candidates_for(requests)
  plan = plan_of(candidates)
  expect Set.of(order(plan)).size == plan.entries.size
  for entry in plan.entries {
    wanted = candidates[entry.id]
    scan = entry.block.target
    expect scan.end - scan.start > 1s * wanted.seconds and scan.end <= entry.sets
    expect wanted.track.is_up_throughout(scan.start, scan.end)
  }

  // The dish isn't left idle if anything could be observed.
  expect plan.entries.is_empty() == candidates.all(each => plan_of([each]).entries.is_empty())
}
