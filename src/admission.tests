import ./book { Book }
import ./samples { moment, parkes_site, polaris, position, request_for, source_at, vela }
import ./sky { Above }

pub fn now() -> Moment { moment("2027-01-07T14:00:00Z") }

pub fn vela_between(from: Duration?, until: Duration?) -> Request {
  Request {
    ..request_for(vela, 600),
    from: from.map(time => now() + time),
    until: until.map(time => now() + time),
  }
}

fn daily(times: Int) -> Repeat { Repeat { every_seconds: 86_400, times } }

fn refusal_of(request: Request, site: Site = parkes_site(), repeat: Repeat? = none) -> Refusal? {
  _ = Book.of([]).draft(site, request, 0, now(), repeat) catch e {
    return match e {
      Refusal(refusal) => refusal
      ImpossibleVisit(visit) => visit.refusal
    }
  }

  none
}

test "a request that could never be observed is refused, with the reason" {
  book = Book.of([])
  site = parkes_site()
  expect book.draft(site, request_for(polaris, 60), 0, now()) fails :never_rises
  expect book.draft(site, request_for(vela, 12 * 3600), 0, now()) fails :sets_too_soon

  opposite = Site { ..site, references: [source_at(position(20 * 60, 0))] }
  expect book.draft(opposite, request_for(vela, 60), 0, now()) fails :no_reference
}

test "a target that's down, or about to set, is accepted for its next pass" {
  at = now() + 30m * each(0..48)
  expect Book.of([]).draft(parkes_site(), request_for(vela, 3600), 0, at)[0].id == 1
}

test "dates have to be in order, and at most 730 days ahead" {
  limit = 24h * 730
  expect refusal_of(vela_between(1h, each(1h, 0s))) == :ends_too_soon
  expect refusal_of(vela_between(limit + 1us, none)) == :too_far_ahead
  expect refusal_of(vela_between(none, limit + 1us)) == :too_far_ahead
  expect refusal_of(vela_between(limit, none)) is none
  expect refusal_of(vela_between(-forever, limit)) is none
}

test "the dates are blamed only if the target could be observed after them" {
  expect refusal_of(vela_between(none, each(-1h, 0s, 15m))) == :outside_dates
  opposite = Site { ..parkes_site(), references: [source_at(position(20 * 60, 0))] }
  expect refusal_of(vela_between(none, 15m), opposite) == :no_reference
}

test "a series' dates may touch but not overlap, and its last may be 730 days ahead" {
  expect refusal_of(vela_between(1h, 25h), repeat: daily(2)) is none
  expect refusal_of(vela_between(1h, 25h + 1us), repeat: daily(2)) == :visits_overlap
  expect refusal_of(vela_between(none, 25h), repeat: daily(2)) == :visits_overlap
  expect refusal_of(vela_between(none, 0s), repeat: daily(2)) == :ends_too_soon
  expect refusal_of(vela_between(none, none), repeat: daily(730)) is none
  expect refusal_of(vela_between(1us, none), repeat: daily(730)) == :too_far_ahead

  endless = Repeat { every_seconds: Int.max_value(), times: 1000 }
  request = each(vela_between(none, none), vela_between(none, 2h), vela_between(-forever, 2h))
  expect refusal_of(request, repeat: endless) == :too_far_ahead
}

test "a series may begin in the past, so long as its first visit can still be made" {
  expect refusal_of(vela_between(-23h, none), repeat: daily(3)) is none
  expect Book.of([])
    .draft(parkes_site(), vela_between(-24h, none), 0, now(), daily(3)) fails ImpossibleVisit {
      number: 1,
      refusal: :outside_dates,
    }
}

test "under the dish's limit, the elevation asked for is blamed only if it isn't met" {
  // This one gets to 20 degrees, and Vela is above the limit for 10 hours and above 20 for 12.
  low = position(0, 37)
  (target, hours, above, expected): (sky.Position, Int, Above, Refusal) = each(
    (low, 1, 25.0, :never_that_high(25.0)),
    (low, 1, 10.0, :never_rises),
    (polaris, 1, 0.0, :never_that_high(0.0)),
    (vela, 13, 20.0, :sinks_too_soon(20.0)),
    (vela, 11, 20.0, :sets_too_soon),
  )
  expect refusal_of(Request { ..request_for(target, hours * 3600), above }) == expected
}

test "a recording that would all but fill its pass is refused as too long for it" {
  (above, expected): (Above?, Refusal) = each((none, :sets_too_soon), (55.0, :sinks_too_soon(55.0)))
  site = Site { ..parkes_site(), references: [source_at(samples.south_pole)] }
  track = Track.new(site.place, vela, now(), above)
  pass = track.next_window(now() + 12h, 1s) else panic("it rises")
  longest = (pass.set - pass.start).seconds() - 15
  expect refusal_of(Request { ..request_for(vela, longest - 1), above }, site) == expected
  expect refusal_of(Request { ..request_for(vela, longest - 10), above }, site) is none
}
