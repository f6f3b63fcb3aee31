import ./samples { moment, request_for, vela }

test "an interval is whole seconds or whole star days" {
  expect ["1s", "90m", "1.5h", "14d", "1sd", "7sd"].map(text => interval_seconds(text))
    == [1, 5400, 5400, 1_209_600, 86_164, 603_148]

  for text in ["", "7", "0s", "-1h", "1.5s", "500ms", "sd", "0sd", "-1sd", "1.5sd", "1d1sd"] {
    expect interval_seconds(text) is none
  }

  expect interval_seconds("{Int.max_value()}sd") is none
}

test "the first visit runs from now for one interval, unless it's given dates" {
  now = moment("2027-03-01T00:00:00Z")
  (from, until, start, end): (Moment?, Moment?, Moment, Moment) = each(
    (none, none, now, now + 1h),
    (now - 5m, none, now - 5m, now + 55m),
    (none, now + 20m, now, now + 20m),
    (now + 5m, now + 20m, now + 5m, now + 20m),
  )

  request = Request { ..request_for(vela, 60), from, until }
  expect Repeat { every_seconds: 3600, times: 3 }.visits(request, now)
    == [0s, 1h, 2h].map(shift => Request { ..request, from: start + shift, until: end + shift })
}
