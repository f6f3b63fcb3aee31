import ./admission { now, vela_between }
import ./mount { Stance }
import ./planner { Plan }
import ./samples { parkes_site, request_for, vela }

fn vela_in(book: Book) -> Observation {
  book.draft(parkes_site(), request_for(vela, 600), 0, now())[0]
}

fn candidates_in(book: Book) -> List<Candidate> {
  book.candidates(parkes_site(), Failures.new(), now())
}

test "ids go on from the highest that was saved" {
  first = vela_in(Book {})
  expect vela_in(Book.of([Observation { ..first, id: 7 }, first])).id == 8
}

test "only waiting observations are planned, or count toward the quota" {
  first = vela_in(Book {})
  var book = Book {}
  for id in 1..=max_waiting { book.put(Observation { ..first, id }) }
  expect vela_in(book) fails :too_many

  book.put(Observation { ..first, is_canceled: true })
  expect vela_in(book).id == max_waiting + 1
  expect candidates_in(book).first()?.id == 2
}

test "a candidate isn't planned before its time to be tried again" {
  var failures = Failures.new()
  failures.set_retry_time(1, now() + 1m)
  book = Book.of([vela_in(Book {})])
  expect book.candidates(parkes_site(), failures, now())[0].not_before == now() + 1m
}

test "requests for one target set together, though their dates begin at different times" {
  first = vela_in(Book {})
  var book = Book {}
  for index, from in [20h, 12h, 16h, 8h] {
    book.put(Observation { ..first, id: index + 1, request: vela_between(24h * 3 + from, none) })
  }

  candidates = candidates_in(book)
  plan = Plan.new(parkes_site(), Stance { free_at: now() }, candidates)
  expect plan.entries.all(entry => entry.sets == plan.entries[0].sets)
  expect plan.entries.map(entry => entry.id) == [1, 2, 3, 4]
}

test "the last day is counted from now or `from`, whichever is later" {
  (from, until, expected): (Duration?, Duration?, Bool) = each(
    (none, none, false),
    (1h, none, false),
    (none, 24h, true),
    (none, 24h + 1us, false),
    (-100h, 24h, true),
    (100h, 124h, true),
    (100h, 124h + 1us, false),
  )
  book = Book.of([Observation { ..vela_in(Book {}), request: vela_between(from, until) }])
  expect candidates_in(book)[0].is_on_last_day == expected
}
