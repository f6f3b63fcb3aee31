// The answers to questions that change nothing.
import ./observer { Observer }
import ./protocol { Booking, Report, Summaries, Summary, Timetable }

pub fn summaries(observer: Observer) -> Summaries {
  observations = observer.book.observations.map((id, observation) => Summary {
    id,
    name: observation.request.target.name,
    state: observer.state_of(observation),
    attempts: observation.attempts.size,
    note: observation.last_setback?.reason,
  })

  Summaries { observations }
}

pub fn report(observer: Observer, id: Int) -> Report {
  claim if succeeds and result.calibrated_attempt is some(number) {
    result.observation.attempts[number - 1].is_calibrated()
  }

  observation = observer.book.get(id)
  index = observation.attempts.find_where(attempt => attempt.is_calibrated())
  Report {
    state: observer.state_of(observation),
    calibrated_attempt: index.map(i => i + 1),
    observation,
  }
}

pub fn timetable(edit observer: Observer, now: Moment) -> Timetable {
  ahead = observer.blocks_ahead(now)
  blocks = ahead.map(((id, block)) => Booking {
    id,
    name: observer.book.observations[id].request.target.name,
    reference: block.reference.name,
    start: block.before.start,
    target_start: block.target.start,
    end: block.after.end,
  })

  planned = Set.of(blocks.map(booking => booking.id))
  unplanned = observer.book.observations.filter_map((id, observation) => {
    if observation.state() is :waiting and not planned.has(id) { id } else { none }
  })

  Timetable { blocks, unplanned }
}
