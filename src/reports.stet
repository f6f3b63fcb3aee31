// The answers to questions that change nothing.
import ./observer { Observer }
import ./protocol { Booking, Report, Summaries, Summary, Timetable }

// Whether a list has a line for every observation, and each has its own observation's state.
pub spec fn is_status(observer: Observer, status: Summaries) -> Bool {
  status.observations.map(summary => summary.id) == observer.book.observations.keys()
    and every summary in status.observations {
      observer.book.observations.get(summary.id) is some(observation)
        and observer.is_state_of(observation, summary.state)
    }
}

// Whether a report has an observation and its state, and names an attempt as calibrated if any is.
pub spec fn is_report(observer: Observer, id: Int, shown: Report) -> Bool {
  attempts = shown.observation.attempts
  observer.book.observations.get(id) == shown.observation
    and observer.is_state_of(shown.observation, shown.state)
    and match shown.calibrated_attempt {
      some(number) => attempts.get(number - 1) is some(attempt) and attempt.is_calibrated()
      none => every attempt in attempts { not attempt.is_calibrated() }
    }
}

pub fn summaries(observer: Observer) -> Summaries {
  claim is_status(observer, result)

  observations = observer.book.observations.map((id, observation) => Summary {
    id,
    name: observation.request.target.name,
    state: observer.state_of(observation),
    attempts: observation.attempts.size,
    note: observation.last_setback?.reason,
  })

  Summaries { observations }
}

pub fn report(observer: Observer, id: Int) -> Report {
  claim if succeeds {
    is_report(observer, id, result)
  } else {
    not observer.book.observations.has(id)
  }

  observation = observer.book.get(id)
  index = observation.attempts.find_where(attempt => attempt.is_calibrated())
  Report {
    state: observer.state_of(observation),
    calibrated_attempt: index.map(i => i + 1),
    observation,
  }
}

pub fn timetable(edit observer: Observer, now: Moment) -> Timetable {
  ahead = observer.blocks_ahead(now)
  blocks = ahead.map(((id, block)) => Booking {
    id,
    name: observer.book.observations[id].request.target.name,
    reference: block.reference.name,
    start: block.before.start,
    target_start: block.target.start,
    end: block.after.end,
  })

  planned = Set.of(blocks.map(booking => booking.id))
  unplanned = observer.book.observations.filter_map((id, observation) => {
    if observation.state() is :waiting and not planned.has(id) { id } else { none }
  })

  Timetable { blocks, unplanned }
}
