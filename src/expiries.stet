// Which observations are still waiting when their dates have passed.
import ./observations { Observation }
import ./observer { Observer }

// When an observation will expire, if it's still waiting by then.
fn time_of(observer: Observer, observation: Observation) -> Moment? {
  until = try observation.request.until
  if observer.state_of(observation) is :waiting { until } else { none }
}

pub fn next_time(observer: Observer) -> Moment? {
  observer.book.observations.filter_map((_, observation) => time_of(observer, observation)).min()
}

// Returns what those that are overdue would become. They still wait until they're saved and `put`.
pub fn draft(observer: Observer, now: Moment) -> List<Observation> {
  claim every expired in result {
    observer.book.observations.get(expired.id) is some(known)
      and identical(expired, Observation { ..known, is_expired: true })
      and is_overdue(observer, known, now)
  }

  claim every id, known in observer.book.observations {
    if is_overdue(observer, known, now) {
      any expired in result { expired.id == id }
    }
  }

  observer.book.observations.filter_map((_, observation) => {
    is_due = time_of(observer, observation) is some(expiry) and expiry <= now
    if is_due { Observation { ..observation, is_expired: true } } else { none }
  })
}

pub spec fn is_overdue(observer: Observer, observation: Observation, now: Moment) -> Bool {
  observation.state() is :waiting
    and not observer.has_dish(observation.id)
    and observation.request.until is some(until)
    and until <= now
}
