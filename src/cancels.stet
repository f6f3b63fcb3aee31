// Which observations a cancel covers.
import ./observations { Observation }
import ./observer { Observer }
import ./refusals { Refusal }

// Returns what a cancel would change. That doesn't take effect until it's saved and `put`.
pub fn draft(observer: Observer, id: Int, with_later: Bool) -> List<Observation> {
  claim if succeeds { are_drafts_of(observer, result, id, with_later) }

  asked = observer.book.get(id)
  canceled = observer.book.observations.filter_map((other_id, other) => {
    is_meant = other_id == id or (with_later and other.follows(asked))
    if is_meant and observer.state_of(other) is :waiting | :running {
      Observation { ..other, is_canceled: true }
    } else {
      none
    }
  })

  if canceled.is_empty() {
    fail if with_later and asked.visit is not none {
      Refusal.all_finished
    } else {
      Refusal.finished
    }
  }

  canceled
}

// Whether a cancel covers an observation, which is one that it names and that hasn't finished.
spec fn covers(observer: Observer, known: Observation, id: Int, with_later: Bool) -> Bool {
  asked = observer.book.observations.get(id) else return false
  is_later_visit = known.id > id
    and known.visit is some(own)
    and asked.visit is some(visit)
    and known.id - id == own.number - visit.number

  (known.id == id or (with_later and is_later_visit))
    and (observer.has_dish(known.id) or known.state() is :waiting)
}

// Whether these are all that a cancel covers, and no others, and it covers something.
pub spec fn are_drafts_of(
  observer: Observer,
  drafts: [Observation],
  id: Int,
  with_later: Bool,
) -> Bool {
  not drafts.is_empty()
    and every draft in drafts {
      observer.book.observations.get(draft.id) is some(known)
        and identical(draft, Observation { ..known, is_canceled: true })
        and covers(observer, known, id, with_later)
    }
    and every other, known in observer.book.observations {
      if covers(observer, known, id, with_later) {
        any draft in drafts { draft.id == other }
      }
    }
}
