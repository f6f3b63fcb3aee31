// Files each recording under the attempt and the scan that it belongs to.
import ./observations { Attempt, Recording }
import ./site { Site, Source }

pub table Role | title: Str {
  before       | "the first reference scan"
  target       | "the target's recording"
  after        | "the second reference scan"
}

// Where a recording belongs in an observation. Attempts count from 1, as their folders do. Only a
// reference scan has a `reference`.
pub spec data Slot { attempt: Int, role: Role, reference: Source? }

// The slot that the next scan for a role would have.
pub spec fn next_slot(attempts: [Attempt], role: Role, reference: Source) -> Slot {
  Slot {
    attempt: attempts.size + if role is :before { 1 } else { 0 },
    role,
    reference: if role is :target { none } else { reference },
  }
}

// The latest recording that's filed in a slot.
pub spec fn Slot.latest_in(self, attempts: [Attempt]) -> Recording? {
  attempt = attempts.get(@attempt - 1) else return none
  match @role {
    :before => attempt.before
    :target => attempt.target
    :after => attempt.after.last()
  }
}

// Whether the scan for a role is the one that comes next. A first scan begins a new attempt, and
// the others go with that one.
pub spec fn is_due(attempts: [Attempt], role: Role, reference: Source) -> Bool {
  if role is :before { return true }
  attempt = attempts.last() else return false
  attempt.reference == reference and (attempt.target is none) == (role is :target)
}

// Whether the attempts have gained just this recording, in its slot, and have lost nothing. A first
// scan that failed isn't kept.
pub spec fn Slot.has_gained(
  self,
  site: Site,
  recording: Recording,
  was: [Attempt],
  now: [Attempt],
) -> Bool {
  opaque

  if @role is :before and recording.outcome is not :succeeded { return now == was }
  filed = now.last() else return false
  if @attempt != now.size { return false }
  if @role is not :target and @reference != filed.reference { return false }
  if @role is :before {
    fresh = Attempt { ..filed, before: recording, target: none, after: [] }
    return now == was + [fresh] and filed.allowed_gap_seconds == site.allowed_gap_seconds
  }

  earlier = was.last() else return false
  if now[..now.size - 1] != was[..was.size - 1] { return false }
  if @role is :target {
    return earlier.target is none and filed == Attempt { ..earlier, target: recording }
  }

  filed.after == earlier.after + [recording]
    and earlier == Attempt { ..filed, after: earlier.after }
}

pub fn file(
  edit attempts: List<Attempt>,
  site: Site,
  role: Role,
  reference: Source,
  recording: Recording,
) {
  proved require is_due(attempts, role, reference)
  claim next_slot(old attempts, role, reference).has_gained(site, recording, old attempts, attempts)

  last = attempts.size - 1
  match role {
    :before => if recording.outcome is :succeeded {
      allowed_gap_seconds = site.allowed_gap_seconds
      attempts.push(Attempt { reference, allowed_gap_seconds, before: recording })
    }
    :target => attempts[last].target = recording
    :after => attempts[last].after.push(recording)
  }
}
