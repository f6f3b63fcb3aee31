import ./samples { request_for, source_at, vela }

fn recording(start: Int, end: Int, outcome: Outcome = :succeeded) -> Recording {
  Recording { start: Moment.from_seconds(start), end: Moment.from_seconds(end), outcome }
}

// Both gaps are exactly as long as they may be.
fn good() -> Attempt {
  Attempt {
    reference: source_at(vela),
    allowed_gap_seconds: 60,
    before: recording(0, 40),
    target: recording(100, 1000),
    after: [recording(1060, 1100)],
  }
}

fn with_attempts(attempts: List<Attempt>) -> Observation {
  Observation {
    id: 1,
    request: request_for(vela, 900),
    user: 0,
    submitted: Moment.epoch(),
    max_attempts: 2,
    attempts,
  }
}

test "data is calibrated if both scans succeeded within the gap" {
  expect good().is_calibrated()
  retried = [recording(1010, 1011, :exited(1)), recording(1020, 1060)]
  expect Attempt { ..good(), after: retried }.is_calibrated()
}

test "data isn't calibrated if a scan is missing, failed, too far off or out of order" {
  attempt = each(
    Attempt { ..good(), before: recording(0, 39) },
    Attempt { ..good(), before: recording(0, 40, :killed(9)) },
    Attempt { ..good(), before: recording(1010, 1050) },
    Attempt { ..good(), target: none },
    Attempt { ..good(), target: recording(100, 1000, :overran) },
    Attempt { ..good(), after: [] },
    Attempt { ..good(), after: [recording(1061, 1100)] },
    Attempt { ..good(), after: [recording(50, 90)] },
    Attempt { ..good(), after: [recording(1010, 1050, :stopped), recording(1061, 1100)] },
  )
  expect not attempt.is_calibrated()
}

test "an observation waits until it's calibrated, canceled or out of attempts" {
  no_data = Attempt { ..good(), target: recording(100, 101, :exited(1)), after: [] }
  no_second_scan = Attempt { ..good(), after: [] }
  expect with_attempts([no_second_scan]).state() == :waiting
  expect with_attempts([no_data, good()]).state() == :calibrated
  expect with_attempts([no_second_scan, no_data]).state() == :uncalibrated
  expect with_attempts([no_data, no_data]).state() == :failed
  expect Observation { ..with_attempts([no_data]), is_canceled: true }.state() == :canceled
}

test "an observation whose dates have passed is expired, or uncalibrated if it has data" {
  no_data = Attempt { ..good(), target: recording(100, 101, :exited(1)), after: [] }
  no_second_scan = Attempt { ..good(), after: [] }
  (attempts, state): (List<Attempt>, State) =
    each(([], :expired), ([no_data], :expired), ([no_second_scan], :uncalibrated))
  expect Observation { ..with_attempts(attempts), is_expired: true }.state() == state
}
