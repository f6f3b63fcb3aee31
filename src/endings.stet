// What the observer does when a command has ended, or a job can't go on.
part of observer

pub fn Observer.command_ended(edit self, ending: Recording, now: Moment) {
  // A recording is filed as it ended, in the slot that it was started for. If its job was being
  // given up, or it was short, it hasn't succeeded, however it exited. A turn files nothing.
  claim @running() is none and keeps_attempts(old @book, @book, (old @running())?.0)
  claim if old @running() is some((id, slot)) {
    Observation { request, attempts: was, .. } = (old @book).observations[id]
    seconds = if slot.role is :target { request.seconds } else { @site.reference_seconds }
    is_short = 10 * (ending.end.micros() - ending.start.micros()) < 9 * seconds * 1_000_000
    outcome: Outcome = if old @job?.interruption is not none {
      :stopped
    } else if ending.outcome is :succeeded and is_short {
      :ended_early
    } else {
      ending.outcome
    }

    slot.has_gained(@site, Recording { ..ending, outcome }, was, @book.observations[id].attempts)
  }

  // Whatever is filed as a success ran for at least nine tenths of the time that was asked for.
  claim if old @running() is some((id, slot)) {
    Observation { request, attempts, .. } = @book.observations[id]
    seconds = if slot.role is :target { request.seconds } else { @site.reference_seconds }
    if slot.latest_in(attempts) is some(filed) and filed.outcome is :succeeded {
      10 * (filed.end.micros() - filed.start.micros()) >= 9 * seconds * 1_000_000
    }
  }

  // A job gets past its turn only if that succeeded, and the turning time counts from its real
  // start.
  claim if @has_turned() {
    ending.outcome is :succeeded and @dish.stance.free_at >= ending.start
  }

  // A turn that fails by itself rests the dish.
  claim if old @has_left_source()
      and old @job?.interruption is none
      and ending.outcome is not :succeeded {
    @dish.stance.free_at >= now + 1s * @site.retry_seconds
  }

  job = copy @job else panic("every command belongs to a job")
  match job.phase {
    :turning => @turn_ended(job, ending, now)
    :recording => {
      @dish.end_recording(now)
      @job = none
      seconds = job.seconds(@site, @observation(job.id).request)
      outcome = if job.interruption is none { ending.outcome_for(seconds) } else { :stopped }
      @recording_ended(job, Recording { ..ending, outcome }, now)
    }
    :ready | :turned => panic("no command is running")
  }
}

fn Observer.turn_ended(edit self, job: Job, turn: Recording, now: Moment) {
  proved require identical(@job, some(job)) and job.phase is :turning
  claim keeps_attempts(old @book, @book, none)

  // The command may have started late, and may return while the dish is still moving.
  @dish.idle_until(turn.start)
  if turn.outcome is :succeeded {
    @job = Job { ..job, phase: :turned }
    return @give_places_back(job, now)
  }

  failed = Job { ..job, phase: :ready, failed_turns: job.failed_turns + 1 }
  @dish.forget_pointing()
  @job = failed

  // A turn that was stopped is no fault of the dish's, and `wind_down` will end its job.
  if job.interruption is not none { return }

  // The fault is probably the dish's, so it would be no use to try another observation at once.
  @dish.idle_until(now + 1s * @site.retry_seconds)
  @retry_or_give_up(failed, :turn, "the turn to {job.role.title} {turn.outcome.describe()}", now)
}

// The dish can turn again, so the turns that failed may have been its own fault. If an observation
// that went behind for them would have had this job's time, the job makes way, with no setback.
fn Observer.give_places_back(edit self, job: Job, now: Moment) {
  proved require @dish.recording is none
  claim identical(@book.observations, old @book.observations)

  given_back = @failures.give_places_back()
  if given_back.is_empty() { return }

  @plan = none
  if job.role is not :before or job.interruption is not none { return }

  candidates = @book.candidates(@site, @failures, now)
  other =
    failures.who_to_make_way_for(@site, candidates, given_back, job.id, job.block, now) else return
  @dish.forget_pointing()
  @job = none
  @unlogged.push_back("{job.id}: the dish turns again, so {other} has its place back")
}

fn Observer.recording_ended(edit self, job: Job, recording: Recording, now: Moment) {
  proved require @job is none and @book.has_block(@site, job.id, job.block)
  proved require filing.is_due(@book.observations[job.id].attempts, job.role, job.block.reference)
  proved require not @book.observations[job.id].is_expired
  proved require if job.interruption is none {
    not @book.observations[job.id].is_canceled
  } else {
    recording.outcome is :stopped
  }

  claim keeps_attempts(old @book, @book, job.id)
  claim if @job is some(next) { next.phase is :ready }
  claim {
    was = (old @book).observations[job.id].attempts
    slot = filing.next_slot(was, job.role, job.block.reference)
    slot.has_gained(@site, recording, was, @book.observations[job.id].attempts)
  }

  var observation = @observation(job.id)
  filing.file(edit observation.attempts, @site, job.role, job.block.reference, recording)
  if job.role is :before {
    observation.failed_first_scans = if recording.outcome is :succeeded {
      0
    } else {
      observation.failed_first_scans + 1
    }
  }

  @update(observation)

  report = "{job.role.title} {recording.outcome.describe()}"
  if recording.outcome is :succeeded {
    if job.role is :before { @failures.first_scan_succeeded() }
    @job = job.after_success(recording.end + @site.allowed_gap(), now)
    @unlogged.push_back("{job.id}: {report}")
  } else if job.interruption is some(reason) {
    @give_up(job, :neither, reason, now)
  } else {
    @retry_or_give_up(job, :scan, report, now)
  }
}

// The job for the block's next scan, which has to start by `latest`, or none if that was its last.
fn Job.after_success(self, latest: Moment, now: Moment) -> Job? {
  next = Job { ..self, earliest: now, latest, phase: :ready }
  match @role {
    :before => {
      earliest = if @block.target_waits { @block.target.start } else { now }
      Job { ..next, role: :target, earliest }
    }
    :target => Job { ..next, role: :after }
    :after => none
  }
}

// A turn or a scan has failed by itself. If it was for the second scan, another try may still save
// the data. That begins with a turn, and the gap goes on counting from the target's end.
fn Observer.retry_or_give_up(edit self, job: Job, cause: Cause, report: Str, now: Moment) {
  proved require @dish.recording is none and @book.has_block(@site, job.id, job.block)
  proved require job.interruption is none and not @book.observations[job.id].is_canceled
  proved require not @book.observations[job.id].is_expired
  proved require if job.role is :after {
    filing.is_due(@book.observations[job.id].attempts, job.role, job.block.reference)
  }

  claim keeps_attempts(old @book, @book, none) and identical(@dish, old @dish)
  claim if @job is some(next) { next.phase is :ready }

  if job.role is :after and @may_retry(job, cause, now) {
    @job = Job { ..job, phase: :ready }
    @unlogged.push_back("{job.id}: {report}")
  } else {
    @give_up(job, cause, report, now)
  }
}

// The second scan and the turn to it each have their own tries. After a failed turn there also has
// to be time for another, or the job would keep the dish through its rest for nothing.
fn Observer.may_retry(self, job: Job, cause: Cause, now: Moment) -> Bool {
  proved require @book.has_block(@site, job.id, job.block)

  observation = @observation(job.id)
  if cause is :turn {
    job.failed_turns < observation.max_attempts and @next_step(job, now) is not none
  } else {
    observation.attempts.last() is some(attempt) and attempt.after.size < observation.max_attempts
  }
}

fn Observer.wind_down(edit self, job: Job, reason: Str, now: Moment) -> Action {
  proved require identical(@job, some(job))

  if job.phase is :ready | :turned {
    @dish.forget_pointing()
    @give_up(job, :neither, reason, now)
    return :wait(now)
  }

  if job.is_stopping { return :wait(now + forever) }
  @job = Job { ..job, is_stopping: true }
  :stop
}

fn Observer.miss(edit self, job: Job, cause: Cause, now: Moment) -> Action {
  @dish.forget_pointing()
  @give_up(job, cause, "{job.role.title} couldn't start in time", now)
  :wait(now)
}

// Ends the job, and lets the others have the dish before this observation is tried again.
fn Observer.give_up(edit self, job: Job, cause: Cause, reason: Str, now: Moment) {
  proved require @dish.recording is none

  @job = none
  @update(Observation { ..@observation(job.id), last_setback: Setback { at: now, reason } })
  @unlogged.push_back("{job.id}: {reason}, so it's {@observation(job.id).state().name}")
  @failures.set_retry_time(job.id, now + 1s * @site.retry_seconds)
  if job.role is :before {
    @failures.start_failed(job.id, @observation(job.id).max_attempts, job.block.reference, cause)
  }
}
