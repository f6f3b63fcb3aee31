// Carries out the plan, one turn and one recording at a time. It's told the time and how each
// command ended, and says what to do next. Each scan is timed from when the last one really ended.
part endings

import ./blocks { Block }
import ./book { Book }
import ./dates { Dates }
import ./dish { Dish }
import ./failures { Cause, Failures }
import ./filing { Role, Slot }
import ./mount { Scan, Stance }
import ./observations { Observation, Outcome, Recording, Request, Setback, State }
import ./planner { Plan }
import ./site { CommandLine, Seconds, Site, Source }

// One scan of an observation, and the command that records it.
pub data Step {
  id: Int,
  attempt: Int,
  role: Role,
  // How often this scan is known to have failed in this attempt.
  failed_tries: Int = 0,
  source: Source,
  seconds: Seconds,
  command: CommandLine,
  scan: Scan,
}

// After `turn` or `record`, `command_ended` has to be called once, even if `stop` comes first.
pub type Action =
  | save(Observation)
  | log(Text)
  | turn(Step, deadline: Moment)
  | record(Step)
  | stop
  | wait(until: Moment)

// A job is `ready` until its turn begins, and again if that fails.
type Phase = ready | turning | turned | recording

// The block that the dish is working on. The scan for `role` may start from `earliest` to `latest`.
data Job {
  id: Int,
  block: Block,
  role: Role,
  earliest: Moment,
  latest: Moment,
  phase: Phase = :ready,
  // Only a turn to the second scan can fail without ending the job.
  failed_turns: Int = 0,
  // Why the job is being given up. It goes on until its command has ended.
  interruption: Text? = none,
  is_stopping: Bool = false,
}

// How long the job's current scan is to be recorded for.
fn Job.seconds(self, site: Site, request: Request) -> Seconds {
  if @role is :target { request.seconds } else { site.reference_seconds }
}

pub type Observer {
  pub readonly site: Site,
  pub readonly book: Book,
  pub readonly failures: Failures = Failures.new(),
  dish: Dish,
  job: Job? = none,
  // It's dropped at every change, and made again when it's needed.
  plan: Plan? = none,
  // When the plan is out of date, even if nothing has changed.
  replan_at: Moment,
  is_closing: Bool = false,
  has_clock_jumped: Bool = false,
  unsaved: List<Int> = [],
  unlogged: Deque<Text> = Deque(),
}
  // Turns are timed by the site file's rates.
  claim @site.has_mount(@dish.mount)
  claim every method { identical(@site, old @site) }

  // Each block is for the request that it's booked under.
  claim if @job is some(job) { @book.has_block(@site, job.id, job.block) }
  claim if @plan is some(plan) {
    every entry in plan.entries { @book.has_block(@site, entry.id, entry.block) }
  }

  claim if @job is some(job) {
    filing.is_due(@book.observations[job.id].attempts, job.role, job.block.reference)
  }

  // One that's canceled is neither planned nor carried on with.
  claim if @plan is some(plan) {
    every entry in plan.entries { not @book.observations[entry.id].is_canceled }
  }

  claim if @job is some(job) and job.interruption is none {
    not @book.observations[job.id].is_canceled
  }

  // Nor is one that has expired, and that's final.
  claim if @plan is some(plan) {
    every entry in plan.entries { not @book.observations[entry.id].is_expired }
  }

  claim if @job is some(job) { not @book.observations[job.id].is_expired }

  // A recorder keeps the dish and its slot until it has ended, and nothing else changes an attempt.
  claim (@dish.recording is not none) == (@running() is not none)
  claim every pub method except [command_ended] {
    (old @running() is none or @running() == old @running())
      and keeps_attempts(old @book, @book, none)
  }

  // A turn that doesn't lead to its recording may have left the dish anywhere.
  claim every pub method {
    if old @has_left_source() and not @has_left_source() and @running() is none {
      @dish.stance.pointing is none
    }
  }

  // Only the end of its command finishes a turn, and its turning time is never cut short afterward.
  claim every pub method except [command_ended] {
    if @has_turned() {
      old @has_turned() and @dish.stance.free_at >= old @dish.stance.free_at
    }
  }

// How late a block may start. After that it's planned again.
const max_lateness = 1m

// An old plan is made again, since it may have left something out that now has room.
const plan_lifetime = 1h

// Whether a turn has begun, and its recording hasn't.
spec fn Observer.has_left_source(self) -> Bool {
  @job is some(job) and job.phase is :turning | :turned
}

// Whether a turn has succeeded, and its recording is still wanted.
spec fn Observer.has_turned(self) -> Bool {
  @job is some(job) and job.phase is :turned and job.interruption is none
}

// The id and the slot of the recorder that's running.
spec fn Observer.running(self) -> (Int, Slot)? {
  job = @job else return none
  observation = @book.observations.get(job.id) else return none
  if job.phase is not :recording { return none }
  (job.id, filing.next_slot(observation.attempts, job.role, job.block.reference))
}

// Whether each observation still has its request and any expiry, and all but the one with this id
// still have their attempts.
spec fn keeps_attempts(was: Book, now: Book, apart_from: Int?) -> Bool {
  every id, observation in was.observations {
    now.observations.get(id) is some(kept)
      and identical(kept.request, observation.request)
      and (kept.is_expired or not observation.is_expired)
      and (id == apart_from or kept.attempts == observation.attempts)
  }
}

pub fn Observer.new(site: Site, book: Book, now: Moment) -> Observer {
  Observer { site, book, dish: Dish.new(site.mount(), now), replan_at: now }
}

// Takes up observations that have been saved.
pub fn Observer.put(edit self, observations: [Observation]) {
  // One that's already here can only be canceled, or expire if it doesn't have the dish.
  proved require every observation in observations {
    if @book.observations.get(observation.id) is some(known) {
      identical(observation, Observation { ..known, is_canceled: true })
        or (identical(observation, Observation { ..known, is_expired: true })
          and not @has_dish(known.id))
    }
  }

  claim every observation in observations {
    @book.observations.get(observation.id) is some(kept) and observations.has(kept)
  }

  if observations.any(observation => observation.is_canceled and @job?.id == observation.id) {
    @interrupt("it was canceled")
  }

  @book.put_all(observations)
  @plan = none
}

pub spec fn Observer.has_dish(self, id: Int) -> Bool { @job is some(job) and job.id == id }

fn Observer.interrupt(edit self, reason: Str) {
  if edit @job is some(job) and job.interruption is none { job.interruption = reason }
}

// After a jump, the source may not be up, and no gap or turn can be measured across it.
pub fn Observer.clock_jumped(edit self) {
  @has_clock_jumped = true
  @unlogged.push_back("the clock jumped, so everything is planned again")
  @interrupt("the clock jumped")
}

// Gives up the current job, and takes on no more.
pub fn Observer.close(edit self) {
  @is_closing = true
  @interrupt("the daemon was stopped")
}

pub fn Observer.is_closed(self) -> Bool { @is_closing and @job is none and @unsaved.is_empty() }

// Only the observation that has the dish is `running`. Any other has the state that its attempts
// give.
pub spec fn Observer.is_state_of(self, observation: Observation, state: State) -> Bool {
  if @job is some(job) and job.id == observation.id {
    state is :running
  } else {
    state == observation.state()
  }
}

pub fn Observer.state_of(self, observation: Observation) -> State {
  claim @is_state_of(observation, result)

  if @job?.id == observation.id { :running } else { observation.state() }
}

// Whether a step has the source, the length and the command that were asked for, and its scan
// follows that very source. A target's scan also has to be within its dates, and high enough.
spec fn Observer.is_asked_for(self, step: Step) -> Bool {
  observation = @book.observations.get(step.id) else return false
  request = observation.request
  @site.has_room_for(step.scan, step.seconds)
    and if step.role is :target {
      step.source == request.target
        and request.has_track(@site.place, step.scan.track)
        and step.seconds == request.seconds
        and step.command == request.command
        and request.dates().contain(step.scan)
    } else {
      @site.references.has(step.source)
        and step.source.has_track(@site.place, step.scan.track, none)
        and step.seconds == @site.reference_seconds
        and step.command == @site.reference_command
    }
}

// Call this again after each action, with the time as it is by then.
pub fn Observer.next_action(edit self, now: Moment) -> Action {
  // A recording starts only on a dish that's free and has had time to turn, and only if its source
  // is up from this very moment until the recorder would be killed.
  claim if result is :record(step) {
    old @dish.recording is none
      and old @dish.mount.has_time_to_turn(old @dish.stance, step.scan)
      and identical(@dish.recording, some(step.scan))
      and step.scan.start == now
      and step.scan.track.is_up_throughout(now, now + @site.scan_length(step.seconds))
  }

  claim if result is :record(step) | :turn(step, _) { @is_asked_for(step) }
  claim if result is :record(step) | :turn(step, _) { not @book.observations[step.id].is_canceled }
  claim if result is :record(step) | :turn(step, _) { not @book.observations[step.id].is_expired }

  // No target is recorded lower than it asked, and asking never takes one under the dish's limit.
  claim if result is :record(step) and step.role is :target {
    @book.observations[step.id].request.is_high_enough(@site.place, step.scan.track)
  }

  // The time before a turn doesn't count toward it, and no recording starts without one.
  claim if result is :turn(_, _) { @has_left_source() and @dish.stance.free_at >= now }
  claim if result is :record(_) { old @has_turned() }

  // No turn begins while the dish is resting.
  claim if result is :turn(_, _) { now >= old @dish.stance.free_at }

  // The step's own numbers, which name its folder, are where it will be filed.
  claim if result is :record(step) {
    reference = if step.role is :target { none } else { some(step.source) }
    @running() == (step.id, Slot { attempt: step.attempt, role: step.role, reference })
  } else {
    @running() == old @running()
  }

  if @unsaved.pop() is some(id) { return :save(@observation(id)) }
  if @unlogged.pop_front() is some(line) { return :log(line) }
  job = copy @job else return :wait(@begin_job(now))
  if job.interruption is some(reason) { return @wind_down(job, reason, now) }
  match job.phase {
    :ready => @begin_turn(job, now)
    :turned => @begin_recording(job, now)
    :turning | :recording => :wait(now + forever)
  }
}

fn Observer.observation(self, id: Int) -> Observation {
  @book.observations.get(id) else panic("no observation is ever removed")
}

// Takes down what has happened to an observation, which is saved before anything else is done.
fn Observer.update(edit self, observation: Observation) {
  proved require @job is none

  @plan = none
  @book.put(observation)
  @unsaved.push_unique(observation.id)
}

// The plan for what comes after the current job.
fn Observer.current_plan(edit self, now: Moment) -> Plan {
  claim identical(@plan, some(result))

  if @plan is some(plan) and now < @replan_at { return plan }

  last = if @job is some(job) { job.block.after.stance_after() } else { @dish.stance }
  candidates = @book.candidates(@site, @failures, now).filter(candidate => candidate.id != @job?.id)
  plan = Plan.new(@site, Stance { ..last, free_at: max(last.free_at, now) }, candidates)
  @plan = plan

  // The order changes whenever a last day begins.
  last_days = candidates.filter_map(candidate => {
    if candidate.is_on_last_day { none } else { candidate.dates.day_before_end() }
  })

  @replan_at = min(plan.stance.free_at + plan_lifetime, last_days.min() else now + forever)
  plan
}

// The current job as it was planned, and then the rest, each with its observation's id.
pub fn Observer.blocks_ahead(edit self, now: Moment) -> List<(Int, Block)> {
  claim every (id, block) in result { @book.has_block(@site, id, block) }
  claim every (id, block) in result {
    @book.observations[id].request.is_high_enough(@site.place, block.target.track)
  }

  var ahead = @current_plan(now).entries.map(entry => (entry.id, entry.block))
  if @job is some(job) { ahead.insert(0, (job.id, job.block)) }
  ahead
}

// Takes on the plan's first block if its turn is due. Returns when to look again.
fn Observer.begin_job(edit self, now: Moment) -> Moment {
  proved require @job is none

  if @is_closing { return now }
  if replace(edit @has_clock_jumped, false) {
    @dish = Dish.new(@site.mount(), now)
    @failures.clear_retry_times()
    @plan = none
  }

  @dish.idle_until(now)
  plan = @current_plan(now)
  due = plan.first_turn_at() else now + forever
  if now < due {
    @dish.forget_pointing()
    return min(due, @replan_at)
  }

  first = plan.entries[0]
  start = first.block.before.start
  @job = Job {
    id: first.id,
    block: first.block,
    role: :before,
    earliest: start,
    latest: start + max_lateness,
  }

  @plan = none
  now
}

// Returns the job's next step, or none if that can't start in time.
fn Observer.next_step(self, job: Job, now: Moment) -> Step? {
  proved require @book.has_block(@site, job.id, job.block)
  claim if result is some(step) { @is_asked_for(step) }

  observation = @observation(job.id)
  request = observation.request
  (source, command, track, dates) = if job.role is :target {
    (request.target, request.command, job.block.target.track, request.dates())
  } else {
    (job.block.reference, @site.reference_command, job.block.before.track, Dates {})
  }

  seconds = job.seconds(@site, request)
  length = @site.scan_length(seconds)
  earliest = dates.start_from(max(now, job.earliest))
  scan = try @dish.mount.first_scan(@dish.stance, track, length, earliest)
  if scan.start > job.latest or not dates.last_until(scan.end) { return none }
  attempt = observation.attempts.size + if job.role is :before { 1 } else { 0 }
  failed_tries = match job.role {
    :before => observation.failed_first_scans
    :target => 0
    :after => observation.attempts[attempt - 1].after.size
  }

  Step { id: job.id, attempt, role: job.role, failed_tries, source, seconds, command, scan }
}

fn Observer.begin_turn(edit self, job: Job, now: Moment) -> Action {
  proved require identical(@job, some(job)) and job.phase is :ready

  // The dish rests after a failed turn.
  if now < @dish.stance.free_at { return :wait(@dish.stance.free_at) }

  @dish.idle_until(now)
  step = @next_step(job, now) else return @miss(job, :neither, now)
  @job = Job { ..job, phase: :turning }
  @unlogged.push_back("{job.id}: turning to {step.source.name}, to record at {step.scan.start}")
  :turn(step, deadline: job.latest)
}

fn Observer.begin_recording(edit self, job: Job, now: Moment) -> Action {
  proved require identical(@job, some(job)) and job.phase is :turned

  // A turn that leaves no time for its scan has failed, however its command ended.
  step = @next_step(job, now) else return @miss(job, :turn, now)
  if step.scan.start != now { return :wait(step.scan.start) }
  if not @dish.begin_recording(step.scan) { panic("the step was timed by the dish's own stance") }
  @job = Job { ..job, phase: :recording }
  @unlogged.push_back("{job.id}: started {job.role.title} at {now}")
  :record(step)
}
