// Runs the turning and recording commands, one at a time.
import children { Children }
import error
import exec
import file_details
import io
import system
import ./observations { Outcome, Recording }
import ./observer { Step }
import ./site { CommandLine }

// The loop has to call `next_ending` at least this often while a command runs.
pub const check_interval = 1s

// `seen` is the last time at which the command is known not to have ended.
data Running { start: Moment, seen: Moment }

type Purpose = turn | record

pub type StopTime = Duration where it >= 0s

pub type Commands {
  folder: Path,
  stop_time: StopTime,
  processes: Children<Int> = Children<Int>.new(0),
  running: Running? = none,
  // The end of a command for which no process was started.
  ending: Recording? = none,
}

const only_key = 0

pub fn Commands.new(folder: Path, stop_time: StopTime) -> Commands {
  Commands { folder, stop_time }
}

pub fn Commands.is_running(self) -> Bool { @running is not none }

// A site with no turning command still needs a free dish before its turning time begins.
pub fn Commands.start_turn(edit self, command: CommandLine?, step: Step, deadline: Moment) {
  if command is some(words) { return @start(words, :turn, step, deadline) }
  _ = @lock_dish() catch e { return @end_at_once(:not_started("{e}")) }
  @end_at_once(:succeeded)
}

pub fn Commands.start_recording(edit self, step: Step) {
  // It runs the step's own command, under the dish's lock, and not once the scan is over.
  claim before Commands.spawn(_, command, _, given, _) {
    command == step.command and identical(given, step)
  }

  claim before exec.start(_, _) {
    io.File.lock returned _ and last Clock.now returned now and now <= step.scan.end
  }

  // SIGKILL is due by the end of the scan, which is as long as the source is known to be up.
  claim before Children<Int>.add(_, _, _, timeout, stop) {
    last Clock.now returned now
      and stop.grace is some(grace)
      and now + timeout <= step.scan.end - grace
  }

  @start(step.command, :record, step, step.scan.end - @stop_time)
}

fn Commands.end_at_once(edit self, outcome: Outcome) {
  now = Clock.now()
  @ending = Recording { start: now, end: now, outcome }
}

// The command gets SIGTERM at `deadline`, and SIGKILL if it's still there `stop_time` later.
fn Commands.start(edit self, command: CommandLine, purpose: Purpose, step: Step, deadline: Moment) {
  (started, seen) = @spawn(command, purpose, step, deadline) catch e {
    return @end_at_once(:not_started("{e}"))
  }

  now = Clock.now()
  if not @processes.add(only_key, started, deadline - now, exec.StopOptions { grace: @stop_time }) {
    panic("the observer runs one command at a time")
  }

  @running = Running { start: now, seen }
}

// Each command inherits this lock. So if one outlives the daemon, or is stuck in a driver and can't
// be killed, the kernel keeps the next one from starting.
fn Commands.lock_dish(self) -> io.File {
  file = io.open_to_write("{@folder}/dish.lock", durable: false)
  file.lock(0s) catch io.Error { reason: :busy, .. } {
    fail error.other("another process still has the dish")
  }

  file
}

// Returns where a command runs. Each attempt has a folder of its own, and a scan that's repeated
// has a new one inside that, so that no retry meets earlier data.
fn Commands.prepare_folder(self, purpose: Purpose, step: Step) -> Path {
  folder: Path = "{@folder}/recordings/{step.id}-{step.attempt}"
  is_first_scan = purpose is :record and step.role is :before
  io.make_folders(folder, durable: is_first_scan)
  if purpose is :record and step.failed_tries > 0 { return make_repeat_folder(folder, step) }

  // If the daemon dies during a first scan, only the log tells the next one that it was tried. So
  // the log has to outlast a power cut if the scan's data does.
  if is_first_scan {
    opened = io.Folder.open_to_edit(folder)
    if opened.exists("before.log") { return make_repeat_folder(folder, step) }
    _ = opened.open_to_write("before.log", mode: 0x180)  // Mode 600, like every other log.
  }

  folder
}

// The first try counts as 1, and each repeat has a number above all that are there.
fn make_repeat_folder(parent: Path, step: Step) -> Path {
  prefix = "{step.role.name}-"
  taken = io.list_names(parent).filter_map(name => name.strip_prefix(prefix)?.to_int())
  highest = max(max(step.failed_tries, 1), taken.max() else 1)
  number = highest.checked_add(1) else fail error.other("there's no number after {highest}")
  folder: Path = "{parent}/{prefix}{number}"
  file_details.make_folder(folder, 0x1ff)  // Mode 777, less the umask.
  folder
}

// Also returns the time just before the command was started.
fn Commands.spawn(
  self,
  command: CommandLine,
  purpose: Purpose,
  step: Step,
  deadline: Moment,
) -> (exec.StartResult, Moment) {
  lock = @lock_dish()
  :ok(held) = take Exec.from_file(lock.handle, 0) else fail error.other("can't pass on the lock")

  folder = @prepare_folder(purpose, step)
  log_name = if purpose is :turn { "turn" } else { step.role.name }
  log: Path = "{folder}/{log_name}.log"
  options = exec.Start {
    folder,
    output: :file(log, :append),
    error: :file(log, :append),
    extra_fds: [held.id()],
    // It has ended only when all that it started has. What's left after a second is killed.
    group: :tree(1s),
    settings: variables_for(step),
    overrides: exec.any_start(),
  }

  // The disk may have held this up for so long that the source has set.
  now = Clock.now()
  if now > deadline { fail error.other("its time had run out") }
  (exec.start(exec.any_program(command[0], command[1..]), options), now)
}

fn degrees(thousandths: Int) -> Text { (F64(thousandths) / 1000.0).to_fixed(3) }

fn variables_for(step: Step) -> List<exec.EnvVar> {
  [
    exec.any_env("STARTIME_ID", "{step.id}"),
    exec.any_env("STARTIME_ATTEMPT", "{step.attempt}"),
    exec.any_env("STARTIME_SCAN", step.role.name),
    exec.any_env("STARTIME_NAME", step.source.name),
    exec.any_env("STARTIME_RA", step.source.ra),
    exec.any_env("STARTIME_DEC", step.source.dec),
    exec.any_env("STARTIME_SECONDS", "{step.seconds}"),
    exec.any_env("STARTIME_START", "{step.scan.start}"),
    exec.any_env("STARTIME_AZIMUTH", degrees(step.scan.first.azimuth)),
    exec.any_env("STARTIME_ELEVATION", degrees(step.scan.first.elevation)),
  ]
}

pub fn Commands.stop(edit self) { @processes.stop(only_key) }

// Waits for the command to end, and enforces its deadline meanwhile.
pub fn Commands.wait(edit self) {
  if @ending is none { @processes.wait() }
}

// Returns how the command ended, if it has. It doesn't wait.
pub fn Commands.next_ending(edit self) -> Recording? {
  if @ending.take() is some(ending) { return ending }
  edit running = @running else return none
  now = Clock.now()
  some(:exited(_, result)) = @processes.next() else {
    // The daemon may have been held up since its wait, so this looks again.
    if @processes.child(only_key) is some(child) and not Exec.has_ended(child) {
      running.seen = now
    }

    return none
  }

  // If the daemon was held up, the command may have ended long ago. Taking the earlier time means
  // that a gap after it never looks shorter than it was by more than `check_interval`.
  end = min(now, running.seen + check_interval)
  ending = Recording { start: running.start, end, outcome: outcome_of(result) }
  @running = none
  ending
}

fn outcome_of(ended: exec.RunResult) -> Outcome {
  claim (result is :succeeded) == (ended.status is :exited(0) and ended.complete)

  match ended.status {
    :exited(0) => if ended.complete { :succeeded } else { :left_processes }
    :exited(code) => :exited(code)
    :killed(signal) => :killed(signal)
    :timed_out => :overran
    :canceled | :needs_terminal | :too_large => :stopped
    :not_runnable => :not_started("it isn't a program")
    :failed(cause) => :not_started("{cause}")
  }
}
