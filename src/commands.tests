import exec { FakeExec, Script }
import sim
import system { FakeDisk }
import tasks
import ./mount { Scan }
import ./samples { parkes, source_at, south_pole }

with Exec = FakeExec.new(), Fs, Disk, FileInfo, FileControl = FakeDisk.new()

// Starts a recorder that takes this long, and has an hour.
fn recording_for(length: Duration) -> Commands {
  Exec.register("record", Script { steps: [:sleep(length)] })
  now = Clock.now()
  source = source_at(south_pole)
  scan = Scan.of(source.track(parkes, now), now, now + 1h) else panic("it never sets")
  step = Step { id: 1, attempt: 1, role: :target, source, seconds: 1, command: ["record"], scan }

  io.make_folders("kept") catch e { panic("{e}") }
  var commands = Commands.new("kept", 1s)
  commands.start_recording(step)
  commands
}

// One round of the daemon's loop, in which it's held up just after its wait.
fn Commands.round(edit self, held_up: Duration = 0s) -> Recording? {
  tasks.limit_waits(check_interval, () => @wait())
  _ = tasks.sleep(held_up)
  @next_ending()
}

test "a recorder that ends while the daemon is held up after a wait isn't dated late" {
  var commands = recording_for(4s)
  ending = commands.round(held_up: 15s) else commands.round() else panic("it has ended")
  expect ending.end - ending.start <= 4s
}

type Tenths = Int where 0 <= it <= 200

test "wherever the daemon is held up, a recorder is never dated over a second late" (
  length: Tenths,
  stalls: List<(Tenths, Tenths)>,
) {
  sim.set_max_delay(0ms)
  var commands = recording_for(100ms * length)
  real_end = Clock.now() + 100ms * length
  var round = 0
  loop {
    (before_wait, after_wait) = stalls.get(round) else (0, 0)
    round += 1
    _ = tasks.sleep(100ms * before_wait)
    ending = commands.round(held_up: 100ms * after_wait) else continue
    expect ending.outcome is :succeeded and ending.end <= real_end + 1s
    if stalls.is_empty() { expect ending.end >= real_end - 10ms }
    return
  }
}
