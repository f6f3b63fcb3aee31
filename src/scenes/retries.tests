// Trying an observation, a scan or a turn again, and the folder that each try runs in.
import exec { Script }
import server/scenarios {
  CommandResult, becomes_true, power_loss, read_file, remove_file, run_command, wait, write_file,
}
import ../main {
  at_site, at_vela_site, lasting, outcomes, polar, programs_started, scan_start, start_daemon,
  status_of, submit, wait_until,
}
import ../samples { fast_site }
import ../site { Site }

with scenarios

// The first two turns work, and then this many fail.
fn fail_turns_to_second_scan(count: Int) {
  for turn in 0..2 + count {
    Exec.register_once("turn", Script { code: if turn < 2 { 0 } else { 1 } })
  }
}

// Has the next reference scan print a line, and exit with this code after its time. Returns once
// it has started, and checks that it's alone in the log that it should have.
fn begin_try(scan: Str, number: Int, code: Int) -> Text {
  line = "try at {Clock.now()}\n"
  scans = Exec.calls.count(call => call[0] == "scan")
  Exec.register_once("scan", Script { steps: [:stdout(line), :sleep(2s)], code })
  expect becomes_true(1m, () => Exec.calls.count(call => call[0] == "scan") > scans)
  wait(100ms)

  folder = if number == 1 { "kept/recordings/1-1" } else { "kept/recordings/1-1/{scan}-{number}" }
  expect Exec.start_settings.last()?.folder?.display() == folder
  expect read_file("{folder}/{scan}.log") == line
  "{folder}/{scan}.log"
}

// What else happens to a scan that doesn't succeed.
type Mishap = nothing | turn_fails | name_is_taken | log_is_removed | stop | kill | power_cut

test "a recorder that fails is run again, in a new folder" {
  at_vela_site(_ => {
    Exec.register_once("record", Script { code: 3 })
    _ = submit()
    wait(2m)
    expect status_of(1) == "1 Vela calibrated 2 the target's recording exited with code 3"
    expect read_file("kept/recordings/1-2/target.log") == "recording\n"
  })
}

test "a second scan that ends early is repeated" {
  at_site(fast_site(), _ => {
    for length in [2s, 0s] { Exec.register_once("scan", lasting(length)) }
    expect submit(polar, 10s).exit_code == 0
    wait(1m)
    expect status_of(1) == "1 polar calibrated 1"
    expect outcomes()[2..] == ["1 after ended early", "1 after succeeded"]
  })
}

test "a failed turn to the second scan is tried again, after a rest" {
  at_site(fast_site(), _ => {
    fail_turns_to_second_scan(1)
    expect submit(polar, 10s).exit_code == 0
    failed_at = scan_start(3) + 10s
    wait_until(failed_at + 1900ms)
    expect status_of(1) == "1 polar running 1" and Exec.calls.size == 5
    wait(1m)
    expect status_of(1) == "1 polar calibrated 1"
    expect programs_started() == "turn scan turn record turn turn scan"
    expect scan_start(6) - failed_at >= 5s
    expect read_file("kept/recordings/1-1/after.log") is not none
  })
}

test "each attempt has `max_attempts` tries at the turn to its second scan" {
  at_site(fast_site(), _ => {
    for _ in 0..3 { fail_turns_to_second_scan(3) }
    expect submit(polar, 10s).exit_code == 0
    wait(3m)
    expect status_of(1)
      == "1 polar uncalibrated 3 the turn to the second reference scan exited with code 1"
    expect programs_started() + " " == "turn scan turn record turn turn turn ".repeat(3)
  })
}

test "if the gap has no room for another turn, the attempt is given up at once" {
  at_site(Site { ..fast_site(), retry_seconds: 30 }, _ => {
    fail_turns_to_second_scan(1)
    expect submit(polar, 10s).exit_code == 0
    wait_until(scan_start(3) + 10.5s)
    expect status_of(1).starts_with("1 polar waiting 1 the turn to the second reference scan")
    wait(2m)
    expect status_of(1).starts_with("1 polar calibrated 2")
    expect outcomes()[..3] == ["1 before succeeded", "1 target succeeded", "2 before succeeded"]
  })
}

test "the rest before another turn doesn't hold up a cancel or a stop" {
  at_site(Site { ..fast_site(), retry_seconds: 15 }, process => {
    fail_turns_to_second_scan(1)
    expect submit(polar, 10s).exit_code == 0
    wait_until(scan_start(3) + 11s)
    expect status_of(1) == "1 polar running 1"
    if each(false, true) {
      expect run_command("cancel 1") == CommandResult {}
      expect status_of(1) == "1 polar canceled 1 it was canceled"
    } else {
      process.signal(:term)
      expect process.wait_for_exit(100ms) == 0
    }

    wait(1m)
    expect Exec.calls.size == 5
  })
}

test "a new attempt's scans are first tries again, and turns stay in the attempt's folder" {
  at_site(fast_site(), _ => {
    for code in [1, 0, 1, 1, 1] { Exec.register_once("scan", lasting(2s, code)) }
    expect submit(polar, 10s).exit_code == 0
    wait(2m)
    folders = Exec.start_settings.map(start => start.folder?.display() else "")
    scans = ["1-1", "1-1/before-2", "1-1", "1-1", "1-1/after-2", "1-1/after-3", "1-2", "1-2", "1-2"]
    expect folders
      == scans.flat_map(scan => [scan[..3], scan].map(name => "kept/recordings/{name}"))
  })
}

test "repeats are numbered on from an earlier version's failed scan, and never overflow" {
  at_site(fast_site(), _ => {
    write_file("kept/recordings/1-1/before.log", "old\n")
    expect submit(polar, 10s).exit_code == 0
    _ = begin_try("before", 2, code: 1)
    write_file("kept/recordings/1-1/before-{Int.max_value()}", "")
    wait(30s)
    expect status_of(1).ends_with("couldn't start: there's no number after {Int.max_value()}")
    expect read_file("kept/recordings/1-1/before.log") == "old\n"
  })
}

test "whatever became of the earlier tries, a reference scan starts in a new folder" (
  first_scans: List<Mishap>,
  second_scans: List<Mishap>,
) {
  at_site(Site { ..fast_site(), allowed_gap_seconds: 60 }, first => {
    var process = first
    expect submit(polar, 10s).exit_code == 0

    // A restart would end the attempt that a second scan is in.
    within_attempt = second_scans.filter(mishap => mishap is not :stop | :kill | :power_cut)
    for (scan, mishaps) in [
      ("before", first_scans.first_items(5)),
      ("after", within_attempt.first_items(2)),
    ] {
      var number = 1
      for mishap in mishaps {
        log = begin_try(scan, number, code: 1)
        number += 1
        match mishap {
          :nothing => {}
          :turn_fails => Exec.register_once("turn", Script { code: 1 })
          :name_is_taken => {
            write_file("kept/recordings/1-1/{scan}-{number + 8}", "")
            number += 9
          }
          :log_is_removed => remove_file(log)
          :stop => process.signal(:term)
          :kill => process.signal(:kill)
          :power_cut => power_loss()
        }

        if mishap is :stop | :kill | :power_cut {
          wait(1s)
          process = start_daemon()
        }
      }

      _ = begin_try(scan, number, code: 0)
    }

    wait(5s)
    expect status_of(1).starts_with("1 polar calibrated 1")
    expect read_file("kept/recordings/1-1/target.log") is not none
  })
}
