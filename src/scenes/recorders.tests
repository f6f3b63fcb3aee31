// What each command is given, and what comes of one that hangs, is missing or ends early.
import exec { Script }
import io
import server/scenarios { CommandResult, read_file, run_command, wait }
import ../main {
  at_site, at_vela_site, lasting, outcomes, polar, programs_started, scan_start, status_of, submit,
  variable, vela_site, wait_until,
}
import ../samples { fast_site }
import ../site { Site }
import ../sky

with scenarios

// A source moves by up to a quarter of a degree in a minute.
fn is_about(text: Str, degrees: F64) -> Bool {
  text.to_float() is some(found) and (found - degrees).abs() <= 0.25
}

test "an observation is run between two reference scans" {
  at_vela_site(_ => {
    _ = submit()
    wait(1m)
    expect status_of(1) == "1 Vela calibrated 1"
    expect programs_started() == "turn scan turn record turn scan"
    expect Exec.calls[3] == ["record", "--seconds", "20"]
    expect variable(1, "STARTIME_NAME") == "nearby" and variable(3, "STARTIME_DEC") == "-45:10:35"
    expect variable(3, "STARTIME_SECONDS") == "20" and variable(5, "STARTIME_SCAN") == "after"
    expect read_file("kept/recordings/1-1/target.log") == "recording\n"
  })
}

test "each command is told its own source, and where that is" {
  at_vela_site(_ => {
    _ = submit()
    wait(1m)
    for call in 0..6 {
      // The directions at 09:00 were worked out with the astronomy in test/full_queue.py.
      (ra, dec, azimuth, elevation) = if call / 2 == 1 {
        ("08:35:20.6", "-45:10:35", 123.02, 52.24)
      } else {
        ("08:00:00", "-50:00:00", 132.95, 57.34)
      }

      expect variable(call, "STARTIME_RA") == ra and variable(call, "STARTIME_DEC") == dec
      expect is_about(variable(call, "STARTIME_AZIMUTH"), azimuth)
      expect is_about(variable(call, "STARTIME_ELEVATION"), elevation)
    }
  })
}

test "a recorder is told where its source is as the scan begins" {
  at_vela_site(_ => {
    _ = submit()
    start = scan_start(3)
    direction = sky.Track.new(vela_site().place, samples.vela, start).direction(start)
    expect variable(3, "STARTIME_AZIMUTH").replace(".", "") == "{direction.azimuth}"
    expect variable(3, "STARTIME_ELEVATION").replace(".", "") == "{direction.elevation}"
  })
}

test "a recorder that hangs is killed, and the others go on" {
  at_vela_site(_ => {
    Exec.register("hang", Script { steps: [:sleep(24h)], ignores_signals: true })
    _ = submit(program: "hang")
    _ = submit()
    wait(4m)
    expect status_of(1) == "1 Vela failed 2 the target's recording ran out of time"
    expect status_of(2) == "2 Vela calibrated 1" and Exec.signals.has(:kill)
  })
}

test "a stubborn recorder is killed by the end of its scan, even if it's canceled meanwhile" {
  at_vela_site(_ => {
    (program, call, length) = each(("scan", 1, 5s), ("record", 3, 20s))
    Exec.register_once(program, Script { steps: [:sleep(24h)], ignores_signals: true })
    _ = submit()

    // The site allows 2 s to overrun, and then 1 s to stop.
    due = scan_start(call) + length
    wait_until(due + 1990ms)
    expect Exec.signals.is_empty()
    wait_until(due + 2010ms)
    expect Exec.signals.has(:term)
    wait_until(due + 2500ms)
    if each(false, true) { expect run_command("cancel 1") == CommandResult {} }
    wait_until(due + 2990ms)
    expect not Exec.signals.has(:kill)
    wait_until(due + 3010ms)
    expect Exec.signals.has(:kill)
  })
}

test "a turn that hangs is stopped once it would break the gap" {
  at_vela_site(_ => {
    _ = submit()
    first_end = scan_start(1) + 5s
    Exec.register_once("turn", Script { steps: [:sleep(24h)] })
    wait_until(first_end + 29s)
    expect Exec.signals.is_empty()
    wait_until(first_end + 31s)
    expect Exec.signals.has(:term)
    wait(2m)
    expect status_of(1) == "1 Vela calibrated 2 the turn to the target's recording ran out of time"
  })
}

test "a recorder that's missing fails only its own observation" {
  at_vela_site(_ => {
    Exec.only_scripts = true
    _ = submit(program: "absent")
    _ = submit()
    wait(3m)
    expect status_of(1).starts_with("1 Vela failed 2 the target's recording couldn't start")
    expect status_of(2) == "2 Vela calibrated 1"
  })
}

test "nothing starts while another process has the dish" {
  at_site(each(vela_site(), Site { ..vela_site(), turn_command: none }), _ => {
    scenarios.main_host().run_function(() => {
      _lock = io.lock("kept/dish.lock") catch e { panic("{e}") }
      _ = submit()
      wait(1m)
      expect programs_started() == ""
        and status_of(1).ends_with("another process still has the dish")

      // That process may be recording, so even the turning time has to wait for the lock.
      expect status_of(1).contains("the turn to")
    })

    wait(2m)
    expect status_of(1).starts_with("1 Vela calibrated 1")
  })
}

test "a target's recorder that exits with 0 too soon has failed" {
  at_site(fast_site(), _ => {
    Exec.register("quit", lasting(each(0s, 8.5s)))
    expect submit(polar, 10s, program: "quit").exit_code == 0
    wait(2m)
    expect status_of(1) == "1 polar failed 3 the target's recording ended early"
    expect outcomes() == [1, 2, 3].flat_map(n => ["{n} before succeeded", "{n} target ended early"])
  })
}

test "a recorder that ends only a little early has succeeded" {
  at_site(fast_site(), _ => {
    Exec.register("quit", lasting(9.5s))
    expect submit(polar, 10s, program: "quit").exit_code == 0
    wait(1m)
    expect status_of(1) == "1 polar calibrated 1"
  })
}

test "the target isn't recorded after a first scan that ends early" {
  at_site(fast_site(), _ => {
    for _ in 0..100 { Exec.register_once("scan", Script {}) }
    expect submit(polar, 10s).exit_code == 0
    wait(1m)
    expect status_of(1).ends_with(" 0 the first reference scan ended early")
    expect not programs_started().contains("record")
  })
}
