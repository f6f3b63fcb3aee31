// `--from` and `--until`, and observations that expire.
import exec { Script }
import server/scenarios { move_clock, power_loss, run_command, wait }
import ../main {
  at_parkes, at_site, is_planned_at, is_refused, lasting, outcomes, polar, programs_started,
  saved_observation, send_vela, start_daemon, status_of, submit, vela, wait_until,
}
import ../samples { fast_site }

with scenarios

test "a target starts right at `from`, after its first scan" {
  at_site(fast_site(), _ => {
    from = Clock.now().round_down(1s) + 30s
    expect submit(polar, 10s, "--from {from}").stdout == "1\n"
    wait(1m)
    expect status_of(1) == "1 polar calibrated 1"
    attempt = saved_observation(1).attempts[0]
    expect attempt.before.end < from
    expect attempt.target is some(target) and from <= target.start <= from + 100ms
  })
}

test "a target isn't started if a slow turn leaves it no time before `until`" {
  at_site(fast_site(), _ => {
    for time in [0s, 12s] { Exec.register_once("turn", lasting(time)) }
    _ = submit(polar, 10s, "--until {Clock.now() + 25s}")
    wait(20s)
    expect status_of(1) == "1 polar waiting 1 the target's recording couldn't start in time"
    expect programs_started() == "turn scan turn"
  })
}

test "dates that can't be met are refused, and add nothing" {
  at_parkes(_ => {
    for (options, reason) in [
      ("--from 2027-03-01T00:00:00Z --until 2027-03-01T06:00:00Z", "within its dates"),
      ("--from 2027-03-01T10:00:00Z --until 2027-03-01T10:30:10Z", "within its dates"),
      ("--from 2027-03-01T10:00:00Z --until 2027-03-01T21:00:00+11:00", "after `from`"),
      ("--from 2029-03-01T00:00:00Z", "730 days"),
    ] {
      expect is_refused(submit(vela, 30m, options), reason)
    }

    expect submit(vela, 30m, "--from 2027-03-01T10:00:00").exit_code == 2
    expect submit(vela, 30m, "--until 2027-03-01").exit_code == 2
    expect status_of(1) == ""
    expect submit(vela, 30m, "--from 2027-03-01T10:00:00Z --until 2027-03-01T10:31:00Z").stdout
      == "1\n"
    expect is_planned_at(1, "2027-03-01T10:00:00Z")
  })
}

test "dates are shown in UTC" {
  at_parkes(_ => {
    (options, shown) = each(
      ("--from 2027-03-01T11:00:00+11:00", "from 2027-03-01T00:00:00Z"),
      ("--until 2027-03-01T00:00:00-03:30", "until 2027-03-01T03:30:00Z"),
    )
    _ = submit(vela, 30m, options)
    expect run_command("show 1").stdout.lines()[1] == "Its dates are {shown}"
  })
}

test "the socket takes dates under the same rules as the command line" {
  at_parkes(_ => {
    for fields in [
      `"from":"2027-03-01T10:00:00"`,
      `"from":1803895200`,
      `"until":"2027-01-01T00:00:00Z"`,
    ] {
      expect send_vela(fields).starts_with(`{"type":"refused"`)
    }

    expect send_vela(`"from":"2027-03-01T21:00:00+11:00","until":"2027-03-01T10:31:00Z"`)
      == `{"type":"accepted","id":1}` + "\n"
    expect is_planned_at(1, "2027-03-01T10:00:00Z")
  })
}

test "data that has no time for another attempt is uncalibrated once `until` has passed" {
  at_site(fast_site(), _ => {
    Exec.register_once("scan", lasting(2s))
    for _ in 0..3 { Exec.register_once("scan", Script { code: 1 }) }
    began = Clock.now().round_down(1s)
    _ = submit(polar, 10s, "--until {began + 30s}")
    wait_until(began + 27s)
    expect status_of(1).starts_with("1 polar waiting 1")

    // Nobody has to ask.
    wait_until(began + 30.5s)
    expect saved_observation(1).state() == :uncalibrated
    expect status_of(1).starts_with("1 polar uncalibrated 1")
  })
}

test "dates that pass while no daemon runs expire an observation, even if the clock is then set back" {
  at_site(fast_site(), first => {
    began = Clock.now().round_down(1s)
    for _ in 0..each(1, 3) { _ = submit(polar, 10s, "--until {began + 30s}") }
    wait(1s)
    first.signal(:term)
    wait_until(began + 40s)
    _ = start_daemon()
    expect status_of(1) == "1 polar expired 0 the daemon was stopped"
    expect is_refused(run_command("cancel 1"), "has already finished")
    status = run_command("status").stdout

    power_loss()
    move_clock(-1h)
    _ = start_daemon()
    wait(1m)
    expect run_command("status").stdout == status and not status.contains("waiting")
    expect programs_started() == "turn"
  })
}

test "an observation isn't reported as waiting, or canceled, after a jump of the clock past `until`" {
  at_site(fast_site(), _ => {
    _ = submit(polar, 10s, "--from {Clock.now() + 1h} --until {Clock.now() + 2h}")
    move_clock(3h)
    if each(false, true) {
      expect is_refused(run_command("cancel 1"), "has already finished")
    }

    expect status_of(1) == "1 polar expired 0"
  })
}

test "an observation that's running when `until` passes still gets each try at its second scan" {
  at_site(fast_site(), _ => {
    last_code = each(0, 1)
    for code in [0, 1, 1, last_code] { Exec.register_once("scan", lasting(2s, code)) }
    from = Clock.now() + 30s
    _ = submit(polar, 10s, "--from {from} --until {from + 13s}")
    wait_until(from + 15s)
    expect status_of(1) == "1 polar running 1"
    wait(1m)
    state = if last_code == 0 { "calibrated" } else { "uncalibrated" }
    expect status_of(1).starts_with("1 polar {state} 1") and outcomes().size == 5
  })
}

test "an observation that ran out of attempts in its dates stays failed" {
  at_site(fast_site(), _ => {
    Exec.register("broken", Script { code: 1 })
    _ = submit(polar, 10s, "--until {Clock.now() + 2m}", program: "broken")
    wait(3m)
    expect status_of(1).starts_with("1 polar failed 3")
  })
}
