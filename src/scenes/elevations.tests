// Targets that ask for an elevation with `--above`.
import server/scenarios { move_clock, run_command, wait }
import ../main {
  at_parkes, at_site, id_lines, is_planned_at, is_refused, lasting, polar, programs_started,
  saved_observation, send_vela, set_clock, start_daemon, status_of, submit, vela, wait_until,
}
import ../samples { fast_site, moment }

with scenarios

const from_march = "--from 2027-03-01T00:00:00Z"

test "a target is planned as it climbs through the elevation asked for, even after a restart" {
  at_parkes(first => {
    expect submit(vela, 30m, "{from_march} --above 55").stdout == "1\n"
    if each(false, true) {
      first.signal(:kill)
      _ = start_daemon()
    }

    expect is_planned_at(1, "2027-03-01T09:16:02Z")
    expect run_command("show 1").stdout.lines()[2] == "Its target has to be above 55 degrees"
  })
}

test "with no elevation, or one that's under the dish's limit, a target is planned as it rises" {
  at_parkes(_ => {
    option = each("", "--above 0", "--above 20", "--above 30.25")
    _ = submit(vela, 30m, "{from_march} {option}")
    expect is_planned_at(1, "2027-03-01T06:53:46Z")
    expect run_command("show 1").stdout.contains("above") == (option != "")
  })
}

test "each visit of a series has the elevation" {
  at_parkes(_ => {
    expect submit(vela, 30m, "{from_march} --every 1sd --times 3 --above 60.5").stdout
      == id_lines(1, 3)
    expect is_planned_at(1, "2027-03-01T09:47:36Z") and is_planned_at(2, "2027-03-02T09:43:40Z")
    expect is_planned_at(3, "2027-03-03T09:39:44Z")
    expect run_command("show 3").stdout.contains("above 60.5 degrees")
  })
}

test "an elevation is a number from 0 to 90, at the command line and on the socket" {
  at_parkes(_ => {
    for degrees in ["91", "90.001", "-1", "high", "nan", "inf", "55d", "55:30:00"] {
      expect submit(vela, 30m, "--above {degrees}").exit_code == 2
    }

    for degrees in ["91", "90.001", "-1", "1e999", `"55"`, "true"] {
      expect send_vela(`"above":` + degrees).starts_with(`{"type":"refused"`)
    }

    expect status_of(1) == ""
    expect send_vela(`"from":"2027-03-01T00:00:00Z","above":55`)
      == `{"type":"accepted","id":1}` + "\n"
    expect is_planned_at(1, "2027-03-01T09:16:02Z")
  })
}

test "an elevation is shown as it was asked for, with all of its fraction" {
  at_parkes(_ => {
    (typed, shown) = each(
      ("55.0", "55"),
      ("60.123456789012", "60.123456789012"),
      ("0.00000001", "0.00000001"),
      ("-0", "0"),
    )
    _ = submit(vela, 30m, "--above {typed}")
    expect run_command("show 1").stdout.contains("above {shown} degrees")
  })
}

test "a target has to be high enough within its dates" {
  at_parkes(_ => {
    from = "--from 2027-03-01T08:00:00Z"
    refused = submit(vela, 30m, "{from} --until 2027-03-01T09:30:00Z --above 55")
    expect is_refused(refused, "within its dates") and status_of(1) == ""

    (options, expected) = each(
      ("--until 2027-03-01T09:30:00Z", "2027-03-01T08:00:00Z"),
      ("--until 2027-03-01T10:00:00Z --above 55", "2027-03-01T09:16:02Z"),
    )
    expect submit(vela, 30m, "{from} {options}").stdout == "1\n" and is_planned_at(1, expected)
  })
}

test "two observations of one target each have their own passes, and the order goes by those" {
  at_parkes(_ => {
    for option in ["", "--above 65"] {
      _ = submit(vela, 1h, "--from 2027-03-01T12:00:00Z {option}")
    }

    expect is_planned_at(2, "2027-03-01T12:00:00Z") and is_planned_at(1, "2027-03-01T13:19:34Z")
  })
}

test "a target that isn't high enough for long enough is refused, with the degrees asked for" {
  at_parkes(_ => {
    for (duration, options, reason) in [
      (90m, "--above 75", "the target doesn't stay above 75 degrees for that long"),
      (30m, "--above 80", "the target never gets above 80 degrees"),
      (30m, "--above 90", "the target never gets above 90 degrees"),
      (30m, "--above 77.9 --every 1sd --times 2", "visit 1: the target never gets above 77.9 "),
    ] {
      expect is_refused(submit(vela, duration, "{from_march} {options}"), reason)
    }

    expect status_of(1) == ""
  })
}

test "the plan covers the first two passes above the elevation" {
  at_parkes(_ => {
    for _ in 0..3 { _ = submit(vela, 80m, "{from_march} --above 75") }
    expect is_planned_at(1, "2027-03-01T11:22:48Z") and is_planned_at(2, "2027-03-02T11:18:52Z")
    expect run_command("plan").stdout.ends_with("No room yet for: 3\n")
  })
}

test "a target that never sets has passes above an elevation" {
  at_parkes(_ => {
    options = "--from 2027-03-01T12:00:00Z --above 34"
    expect is_refused(submit(polar, 9h, options), "doesn't stay above 34 degrees")
    expect submit(polar, 30m, options).stdout == "1\n"
    expect is_planned_at(1, "2027-03-02T01:22:00Z", 3m)
  })
}

test "an attempt that has no room left in its pass waits for the next one" {
  at_site(fast_site(), _ => {
    began = moment("2027-03-01T12:48:00Z")
    move_clock(began - Clock.now())
    Exec.register("broken", lasting(100s, code: 1))
    _ = submit(vela, 2m, "--above 75", program: "broken")
    wait_until(began + 4m)
    expect status_of(1) == "1 Vela waiting 1 the target's recording exited with code 1"
    expect saved_observation(1).attempts[0].target is some(target) and target.start <= began + 15s
    expect is_planned_at(1, "2027-03-02T11:18:52Z")
  })
}

test "a target isn't started if a slow turn leaves it no time before it sinks too low" {
  at_site(fast_site(), _ => {
    // The pass ends at 12:51:06.
    set_clock("2027-03-01T12:48:46Z")
    for time in [0s, 15s] { Exec.register_once("turn", lasting(time)) }
    _ = submit(vela, 2m, "--above 75")
    wait(1m)
    expect status_of(1) == "1 Vela waiting 1 the target's recording couldn't start in time"
    expect programs_started() == "turn scan turn"
  })
}
