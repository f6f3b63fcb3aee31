// What `plan` lists, and when a target is started.
import server/scenarios { becomes_true, run_command, wait, write_file }
import ../main {
  at_parkes, at_site, at_vela_site, february, first_column, is_planned_at, polar, programs_started,
  set_clock, status_of, submit, variable, vela,
}
import json
import time
import ../samples { fast_site, parkes_site }
import ../site { Site, Source }
import ../sky { Place }

with scenarios

test "the plan has the running observation, and then those that set soonest" {
  at_vela_site(_ => {
    _ = submit()
    _ = submit("--name east --ra 07:00:00 --dec -45:00:00")
    _ = submit("--name west --ra 02:00:00 --dec -45:00:00")
    plan = run_command("plan").stdout
    expect first_column(plan) == ["ID", "1", "3", "2"]
    expect plan.lines()[1].starts_with("1   Vela    nearby     2027-03-01T09:00:1")
  })
}

test "a target that's down waits for its rising" {
  at_vela_site(_ => {
    _ = submit("--name late --ra 10:50:00 --dec -45:00:00")  // It rises at about 09:07.
    wait(3m)
    expect status_of(1) == "1 late waiting 0" and programs_started() == ""
    expect becomes_true(15m, () => Exec.calls.size == 4)
    expect variable(3, "STARTIME_ELEVATION").starts_with("30.05")
  })
}

test "an observation on its last day chooses its time before one that sets sooner" {
  at_site(parkes_site(), _ => {
    set_clock("2027-03-01T12:00:00Z")
    until = each("2027-03-01T17:30:00Z", "2027-03-03T00:00:00Z")
    dates = "--from 2027-03-01T14:00:00Z --until {until}"
    _ = submit("--name J1125 --ra 11:25:55.2 --dec -60:14:07", 3h, dates)
    _ = submit(vela, 4h)
    if until == "2027-03-01T17:30:00Z" {
      expect is_planned_at(1, "2027-03-01T14:00:00Z") and is_planned_at(2, "2027-03-02T06:49:50Z")
    } else {
      plan = run_command("plan").stdout
      expect first_column(plan) == ["ID", "2", "1"] and plan.lines()[1].count("2027-03-01T") == 3
    }
  })
}

test "a long recording starts at `from`, though its reference source has set by then" {
  at_parkes(_ => {
    until = each("--until 2027-03-02T12:00:00Z", "")
    expect submit(polar, 13h, "--from 2027-03-01T13:35:00Z {until}").stdout == "1\n"
    expect is_planned_at(1, "2027-03-01T13:35:00Z", 0s)
    expect run_command("plan").stdout.contains("0407-658")
  })
}

test "a long recording starts as its target rises, though its reference source has set by then" {
  at_parkes(_ => {
    expect submit("--name long --ra 16:38:00 --dec -76:35:00", 12h).stdout == "1\n"
    expect is_planned_at(1, "2027-02-01T15:32:25Z")
  })
}

test "a long recording is accepted if a slow dish can only just reach its reference source" {
  slow_site = Site {
    place: Place { latitude: -16.15, longitude: 113.79, elevation_limit: 12.0 },
    azimuth_degrees_per_minute: 10.0,
    elevation_degrees_per_minute: 12.0,
    settle_seconds: 1,
    references: [Source { name: "only", ra: "20:12:36.8", dec: "-01:43:10.0" }],
    reference_command: ["scan"],
    reference_seconds: 600,
    allowed_gap_seconds: 600,
  }

  at_site(slow_site, _ => {
    set_clock(february)
    expect submit("--name long --ra 16:11:02.8 --dec -17:32:16.7", 4h).stdout == "1\n"
    expect is_planned_at(1, "2027-02-01T23:47:55Z", 10m)
  })
}

test "a target starts at `from`, though its reference source goes overhead just before" {
  overhead = Source { name: "overhead", ra: "06:00:00", dec: "-33:00:00" }
  at_site(Site { ..parkes_site(), references: [overhead] }, _ => {
    set_clock(february)
    (target, from, until) = each(
      (vela, "2027-03-01T09:35:00Z", "--until 2027-03-01T09:47:00Z"),
      (vela, "2027-03-01T09:35:00Z", ""),
      ("--name high --ra 06:43:00 --dec -33:00:00", "2027-03-01T09:34:00Z", ""),
    )
    expect submit(target, 10m, "--from {from} {until}").stdout == "1\n"
    expect is_planned_at(1, from, 0s)
  })
}

test "a dish may take up to an hour to settle" {
  site = Site { ..fast_site(), settle_seconds: 3600, allowed_gap_seconds: 4000 }
  at_site(site, _ => {
    from = Clock.now().round_down(1s) + 25h
    expect submit(polar, 10s, "--from {from}").stdout == "1\n"
    expect run_command("plan").stdout
      .ends_with("{time.format(from)}  {time.format(from + 1h + 17s)}\n")

    write_file("slower.json", json.encode(site).replace("3600", "3601"))
    refused = run_command("serve --site slower.json --data other")
    expect refused.exit_code == 2 and refused.stderr.contains("settle_seconds must be 1 to 3600")
  })
}
