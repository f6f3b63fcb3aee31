// `--every` and `--times`, and saving a series whole or not at all.
import tasks
import server/scenarios {
  power_loss, remove_file, run_command, set_disk_fault, start_command, wait, write_file,
}
import ../main {
  at_parkes, at_site, at_vela_site, id_lines, is_planned_at, is_refused, next_month, places, polar,
  saved_observation, send_vela, start_daemon, status_of, submit, vela, wait_until, week_of_vela,
}
import ../samples { fast_site, moment }
import ../sky

with scenarios

test "each visit keeps its dates, whatever became of the one before" {
  at_site(fast_site(), first => {
    began = Clock.now().round_down(1s)
    dates = "--from {began + 15s} --until {began + 25s}"
    expect submit(polar, 2s, "{dates} --every 40s --times 3").stdout == "1\n2\n3\n"
    wait_until(began + 40s)
    first.signal(:kill)
    wait_until(began + 70s)
    _ = start_daemon()
    wait(1m)
    expect [1, 2, 3].map(id => status_of(id))
      == ["1 polar calibrated 1", "2 polar expired 0", "3 polar calibrated 1"]
    target = saved_observation(3).attempts[0].target else panic("it's calibrated")
    expect began + 95s <= target.start <= began + 95.1s
    expect run_command("show 3").stdout.contains("visit 3 of 3")
  })
}

test "a visit every star day is planned at each rising" {
  at_parkes(_ => {
    expect submit(vela, 30m, week_of_vela).stdout == id_lines(1, 7)
    for day in 1..=7 {
      expect is_planned_at(day, "{moment("2027-03-01T06:53:46Z") + sky.sidereal_day * (day - 1)}")
    }

    expect is_planned_at(2, "2027-03-02T06:49:50Z") and is_planned_at(7, "2027-03-07T06:30:11Z")
    expect run_command("show 2").stdout.lines()[1..]
      == ["It's visit 2 of 7", "Its dates are from 2027-03-01T23:56:04Z until 2027-03-02T23:52:08Z"]
  })
}

test "a series is refused for its first visit that couldn't be observed" {
  at_parkes(_ => {
    daily = "--from 2027-03-01T16:00:00Z --until 2027-03-01T17:00:00Z --every 1d"
    expect is_refused(submit(vela, 30m, "{daily} --times {each(14, 30)}"), "visit 14: ")
    expect status_of(1) == ""
    expect submit(vela, 30m, "{daily} --times 13").stdout == id_lines(1, 13)
    for day in 1..=13 {
      expect is_planned_at(day, "2027-03-{day.zero_pad(2)}T16:00:00Z")
    }
  })
}

test "a series that's malformed is refused, at the command line and on the socket" {
  at_parkes(_ => {
    dates = "--from 2027-03-01T10:00:00Z --until 2027-03-01T13:00:00Z"
    expect is_refused(submit(vela, 30m, "{dates} --every 2h --times 2"), "more than its interval")
    for options in ["--every 1d", "--times 2", "--every 1.5s --times 2", "--every 1d --times 1"] {
      expect submit(vela, 30m, options).exit_code == 2
    }

    for fields in [
      `"every_seconds":86400`,
      `"times":2`,
      `"every_seconds":0,"times":2`,
      `"every_seconds":86400,"times":1`,
      `"every_seconds":43200,"times":1001`,
      `"every":86400`,
    ] {
      expect send_vela(fields).starts_with(`{"type":"refused"`)
    }

    expect status_of(1) == ""
    expect send_vela(`"from":"2027-03-01T00:00:00Z","every_seconds":86400,"times":2`)
      == `{"type":"accepted","id":1}` + "\n"
    expect status_of(2) == "2 Vela waiting 0" and status_of(3) == ""
  })
}

test "every visit counts among those that may wait" {
  at_parkes(_ => {
    series = "--from 2027-03-01T00:00:00Z --every 1sd"
    expect submit(vela, 30m, "{series} --times 500").stdout == id_lines(1, 500)
    expect is_refused(submit(vela, 30m, "{series} --times 501"), "too many")
    expect submit(vela, 30m, "{series} --times 500").stdout == id_lines(501, 1000)
    expect is_refused(submit(vela, 30m), "too many")
  })
}

test "series that are submitted at the same time each get ids that are consecutive" {
  at_parkes(_ => simulate(only: [], () => {
    replies =
      tasks.map_index(3, _ => submit(vela, 30m, "--from 2027-03-01T00:00:00Z --every 1d --times 3"))
    expect replies.map(reply => reply.stdout).sorted().join("") == id_lines(1, 9)
  }))
}

test "whatever fails, the next daemon has all of a series or none, and all if it was accepted" {
  at_vela_site(_ => {
    _ = submit(vela, 30m, "{next_month} --every 1sd --times 2")
    reply = simulate(() => submit(vela, 30m, "{next_month} --every 1sd --times 3"))
    if each(false, true) { power_loss() } else { scenarios.main_host().kill() }
    _ = start_daemon()

    found = places().join(" ")
    expect found == "1:1/2 2:2/2 3:1/3 4:2/3 5:3/3"
      or (reply.exit_code != 0 and found == "1:1/2 2:2/2")
  })
}

test "wherever the disk fails during a series, the next request isn't mixed up with it" {
  at_vela_site(_ => {
    // It syncs the marker, each of the three files, their folder, and the marker's removal.
    syncs = each(0..=6)
    set_disk_fault(:error_after(syncs), optional: true)
    is_accepted = submit(vela, 30m, "{next_month} --every 1sd --times 3").exit_code == 0
    expect is_accepted == (syncs == 6)
    set_disk_fault(:ok)
    expect submit(vela, 30m, next_month).stdout == if is_accepted { "4\n" } else { "1\n" }

    power_loss()
    _ = start_daemon()
    expect places() == if is_accepted { ["1:1/3", "2:2/3", "3:3/3", "4"] } else { ["1"] }
  })
}

test "whatever fails as a daemon clears away half of a series, the next one finishes that" {
  at_vela_site(first => {
    for times in [2, 4] {
      _ = submit(vela, 30m, "{next_month} --every 1sd --times {times}")
    }

    first.signal(:kill)
    remove_file("kept/observations/6.json")
    write_file("kept/observations/3-6.unfinished", "")
    simulate(() => {
      _ = start_command("serve --site site.json --data kept")
      wait(1s)
    })

    power_loss()
    _ = start_daemon()
    expect places() == ["1:1/2", "2:2/2"]
  })
}

test "a visit whose file is taken away is forgotten, and the rest of its series isn't" {
  at_vela_site(first => {
    _ = submit(vela, 30m, "{next_month} --every 1sd --times 3")
    first.signal(:kill)
    remove_file("kept/observations/1.json")
    _ = start_daemon()
    expect places() == ["2:2/3", "3:3/3"]
  })
}
