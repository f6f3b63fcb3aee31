// Canceling one observation, or the later visits of a series.
import server/scenarios { CommandResult, power_loss, remove_file, run_command, wait }
import ../main {
  at_parkes, at_site, at_vela_site, first_column, id_lines, is_refused, next_month, places, polar,
  saved_observation, send_raw, start_daemon, status_of, submit, variable, vela, week_of_vela,
}
import ../samples { fast_site }

with scenarios

fn waiting_ids() -> Text {
  lines = run_command("status").stdout.lines().map(line => copy line)
  first_column(lines.filter(line => line.contains("waiting")).join("\n")).join(" ")
}

test "an observation that's canceled at any point gives up the dish, and isn't run again" {
  at_vela_site(_ => {
    _ = submit()
    _ = submit()
    wait(each(0s, 5s, 14s, 18s, 30s, 42s))
    expect run_command("cancel 1") == CommandResult {}
    started = Exec.calls.size
    wait(2m)
    expect status_of(1).starts_with("1 Vela canceled") and status_of(2) == "2 Vela calibrated 1"
    expect Exec.calls.size == started + 6 and variable(started, "STARTIME_ID") == "2"
    expect run_command("cancel {each(1, 2)}").stderr.contains("has already finished")
  })
}

test "canceling an observation that's waiting leaves the running one alone" {
  at_vela_site(_ => {
    _ = submit()
    _ = submit()
    wait(25s)
    expect run_command("cancel 2") == CommandResult {}
    wait(2m)
    expect status_of(1) == "1 Vela calibrated 1" and status_of(2) == "2 Vela canceled 0"
  })
}

test "a visit is canceled alone, or with the later ones that haven't finished" {
  at_parkes(_ => {
    _ = submit(vela, 30m, week_of_vela)
    expect run_command("cancel 2") == CommandResult {}
    expect run_command("cancel 5 --later") == CommandResult {}
    expect waiting_ids() == "1 3 4"

    power_loss()
    _ = start_daemon()
    expect waiting_ids() == "1 3 4"
    expect is_refused(run_command("cancel 5 --later"), "has already finished")
    expect run_command("cancel 2 --later") == CommandResult {}
    expect waiting_ids() == "1"
  })
}

test "canceling later visits stops at the end of the series, even if its last ids were given again" {
  at_vela_site(first => {
    _ = submit(vela, 30m, "{next_month} --every 1sd --times 5")
    first.signal(:kill)
    for id in 3..=5 { remove_file("kept/observations/{id}.json") }
    _ = start_daemon()
    expect submit(vela, 30m, "{next_month} --every 1sd --times 5").stdout == id_lines(3, 7)
    expect send_raw([`{"type":"cancel","id":1,"later":true}`, "\n"])
      == `{"type":"canceled","id":1}` + "\n"
    expect send_raw([`{"type":"cancel","id":4,"later":false}`, "\n"]).contains("canceled")
    expect waiting_ids() == "3 5 6 7"
  })
}

test "outside a series, `cancel --later` is a plain cancel" {
  at_vela_site(_ => {
    for _ in 0..2 { _ = submit(vela, 30m, next_month) }
    expect run_command("cancel 1 --later") == CommandResult {} and waiting_ids() == "2"
    expect run_command("cancel 1 --later") == run_command("cancel 1")
    expect is_refused(run_command("cancel 3 --later"), "no such observation")
  })
}

test "`cancel --later` stops a later visit that's running, and leaves one that's done as it is" {
  at_site(fast_site(), _ => {
    _ = submit(polar, 10s, "--every 1m --times 3")
    wait(65s)
    expect status_of(2) == "2 polar running 1"
    expect run_command("cancel 1 --later") == CommandResult {}
    wait(2m)
    expect [1, 2, 3].map(id => status_of(id))
      == ["1 polar calibrated 1", "2 polar canceled 1 it was canceled", "3 polar canceled 0"]
    expect not saved_observation(1).is_canceled and Exec.signals.has(:term)
  })
}

test "whatever fails, the later visits stay canceled once that's reported, and none is lost" {
  at_vela_site(_ => {
    _ = submit(vela, 30m, "{next_month} --every 1sd --times 4")
    reply = simulate(() => run_command("cancel 2 --later"))
    power_loss()
    _ = start_daemon()
    if reply.exit_code != 0 { _ = run_command("cancel 2 --later") }
    expect waiting_ids() == "1" and places().size == 4
  })
}
