// The command line and the socket: asking for an observation, and seeing what came of it.
import exec { Script }
import net
import tasks
import time
import time
import server/scenarios { CommandResult, run_command, wait }
import ../samples { fast_site }
import ../main {
  with_no_settings, at_site, polar, saved_observation, at_vela_site, first_column, scan_start,
  send_raw, status_of, submit, vela,
}

with scenarios

// Puts TIME in place of a time in UTC that ends a line.
fn without_time(line: Str) -> Text {
  (rest, some(last)) = line.cut_last(' ') else return line
  if last.ends_with("Z") and time.parse(last) is not none { "{rest} TIME" } else { line }
}

test "a submitted observation is listed" {
  at_vela_site(_ => {
    expect submit() == CommandResult { stdout: "1\n" }
    expect run_command("status").stdout.starts_with("ID  TARGET  STATE")
    expect status_of(1) == "1 Vela running 0"
  })
}

test "a request that's wrong or impossible is refused, with the reason" {
  at_vela_site(_ => {
    refusal = "startime: the target never rises above the dish's limit\n"
    expect submit("--name Polaris --ra 02:31:49 --dec +89:15:51")
      == CommandResult { exit_code: 1, stderr: refusal }
    expect submit("--name Vela --ra 128.8 --dec -45:10:35").stderr.contains("must be HH:MM:SS")
    expect submit(program: "./record").exit_code == 2
    expect run_command("submit {vela} --duration 1.5s -- record").exit_code == 2
    expect status_of(1) == ""
  })
}

test "the socket takes a message in pieces, and survives bad ones" {
  at_vela_site(_ => {
    expect send_raw([`{"type":`, `"status"}`, "\n"])
      == `{"type":"observations","observations":[]}` + "\n"
    expect send_raw(["hello\n"]).starts_with(`{"type":"refused"`)
    expect send_raw([" ".repeat(70_000)]).contains("too long")
    expect submit().stdout == "1\n"
  })
}

test "a message that ends with no newline is refused" {
  at_site(fast_site(), _ => scenarios.main_host().run_function(() => {
    connection = net.connect_at("dish.sock") catch e { panic("{e}") }
    connection.add(`{"type":"status"}`) catch e { panic("{e}") }
    net.Net.shutdown(connection)
    reply = connection.next() catch e { panic("{e}") }
    expect (reply else []).utf8_lossy()
      == `{"type":"refused","reason":"a message has to end with a newline"}` + "\n"
  }))
}

test "a command that isn't told where the socket is exits with 2" {
  with_no_settings(() => {
    stderr = "startime: --socket or STARTIME_SOCKET is needed (see --help)\n"
    expect run_command("status") == CommandResult { exit_code: 2, stderr }
  })
}

test "astronomers who submit at the same time each get an id of their own" {
  at_vela_site(_ => simulate(only: [], () => {
    ids = tasks.map_index(4, _ => submit().stdout)
    expect ids.sorted() == ["1\n", "2\n", "3\n", "4\n"]
  }))
}

test "an observation's history says which attempt is calibrated" {
  at_vela_site(_ => {
    Exec.register_once("record", Script { code: 3 })
    _ = submit()
    wait(2m)
    lines = run_command("show 1").stdout.lines().map(line => copy line)
    expect lines[0] == "1: Vela at 08:35:20.6 -45:10:35 is calibrated"
    expect lines[1] == "Its calibrated data is in recordings/1-2"
    expect first_column(lines[3..].join("\n")) == ["ATTEMPT", "1", "1", "2", "2", "2"]
    expect lines[5].ends_with("exited with code 3")
    expect run_command("show 2")
      == CommandResult { exit_code: 1, stderr: "startime: there's no such observation\n" }
  })
}

test "data whose second scans failed is shown as uncalibrated, with each scan in its place" {
  at_vela_site(_ => {
    _ = submit()
    for before in [1, 9] {
      // The first scan has started, and both tries at the second will fail.
      _ = scan_start(before)
      for code in [4, 5] { Exec.register_once("scan", Script { code }) }
    }

    wait(2m)
    expect status_of(1).starts_with("1 Vela uncalibrated 2")
    lines = run_command("show 1").stdout.lines().map(line => copy line)
    expect lines[0].ends_with("is uncalibrated") and lines[1].starts_with("Last setback")
    expect lines.size == 3 + 8
    for index, line in lines[3..] {
      (scan, source, length, outcome) = [
        ("before", "nearby", 5s, "succeeded"),
        ("target", "Vela", 20s, "succeeded"),
        ("after", "nearby", 0s, "exited with code 4"),
        ("after", "nearby", 0s, "exited with code 5"),
      ][index % 4]
      start = scan_start(index * 2 + 1).round_down(1s)
      times = "{time.format(start)} {time.format(start + length)}"
      expect line.words().list().join(" ") == "{index / 4 + 1} {scan} {source} {times} {outcome}"
    }
  })
}

test "the log has a line for each step of an observation, and no others" {
  at_site(fast_site(), process => {
    _ = submit(polar.replace("polar", "p"), 2s)
    wait(1m)
    log = process.stderr()
    expect log.lines()[1..].map(line => without_time(line)) == [
      "1: user {saved_observation(1).user} submitted p",
      "1: turning to A, to record at TIME",
      "1: started the first reference scan at TIME",
      "1: the first reference scan succeeded",
      "1: turning to p, to record at TIME",
      "1: started the target's recording at TIME",
      "1: the target's recording succeeded",
      "1: turning to A, to record at TIME",
      "1: started the second reference scan at TIME",
      "1: the second reference scan succeeded",
    ]
  })
}
