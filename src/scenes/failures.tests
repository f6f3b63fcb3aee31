// What the daemon makes of an observation that fails to start: its source, and its place.
import exec { Script }
import server/scenarios { becomes_true, read_file, wait }
import ../main { at_site, polar, programs_started, start_daemon, status_of, submit, variable }
import ../samples { fast_site, fast_site_with_two_sources }
import ../site { Site }

with scenarios

// What each run of a program was given in a variable.
fn given_to(program: Str, name: Str) -> Text {
  var values = List<Text>()
  for index, call in Exec.calls {
    if call[0] == program { values.push(variable(index, name)) }
  }

  values.join(" ")
}

test "each observation has its own count of a reference source's failures" {
  at_site(fast_site_with_two_sources(), _ => {
    for id in 1..=2 {
      Exec.register_once("scan", Script { code: 1 })
      _ = submit(polar, 2s)
      wait(1m)
      expect status_of(id).starts_with("{id} polar calibrated 1")
    }

    expect given_to("turn", "STARTIME_NAME") == "A B polar B A B polar B"
  })
}

test "a restart forgets which reference source has failed" {
  at_site(fast_site_with_two_sources(), first => {
    for _ in 0..2 { Exec.register_once("scan", Script { code: 1 }) }
    _ = submit(polar, 2s)
    expect becomes_true(1m, () => Exec.calls.size == 3)
    first.signal(:term)
    expect first.wait_for_exit(1s) == 0 and given_to("turn", "STARTIME_NAME") == "A B"

    _ = start_daemon()
    wait(1m)
    expect given_to("turn", "STARTIME_NAME") == "A B A B polar B"
    expect status_of(1).starts_with("1 polar calibrated 1")
    for folder in ["before-2", "before-3"] {
      expect read_file("kept/recordings/1-1/{folder}/before.log") is not none
    }
  })
}

test "a short fault of the dish doesn't cost the most urgent observation its place" {
  at_site(fast_site(), _ => {
    for _ in 0..each(3, 10) { Exec.register_once("turn", Script { code: 1 }) }
    _ = submit(polar, 10s, "--until {Clock.now() + 70s}")
    _ = submit(polar, 60s)
    wait(3m)
    expect status_of(1).starts_with("1 polar calibrated 1")
    expect status_of(2).starts_with("2 polar calibrated 1")
    expect programs_started().replace("turn ", "") == "scan record scan scan record scan"
    expect Exec.calls.filter(call => call[0] == "record").map(call => call[2]) == ["10", "60"]
  })
}

test "an observation makes way even if its own dates then have no time for a second turn" {
  at_site(Site { ..fast_site(), retry_seconds: 10 }, process => {
    (time_left, turns_for, outcome) =
      each((106s, "1 1 1 2 1 1 1 1", "expired 0"), (120s, "1 1 1 2 1 2 2 2", "calibrated 1"))

    // The turns for the first observation fail, and no others.
    for id in turns_for.words() {
      Exec.register_once("turn", Script { code: if id == "1" { 1 } else { 0 } })
    }

    _ = submit(polar, 10s, "--until {Clock.now() + 90s}")
    _ = submit(polar, 60s, "--until {Clock.now() + time_left}")
    wait(3m)
    expect given_to("turn", "STARTIME_ID") == turns_for
    expect process.stderr().count("2: the dish turns again, so 1 has its place back\n") == 1
    expect status_of(1).starts_with("1 polar expired 0") and status_of(2) == "2 polar {outcome}"
  })
}
