// Stopping the daemon, and what the next one makes of the data folder.
import json
import sim
import server/scenarios {
  CommandResult, power_loss, read_file, remove_file, run_command, start_command, wait, write_file,
}
import ../main {
  at_site, at_vela_site, outcomes, programs_started, start_daemon, status_of, submit,
}
import ../observations { Observation }
import ../samples { fast_site }

with scenarios

type Chore = observe | restart | remove_newest | remove_oldest

test "an idle daemon stops at once" {
  at_vela_site(process => {
    process.signal(each(:term, :int, :hup))
    expect process.wait_for_exit(100ms) == 0
  })
}

test "SIGTERM stops the recorder, and the next daemon makes the observation again" {
  at_vela_site(first => {
    _ = submit()
    wait(25s)
    first.signal(:term)
    expect first.wait_for_exit(2s) == 0 and Exec.signals.has(:term)
    _ = start_daemon()
    wait(1m)
    expect status_of(1) == "1 Vela calibrated 2 the daemon was stopped"
    expect run_command("show 1").stdout.lines()[5].ends_with("was stopped")
  })
}

test "whenever SIGTERM comes, an astronomer has an id for each observation that was saved" {
  at_vela_site(process => {
    late = "submit --name late --ra 12:00:00 --dec -45:00:00 --duration 20s -- record"
    clients = simulate(only: [], () => {
      started = List.filled_by(3, _ => start_command(late))
      wait(1ms * Sim.below(30))
      process.signal(:term)
      expect process.wait_for_exit(1m) == 0
      started
    })

    wait(1s)
    for id in 1..=3 {
      is_saved = read_file("kept/observations/{id}.json") is not none
      expect is_saved == clients.any(client => client.stdout() == "{id}\n")
    }
  })
}

test "after a kill at any point, the observation is made from its start" {
  at_vela_site(first => {
    _ = submit()
    wait(each(5s, 14s, 18s, 30s, 42s))
    first.signal(:kill)
    started = Exec.calls.size
    _ = start_daemon()
    wait(1m)
    expect status_of(1).starts_with("1 Vela calibrated") and Exec.calls.size == started + 6
  })
}

test "an accepted observation outlasts a power cut" {
  at_vela_site(_ => {
    expect submit().stdout == "1\n"
    power_loss()
    expect run_command("status").stderr.contains("can't reach the daemon")
    _ = start_daemon()
    expect status_of(1).starts_with("1 Vela") and submit().stdout == "2\n"
  })
}

test "whatever fails, an accepted observation is finished, and is calibrated only if it was bracketed" {
  at_vela_site(_ => {
    var reply = CommandResult {}
    simulate(() => {
      reply = submit()
      wait(50s)
    })

    scenarios.main_host().kill()
    _ = start_daemon()
    wait(2m)
    if reply.exit_code != 0 { return }
    saved = read_file("kept/observations/1.json") else panic("it was accepted")
    observation = json.decode_saved<Observation>(saved) catch e { panic("{e}") }
    expect observation.state() is not :waiting
    expect Exec.calls.count(call => call[0] == "record") <= 2
    if observation.state() is :calibrated {
      // The turn to the second scan may be repeated, if that scan couldn't start.
      expect programs_started().replace("turn ", "").contains("scan record scan")
    }
  })
}

test "the daemon won't start beside another, or on a bad file" {
  at_vela_site(first => {
    expect run_command("serve --site site.json --data kept").stderr.contains("another daemon")
    expect run_command("serve --site site.json --data other").stderr.contains("can't listen")
    expect run_command("serve --site missing.json --data other").exit_code == 2

    first.signal(:kill)
    write_file("kept/observations/1.json", "\{")
    expect run_command("serve --site site.json --data kept").stderr.contains("is damaged")
  })
}

test "the daemon won't start if an observation's file is under another's name" {
  at_vela_site(first => {
    _ = submit()
    first.signal(:kill)
    write_file(
      "kept/observations/2.json",
      read_file("kept/observations/1.json") else panic("it was accepted"),
    )
    expect run_command("serve --site site.json --data kept").stderr.contains("has another's id")
  })
}

test "an observation whose file was taken away keeps its id, and so its data" {
  at_vela_site(first => {
    _ = submit()
    wait(1m)
    first.signal(:kill)
    remove_file("kept/observations/1.json")
    _ = start_daemon()
    expect submit().stdout == "2\n"
    wait(1m)
    expect read_file("kept/recordings/1-1/target.log") == "recording\n"
  })
}

test "whichever files are taken away, no two observations record in one folder" (
  chores: List<Chore>,
) {
  at_vela_site(first => {
    var process = first, kept = List<Int>(), used = Set<Int>()
    for chore in chores.first_items(8) {
      if chore is :observe {
        id = submit().stdout.trim().to_int() else panic("it was accepted")
        expect not used.has(id)
        used.add(id)
        kept.push(id)
        wait(1m)
        continue
      }

      process.signal(:kill)
      if chore is not :restart and not kept.is_empty() {
        id = kept.remove(if chore is :remove_oldest { 0 } else { kept.size - 1 })
        remove_file("kept/observations/{id}.json")
      }

      process = start_daemon()
    }
  })
}

test "a short recording that an earlier version saved keeps its outcome" {
  at_site(fast_site(), first => {
    first.signal(:kill)
    at_once = `{"start":"2027-01-01T00:00:00Z","end":"2027-01-01T00:00:00Z","outcome":"succeeded"}`
    source = `{"name":"polar","ra":"02:00:00","dec":"-88:00:00"}`
    saved = """
      \{"id":1,"request":\{"target":{source},"seconds":10,"command":["true"]},"user":0,
       "submitted":"2027-01-01T00:00:00Z","max_attempts":3,"attempts":[\{"reference":{source},
       "allowed_gap_seconds":20,"before":{at_once},"target":{at_once},"after":[{at_once}]}]}
      """
    write_file("kept/observations/1.json", saved)
    _ = start_daemon()
    expect status_of(1) == "1 polar calibrated 1"
    expect outcomes() == ["1 before succeeded", "1 target succeeded", "1 after succeeded"]
  })
}
