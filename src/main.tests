// The helpers for the tests in scenes/, which run the real main on a simulated machine. Its clock
// starts at 09:00 UTC on 1 March 2027, when Vela is high in the east.
import exec { Script }
import json
import net
import time
import server/scenarios {
  CommandResult, HostProcess, becomes_true, move_clock, read_file, run_command, start_command, wait,
}
import ./observations { Observation }
import ./samples { moment, parkes_site }
import ./site { CommandLine, Site, Source }
import ./sky { Place }

with scenarios

pub const vela = "--name Vela --ra 08:35:20.6 --dec -45:10:35"
pub const polar = "--name polar --ra 02:00:00 --dec -88:00:00"
pub const february = "2027-02-01T00:00:00Z"
pub const next_month = "--from 2027-04-01T00:00:00Z"
pub const week_of_vela = "--from 2027-03-01T11:00:00+11:00 --every 1sd --times 7"

// Its longest turn takes 12 s, and its reference source is beside Vela.
pub fn vela_site() -> Site {
  Site {
    ..parkes_site(),
    place: Place { latitude: -33.0, longitude: 148.26, elevation_limit: 30.0 },
    azimuth_degrees_per_minute: 1080.0,
    elevation_degrees_per_minute: 540.0,
    settle_seconds: 2,
    references: [Source { name: "nearby", ra: "08:00:00", dec: "-50:00:00" }],
    reference_seconds: 5,
    allowed_gap_seconds: 30,
    overrun_seconds: 2,
    stop_seconds: 1,
    max_attempts: 2,
    retry_seconds: 10,
  }
}

pub fn lasting(time: Duration, code: Int = 0) -> Script { Script { steps: [:sleep(time)], code } }

pub fn start_daemon() -> HostProcess {
  process = start_command("serve --site site.json --data kept")
  expect becomes_true(5s, () => process.stderr().contains("listening"))
  process
}

// Runs a scene beside a daemon. The site's commands are replaced by the fakes `turn`, which
// succeeds at once, and `scan`, which keeps good time.
pub fn at_site(site: Site, scene: fn(HostProcess)) {
  turn_command: CommandLine? = if site.turn_command is none { none } else { ["turn"] }
  site_json = json.encode(Site { ..site, turn_command, reference_command: ["scan"] })
  files: List<(Str, [u8])> = [("site.json", site_json)]
  scenarios.run(
    main,
    autostart: false,
    settings: ["STARTIME_SOCKET=dish.sock"],
    files: files,
    () => {
      Exec.register("turn", Script {})
      Exec.register("scan", lasting(1s * site.reference_seconds))
      scene(start_daemon())
    },
  )
}

// Runs a scene with no daemon, and no variable that names a socket.
pub fn with_no_settings(scene: fn()) { scenarios.run(main, autostart: false, scene) }

// The turning command takes a second here, so that a test can act while it runs.
pub fn at_vela_site(scene: fn(HostProcess)) {
  at_site(vela_site(), process => {
    Exec.register("turn", lasting(1s))
    scene(process)
  })
}

// The sample site, a month before the dates that most tests ask for.
pub fn at_parkes(scene: fn(HostProcess)) {
  at_site(parkes_site(), process => {
    set_clock(february)
    scene(process)
  })
}

pub fn set_clock(now: Str) { move_clock(moment(now) - Clock.now()) }

pub fn wait_until(moment: Moment) { wait(moment - Clock.now()) }

// The fake `record` keeps good time. To have a recorder that doesn't, register it as `program`.
pub fn submit(
  target: Str = vela,
  length: Duration = 20s,
  options: Str = "",
  program: Str = "record",
) -> CommandResult {
  seconds = "{length.seconds()}"
  Exec.register("record", Script { steps: [:stdout("recording\n"), :sleep(length)] }, [seconds])
  run_command("submit {target} --duration {length} {options} -- {program} --seconds {seconds}")
}

// Sends the pieces with a pause after each, as a client in another language might.
pub fn send_raw(pieces: [Str]) -> Text {
  scenarios.main_host().run_function(() => {
    connection = net.connect_at("dish.sock") catch e { panic("{e}") }
    for piece in pieces {
      connection.add(piece) catch e { panic("{e}") }
      wait(100ms)
    }

    reply = connection.next() catch e { panic("{e}") }
    (reply else []).utf8_lossy()
  })
}

// Asks for Vela for 30 minutes over the socket, with these fields too.
pub fn send_vela(fields: Str) -> Text {
  target = `{"name":"Vela","ra":"08:35:20.6","dec":"-45:10:35"}`
  head = `{"type":"submit","seconds":1800,"command":["record"],"target":`
  send_raw(["{head}{target},{fields}}\n"])
}

pub fn is_refused(result: CommandResult, reason: Str) -> Bool {
  result.exit_code == 1 and result.stdout == "" and result.stderr.contains(reason)
}

pub fn first_column(table: Str) -> List<Text> { table.lines().map(line => copy line.cut(' ').0) }

// Returns an observation's line in the status, with single spaces.
pub fn status_of(id: Int) -> Text {
  result = run_command("status")
  line = result.stdout.lines().first_where(each => each.starts_with("{id} ")) else return ""
  line.words().list().join(" ")
}

// Whether the plan has an observation on target at about this time.
pub fn is_planned_at(id: Int, expected: Str, tolerance: Duration = 1m) -> Bool {
  plan = run_command("plan").stdout
  line = plan.lines().first_where(each => each.starts_with("{id} ")) else return false
  words = line.words().list()
  -tolerance <= moment(words[words.size - 2]) - moment(expected) <= tolerance
}

// The attempt, the scan and the outcome in each row of the first observation's history.
pub fn outcomes() -> List<Text> {
  shown = run_command("show 1").stdout
  rows = shown.lines().map(line => line.words().list()).filter(row => row[0].to_int() is not none)
  rows.map(row => "{row[0]} {row[1]} {row[5..].join(" ")}")
}

// What `submit` prints for these ids.
pub fn id_lines(first: Int, last: Int) -> Text {
  List.filled_by(last - first + 1, index => "{first + index}\n").join("")
}

pub fn saved_observation(id: Int) -> Observation {
  saved = read_file("kept/observations/{id}.json") else panic("it was accepted")
  json.decode_saved<Observation>(saved) catch e { panic("{e}") }
}

// Each observation's id, with its place if it's a visit.
pub fn places() -> List<Text> {
  ids = first_column(run_command("status").stdout)[1..].filter_map(word => word.to_int())
  ids.map(id => match saved_observation(id).visit {
    some(visit) => "{id}:{visit.number}/{visit.times}"
    none => "{id}"
  })
}

pub fn programs_started() -> Text { Exec.calls.map(call => call[0]).join(" ") }

pub fn variable(call: Int, name: Str) -> Text {
  setting = Exec.start_settings[call].settings.first_where(each => each.name == name)
  "{(setting else panic("it isn't set")).value}"
}

// Waits for the command with this index to start, and returns when its scan begins.
pub fn scan_start(call: Int) -> Moment {
  expect becomes_true(1m, () => Exec.calls.size > call)
  time.parse(variable(call, "STARTIME_START")) else panic("it's a time")
}
