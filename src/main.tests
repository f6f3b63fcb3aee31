// The helpers for the tests in scenes/, which run the real main on a simulated machine. Its clock
// starts at 09:00 UTC on 1 March 2027, when Vela is high in the east.
import exec { Script }
import json
import net
import tasks
import time
import server/scenarios {
  CommandResult, HostProcess, becomes_true, move_clock, power_loss, read_file, remove_file,
  run_command, set_disk_fault, start_command, wait, write_file,
}
import ./observations { Observation }
import ./samples { fast_site, moment, parkes_site }
import ./site { CommandLine, Site, Source }
import ./sky { Place }

with scenarios

pub const vela = "--name Vela --ra 08:35:20.6 --dec -45:10:35"
pub const polar = "--name polar --ra 02:00:00 --dec -88:00:00"
pub const february = "2027-02-01T00:00:00Z"
pub const next_month = "--from 2027-04-01T00:00:00Z"
pub const week_of_vela = "--from 2027-03-01T11:00:00+11:00 --every 1sd --times 7"

// Its longest turn takes 12 s, and its reference source is beside Vela.
pub fn vela_site() -> Site {
  Site {
    ..parkes_site(),
    place: Place { latitude: -33.0, longitude: 148.26, elevation_limit: 30.0 },
    azimuth_degrees_per_minute: 1080.0,
    elevation_degrees_per_minute: 540.0,
    settle_seconds: 2,
    references: [Source { name: "nearby", ra: "08:00:00", dec: "-50:00:00" }],
    reference_seconds: 5,
    allowed_gap_seconds: 30,
    overrun_seconds: 2,
    stop_seconds: 1,
    max_attempts: 2,
    retry_seconds: 10,
  }
}

pub fn lasting(time: Duration, code: Int = 0) -> Script { Script { steps: [:sleep(time)], code } }

pub fn start_daemon() -> HostProcess {
  process = start_command("serve --site site.json --data kept")
  expect becomes_true(5s, () => process.stderr().contains("listening"))
  process
}

// Runs a scene beside a daemon. The site's commands are replaced by the fakes `turn`, which
// succeeds at once, and `scan`, which keeps good time.
pub fn at_site(site: Site, scene: fn(HostProcess)) {
  turn_command: CommandLine? = if site.turn_command is none { none } else { ["turn"] }
  site_json = json.encode(Site { ..site, turn_command, reference_command: ["scan"] })
  files: List<(Str, [u8])> = [("site.json", site_json)]
  scenarios.run(
    main,
    autostart: false,
    settings: ["STARTIME_SOCKET=dish.sock"],
    files: files,
    () => {
      Exec.register("turn", Script {})
      Exec.register("scan", lasting(1s * site.reference_seconds))
      scene(start_daemon())
    },
  )
}

// The turning command takes a second here, so that a test can act while it runs.
pub fn at_vela_site(scene: fn(HostProcess)) {
  at_site(vela_site(), process => {
    Exec.register("turn", lasting(1s))
    scene(process)
  })
}

// The sample site, a month before the dates that most tests ask for.
pub fn at_parkes(scene: fn(HostProcess)) {
  at_site(parkes_site(), process => {
    set_clock(february)
    scene(process)
  })
}

pub fn set_clock(now: Str) { move_clock(moment(now) - Clock.now()) }

pub fn wait_until(moment: Moment) { wait(moment - Clock.now()) }

// The fake `record` keeps good time. To have a recorder that doesn't, register it as `program`.
pub fn submit(
  target: Str = vela,
  length: Duration = 20s,
  options: Str = "",
  program: Str = "record",
) -> CommandResult {
  seconds = "{length.seconds()}"
  Exec.register("record", Script { steps: [:stdout("recording\n"), :sleep(length)] }, [seconds])
  run_command("submit {target} --duration {length} {options} -- {program} --seconds {seconds}")
}

// Sends the pieces with a pause after each, as a client in another language might.
pub fn send_raw(pieces: [Str]) -> Text {
  scenarios.main_host().run_function(() => {
    connection = net.connect_at("dish.sock") catch e { panic("{e}") }
    for piece in pieces {
      connection.add(piece) catch e { panic("{e}") }
      wait(100ms)
    }

    reply = connection.next() catch e { panic("{e}") }
    (reply else []).utf8_lossy()
  })
}

// Asks for Vela for 30 minutes over the socket, with these fields too.
fn send_vela(fields: Str) -> Text {
  target = `{"name":"Vela","ra":"08:35:20.6","dec":"-45:10:35"}`
  head = `{"type":"submit","seconds":1800,"command":["record"],"target":`
  send_raw(["{head}{target},{fields}}\n"])
}

pub fn is_refused(result: CommandResult, reason: Str) -> Bool {
  result.exit_code == 1 and result.stdout == "" and result.stderr.contains(reason)
}

pub fn first_column(table: Str) -> List<Text> { table.lines().map(line => copy line.cut(' ').0) }

// Returns an observation's line in the status, with single spaces.
pub fn status_of(id: Int) -> Text {
  result = run_command("status")
  line = result.stdout.lines().first_where(each => each.starts_with("{id} ")) else return ""
  line.words().list().join(" ")
}

// Whether the plan has an observation on target at about this time.
pub fn is_planned_at(id: Int, expected: Str, tolerance: Duration = 1m) -> Bool {
  plan = run_command("plan").stdout
  line = plan.lines().first_where(each => each.starts_with("{id} ")) else return false
  words = line.words().list()
  -tolerance <= moment(words[words.size - 2]) - moment(expected) <= tolerance
}

// The attempt, the scan and the outcome in each row of the first observation's history.
pub fn outcomes() -> List<Text> {
  shown = run_command("show 1").stdout
  rows = shown.lines().map(line => line.words().list()).filter(row => row[0].to_int() is not none)
  rows.map(row => "{row[0]} {row[1]} {row[5..].join(" ")}")
}

// What `submit` prints for these ids.
pub fn id_lines(first: Int, last: Int) -> Text {
  List.filled_by(last - first + 1, index => "{first + index}\n").join("")
}

pub fn saved_observation(id: Int) -> Observation {
  saved = read_file("kept/observations/{id}.json") else panic("it was accepted")
  json.decode_saved<Observation>(saved) catch e { panic("{e}") }
}

// Each observation's id, with its place if it's a visit.
pub fn places() -> List<Text> {
  ids = first_column(run_command("status").stdout)[1..].filter_map(word => word.to_int())
  ids.map(id => match saved_observation(id).visit {
    some(visit) => "{id}:{visit.number}/{visit.times}"
    none => "{id}"
  })
}

pub fn programs_started() -> Text { Exec.calls.map(call => call[0]).join(" ") }

pub fn variable(call: Int, name: Str) -> Text {
  setting = Exec.start_settings[call].settings.first_where(each => each.name == name)
  "{(setting else panic("it isn't set")).value}"
}

// Waits for the command with this index to start, and returns when its scan begins.
pub fn scan_start(call: Int) -> Moment {
  expect becomes_true(1m, () => Exec.calls.size > call)
  time.parse(variable(call, "STARTIME_START")) else panic("it's a time")
}

test "a target starts right at `from`, after its first scan" {
  at_site(fast_site(), _ => {
    from = Clock.now().round_down(1s) + 30s
    expect submit(polar, 10s, "--from {from}").stdout == "1\n"
    wait(1m)
    expect status_of(1) == "1 polar calibrated 1"
    attempt = saved_observation(1).attempts[0]
    expect attempt.before.end < from
    expect attempt.target is some(target) and from <= target.start <= from + 100ms
  })
}

test "a target isn't started if a slow turn leaves it no time before `until`" {
  at_site(fast_site(), _ => {
    for time in [0s, 12s] { Exec.register_once("turn", lasting(time)) }
    _ = submit(polar, 10s, "--until {Clock.now() + 25s}")
    wait(20s)
    expect status_of(1) == "1 polar waiting 1 the target's recording couldn't start in time"
    expect programs_started() == "turn scan turn"
  })
}

test "dates that can't be met are refused, and add nothing" {
  at_parkes(_ => {
    for (options, reason) in [
      ("--from 2027-03-01T00:00:00Z --until 2027-03-01T06:00:00Z", "within its dates"),
      ("--from 2027-03-01T10:00:00Z --until 2027-03-01T10:30:10Z", "within its dates"),
      ("--from 2027-03-01T10:00:00Z --until 2027-03-01T21:00:00+11:00", "after `from`"),
      ("--from 2029-03-01T00:00:00Z", "730 days"),
    ] {
      expect is_refused(submit(vela, 30m, options), reason)
    }

    expect submit(vela, 30m, "--from 2027-03-01T10:00:00").exit_code == 2
    expect submit(vela, 30m, "--until 2027-03-01").exit_code == 2
    expect status_of(1) == ""
    expect submit(vela, 30m, "--from 2027-03-01T10:00:00Z --until 2027-03-01T10:31:00Z").stdout
      == "1\n"
    expect is_planned_at(1, "2027-03-01T10:00:00Z")
  })
}

test "dates are shown in UTC" {
  at_parkes(_ => {
    (options, shown) = each(
      ("--from 2027-03-01T11:00:00+11:00", "from 2027-03-01T00:00:00Z"),
      ("--until 2027-03-01T00:00:00-03:30", "until 2027-03-01T03:30:00Z"),
    )
    _ = submit(vela, 30m, options)
    expect run_command("show 1").stdout.lines()[1] == "Its dates are {shown}"
  })
}

test "the socket takes dates under the same rules as the command line" {
  at_parkes(_ => {
    for fields in [
      `"from":"2027-03-01T10:00:00"`,
      `"from":1803895200`,
      `"until":"2027-01-01T00:00:00Z"`,
    ] {
      expect send_vela(fields).starts_with(`{"type":"refused"`)
    }

    expect send_vela(`"from":"2027-03-01T21:00:00+11:00","until":"2027-03-01T10:31:00Z"`)
      == `{"type":"accepted","id":1}` + "\n"
    expect is_planned_at(1, "2027-03-01T10:00:00Z")
  })
}

test "data that has no time for another attempt is uncalibrated once `until` has passed" {
  at_site(fast_site(), _ => {
    Exec.register_once("scan", lasting(2s))
    for _ in 0..3 { Exec.register_once("scan", Script { code: 1 }) }
    began = Clock.now().round_down(1s)
    _ = submit(polar, 10s, "--until {began + 30s}")
    wait_until(began + 27s)
    expect status_of(1).starts_with("1 polar waiting 1")

    // Nobody has to ask.
    wait_until(began + 30.5s)
    expect saved_observation(1).state() == :uncalibrated
    expect status_of(1).starts_with("1 polar uncalibrated 1")
  })
}

test "dates that pass while no daemon runs expire an observation, even if the clock is then set back" {
  at_site(fast_site(), first => {
    began = Clock.now().round_down(1s)
    for _ in 0..each(1, 3) { _ = submit(polar, 10s, "--until {began + 30s}") }
    wait(1s)
    first.signal(:term)
    wait_until(began + 40s)
    _ = start_daemon()
    expect status_of(1) == "1 polar expired 0 the daemon was stopped"
    expect is_refused(run_command("cancel 1"), "has already finished")
    status = run_command("status").stdout

    power_loss()
    move_clock(-1h)
    _ = start_daemon()
    wait(1m)
    expect run_command("status").stdout == status and not status.contains("waiting")
    expect programs_started() == "turn"
  })
}

test "an observation isn't reported as waiting, or canceled, after a jump of the clock past `until`" {
  at_site(fast_site(), _ => {
    _ = submit(polar, 10s, "--from {Clock.now() + 1h} --until {Clock.now() + 2h}")
    move_clock(3h)
    if each(false, true) {
      expect is_refused(run_command("cancel 1"), "has already finished")
    }

    expect status_of(1) == "1 polar expired 0"
  })
}

test "an observation that's running when `until` passes still gets each try at its second scan" {
  at_site(fast_site(), _ => {
    last_code = each(0, 1)
    for code in [0, 1, 1, last_code] { Exec.register_once("scan", lasting(2s, code)) }
    from = Clock.now() + 30s
    _ = submit(polar, 10s, "--from {from} --until {from + 13s}")
    wait_until(from + 15s)
    expect status_of(1) == "1 polar running 1"
    wait(1m)
    state = if last_code == 0 { "calibrated" } else { "uncalibrated" }
    expect status_of(1).starts_with("1 polar {state} 1") and outcomes().size == 5
  })
}

test "an observation that ran out of attempts in its dates stays failed" {
  at_site(fast_site(), _ => {
    Exec.register("broken", Script { code: 1 })
    _ = submit(polar, 10s, "--until {Clock.now() + 2m}", program: "broken")
    wait(3m)
    expect status_of(1).starts_with("1 polar failed 3")
  })
}

test "each visit keeps its dates, whatever became of the one before" {
  at_site(fast_site(), first => {
    began = Clock.now().round_down(1s)
    dates = "--from {began + 15s} --until {began + 25s}"
    expect submit(polar, 2s, "{dates} --every 40s --times 3").stdout == "1\n2\n3\n"
    wait_until(began + 40s)
    first.signal(:kill)
    wait_until(began + 70s)
    _ = start_daemon()
    wait(1m)
    expect [1, 2, 3].map(id => status_of(id))
      == ["1 polar calibrated 1", "2 polar expired 0", "3 polar calibrated 1"]
    target = saved_observation(3).attempts[0].target else panic("it's calibrated")
    expect began + 95s <= target.start <= began + 95.1s
    expect run_command("show 3").stdout.contains("visit 3 of 3")
  })
}

test "a visit every star day is planned at each rising" {
  at_parkes(_ => {
    expect submit(vela, 30m, week_of_vela).stdout == id_lines(1, 7)
    for day in 1..=7 {
      expect is_planned_at(day, "{moment("2027-03-01T06:53:46Z") + sky.sidereal_day * (day - 1)}")
    }

    expect is_planned_at(2, "2027-03-02T06:49:50Z") and is_planned_at(7, "2027-03-07T06:30:11Z")
    expect run_command("show 2").stdout.lines()[1..]
      == ["It's visit 2 of 7", "Its dates are from 2027-03-01T23:56:04Z until 2027-03-02T23:52:08Z"]
  })
}

test "a series is refused for its first visit that couldn't be observed" {
  at_parkes(_ => {
    daily = "--from 2027-03-01T16:00:00Z --until 2027-03-01T17:00:00Z --every 1d"
    expect is_refused(submit(vela, 30m, "{daily} --times {each(14, 30)}"), "visit 14: ")
    expect status_of(1) == ""
    expect submit(vela, 30m, "{daily} --times 13").stdout == id_lines(1, 13)
    for day in 1..=13 {
      expect is_planned_at(day, "2027-03-{day.zero_pad(2)}T16:00:00Z")
    }
  })
}

test "a series that's malformed is refused, at the command line and on the socket" {
  at_parkes(_ => {
    dates = "--from 2027-03-01T10:00:00Z --until 2027-03-01T13:00:00Z"
    expect is_refused(submit(vela, 30m, "{dates} --every 2h --times 2"), "more than its interval")
    for options in ["--every 1d", "--times 2", "--every 1.5s --times 2", "--every 1d --times 1"] {
      expect submit(vela, 30m, options).exit_code == 2
    }

    for fields in [
      `"every_seconds":86400`,
      `"times":2`,
      `"every_seconds":0,"times":2`,
      `"every_seconds":86400,"times":1`,
      `"every_seconds":43200,"times":1001`,
      `"every":86400`,
    ] {
      expect send_vela(fields).starts_with(`{"type":"refused"`)
    }

    expect status_of(1) == ""
    expect send_vela(`"from":"2027-03-01T00:00:00Z","every_seconds":86400,"times":2`)
      == `{"type":"accepted","id":1}` + "\n"
    expect status_of(2) == "2 Vela waiting 0" and status_of(3) == ""
  })
}

test "every visit counts among those that may wait" {
  at_parkes(_ => {
    series = "--from 2027-03-01T00:00:00Z --every 1sd"
    expect submit(vela, 30m, "{series} --times 500").stdout == id_lines(1, 500)
    expect is_refused(submit(vela, 30m, "{series} --times 501"), "too many")
    expect submit(vela, 30m, "{series} --times 500").stdout == id_lines(501, 1000)
    expect is_refused(submit(vela, 30m), "too many")
  })
}

test "series that are submitted at the same time each get ids that are consecutive" {
  at_parkes(_ => simulate(only: [], () => {
    replies =
      tasks.map_index(3, _ => submit(vela, 30m, "--from 2027-03-01T00:00:00Z --every 1d --times 3"))
    expect replies.map(reply => reply.stdout).sorted().join("") == id_lines(1, 9)
  }))
}

test "whatever fails, the next daemon has all of a series or none, and all if it was accepted" {
  at_vela_site(_ => {
    _ = submit(vela, 30m, "{next_month} --every 1sd --times 2")
    reply = simulate(() => submit(vela, 30m, "{next_month} --every 1sd --times 3"))
    if each(false, true) { power_loss() } else { scenarios.main_host().kill() }
    _ = start_daemon()

    found = places().join(" ")
    expect found == "1:1/2 2:2/2 3:1/3 4:2/3 5:3/3"
      or (reply.exit_code != 0 and found == "1:1/2 2:2/2")
  })
}

test "wherever the disk fails during a series, the next request isn't mixed up with it" {
  at_vela_site(_ => {
    // It syncs the marker, each of the three files, their folder, and the marker's removal.
    syncs = each(0..=6)
    set_disk_fault(:error_after(syncs), optional: true)
    is_accepted = submit(vela, 30m, "{next_month} --every 1sd --times 3").exit_code == 0
    expect is_accepted == (syncs == 6)
    set_disk_fault(:ok)
    expect submit(vela, 30m, next_month).stdout == if is_accepted { "4\n" } else { "1\n" }

    power_loss()
    _ = start_daemon()
    expect places() == if is_accepted { ["1:1/3", "2:2/3", "3:3/3", "4"] } else { ["1"] }
  })
}

test "whatever fails as a daemon clears away half of a series, the next one finishes that" {
  at_vela_site(first => {
    for times in [2, 4] {
      _ = submit(vela, 30m, "{next_month} --every 1sd --times {times}")
    }

    first.signal(:kill)
    remove_file("kept/observations/6.json")
    write_file("kept/observations/3-6.unfinished", "")
    simulate(() => {
      _ = start_command("serve --site site.json --data kept")
      wait(1s)
    })

    power_loss()
    _ = start_daemon()
    expect places() == ["1:1/2", "2:2/2"]
  })
}

test "a visit whose file is taken away is forgotten, and the rest of its series isn't" {
  at_vela_site(first => {
    _ = submit(vela, 30m, "{next_month} --every 1sd --times 3")
    first.signal(:kill)
    remove_file("kept/observations/1.json")
    _ = start_daemon()
    expect places() == ["2:2/3", "3:3/3"]
  })
}

const from_march = "--from 2027-03-01T00:00:00Z"

test "a target is planned as it climbs through the elevation asked for, even after a restart" {
  at_parkes(first => {
    expect submit(vela, 30m, "{from_march} --above 55").stdout == "1\n"
    if each(false, true) {
      first.signal(:kill)
      _ = start_daemon()
    }

    expect is_planned_at(1, "2027-03-01T09:16:02Z")
    expect run_command("show 1").stdout.lines()[2] == "Its target has to be above 55 degrees"
  })
}

test "with no elevation, or one that's under the dish's limit, a target is planned as it rises" {
  at_parkes(_ => {
    option = each("", "--above 0", "--above 20", "--above 30.25")
    _ = submit(vela, 30m, "{from_march} {option}")
    expect is_planned_at(1, "2027-03-01T06:53:46Z")
    expect run_command("show 1").stdout.contains("above") == (option != "")
  })
}

test "each visit of a series has the elevation" {
  at_parkes(_ => {
    expect submit(vela, 30m, "{from_march} --every 1sd --times 3 --above 60.5").stdout
      == id_lines(1, 3)
    expect is_planned_at(1, "2027-03-01T09:47:36Z") and is_planned_at(2, "2027-03-02T09:43:40Z")
    expect is_planned_at(3, "2027-03-03T09:39:44Z")
    expect run_command("show 3").stdout.contains("above 60.5 degrees")
  })
}

test "an elevation is a number from 0 to 90, at the command line and on the socket" {
  at_parkes(_ => {
    for degrees in ["91", "90.001", "-1", "high", "nan", "inf", "55d", "55:30:00"] {
      expect submit(vela, 30m, "--above {degrees}").exit_code == 2
    }

    for degrees in ["91", "90.001", "-1", "1e999", `"55"`, "true"] {
      expect send_vela(`"above":` + degrees).starts_with(`{"type":"refused"`)
    }

    expect status_of(1) == ""
    expect send_vela(`"from":"2027-03-01T00:00:00Z","above":55`)
      == `{"type":"accepted","id":1}` + "\n"
    expect is_planned_at(1, "2027-03-01T09:16:02Z")
  })
}

test "an elevation is shown as it was asked for, with all of its fraction" {
  at_parkes(_ => {
    (typed, shown) = each(
      ("55.0", "55"),
      ("60.123456789012", "60.123456789012"),
      ("0.00000001", "0.00000001"),
      ("-0", "0"),
    )
    _ = submit(vela, 30m, "--above {typed}")
    expect run_command("show 1").stdout.contains("above {shown} degrees")
  })
}

test "a target has to be high enough within its dates" {
  at_parkes(_ => {
    from = "--from 2027-03-01T08:00:00Z"
    refused = submit(vela, 30m, "{from} --until 2027-03-01T09:30:00Z --above 55")
    expect is_refused(refused, "within its dates") and status_of(1) == ""

    (options, expected) = each(
      ("--until 2027-03-01T09:30:00Z", "2027-03-01T08:00:00Z"),
      ("--until 2027-03-01T10:00:00Z --above 55", "2027-03-01T09:16:02Z"),
    )
    expect submit(vela, 30m, "{from} {options}").stdout == "1\n" and is_planned_at(1, expected)
  })
}

test "two observations of one target each have their own passes, and the order goes by those" {
  at_parkes(_ => {
    for option in ["", "--above 65"] {
      _ = submit(vela, 1h, "--from 2027-03-01T12:00:00Z {option}")
    }

    expect is_planned_at(2, "2027-03-01T12:00:00Z") and is_planned_at(1, "2027-03-01T13:19:34Z")
  })
}

test "a target that isn't high enough for long enough is refused, with the degrees asked for" {
  at_parkes(_ => {
    for (duration, options, reason) in [
      (90m, "--above 75", "the target doesn't stay above 75 degrees for that long"),
      (30m, "--above 80", "the target never gets above 80 degrees"),
      (30m, "--above 90", "the target never gets above 90 degrees"),
      (30m, "--above 77.9 --every 1sd --times 2", "visit 1: the target never gets above 77.9 "),
    ] {
      expect is_refused(submit(vela, duration, "{from_march} {options}"), reason)
    }

    expect status_of(1) == ""
  })
}

test "the plan covers the first two passes above the elevation" {
  at_parkes(_ => {
    for _ in 0..3 { _ = submit(vela, 80m, "{from_march} --above 75") }
    expect is_planned_at(1, "2027-03-01T11:22:48Z") and is_planned_at(2, "2027-03-02T11:18:52Z")
    expect run_command("plan").stdout.ends_with("No room yet for: 3\n")
  })
}

test "a target that never sets has passes above an elevation" {
  at_parkes(_ => {
    options = "--from 2027-03-01T12:00:00Z --above 34"
    expect is_refused(submit(polar, 9h, options), "doesn't stay above 34 degrees")
    expect submit(polar, 30m, options).stdout == "1\n"
    expect is_planned_at(1, "2027-03-02T01:22:00Z", 3m)
  })
}

test "an attempt that has no room left in its pass waits for the next one" {
  at_site(fast_site(), _ => {
    began = moment("2027-03-01T12:48:00Z")
    move_clock(began - Clock.now())
    Exec.register("broken", lasting(100s, code: 1))
    _ = submit(vela, 2m, "--above 75", program: "broken")
    wait_until(began + 4m)
    expect status_of(1) == "1 Vela waiting 1 the target's recording exited with code 1"
    expect saved_observation(1).attempts[0].target is some(target) and target.start <= began + 15s
    expect is_planned_at(1, "2027-03-02T11:18:52Z")
  })
}

test "a target isn't started if a slow turn leaves it no time before it sinks too low" {
  at_site(fast_site(), _ => {
    // The pass ends at 12:51:06.
    set_clock("2027-03-01T12:48:46Z")
    for time in [0s, 15s] { Exec.register_once("turn", lasting(time)) }
    _ = submit(vela, 2m, "--above 75")
    wait(1m)
    expect status_of(1) == "1 Vela waiting 1 the target's recording couldn't start in time"
    expect programs_started() == "turn scan turn"
  })
}
