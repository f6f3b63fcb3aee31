// The astronomer's end of the socket.
import error
import json
import net
import streams
import system
import tasks
import time
import unicode
import ./observations { Recording }
import ./protocol { Message, Reply, Report, Summary, Timetable }
import ./sky

// Sends a message, and returns the reply as text for a person. Fails if the daemon refuses it.
pub fn ask(socket: Path, message: Message) -> Text {
  connection = tasks.limit_waits(1m, () => net.connect_at(socket)) catch e {
    fail error.other("can't reach the daemon: {e}")
  }

  reply = tasks.limit_waits(1m, () => exchange(connection, message)) catch e {
    fail error.other("the daemon didn't answer, so look at its status before you try again: {e}")
  }

  match reply {
    :accepted(first) => {
      count = if message is :submit(asked) { asked.times else 1 } else { 1 }
      List.filled_by(count, index => "{first.id + index}\n").join("")
    }
    :observations(all) => status_table(all.observations)
    :observation(report) => history(report)
    :plan(timetable) => plan_table(timetable)
    :canceled(_) => ""
    :refused(refusal) => fail error.other(system.unquoted_line(refusal.reason))
  }
}

fn exchange(connection: net.Conn, message: Message) -> Reply {
  connection.add(json.encode(message) + "\n")
  var lines = streams.LineReader.new(system.no_limit)
  if not connection.next_line(edit lines) { fail error.other("it hung up") }
  json.decode<Reply>(lines.line()) catch e { fail error.other("its reply is damaged: {e}") }
}

fn status_table(summaries: [Summary]) -> Text {
  var rows: List<List<Text>> = [["ID", "TARGET", "STATE", "ATTEMPTS", "LAST SETBACK"]]
  for each in summaries {
    rows.push(["{each.id}", each.name, each.state.name, "{each.attempts}", each.note else ""])
  }

  unicode.format_table(rows, [])
}

fn to_second(moment: Moment) -> Text { time.format(moment.round_down(1s)) }

// A date is shown the way that `submit` takes it, with no fraction.
fn as_typed(date: Moment) -> Text { "{time.Timestamp.of(date.round_down(1s))}" }

fn plan_table(timetable: Timetable) -> Text {
  var rows: List<List<Text>> = [["ID", "TARGET", "REFERENCE", "START", "ON TARGET", "END"]]
  for each in timetable.blocks {
    times = [each.start, each.target_start, each.end].map(moment => to_second(moment))
    rows.push(["{each.id}", each.name, each.reference] + times)
  }

  var text = unicode.format_table(rows, [])
  if not timetable.unplanned.is_empty() {
    text += "No room yet for: {timetable.unplanned.map(id => "{id}").join(" ")}\n"
  }

  text
}

fn recording_row(attempt: Int, role: Str, source: Str, recording: Recording) -> List<Text> {
  outcome = recording.outcome.describe()
  ["{attempt}", role, source, to_second(recording.start), to_second(recording.end), outcome]
}

fn history(report: Report) -> Text {
  observation = report.observation
  target = observation.request.target
  var text = "{observation.id}: {target.name} at {target.ra} {target.dec} is {report.state.name}\n"
  if observation.visit is some(visit) { text += "It's visit {visit.number} of {visit.times}\n" }

  var dates = ""
  if observation.request.from is some(from) { dates += " from {as_typed(from)}" }
  if observation.request.until is some(until) { dates += " until {as_typed(until)}" }
  if not dates.is_empty() { text += "Its dates are{dates}\n" }

  if observation.request.above is some(above) {
    text += "Its target has to be above {sky.in_degrees(above)}\n"
  }

  if report.calibrated_attempt is some(number) {
    text += "Its calibrated data is in recordings/{observation.id}-{number}\n"
  }

  if observation.last_setback is some(setback) {
    text += "Last setback, at {to_second(setback.at)}: {setback.reason}\n"
  }

  var rows: List<List<Text>> = [["ATTEMPT", "SCAN", "SOURCE", "START", "END", "OUTCOME"]]
  for index, attempt in observation.attempts {
    reference = attempt.reference.name
    rows.push(recording_row(index + 1, "before", reference, attempt.before))
    if attempt.target is some(scan) {
      rows.push(recording_row(index + 1, "target", target.name, scan))
    }

    for scan in attempt.after {
      rows.push(recording_row(index + 1, "after", reference, scan))
    }
  }

  if observation.attempts.is_empty() { text } else { text + unicode.format_table(rows, []) }
}
