// The astronomer's end of the socket.
import error
import json
import net
import streams
import system
import tasks
import unicode
import ./protocol { Message, Reply, Summary }

// Sends a message, and returns the reply as text for a person. Fails if the daemon refuses it.
pub fn ask(socket: Path, message: Message) -> Text {
  connection = tasks.limit_waits(1m, () => net.connect_at(socket)) catch e {
    fail error.other("can't reach the daemon: {e}")
  }

  reply = tasks.limit_waits(1m, () => exchange(connection, message)) catch e {
    fail error.other("the daemon didn't answer, so look at its status before you try again: {e}")
  }

  match reply {
    :accepted(accepted) => "{accepted.id}\n"
    :observations(all) => status_table(all.observations)
    :refused(refusal) => fail error.other(system.unquoted_line(refusal.reason))
  }
}

fn exchange(connection: net.Conn, message: Message) -> Reply {
  connection.add(json.encode(message) + "\n")
  var lines = streams.LineReader.new(system.no_limit)
  if not connection.next_line(edit lines) { fail error.other("it hung up") }
  json.decode<Reply>(lines.line()) catch e { fail error.other("its reply is damaged: {e}") }
}

fn status_table(summaries: [Summary]) -> Text {
  var rows: List<List<Text>> = [["ID", "TARGET", "STATE", "ATTEMPTS", "LAST SETBACK"]]
  for each in summaries {
    rows.push(["{each.id}", each.name, each.state.name, "{each.attempts}", each.note else ""])
  }

  unicode.format_table(rows, [])
}
