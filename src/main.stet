import cli
import exec
import format
import io
import settings
import system
import ./client
import ./commands
import ./daemon
import ./observations { Request, Times }
import ./observer
import ./protocol { Id, Message, Submission, Withdrawal }
import ./series
import ./site { CommandLine, Name, Site, Source }
import ./sky { Above, Declination, RightAscension }

// A command is started only on the observer's latest word, which is where the rules are kept.
claim before commands.Commands.start_recording(_, step) {
  last observer.Observer.next_action returned :record(allowed) and identical(step, allowed)
}

claim before commands.Commands.start_turn(_, _, step, _) {
  last observer.Observer.next_action returned :turn(allowed, _) and identical(step, allowed)
}

claim never uses exec.start except [commands.Commands.start_recording, commands.Commands.start_turn]

// The observer hears that a command has ended only when it has, and just how it did.
claim before observer.Observer.command_ended(_, ending, _) {
  last commands.Commands.next_ending returned seen and seen == ending
}

// Starts a radio telescope's recording commands when their targets are high enough.
data Options {
  socket: cli.File?,  // the daemon's socket, in place of $STARTIME_SOCKET
  command: Subcommand,
}

type Subcommand =
  | serve(Serve)                          // run the daemon
  | submit(command: CommandLine, Submit)  // ask for an observation or a series, and print each id
  | status                                // list the observations
  | show(id: Int)                         // print what has come of one observation
  | plan                                  // print the timetable
  | cancel(id: Int, Cancel)               // withdraw an observation, and stop it if it's running

data Serve {
  site: cli.File,  // the file that describes the dish
  data: cli.File,  // where to keep the observations and what they record
}

data Submit {
  name: Name,          // what to call the target
  ra: RightAscension,  // its J2000 right ascension
  dec: Declination,    // its J2000 declination
  duration: Length,    // how long to record it, such as 30m
  above: Above?,       // the elevation that it has to be above, from 0 to 90
  from: Moment?,       // the earliest that it may start, such as 2027-03-01T14:00:00Z
  until: Moment?,      // when it has to be over
  // how much later each visit's dates are, such as 90m, 14d or 7sd (star days)
  interval: Interval?,
  times: Times?,  // how many visits to make
} where (interval is none) == (times is none), "--every and --times go together"

data Cancel {
  later: Bool,  // also withdraw the later visits of its series
}

type Interval = Text
  where series.interval_seconds(it) is not none,
    "must be whole seconds, such as 90m or 14d, or whole star days, such as 7sd"

type Length = Duration
  where 1s <= it <= 24h and it.round_down(1s) == it, "must be whole seconds, from 1s to 24h"

Options is cli.Cli { socket as "--socket PATH", command as "COMMAND" }
Serve is cli.Cli { site as "--site FILE", data as "--data FOLDER" }
Cancel is cli.Cli

Submit is cli.Cli {
  name as "--name NAME",
  ra as "--ra HH:MM:SS",
  dec as "--dec DD:MM:SS",
  above as "--above DEGREES",
  from as "--from TIME",
  until as "--until TIME",
  interval as "--every LENGTH",
  times as "--times N"
}

fn ask(socket: Path, message: Message) { io.write_stdout(client.ask(socket, message)) }

fn run(command: Subcommand, socket: Path) {
  match command {
    :serve(serve) =>
      daemon.serve(settings.json_file<Site>(serve.site.path()), serve.data.path(), socket)
    :submit(words, submit) => {
      target = Source { name: submit.name, ra: submit.ra, dec: submit.dec }
      request = Request {
        target,
        seconds: submit.duration.seconds(),
        command: words,
        from: submit.from,
        until: submit.until,
        above: submit.above,
      }

      every_seconds = if submit.interval is some(text) {
        series.interval_seconds(text)
      } else {
        none
      }

      asked = Submission { request: format.Flat(request), every_seconds, times: submit.times }
      ask(socket, :submit(asked))
    }
    :status => ask(socket, :status)
    :show(id) => ask(socket, :show(Id { id }))
    :plan => ask(socket, :plan)
    :cancel(id, cancel) =>
      ask(socket, :cancel(Withdrawal { id, later: if cancel.later { true } else { none } }))
  }
}

fn main() -> u8 {
  options = cli.read<Options>("startime") catch e { return cli.report(e) }
  from_variable = settings.path("STARTIME_SOCKET") catch e { return settings.report(e) }
  socket = options.socket?.path()
    else from_variable
    else return cli.report(cli.invalid("startime", "--socket or STARTIME_SOCKET is needed"))

  run(options.command, socket) catch e {
    return io.report(if e is settings.Invalid(_) { 2 } else { 1 }, "startime: {e}")
  }

  0
}
