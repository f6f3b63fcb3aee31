// The event loop, which owns all the daemon's state.
import io
import sockets { SignalQueue }
import system
import tasks
import unix
import ./archive { Archive }
import ./book { Book }
import ./cancels
import ./clock_watch { ClockWatch }
import ./commands { Commands }
import ./control { Call, Control }
import ./expiries
import ./observer { Observer }
import ./protocol { Id, Reason, Reply }
import ./refusals { ImpossibleVisit, Refusal }
import ./reports
import ./site { Site }

type Daemon {
  archive: Archive,
  control: Control,
  commands: Commands,
  observer: Observer,
  clock: ClockWatch,
}

// The longest that the loop goes without reading the clock.
const longest_wait = 10s

// Runs until it's told to stop. It then stops the command that's running, and saves how far it got.
pub fn serve(site: Site, folder: Path, socket: Path) {
  archive = Archive.open(folder)
  clock = ClockWatch.new()
  saved = Book.of(archive.load(), archive.last_recorded_id())
  observer = Observer.new(site, saved, Clock.now())
  commands = Commands.new(folder, site.stop_time())
  control = Control.listen(socket, site.socket_group)
  var daemon = Daemon { archive, control, commands, observer, clock }
  sockets.receive_signals([:term, :int, :hup], signals => {
    Log.line("listening at {socket.display()}")
    daemon.run(signals) catch e {
      daemon.control.finish()
      fail e
    }

    daemon.control.finish()
  })
}

fn Daemon.run(edit self, signals: SignalQueue) {
  loop {
    until = @act()
    if @observer.is_closed() { return }
    signal = @wait(until, signals)
    @notice_ending()
    @answer_calls()
    if signal is not none { @observer.close() }
  }
}

fn Daemon.now(edit self) -> Moment {
  (now, has_jumped) = @clock.read()
  if has_jumped { @observer.clock_jumped() }
  now
}

// Does all that's due, and returns when there will be more. If a save fails, so does the daemon,
// since it mustn't record what it can't account for.
fn Daemon.act(edit self) -> Moment {
  @expire()
  loop {
    now = @now()
    match @observer.next_action(now) {
      :save(observation) => @archive.save(observation)
      :log(line) => Log.line(system.unquoted_line(line))
      :turn(step, deadline) => @commands.start_turn(@observer.site.turn_command, step, deadline)
      :record(step) => @commands.start_recording(step)
      :stop => @commands.stop()
      :wait(until) => return min(until, expiries.next_time(@observer) else until)
    }
  }
}

fn Daemon.expire(edit self) {
  // An expiry is saved before anyone can hear of it, since it's final.
  claim before Observer.put(_, given) {
    any Archive.save_all(_, saved) returned _ { saved == given }
  }

  now = @now()
  expired = expiries.draft(@observer, now)
  if expired.is_empty() { return }

  @archive.save_all(expired)
  @observer.put(expired)
  for observation in expired {
    Log.line("{observation.id}: its dates have passed, so it's {observation.state().name}")
  }
}

fn Daemon.wait(edit self, until: Moment, signals: SignalQueue) -> unix.SignalKind? {
  longest = if @commands.is_running() { commands.check_interval } else { longest_wait }
  limit = (until - @now()).clamp(0s, longest)
  edit control = @control
  tasks.cancel_when_with(
    edit @commands,
    () => tasks.race(() => control.wait(), () => signals.next(limit)).1,
    (edit running) => running.wait(),
  )
}

fn Daemon.notice_ending(edit self) {
  ending = @commands.next_ending() else return
  now = @now()
  @observer.command_ended(ending, now)
}

fn Daemon.answer_calls(edit self) {
  while @control.next_call() is some(call) {
    @expire()
    reply: Reply = @answer(call) catch e {
      reason: Text = match e {
        Refusal(refusal) => refusal.message()
        ImpossibleVisit(visit) => "visit {visit.number}: {visit.refusal.message()}"
        io.Error(failure) => "it couldn't be saved, so it may not take effect: {failure}"
      }

      :refused(Reason { reason })
    }

    @control.reply(call.client, reply)
  }
}

fn Daemon.answer(edit self, call: Call) -> Reply {
  // Nobody is told that an observation is accepted until it's safe on the disk, with all of its
  // series.
  claim if succeeds and result is :accepted(accepted) {
    call.message is :submit(asked)
      and any Archive.add(_, saved) returned _ {
        book.are_drafts_of(saved, asked.request.value, asked.repeat(), saved[0].submitted)
          and saved[0].id == accepted.id
          and every observation in saved {
            not (old @observer).book.observations.has(observation.id)
              and @observer.book.observations.get(observation.id) == observation
          }
      }
  }

  // Nor that it's canceled.
  claim if succeeds and result is :canceled(canceled) {
    call.message is :cancel(asked)
      and canceled.id == asked.id
      and any Archive.save_all(_, saved) returned _ {
        cancels.are_drafts_of(old @observer, saved, asked.id, asked.later == true)
          and every observation in saved {
            @observer.book.observations.get(observation.id) == observation
          }
      }
  }

  claim if call.message is :status {
    succeeds and result is :observations(status) and reports.is_status(@observer, status)
  }

  claim if succeeds and call.message is :show(asked) {
    result is :observation(shown) and reports.is_report(@observer, asked.id, shown)
  }

  match call.message {
    :submit(asked) => {
      request = asked.request.value
      drafts = @observer.book.draft(@observer.site, request, call.user, Clock.now(), asked.repeat())
      @archive.add(drafts)
      @observer.put(drafts)
      for observation in drafts {
        Log.line("{observation.id}: user {call.user} submitted {request.target.name}")
      }

      :accepted(Id { id: drafts[0].id })
    }
    :cancel(asked) => {
      drafts = cancels.draft(@observer, asked.id, asked.later == true)
      @archive.save_all(drafts)
      @observer.put(drafts)
      for observation in drafts { Log.line("{observation.id}: user {call.user} canceled it") }

      :canceled(Id { id: asked.id })
    }
    :status => :observations(reports.summaries(@observer))
    :show(asked) => :observation(reports.report(@observer, asked.id))
    :plan => :plan(reports.timetable(edit @observer, Clock.now()))
  }
}
