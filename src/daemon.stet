// The event loop, which owns all the daemon's state.
import io
import tasks
import ./archive { Archive }
import ./book { Book, Refusal }
import ./control { Call, Control }
import ./observations { Observation }
import ./observer { Observer }
import ./protocol { Id, Reason, Reply, Summaries, Summary }
import ./site { Site }

type Daemon { archive: Archive, control: Control, observer: Observer }

pub fn serve(site: Site, folder: Path, socket: Path) {
  archive = Archive.open(folder)
  observer = Observer.new(site, Book.of(archive.load()), Clock.now())
  var daemon = Daemon { archive, control: Control.listen(socket, site.socket_group), observer }
  Log.line("listening at {socket.display()}")
  while not tasks.is_canceled() {
    daemon.control.wait()
    daemon.answer_calls()
  }
}

fn Daemon.answer_calls(edit self) {
  while @control.next_call() is some(call) {
    reply: Reply = @answer(call) catch e {
      reason: Text = match e {
        Refusal(refusal) => refusal.message
        io.Error(failure) => "it couldn't be saved, so it may not take effect: {failure}"
      }

      :refused(Reason { reason })
    }

    @control.reply(call.client, reply)
  }
}

fn Daemon.answer(edit self, call: Call) -> Reply {
  // Nobody is told that an observation is accepted until it's safe on the disk.
  claim if succeeds and result is :accepted(accepted) {
    any Archive.save(_, saved) returned _ { saved.id == accepted.id }
  }

  match call.message {
    :submit(request) => {
      observation = @observer.book.draft(@observer.site, request, call.user, Clock.now())
      @archive.save(observation)
      @observer.put(observation)
      Log.line("{observation.id}: user {call.user} submitted {request.target.name}")
      :accepted(Id { id: observation.id })
    }
    :status => {
      observations = @observer.book.observations.map((_, observation) => summary_of(observation))
      :observations(Summaries { observations })
    }
  }
}

fn summary_of(observation: Observation) -> Summary {
  Summary {
    id: observation.id,
    name: observation.request.target.name,
    state: observation.state(),
    attempts: observation.attempts.size,
    note: observation.last_setback?.reason,
  }
}
