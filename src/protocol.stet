// What goes over the socket. A client sends one line of JSON, and gets one back.
import format
import json { Json }
import ./observations { Observation, Request, State, Times }
import ./series { EverySeconds, Repeat }

pub const max_message_bytes = 64 << 10

pub type Message = submit(Submission) | status | show(Id) | plan | cancel(Withdrawal)
pub Message is Json { tag = :member("type") }

pub type Reply =
  | accepted(Id)
  | observations(Summaries)
  | observation(Report)
  | plan(Timetable)
  | canceled(Id)
  | refused(Reason)

pub Reply is Json { tag = :member("type") }

pub data Submission {
  request: format.Flat<Request>,
  every_seconds: EverySeconds? = none,
  times: Times? = none,
} where (every_seconds is none) == (times is none), "every_seconds and times go together"

pub fn Submission.repeat(self) -> Repeat? {
  Repeat { every_seconds: try @every_seconds, times: try @times }
}

// A plain cancel leaves `later` out, so that a daemon from an earlier release still takes it.
pub data Withdrawal { id: Int, later: Bool? = none }

// For a series that's accepted, it's the first visit's.
pub data Id { id: Int }
pub data Reason { reason: Text }
pub data Summaries { observations: List<Summary> }

// `note` is its last setback, if it has had one.
pub data Summary { id: Int, name: Text, state: State, attempts: Int, note: Text? }

// `calibrated_attempt` counts from 1, as the folders of recordings do.
pub data Report { state: State, calibrated_attempt: Int?, observation: Observation }

// `unplanned` has the ids of those that are waiting, and have no room in their next two passes.
pub data Timetable { blocks: List<Booking>, unplanned: List<Int> }

// The block runs from `start` to `end`, and the target's own scan begins at `target_start`.
pub data Booking {
  id: Int,
  name: Text,
  reference: Text,
  start: Moment,
  target_start: Moment,
  end: Moment,
}
