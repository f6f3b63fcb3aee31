// What goes over the socket. A client sends one line of JSON, and gets one back.
import json { Json }
import ./observations { Request, State }

pub const max_message_bytes = 64 << 10

pub type Message = submit(Request) | status
pub Message is Json { tag = :member("type") }

pub type Reply = accepted(Id) | observations(Summaries) | refused(Reason)
pub Reply is Json { tag = :member("type") }

pub data Id { id: Int }
pub data Reason { reason: Text }
pub data Summaries { observations: List<Summary> }

// `note` is its last setback, if it has had one.
pub data Summary { id: Int, name: Text, state: State, attempts: Int, note: Text? }
