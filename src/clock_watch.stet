// Notices when the date is set, or the machine wakes from sleep. Either moves the wall clock apart
// from the steady one. NTP's gradual corrections move both.

const tolerance = 250ms

// The wall clock was read between the two steady readings, which may be far apart if the process
// was held up just then.
pub type ClockWatch { earliest: MonotonicTime, wall: Moment, latest: MonotonicTime }

pub fn ClockWatch.new() -> ClockWatch {
  ClockWatch { earliest: Clock.monotonic(), wall: Clock.now(), latest: Clock.monotonic() }
}

// Returns the time, and whether it has jumped since the last call.
pub fn ClockWatch.read(edit self) -> (Moment, Bool) {
  last = replace(edit self, ClockWatch.new())
  passed = @wall - last.wall
  is_steady = @earliest - last.latest - tolerance <= passed <= @latest - last.earliest + tolerance
  (@wall, not is_steady)
}
