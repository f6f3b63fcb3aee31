// The site file, in which the operator describes the dish and how it's calibrated.
import json { Json }
import ./mount { Mount, Scan }
import ./sky { Above, Declination, Place, Position, RightAscension, Track }

pub type Name = Text
  where 1 <= it.size <= 100 and not it.chars.any(c => c.is_unsafe_to_print()),
    "must be 1 to 100 bytes of printable text"

pub data Source { name: Name, ra: RightAscension, dec: Declination }

// A program and its arguments. There's no shell.
pub type CommandLine = List<Text>
  where is_command_line(it),
    "must begin with a program's absolute path or its name in PATH, and have no NUL"

pub type Seconds = Int where 1 <= it <= 86_400, "must be from 1 second to 24 hours"
pub type AttemptLimit = Int where 1 <= it <= 100
type SettleSeconds = Int where 1 <= it <= 3600
type StopSeconds = Int where 1 <= it <= 60
type DriveRate = F64 where 0.1 <= it <= 100_000.0, "must be from 0.1 to 100000"
type References = List<Source> where not it.is_empty(), "must list at least one source"
type GroupId = Int where 0 <= it < 0xffff_ffff

// README.md describes each field.
pub data Site {
  place: Place,
  azimuth_degrees_per_minute: DriveRate,
  elevation_degrees_per_minute: DriveRate,
  settle_seconds: SettleSeconds,
  turn_command: CommandLine? = none,
  references: References,
  reference_command: CommandLine,
  reference_seconds: Seconds,
  allowed_gap_seconds: Seconds,
  overrun_seconds: Seconds = 10,
  stop_seconds: StopSeconds = 5,
  max_attempts: AttemptLimit = 3,
  retry_seconds: Seconds = 60,
  socket_group: GroupId? = none,
}
  where allowed_gap_seconds > overrun_seconds + stop_seconds + settle_seconds,
    "allowed_gap_seconds must be more than overrun_seconds + stop_seconds + settle_seconds"

pub Site is Json

// Each command runs in a folder of its own, where a relative path would never be found.
fn is_command_line(words: [Text]) -> Bool {
  program = words.first() else return false
  is_findable = program.starts_with("/") or not (program.is_empty() or program.contains("/"))
  is_findable and not words.any(word => word.has(0))
}

pub fn Source.track(self, place: Place, date: Moment, above: Above? = none) -> Track {
  claim @has_track(place, result, above)

  Track.new(place, Position { ra: @ra, dec: @dec }, date, above)
}

// Whether a track is the one that the astronomy gives for this source, from this place. Only a
// target has an `above`.
pub spec fn Source.has_track(self, place: Place, track: Track, above: Above?) -> Bool {
  identical(track, Track.new(place, Position { ra: @ra, dec: @dec }, track.date, above))
}

// Rounding down errs toward a longer turn.
fn rate_of(degrees_per_minute: DriveRate) -> mount.Rate {
  (degrees_per_minute * 1000.0).to_int(1, 100_000_000) else panic("a DriveRate is in range")
}

// A rate is never faster than the file's, and is less than a thousandth of a degree a minute
// slower.
spec fn is_rate_of(rate: mount.Rate, degrees_per_minute: DriveRate) -> Bool {
  F64(rate) <= degrees_per_minute * 1000.0 < F64(rate) + 1.0
}

pub spec fn Site.has_mount(self, of_dish: Mount) -> Bool {
  is_rate_of(of_dish.azimuth_rate, @azimuth_degrees_per_minute)
    and is_rate_of(of_dish.elevation_rate, @elevation_degrees_per_minute)
    and of_dish.settle.micros() == @settle_seconds * 1_000_000
    and of_dish.padding_seconds == 0
}

pub fn Site.mount(self) -> Mount {
  claim @has_mount(result)

  Mount {
    azimuth_rate: rate_of(@azimuth_degrees_per_minute),
    elevation_rate: rate_of(@elevation_degrees_per_minute),
    settle: 1s * @settle_seconds,
  }
}

pub fn Site.allowed_gap(self) -> Duration { 1s * @allowed_gap_seconds }

// How long a command has between SIGTERM and SIGKILL.
pub fn Site.stop_time(self) -> Duration { 1s * @stop_seconds }

// How much longer a scan is than its recording.
pub fn Site.spare_time(self) -> Duration { 1s * @overrun_seconds + @stop_time() }

// The most that may be planned between two scans of a block. The gap can be longer by the spare
// time, since it begins when the recorder ends.
pub fn Site.longest_pause(self) -> Duration { @allowed_gap() - @spare_time() }

// Whether a scan is of this reference source, and lasts for a recording, its overrun and the time
// to stop it.
pub spec fn Site.is_scan_of(self, scan: Scan, source: Source, seconds: Seconds) -> Bool {
  source.has_track(@place, scan.track, none) and @has_room_for(scan, seconds)
}

pub spec fn Site.has_room_for(self, scan: Scan, seconds: Seconds) -> Bool {
  scan.end == scan.start + 1s * (seconds + @overrun_seconds + @stop_seconds)
}

// The time to set aside for a recording. A recorder that has to be killed is gone by the end of it.
pub fn Site.scan_length(self, seconds: Seconds) -> Duration {
  claim result > 1s * seconds
  claim result.micros() == (seconds + @overrun_seconds + @stop_seconds) * 1_000_000

  1s * seconds + @spare_time()
}
