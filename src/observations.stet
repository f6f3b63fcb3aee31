// What was asked for and what came of it, as it's saved and as it's sent to clients.
import json { Json }
import ./dates { Dates }
import ./site { AttemptLimit, CommandLine, Seconds, Source }
import ./sky { Above, Place, Track }

pub data Request {
  target: Source,
  seconds: Seconds,
  command: CommandLine,
  from: Moment? = none,
  until: Moment? = none,
  above: Above? = none,
}

pub Request is Json

pub fn Request.dates(self) -> Dates {
  claim result.from == @from and result.until == @until

  Dates { from: @from, until: @until }
}

// A track is accurate for this long after its date.
const track_lifetime = 24h * 28

// A track that's accurate for what's left of a request's dates. Its own date moves in steps, so
// that requests for one target and elevation share a track, and so set together.
pub fn Request.track(self, place: Place, now: Moment) -> Track {
  claim @has_track(place, result)

  ahead = @dates().start_from(now) - now
  @target.track(place, now + ahead.round_down(track_lifetime), @above)
}

// Whether a track is of this request's target, with the passes that this request asks for.
pub spec fn Request.has_track(self, place: Place, track: Track) -> Bool {
  @target.has_track(place, track, @above) and @is_high_enough(place, track)
}

// Whether a track's passes are no lower than the dish's limit, or than this request asked.
pub spec fn Request.is_high_enough(self, place: Place, track: Track) -> Bool {
  track.limit >= place.elevation_limit and if @above is some(above) { track.limit >= above }
}

// How a command ended.
pub type Outcome =
  | succeeded
  | exited(Int)
  | killed(Int)
  | overran
  | left_processes
  | stopped
  | not_started(Text)
  | ended_early

pub data Recording { start: Moment, end: Moment, outcome: Outcome }

// An attempt is counted once its first reference scan has succeeded. A fault before that says
// nothing about the request. `target` is none if it was never seen to end, and `after` has each try
// at the second scan.
pub data Attempt {
  reference: Source,
  allowed_gap_seconds: Seconds,
  before: Recording,
  target: Recording? = none,
  after: List<Recording> = [],
}

pub data Setback { at: Moment, reason: Text }

pub type Times = Int where 2 <= it <= 1000, "must be from 2 to 1,000"
pub type VisitNumber = Int where 1 <= it <= 1000

// An observation's place in a series, whose ids are consecutive.
pub data Visit { number: VisitNumber, times: Times }

// It keeps the limits that it was made under, so that editing the site file doesn't rewrite the
// past. `user` is the id of whoever submitted it.
pub data Observation {
  id: Int,
  request: Request,
  user: Int,
  submitted: Moment,
  max_attempts: AttemptLimit,
  visit: Visit? = none,
  attempts: List<Attempt> = [],
  // How many first scans have failed for the attempt that comes next.
  failed_first_scans: Int = 0,
  last_setback: Setback? = none,
  is_canceled: Bool = false,
  // It was still waiting when its `until` passed. That's saved, since a clock can be set back.
  is_expired: Bool = false,
}

pub Observation is Json { is_saved = true }

// Only the daemon knows which observation is `running`, so `Observation.state` never returns that.
pub type State = waiting | running | calibrated | uncalibrated | failed | canceled | expired

pub fn Outcome.describe(self) -> Text {
  match self {
    :succeeded => "succeeded"
    :exited(code) => "exited with code {code}"
    :killed(signal) => "was killed by signal {signal}"
    :overran => "ran out of time"
    :left_processes => "left processes running"
    :stopped => "was stopped"
    :not_started(reason) => "couldn't start: {reason}"
    :ended_early => "ended early"
  }
}

// The outcome for a recorder that was asked for this many seconds. It's settled before the
// recording is filed, so those that were saved under an older rule keep theirs.
pub fn Recording.outcome_for(self, seconds: Seconds) -> Outcome {
  is_short = @end - @start < 900ms * seconds
  if @outcome is :succeeded and is_short { :ended_early } else { @outcome }
}

fn Attempt.are_within_gap(self, earlier: Recording, later: Recording) -> Bool {
  0s <= later.start - earlier.end <= 1s * @allowed_gap_seconds
}

pub fn Attempt.has_data(self) -> Bool { @target?.outcome == :succeeded }

pub fn Attempt.is_calibrated(self) -> Bool {
  claim result == is_bracketed(self)

  target = @target else return false
  @has_data()
    and @before.outcome is :succeeded
    and @are_within_gap(@before, target)
    and @after.any(scan => scan.outcome is :succeeded and @are_within_gap(target, scan))
}

// The spec's rule, in terms that share nothing with the code.
spec fn is_bracketed(attempt: Attempt) -> Bool {
  target = attempt.target else return false
  gap = attempt.allowed_gap_seconds * 1_000_000
  target.outcome is :succeeded
    and attempt.before.outcome is :succeeded
    and target.start.micros() - gap <= attempt.before.end.micros() <= target.start.micros()
    and any after in attempt.after {
      after.outcome is :succeeded
        and target.end.micros() <= after.start.micros() <= target.end.micros() + gap
    }
}

pub fn Observation.state(self) -> State {
  // Scans from different attempts never add up to a calibration.
  claim (result is :calibrated) == any attempt in @attempts { is_bracketed(attempt) }

  // Nothing is given up on early, and nothing is tried forever.
  claim if result is :failed { @attempts.size >= @max_attempts }
  claim if result is :uncalibrated { @attempts.size >= @max_attempts or @is_expired }
  claim if result is :waiting {
    @attempts.size < @max_attempts and not @is_canceled and not @is_expired
  }

  // Data is never written off as expired.
  claim if result is :expired {
    @is_expired and every attempt in @attempts { attempt.target?.outcome != :succeeded }
  }

  if @attempts.any(attempt => attempt.is_calibrated()) { return :calibrated }
  if @is_canceled { return :canceled }
  if @attempts.size < @max_attempts and not @is_expired { return :waiting }
  if @attempts.any(attempt => attempt.has_data()) { return :uncalibrated }
  if @is_expired { :expired } else { :failed }
}

// Whether this is a later visit of the same series as another. The ids alone don't say, since those
// of forgotten visits may have been given again.
pub fn Observation.follows(self, other: Observation) -> Bool {
  @visit is some(own)
    and other.visit is some(earlier)
    and own.number > earlier.number
    and @id - own.number == other.id - earlier.number
}

// What the data is called after a restart is what it was called before.
pub proof fn reads_back(observation: Observation) {
  claim json.try_decode<Observation>(json.encode(observation)) == observation
}
