// Plays the daemon and its commands for an Observer, with no ports, so that days pass in a moment.
import random
import ./book { Book }
import ./expiries
import ./observations { Observation, Outcome, Recording, Request }
import ./observer { Observer, Step }
import ./samples { moment, parkes, parkes_site, position, request_for }
import ./series { Repeat }
import ./site { Seconds, Site }
import ./sky { Place, Position }

// What one command does.
pub type Behavior =
  | works
  | breaks
  | breaks_at_once
  | quits
  | is_quick
  | is_too_quick
  | is_slow
  | hangs
  | is_canceled

// Commands that fail every time.
pub type Fault = turns_for(Int) | turns_to(Text) | scans_of(Text)

// The dish is on its last source if that was recorded, a moment ago, with no turn since.
pub data Turn { began: Moment, is_from_last_source: Bool }

pub data Made { step: Step, end: Moment, turn: Turn }

pub data TurnRun { step: Step, start: Moment, end: Moment, behavior: Behavior }

// The commands that come after the listed behaviors work.
pub data Night {
  observer: Observer,
  now: Moment,
  recorders: List<Behavior> = [],
  turns: List<Behavior> = [],
  faults: List<Fault> = [],
  // How long each save takes.
  save_time: Duration = 0s,
  made: List<Made> = [],
  turns_run: List<TurnRun> = [],
  // The latest turn, until a recording follows it.
  turn: Turn? = none,
  saved: Map<Int, Observation> = Map(),
}

// Half a circle in azimuth, and the time to settle.
pub const longest_turn = 7m + 30s + 10s

// At 14:00 it's up, and it sets before Vela.
pub fn early() -> Position { position(6 * 60, -45) }

pub fn night_with(
  targets: [Position],
  recorders: List<Behavior> = [],
  site: Site = parkes_site(),
) -> Night {
  now = moment("2027-01-07T14:00:00Z")
  var night = Night { observer: Observer.new(site, Book.of([]), now), now, recorders }
  for target in targets { night.submit(target) }
  night
}

pub fn Night.submit(edit self, target: Position, seconds: Seconds = 600) {
  @submit_request(request_for(target, seconds))
}

pub fn Night.submit_request(edit self, request: Request, repeat: Repeat? = none) {
  drafts = @observer.book.draft(@observer.site, request, 0, @now, repeat) catch _ { return }
  @put(drafts)
}

pub fn Night.put(edit self, observations: [Observation]) {
  for observation in observations { @saved[observation.id] = observation }
  @observer.put(observations)
}

pub fn Night.run_for(edit self, time: Duration) {
  end = @now + time
  while @now < end {
    expired = expiries.draft(@observer, @now)
    if not expired.is_empty() { @put(expired) }
    match @observer.next_action(@now) {
      :save(observation) => {
        @saved[observation.id] = observation
        @now += @save_time
      }
      :log(_) => {}
      :stop => panic("no command is running between actions")
      :wait(until) => @now = min(until + 1ms, end)
      :turn(step, deadline) => {
        @begin_turn()
        is_faulty = @faults.has(:turns_for(step.id)) or @faults.has(:turns_to(step.source.name))
        (start, behavior) = (@now, if is_faulty { :breaks } else { next_of(edit @turns) })
        @play(step, behavior, 1s, deadline - @now)
        @turns_run.push(TurnRun { step, start, end: @now, behavior })
      }
      :record(step) => {
        turn = @turn.take() else panic("every recording follows a turn")
        is_faulty = @faults.has(:scans_of(step.source.name))
        behavior = if is_faulty { Behavior.breaks_at_once } else { next_of(edit @recorders) }
        @play(step, behavior, 1s * step.seconds, step.scan.end - @now)
        @made.push(Made { step, end: @now, turn })
      }
    }
  }
}

fn next_of(edit behaviors: List<Behavior>) -> Behavior {
  if behaviors.is_empty() { :works } else { behaviors.remove(0) }
}

pub fn Night.begin_turn(edit self) {
  is_fresh = @made.last() is some(last) and @now - last.end <= 10s
  @turn = Turn { began: @now, is_from_last_source: @turn is none and is_fresh }
}

fn Night.play(edit self, step: Step, behavior: Behavior, usual: Duration, limit: Duration) {
  (time, outcome): (Duration, Outcome) = match behavior {
    :works => (usual, :succeeded)
    :breaks => (usual / 2, :exited(1))
    :breaks_at_once => (0s, :exited(1))
    :quits => (0s, :succeeded)
    :is_quick => (usual * 9 / 10, :succeeded)
    :is_too_quick => (usual * 9 / 10 - 1us, :succeeded)
    :is_slow => (limit, :succeeded)
    :hangs => (limit, :overran)
    :is_canceled => (usual / 2, :stopped)
  }

  ending = Recording { start: @now, end: @now + time, outcome }
  @now += time
  if behavior is :is_canceled { @cancel(step.id) }
  @observer.command_ended(ending, @now)
}

// Cancels the observation whose command is running.
fn Night.cancel(edit self, id: Int) {
  @saved[id].is_canceled = true
  @observer.put([@saved[id]])
  var action = @observer.next_action(@now)
  while action is :log(_) { action = @observer.next_action(@now) }
  expect action is :stop
}

pub fn Night.story(self) -> Text {
  @made.map(made => "{made.step.id}:{made.step.role.name}").join(" ")
}

// Whose target each recording was of.
pub fn Night.targets(self) -> List<Int> {
  @made.filter(made => made.step.role is :target).map(made => made.step.id)
}

// The source of each recording.
pub fn Night.sources(self) -> List<Text> { @made.map(made => made.step.source.name) }

pub fn Made.turning_time(self) -> Duration { @step.scan.start - @turn.began }

// The time to turn between two recordings, worked out afresh from the rates in parkes.json.
pub fn least_turn(last: Made, next: Made) -> Duration {
  start = next.step.scan.start
  from = last.step.source.track(parkes, last.end).direction(last.end)
  to = next.step.source.track(parkes, start).direction(start)
  apart = (from.azimuth - to.azimuth).abs()
  10s
    + max(1s * min(apart, 360_000 - apart) / 400, 1s * (from.elevation - to.elevation).abs() / 200)
}

pub fn Night.check_heights_and_turns(self) {
  for index, made in @made {
    start = made.step.scan.start
    track = made.step.source.track(parkes, start)
    expect track.direction(start).elevation > 30_250
      and track.direction(made.end).elevation > 30_250
    if @made.get(index - 1) is some(last) {
      needed = least_turn(last, made)
      expect start - last.end >= needed and made.turning_time() >= needed
    }

    if not made.turn.is_from_last_source { expect made.turning_time() >= longest_turn }
  }
}

// Somewhere like Parkes, with limits of its own.
pub fn draw_site(edit rng: random.Rng) -> Site {
  Site {
    ..parkes_site(),
    place: Place { ..parkes, elevation_limit: F64(5 + rng.below(30)) },
    allowed_gap_seconds: 140 + rng.below(700),
    overrun_seconds: 1 + rng.below(120),
  }
}

// Its dates have from a second to some hours to spare.
pub fn Night.draw_dated(self, edit rng: random.Rng) -> Request {
  seconds = 1 + rng.below(3600)
  from = @now + 1s * (rng.below(30_000) - 1000)
  spare = 1s * (1 + rng.below([3, 60, 3600, 40_000][rng.below(4)]))
  Request {
    ..request_for(position(rng.below(1440), -rng.below(90)), seconds),
    from,
    until: from + 1s * seconds + @observer.site.spare_time() + spare,
  }
}

// It fills some or nearly all of a pass above an elevation, if its target has one.
pub fn Night.draw_raised(self, edit rng: random.Rng, target: Position) -> Request {
  site = @observer.site
  above = F64(rng.below(900)) / 10.0
  track = sky.Track.new(site.place, target, @now, above)
  pass = track.next_window(track.next_window(@now, 0s)?.set else @now, 1s)
  longest = min(pass.map(window => window.set - window.start) else 0s, 8h) - site.spare_time()
  seconds = longest.seconds() - 1 - rng.below([3, 60, 3600, 20_000][rng.below(4)])
  Request { ..request_for(target, max(seconds, 1)), above }
}
