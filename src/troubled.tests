// Whatever the commands do, the rules that must always hold do.
import random
import ./book { Book }
import ./filing { Role }
import ./night { Behavior, Night, night_with }
import ./observations { Attempt }
import ./observer { Observer }
import ./samples { DecDegrees, RaMinutes, parkes, parkes_site, position }
import ./series { Repeat }

type SaveSeconds = Int where 0 <= it <= 15

// A night that begins at any hour, on which saves are slow and commands may do anything.
fn draw_troubled_night(edit rng: random.Rng) -> Night {
  var night = night_with([])
  night.now += 1m * rng.below(1440)
  night.save_time = 1s * rng.below(3)
  behaviors = Behavior.all.list() + List.filled(12, Behavior.works)
  night.recorders = List.filled_by(30, _ => behaviors[rng.below(behaviors.size)])
  night.turns = List.filled_by(30, _ => behaviors[rng.below(behaviors.size)])
  night
}

fn filed_in(attempt: Attempt) -> List<(Role, Moment, Moment)> {
  var filed: List<(Role, Moment, Moment)> = [(:before, attempt.before.start, attempt.before.end)]
  if attempt.target is some(scan) { filed.push((:target, scan.start, scan.end)) }
  for scan in attempt.after { filed.push((:after, scan.start, scan.end)) }
  filed
}

test "whatever the commands do, the rules hold and every observation is finished" (
  targets: List<(RaMinutes, DecDegrees)>,
  recorders: List<Behavior>,
  turns: List<Behavior>,
  save_seconds: SaveSeconds,
) {
  var night = night_with([], recorders)
  night.save_time = 1s * save_seconds
  night.turns = turns
  for (ra, dec) in targets.first_items(8) {
    night.submit(position(ra, dec))
    night.run_for(7m)
  }

  night.run_for(24h * (2 + recorders.size + turns.size))
  night.check_heights_and_turns()
  for id, observation in night.saved {
    expect observation == night.observer.book.observations[id]
    expect (observation.state() is :calibrated | :uncalibrated | :failed) != observation.is_canceled
    for index, attempt in observation.attempts {
      // The folder has the data of these recorders, after that of any first scans that failed.
      in_folder = night.made.filter(made => made.step.id == id and made.step.attempt == index + 1)
      from = in_folder.find_last_where(made => made.step.role is :before) else panic("it began")
      expect filed_in(attempt)
        == in_folder[from..].map(made => (made.step.role, made.step.scan.start, made.end))
    }

    expect night.made.count(made => made.step.id == id and made.step.role is :target) <= 3
  }
}

test "whatever the commands do, targets keep to their dates, and no other rule gives way" (
  seed: u32,
) {
  var rng = random.new(seed)
  var night = draw_troubled_night(edit rng)
  for _ in 0..16 {
    repeat = if rng.below(3) == 0 { Repeat { every_seconds: 86_164, times: 2 } } else { none }
    night.submit_request(night.draw_dated(edit rng), repeat)
    night.run_for(7m)
  }

  night.run_for(72h)
  night.check_heights_and_turns()
  for made in night.made.filter(made => made.step.role is :target) {
    request = night.saved[made.step.id].request
    start = made.step.scan.start
    expect request.from is some(from) and from <= start
    expect request.until is some(until) and start + 1s * request.seconds + 15s <= until
  }

  for _, observation in night.saved { expect observation.state() is not :waiting }
}

test "whatever the commands do, no target is recorded lower than it asked, even after a restart" (
  seed: u32,
) {
  var rng = random.new(seed)
  var night = draw_troubled_night(edit rng)

  // Several requests share each target.
  targets = List.filled_by(3, _ => position(rng.below(1440), -rng.below(90)))
  for _ in 0..12 {
    night.submit_request(night.draw_raised(edit rng, targets[rng.below(3)]))
    night.run_for(7m)
  }

  night.run_for(1h * rng.below(24))
  night.observer = Observer.new(parkes_site(), Book.of(night.saved.values()), night.now)
  night.run_for(72h)
  night.check_heights_and_turns()
  for made in night.made.filter(made => made.step.role is :target) {
    request = night.saved[made.step.id].request
    start = made.step.scan.start
    track = request.target.track(parkes, start)
    for part in 0..=20 {
      elevation = track.direction(start + (1s * request.seconds + 15s) * part / 20).elevation
      expect request.above is some(above) and F64(elevation) / 1000.0 > above + 0.04
    }
  }
}
