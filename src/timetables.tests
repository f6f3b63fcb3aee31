// Draws timetables that keep every rule, to see whether the program finds one as good. It shares
// only the astronomy and the time of one turn with the program, and it does no searching.
import random
import ./observations { Request }
import ./samples { parkes_site, position, request_for, source_at }
import ./site { Site }
import ./sky { Place, Track }

// A request with no dates, and a time at which its target could start at a site with one source.
pub data Timetable { site: Site, request: Request, start: Moment }

// Twice the margin that README.md gives for a refusal.
const spare_degrees = 0.01
const spare_turning_time = 2s

// Most of them have a scan near where a source rises, sets or goes overhead.
pub fn draw(edit rng: random.Rng, now: Moment) -> Timetable {
  loop {
    if try_drawing(edit rng, now) is some(timetable) { return timetable }
  }
}

fn try_drawing(edit rng: random.Rng, now: Moment) -> Timetable? {
  overhead = -rng.below(60)
  declinations = [overhead, overhead, -88, rng.below(110) - 90, rng.below(110) - 90]
  site = Site {
    ..parkes_site(),
    place: Place {
      latitude: F64(overhead) + 2.0 * rng.float() - 1.0,
      longitude: 148.0,
      elevation_limit: F64(5 + rng.below(30)),
    },
    azimuth_degrees_per_minute: F64(3 + rng.below(30)),
    elevation_degrees_per_minute: F64(3 + rng.below(30)),
    settle_seconds: 1 + rng.below(20),
    references: [source_at(position(rng.below(1440), declinations[rng.below(5)]))],
    reference_seconds: 1 + rng.below(600),
    allowed_gap_seconds: 100 + rng.below(1100),
    overrun_seconds: 1 + rng.below(20),
  }

  target = position(rng.below(1440), declinations[rng.below(5)])
  tracks = [site.references[0], source_at(target)].map(source => {
    source.track(site.place, now, site.place.elevation_limit + spare_degrees)
  })

  for _ in 0..10 {
    start = draw_moment(edit rng, site, tracks, now + 3h)
    seconds = (draw_moment(edit rng, site, tracks, start) - start).seconds()
    if not (1 <= seconds <= 86_400) { continue }

    scan = 1s * site.reference_seconds
    before = start - 1s * rng.below(site.allowed_gap_seconds) - scan
    after = start + 1s * (seconds + rng.below(site.allowed_gap_seconds))
    if can_follow(site, tracks[0], before, scan, tracks[1], start)
        and can_follow(site, tracks[1], start, 1s * seconds, tracks[0], after)
        and tracks[0].is_up_throughout(after, after + scan + site.spare_time()) {
      return Timetable { site, request: request_for(target, seconds), start }
    }
  }

  none
}

// It's within a gap of a source's next rising, transit or setting, or else any time in a day.
fn draw_moment(edit rng: random.Rng, site: Site, tracks: [Track], after: Moment) -> Moment {
  any_time = after + 1s * rng.below(86_400)
  track = tracks[rng.below(2)]
  current = track.next_window(after, 0s) else return any_time
  if current.set > after + 48h { return any_time }

  pass = track.next_window(current.set, 1s) else return any_time
  event = pass.start + (pass.set - pass.start) * rng.below(3) / 2
  near = event + 1s * (rng.below(2 * site.allowed_gap_seconds) - site.allowed_gap_seconds)
  if near - sky.sidereal_day > after { near - sky.sidereal_day } else { near }
}

// Whether a recording's source stays up, and the next can start at `due` whenever it ends.
fn can_follow(
  site: Site,
  track: Track,
  start: Moment,
  length: Duration,
  next: Track,
  due: Moment,
) -> Bool {
  spare = site.overrun_seconds + site.stop_seconds
  if not track.is_up_throughout(start, start + length + 1s * spare) { return false }
  for late in 0..=spare {
    end = start + length + 1s * late
    turn = site.mount().turn_time(track.direction(end), next.direction(due))
    if not (turn + spare_turning_time <= due - end <= 1s * (site.allowed_gap_seconds - spare)) {
      return false
    }
  }

  true
}
