// Judges a request by its dates, and by whether it would fit an empty dish.
import ./blocks { Opening }
import ./dates { Dates }
import ./fitter { Fitter }
import ./margin
import ./mount { Stance }
import ./observations { Request }
import ./planner
import ./refusals { ImpossibleVisit, Refusal }
import ./series { Repeat }
import ./site { Seconds, Site }
import ./sky { Place, Track }

const max_days_ahead = 730

// Returns the request, or one for each of its visits. Fails if any of them is refused.
pub fn admit(site: Site, request: Request, repeat: Repeat?, now: Moment) -> List<Request> {
  requests = if repeat is some(series) { series.visits(request, now) } else { [request] }
  for wanted in requests {
    if refusal_of_dates(wanted.dates(), repeat, now) is some(refusal) { fail refusal }
  }

  for index, wanted in requests {
    refusal = refusal_on_empty_dish(site, wanted, now) else continue
    if repeat is none { fail refusal }
    fail ImpossibleVisit { number: index + 1, refusal }
  }

  requests
}

fn refusal_of_dates(dates: Dates, repeat: Repeat?, now: Moment) -> Refusal? {
  last = dates.start_from(dates.until else now)
  if last > now + 24h * max_days_ahead { return :too_far_ahead }

  length = (try dates.until) - (try dates.from)
  if length <= 0s { return :ends_too_soon }
  if length > (try repeat).interval() { :visits_overlap } else { none }
}

// If a request doesn't fit on an empty dish, it never will. One that only just fits is refused too,
// since it might not when its time came.
fn refusal_on_empty_dish(site: Site, request: Request, now: Moment) -> Refusal? {
  track = request.track(site.place, now)
  length = site.scan_length(request.seconds)
  if request.above is some(above) {
    // This leaves out the dish's limit, which has its own refusals if it's the higher of the two.
    asked = request.target.track(Place { ..site.place, elevation_limit: 0.0 }, track.date, above)
    if asked.next_window(now, 0s) is none { return :never_that_high(above) }
    if margin.lower(asked).next_window(now, length) is none { return :sinks_too_soon(above) }
  }

  if track.next_window(now, 0s) is none { return :never_rises }
  if margin.lower(track).next_window(now, length) is none { return :sets_too_soon }

  dates = request.dates()
  if fits_alone(site, track, request.seconds, dates, now) { return none }

  endless = Dates { ..dates, until: none }
  if dates.until is not none and fits_alone(site, track, request.seconds, endless, now) {
    :outside_dates
  } else {
    :no_reference
  }
}

fn fits_alone(site: Site, track: Track, seconds: Seconds, dates: Dates, now: Moment) -> Bool {
  stance = Stance { free_at: now }
  deadline = dates.start_from(now) + planner.horizon + site.scan_length(seconds)
  opening = Opening { stance, not_before: now, deadline, dates }
  Fitter.new(site, track.date).fits_with_margin(track, seconds, opening)
}
