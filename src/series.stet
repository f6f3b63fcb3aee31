// A request that's repeated at a fixed interval. Each visit becomes an ordinary observation.
import time
import ./observations { Request, Times }

// It's rounded to the second, so it's a little less than the sky's own.
const star_day_seconds = 86_164

pub type EverySeconds = Int where it >= 1, "must be at least 1 second"
pub data Repeat { every_seconds: EverySeconds, times: Times }

// Reads an interval such as 90m, 14d or 7sd, as a number of seconds.
pub fn interval_seconds(text: Str) -> EverySeconds? {
  if text.strip_suffix("sd") is some(digits) {
    star_days = try Int.of(try digits.parse_digits(10))
    return EverySeconds.of(try star_days.checked_mul(star_day_seconds))
  }

  length = try time.parse_duration(text)
  if length.round_down(1s) == length { EverySeconds.of(length.seconds()) } else { none }
}

pub fn Repeat.interval(self) -> Duration { 1s * @every_seconds }

// The request for each visit, with both of its dates.
pub fn Repeat.visits(self, request: Request, now: Moment) -> List<Request> {
  from = request.from else now
  until = request.until else from + @interval()
  List.filled_by(@times, index => {
    shift = @interval() * index
    Request { ..request, from: from + shift, until: until + shift }
  })
}
