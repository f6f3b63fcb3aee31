// When a target may be recorded. Its reference scans may lie outside these dates.
import ./mount { Scan }

pub data Dates { from: Moment? = none, until: Moment? = none }

// Whether all of a scan is within the dates, in terms that share nothing with the code.
pub spec fn Dates.contain(self, scan: Scan) -> Bool {
  (if @from is some(from) { from.micros() <= scan.start.micros() })
    and (if @until is some(until) { scan.end.micros() <= until.micros() })
}

// This moment or `from`, whichever is later.
pub fn Dates.start_from(self, moment: Moment) -> Moment { max(moment, @from else moment) }

// This moment or `until`, whichever is sooner.
pub fn Dates.end_by(self, moment: Moment) -> Moment { min(moment, @until else moment) }

pub fn Dates.last_until(self, moment: Moment) -> Bool { moment <= (@until else moment) }

// When 24 hours are left until `until`.
pub fn Dates.day_before_end(self) -> Moment? { (try @until) - 24h }

pub fn Dates.are_on_last_day(self, now: Moment) -> Bool {
  @day_before_end() is some(moment) and @start_from(now) >= moment
}
