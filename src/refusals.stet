// Why the daemon refuses to do what a client asks.
import ./sky { Above }

pub type Refusal =
  | never_rises
  | sets_too_soon
  | never_that_high(Above)
  | sinks_too_soon(Above)
  | no_reference
  | ends_too_soon
  | too_far_ahead
  | visits_overlap
  | outside_dates
  | too_many
  | unknown
  | finished
  | all_finished

pub fn Refusal.message(self) -> Text {
  match self {
    :never_rises => "the target never rises above the dish's limit"
    :sets_too_soon => "the target doesn't stay above the dish's limit for that long"
    :never_that_high(above) => "the target never gets above {sky.in_degrees(above)}"
    :sinks_too_soon(above) => "the target doesn't stay above {sky.in_degrees(above)} for that long"
    :no_reference => "no reference source can be scanned within the allowed gap on both sides of it"
    :ends_too_soon => "`until` has to be after `from`"
    :too_far_ahead => "no date may be over 730 days ahead"
    :visits_overlap => "a series' `until` can't be more than its interval after its `from`"
    :outside_dates => "it couldn't be observed within its dates, even on an empty dish"
    :too_many => "too many observations are waiting"
    :unknown => "there's no such observation"
    :finished => "that observation has already finished"
    :all_finished => "that observation has already finished, and so have its later visits"
  }
}

// The first visit of a series that couldn't be observed.
pub data ImpossibleVisit { number: Int, refusal: Refusal }
