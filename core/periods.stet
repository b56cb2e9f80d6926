// Says what belongs to a period. Where a period is optional, none stands for the whole history.

import ./problem { TuningProblem }

// A period includes its start but not its end.
pub data Period { start: Moment, end: Moment }

pub fn Period.check(self) fails TuningProblem {
  claim succeeds == (@start < @end)

  if @end < @start { fail TuningProblem.backward_period }
  if @end == @start { fail TuningProblem.empty_period }
}

pub fn is_within(at: Moment, period: Period?) -> Bool {
  bounds = period else return true
  bounds.start <= at < bounds.end
}

// How much of the time from `start` to `end` is inside the period.
pub fn time_within(start: Moment, end: Moment, period: Period?) -> Duration {
  bounds = period else return max(end - start, 0s)
  max(min(end, bounds.end) - max(start, bounds.start), 0s)
}
