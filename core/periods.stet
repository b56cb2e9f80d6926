// Says what belongs to a period. Where a period is optional, none stands for the whole history.

part proofs/periods

import ./problem { TuningProblem }

// A period includes its start but not its end.
pub data Period { start: Moment, end: Moment }

pub fn Period.check(self) fails TuningProblem {
  claim succeeds == (@start < @end)

  if @end < @start { fail TuningProblem.backward_period }
  if @end == @start { fail TuningProblem.empty_period }
}

// Refuses a period that can't be scored, given how much of it had data.
pub fn check_observed(period: Period, observed: Duration) fails TuningProblem {
  claim succeeds == (period.start < period.end and observed != 0s)

  period.check()
  if observed == 0s { fail TuningProblem.unobserved_period }
}

pub fn is_within(at: Moment, period: Period?) -> Bool {
  claim result == is_in(at, period)

  bounds = period else return true
  bounds.start <= at < bounds.end
}

// How much of the time from `start` to `end` is inside the period.
pub fn time_within(start: Moment, end: Moment, period: Period?) -> Duration {
  bounds = period else return max(end - start, 0s)
  max(min(end, bounds.end) - max(start, bounds.start), 0s)
}

// Claims about periods are written in terms of these definitions.

pub spec fn is_in(at: Moment, period: Period?) -> Bool {
  if period is some(bounds) { not (at < bounds.start or bounds.end <= at) }
}

// Every microsecond of the period, so that a length of time can be stated as a count.
pub spec fn moments_of(period: Period?) -> [Moment] {
  claim result.size <= 1 << 60
  claim if period is some(bounds) { result.size == max((bounds.end - bounds.start).micros(), 0) }
  claim every at in result { is_in(at, period) }

  bounds = period else all_time
  moments_between(bounds.start, bounds.end)
}

const forever = Duration.from_seconds(Int.max_value())
pub const all_time = Period { start: Moment.epoch() - forever, end: Moment.epoch() + forever }

spec fn moments_between(start: Moment, end: Moment) -> [Moment] {
  decreases end.micros() - start.micros()
  claim result.size == max(end.micros() - start.micros(), 0)
  claim every i, at in result { at.micros() == start.micros() + i }

  if end <= start { [] } else { moments_between(start, end - 1us) + [end - 1us] }
}
