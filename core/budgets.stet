// Chooses one score within a budget.

import ./problem { TuningProblem }
import ./scores { Score }

// The most that the person on call will put up with. A figure has no limit if it's left out.
pub data Budget { needless_alarms_per_day: F64? = none, ringing_share: F64? = none }

pub fn Budget.check(self) fails TuningProblem {
  if is_bad(@needless_alarms_per_day) { fail TuningProblem.bad_needless_limit }
  if is_bad(@ringing_share) { fail TuningProblem.bad_ringing_limit }
}

fn is_bad(limit: F64?) -> Bool { limit is some(most) and (most.is_nan() or most < 0.0) }

pub fn fits(score: Score, budget: Budget) -> Bool {
  not is_over(score.needless_alarms_per_day, budget.needless_alarms_per_day)
    and not is_over(score.ringing_share, budget.ringing_share)
}

fn is_over(figure: F64, limit: F64?) -> Bool { limit is some(most) and figure > most }

// Of the scores that fit and tie on everything, this returns the first.
pub fn choice_among(scores: [Score], budget: Budget) -> Score? {
  scores.filter(score => fits(score, budget)).min_by(score => {
    (-score.catches, score.lateness, score.false_alarms, score.extra_alarms, score.ringing)
  })
}
