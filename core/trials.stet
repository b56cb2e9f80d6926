// Checks a trial's cuts, and adds up its rounds.

import ./periods { Period }
import ./problem { TuningProblem }
import ./scores { Score, per_day }

pub data Round {
  cut: Moment,

  // The choice, with its score from the period's start to the cut.
  chosen: Score,

  // That setting's score from the cut to the next one, or to the period's end.
  later: Score,
  kept_budget: Bool,
}

// The totals are of the rounds' later scores.
pub data Trial {
  rounds: List<Round>,
  catches: Int,
  misses: Int,
  needless_alarms: Int,
  observed: Duration,
  needless_alarms_per_day: F64,
}

pub fn check_cuts(cuts: [Moment], period: Period) fails TuningProblem {
  if cuts.is_empty() { fail TuningProblem.no_cuts }
  for i, cut in cuts {
    if not (period.start < cut < period.end) { fail TuningProblem.cut_outside_period(cut) }
    if i > 0 and cut <= cuts[i - 1] { fail TuningProblem.cut_out_of_order(cut) }
  }
}

pub fn trial_of(take rounds: List<Round>) -> Trial {
  var catches = 0, misses = 0, needless_alarms = 0, observed = 0s
  for round in rounds {
    catches += round.later.catches
    misses += round.later.misses
    needless_alarms += round.later.false_alarms + round.later.extra_alarms
    observed += round.later.observed
  }

  needless_alarms_per_day = per_day(needless_alarms, observed)
  Trial { rounds, catches, misses, needless_alarms, observed, needless_alarms_per_day }
}
