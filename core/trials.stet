// Checks a trial's cuts, splits its period at them, and adds up its rounds.

import ./budgets { Budget, fits }
import ./periods { Period }
import ./problem { TuningProblem }
import ./recording { Recording, observed_micros }
import ./scores { Score, is_daily_rate, per_day }

pub data Round {
  cut: Moment,

  // The choice, with its score from the period's start to the cut.
  chosen: Score,

  // That setting's score from the cut to the next one, or to the period's end.
  later: Score,
  kept_budget: Bool,
}

// The totals are of the rounds' later scores.
pub data Trial {
  rounds: List<Round>,
  catches: Int,
  misses: Int,
  needless_alarms: Int,
  observed: Duration,
  needless_alarms_per_day: F64,
}

// The time before the first cut, between two cuts or after the last, and how much of it had data.
pub data Part { period: Period, observed: Duration }

pub fn check_cuts(cuts: [Moment], period: Period) fails TuningProblem {
  claim succeeds == are_valid_cuts(cuts, period)

  if cuts.is_empty() { fail TuningProblem.no_cuts }
  for i, cut in cuts {
    if not (period.start < cut < period.end) { fail TuningProblem.cut_outside_period(cut) }
    if i > 0 and cut <= cuts[i - 1] { fail TuningProblem.cut_out_of_order(cut) }
  }
}

pub fn parts_of(whole: Period, cuts: [Moment], recording: Recording) -> List<Part> {
  claim result.size == cuts.size + 1
  claim every i, part in result {
    part.period.start == (if i == 0 { whole.start } else { cuts[i - 1] })
      and part.period.end == (if i == cuts.size { whole.end } else { cuts[i] })
      and part.observed.micros() == observed_micros(recording.readings, part.period)
  }

  List.filled_by(cuts.size + 1, i => {
    period = Period { start: cuts.get(i - 1) else whole.start, end: cuts.get(i) else whole.end }
    Part { period, observed: recording.observed_in(period) }
  })
}

pub fn round_of(cut: Moment, chosen: Score, later: Score, budget: Budget) -> Round {
  Round { cut, chosen, later, kept_budget: fits(later, budget) }
}

pub fn trial_of(take rounds: List<Round>) -> Trial {
  proved require rounds.size > 0 and every round in rounds { round.later.observed > 0s }
  proved require totals_fit(rounds, 1 << 60, 1 << 60)
  claim identical(result.rounds, old rounds) and totals_agree(result)

  var catches = 0, misses = 0, needless_alarms = 0, observed = 0s
  for done, round in rounds {
    invariant catches == rounds[..done].sum(played => played.later.catches)
    invariant misses == rounds[..done].sum(played => played.later.misses)
    invariant needless_alarms
      == rounds[..done].sum(played => played.later.false_alarms + played.later.extra_alarms)
    invariant observed.micros() == rounds[..done].sum(played => played.later.observed.micros())

    catches += round.later.catches
    misses += round.later.misses
    needless_alarms += round.later.false_alarms + round.later.extra_alarms
    observed += round.later.observed
  }

  needless_alarms_per_day = per_day(needless_alarms, observed)
  Trial { rounds, catches, misses, needless_alarms, observed, needless_alarms_per_day }
}

// The claims above are written in terms of these definitions.

pub spec fn are_valid_cuts(cuts: [Moment], period: Period) -> Bool {
  cuts.size > 0
    and (every cut in cuts { period.start < cut < period.end })
    and every i in 1..cuts.size { cuts[i - 1] < cuts[i] }
}

// Whether the later scores have at most this many incidents, and no more observed microseconds or
// needless alarms than `micros`.
pub spec fn totals_fit(rounds: [Round], incidents: Int, micros: Int) -> Bool {
  rounds.sum(round => round.later.catches) + rounds.sum(round => round.later.misses) <= incidents
    and rounds.sum(round => round.later.false_alarms + round.later.extra_alarms) <= micros
    and rounds.sum(round => round.later.observed.micros()) <= micros
}

pub spec fn totals_agree(trial: Trial) -> Bool {
  trial.catches == trial.rounds.sum(round => round.later.catches)
    and trial.misses == trial.rounds.sum(round => round.later.misses)
    and trial.needless_alarms
      == trial.rounds.sum(round => round.later.false_alarms + round.later.extra_alarms)
    and trial.observed.micros() == trial.rounds.sum(round => round.later.observed.micros())
    and is_daily_rate(trial.needless_alarms_per_day, trial.needless_alarms, trial.observed)
}
