// Chooses one setting within a budget.

import alarmscore { Budget, Candidates, Problem, Scorer, TuningProblem }
import ./hours { hourly, hours, incident, scores }

const both = Candidates { thresholds: [1.0, 2.0] }

fn flapping() -> Scorer { hourly(scores([10, 14, 16], twos: [12]), [incident(13, 17)]) }

test "the best setting is chosen if it fits" {
  best = flapping().best(both)
  expect best.map(
    score => (score.setting.threshold, score.catches, score.lateness, score.extra_alarms)
  ) == [(1.0, 1, 0s, 3)]
  expect flapping().choose(both, each(Budget { needless_alarms_per_day: 1.5 }, Budget {}))
    == best[0]
}

test "a setting that isn't among the best is chosen if they don't fit" {
  choice = flapping().choose(both, Budget { needless_alarms_per_day: 1.0 })
  expect choice.map(score => (score.setting.threshold, score.catches, score.lateness))
    == (2.0, 1, 2h)
}

test "an alarm that never stops fits a budget until the ringing share is limited" {
  always = Candidates { thresholds: [0.0] }
  choice = flapping().choose(always, Budget { needless_alarms_per_day: 1.0 })
  expect choice.map(score => (score.false_alarms, score.ringing)) == (1, 48h)
  expect flapping().choose(always, Budget { needless_alarms_per_day: 1.0, ringing_share: 0.5 })
    is none
}

test "a choice for a period is held to that period's figures" {
  budget = Budget { needless_alarms_per_day: 1.5 }
  expect flapping().choose_in(hours(0, 24), both, budget)?.setting.threshold == 2.0
}

test "a bad budget, period or list of candidates is refused" {
  negative = Budget { needless_alarms_per_day: -1.0 }
  expect flapping().choose(both, negative) fails TuningProblem.bad_needless_limit
  expect flapping().choose_in(hours(0, 24), both, negative) fails TuningProblem.bad_needless_limit
  expect flapping().choose_in(hours(48, 60), both, Budget {}) fails TuningProblem.unobserved_period
  expect flapping().choose(Candidates { thresholds: [] }, Budget {}) fails Problem.no_candidates
}
