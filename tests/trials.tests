// Chooses on the time before each cut, and tries the choice on the time after it.

import alarmscore { Budget, Candidates, Gap, Problem, Scorer, Trial, TuningProblem }
import ./hours { four_days, hour, hourly, hours, incident, scores }

const both = Candidates { thresholds: [1.0, 2.0] }
const one_a_day = Budget { needless_alarms_per_day: 1.0 }

fn usual_scores() -> List<F64> { scores([10, 28, 30, 32, 58], twos: [12, 36], length: 72) }

fn three_days(levels: [F64] = usual_scores(), gaps: [Gap] = []) -> Scorer {
  hourly(levels, [incident(13, 14), incident(37, 38), incident(61, 62)], gaps)
}

fn trial(scorer: Scorer, cuts: [Int], candidates: Candidates = both) -> Trial {
  scorer.trial(hours(0, 72), cuts.map(cut => hour(cut)), candidates, one_a_day)
}

test "each round chooses on all the time before its cut, and is scored until the next" {
  played = trial(three_days(), [24, 48])
  expect played.rounds.map(round => (round.cut, round.chosen.setting.threshold, round.kept_budget))
    == [(hour(24), 1.0, false), (hour(48), 2.0, true)]

  (first, second) = (played.rounds[0], played.rounds[1])
  expect first.chosen.catches == 1 and first.chosen.extra_alarms == 1
  expect first.later.catches == 1 and first.later.false_alarms == 3
  expect second.chosen.catches == 2 and second.chosen.needless_alarms_per_day == 0.0
  expect second.later.misses == 1 and second.later.ringing == 0s
  expect second.later.false_alarms == 0 and second.later.extra_alarms == 0

  expect played.catches == 1 and played.misses == 1 and played.needless_alarms == 3
  expect played.observed == 48h and played.needless_alarms_per_day == 1.5
}

test "scores from the last cut on change neither choice" {
  changed = three_days(usual_scores()[..48] + List.filled(24, 9.0))
  expect trial(changed, [24, 48]).rounds.map(round => round.chosen)
    == trial(three_days(), [24, 48]).rounds.map(round => round.chosen)
}

test "a trial is refused if nothing fits at a cut" {
  expect trial(three_days(), [24, 48], Candidates {
    thresholds: [1.0],
  }) fails TuningProblem.nothing_fits(hour(48))
}

test "cuts have to rise strictly, and be strictly inside the period" {
  scorer = three_days()
  expect trial(scorer, []) fails TuningProblem.no_cuts
  expect trial(scorer, [48, 24]) fails TuningProblem.cut_out_of_order(hour(24))
  expect trial(scorer, [24, 24]) fails TuningProblem.cut_out_of_order(hour(24))
  expect trial(scorer, [24, 72]) fails TuningProblem.cut_outside_period(hour(72))
  expect trial(scorer, [0, 24]) fails TuningProblem.cut_outside_period(hour(0))

  edges = [hour(0) + 1us, hour(72) - 1us]
  expect scorer.trial(hours(0, 72), edges, both, one_a_day).observed == 72h - 1us
}

test "the first cut that has no observed time on one side is named" {
  scorer =
    three_days(gaps: [Gap { start: hour(0), end: hour(5) }, Gap { start: hour(48), end: hour(55) }])
  expect trial(scorer, [3, 5, 48, 55]) fails TuningProblem.unobserved_before(hour(3))
  expect trial(scorer, [24, 48, 50, 55]) fails TuningProblem.unobserved_after(hour(48))
  expect trial(scorer, [40, 48, 55], Candidates {
    thresholds: [1.0],
  }) fails TuningProblem.nothing_fits(hour(40))

  expect scorer.trial(
    hours(80, 99),
    [hour(90)],
    both,
    one_a_day,
  ) fails TuningProblem.unobserved_before(hour(90))
}

test "a trial with a bad period, budget or list of candidates is refused" {
  scorer = three_days()
  negative = Budget { ringing_share: -1.0 }
  expect scorer.trial(hours(72, 0), [hour(24)], both, one_a_day) fails TuningProblem.backward_period
  expect scorer.trial(
    hours(0, 72),
    [hour(24)],
    both,
    negative,
  ) fails TuningProblem.bad_ringing_limit
  expect trial(scorer, [24], Candidates { thresholds: [] }) fails Problem.no_candidates
}

test "a daily trial's rounds have the figures of their periods asked for alone" {
  scorer = four_days()
  played = scorer.trial(hours(0, 96), [hour(24), hour(48), hour(72)], both, Budget {})
  expect played.rounds.map(round => round.chosen.setting.threshold) == [2.0, 1.0, 1.0]
  expect (played.catches, played.misses, played.needless_alarms, played.observed) == (1, 1, 0, 72h)
  for n, round in played.rounds {
    cut = 24 * (n + 1)
    expect round.chosen == scorer.score_in(hours(0, cut), round.chosen.setting)
    expect round.later == scorer.score_in(hours(cut, cut + 24), round.chosen.setting)
  }
}

test "a day without data refuses a daily trial" {
  scorer = hourly(scores([], length: 240), gaps: [Gap { start: hour(192), end: hour(216) }])
  cuts = List.filled_by(9, n => hour(24 * (n + 1)))
  expect scorer.trial(hours(0, 240), cuts, both, Budget {}) fails TuningProblem.unobserved_after(
    hour(192)
  )
}

test "bad candidates are refused after a first cut without data, and before a later one" {
  scorer = three_days(gaps: [Gap { start: hour(48), end: hour(55) }])
  bad = Candidates { thresholds: [1.0], holds: [0s, -1s] }
  expect trial(scorer, [48, 55], bad) fails TuningProblem.unobserved_after(hour(48))
  expect trial(scorer, [24, 48, 55], bad) fails Problem.negative_hold(-1s)
}

test "with no incident to learn from, a choice prefers silence" {
  scorer = hourly(scores([5, 34]), [incident(37, 37)])
  candidates = Candidates { thresholds: [1.0, 9.0] }
  budget = Budget { needless_alarms_per_day: 5.0 }
  round = scorer.trial(hours(0, 48), [hour(24)], candidates, budget).rounds[0]
  expect round.chosen.setting.threshold == 9.0
  expect round.later.catches == 0 and round.later.misses == 1 and round.kept_budget
}

test "a tie goes to the first candidate in every round, with one cut or several" {
  scorer = hourly(scores([10, 40]), [incident(13, 13)])
  thresholds: List<F64> = each([1.0, 0.5], [0.5, 1.0])
  cuts: List<Moment> = each([hour(24)], [hour(24), hour(36)])
  played = scorer.trial(hours(0, 48), cuts, Candidates { thresholds }, Budget {})
  expect played.rounds.map(round => round.chosen.setting.threshold) == cuts.map(_ => thresholds[0])
  expect (played.catches, played.misses, played.needless_alarms, played.observed) == (0, 0, 1, 24h)
}

test "a trial with several cuts is refused if any list of candidates is empty" {
  candidates = each(
    Candidates { thresholds: [] },
    Candidates { thresholds: [1.0], holds: [] },
    Candidates { thresholds: [1.0], snoozes: [] },
  )

  expect hourly(scores([]))
    .trial(hours(0, 48), [hour(24), hour(36)], candidates, Budget {}) fails Problem.no_candidates
}
