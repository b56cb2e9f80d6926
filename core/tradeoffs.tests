import ./alarms { Setting }

// The threshold serves as the score's name.
fn scored(
  name: F64,
  catches: Size,
  lateness: Duration,
  false_alarms: Size,
  extra_alarms: Size = 0,
) -> Score {
  Score {
    setting: Setting { threshold: name },
    catches,
    misses: 9 - catches,
    lateness,
    warning: none,
    false_alarms,
    false_alarms_per_day: F64(false_alarms),
    extra_alarms,
  }
}

fn best_names(scores: [Score]) -> List<F64> {
  best_tradeoffs(scores).map(score => score.setting.threshold)
}

test "a score that's worse on one measure and no better on the others is dropped" {
  worse = each(scored(2.0, 4, 5m, 5), scored(2.0, 5, 6m, 5), scored(2.0, 5, 5m, 6))
  expect best_names([worse, scored(1.0, 5, 5m, 5)]) == [1.0]
}

test "a score that's best on any one measure is kept, with the most catches first" {
  scores = [scored(1.0, 5, 1m, 5), scored(2.0, 5, 5m, 1), scored(3.0, 9, 5m, 5)]
  expect best_names(scores) == [3.0, 2.0, 1.0]
}

test "ties are all kept, with the fewest extra alarms first and otherwise in the order given" {
  scores = [scored(1.0, 5, 5m, 5, 3), scored(3.0, 5, 5m, 5), scored(2.0, 5, 5m, 5)]
  expect best_names(scores) == [3.0, 2.0, 1.0]
}

// Comparing each of these with all the others would run far past a test's time limit.
test "a large sweep in which everything ties is picked over quickly" {
  scores = List.filled_by(200_000, n => scored(F64(n), 5, 5m, 5))
  expect best_tradeoffs(scores) == scores
}
