// Follows the README's advice on leaving out a warm-up.

import alarmscore { Candidates, Gap, Period, Recording, Sample, Scorer, Setting, Window }
import ./hours { hour, hours, incident }

const usual = Window { max_lead: 3h, min_lead: 1h }

fn advised_period(scorer: Scorer, samples: [Sample], longest_hold: Duration) -> Period {
  (window, first_sample, last_sample) = (scorer.window, samples[0], samples[samples.size - 1])
  warm_up = longest_hold + (window.max_lead - window.min_lead) + 1s
  period = Period { start: first_sample.at + warm_up, end: last_sample.at }
  period
}

fn stuck_samples() -> List<Sample> { List.filled_by(48, n => Sample { at: hour(n), score: 1.0 }) }

// Threshold 1 is stuck high, and threshold 9 never rings.
fn expect_stuck_gains_nothing(samples: [Sample], gaps: [Gap], hold: Duration) {
  scorer = Scorer(Recording(samples, gaps, 1h), [incident(8, 8)], usual)
  candidates = Candidates { thresholds: [1.0, 9.0], holds: [hold] }
  expect scorer.best(candidates).map(score => score.catches) == [1]

  best = scorer.best_in(advised_period(scorer, samples, hold), candidates)
  expect best.map(score => (score.setting.threshold, score.catches)) == [(1.0, 0), (9.0, 0)]
}

test "the warm-up leaves out a stuck score's catch if a sample is missing in the first hold" {
  expect_stuck_gains_nothing(stuck_samples().filter(sample => sample.at != hour(2)), [], 2h)
}

test "the warm-up leaves out a stuck score's catch if the recording begins in a gap" {
  expect_stuck_gains_nothing(stuck_samples(), [Gap { start: hour(0), end: hour(5) }], 0s)
}

test "no warm-up hides where a recording begins, since one snooze can set the time of the next" {
  (first, catches) = each((0, 1), (2, 0))
  samples = List.filled_by(48, n => Sample { at: hour(n), score: F64(1 - n % 2) })
  window = Window { max_lead: 3h, min_lead: 2h }
  scorer = Scorer(Recording(samples[first..], [], 1h), [incident(39, 39)], window)
  score = scorer.score_in(hours(12, 47), Setting { threshold: 1.0, snooze: 4h })
  expect (score.catches, score.misses) == (catches, 1 - catches)
}
