// Follows the README's advice on leaving out a warm-up.

import alarmscore { Candidates, Gap, Period, Recording, Sample, Scorer, Setting, Window }
import random
import ./hours { hour, hourly, hours, incident, usual_window }

fn advised_period(scorer: Scorer, samples: [Sample], candidates: Candidates) -> Period {
  last_sample = samples[samples.size - 1]
  period = Period { start: scorer.warm_up_end(candidates.holds), end: last_sample.at }
  period
}

const readme: [u8] = embed "../README.md"
const this_file: [u8] = embed "warm_up.tests"

test "the advice that's tested here is the README's, as it's written" {
  section = try readme.cut_bytes("### Leaving out the warm-up").1
  advice = (try section.cut_bytes("```stet\n").1).cut_bytes("\n```").0
  for line in advice.split('\n') { expect this_file.contains(concat(["\n  ", line, "\n"])) }
}

test "a period leaves out a recording's warm-up and the time after its end, as the README says" {
  // The score is stuck high, and the first window is from hour 1 to hour 3.
  incidents = [incident(4, 5), incident(12, 13), incident(40, 41)]
  scorer = hourly(List.filled(24, 1.0), incidents, stale_after: 100h)
  setting = Setting { threshold: 1.0, hold: 1h }
  whole = scorer.score(setting)
  expect whole.catches == 1 and whole.misses == 2 and whole.observed == 123h

  period = Period { start: scorer.warm_up_end([setting.hold]), end: hour(23) }
  score = scorer.score_in(period, setting)
  expect score.catches == 0 and score.misses == 1
  expect score.observed == 20h - 1us and score.ringing_share == 1.0
}

fn stuck_samples() -> List<Sample> { List.filled_by(48, n => Sample { at: hour(n), score: 1.0 }) }

// Threshold 1 is stuck high, and threshold 9 never rings.
fn expect_stuck_gains_nothing(samples: [Sample], gaps: [Gap], hold: Duration) {
  scorer = Scorer(Recording(samples, gaps, 1h), [incident(8, 8)], usual_window)
  candidates = Candidates { thresholds: [1.0, 9.0], holds: [hold] }
  expect scorer.best(candidates).map(score => score.catches) == [1]

  best = scorer.best_in(advised_period(scorer, samples, candidates), candidates)
  expect best.map(score => (score.setting.threshold, score.catches)) == [(1.0, 0), (9.0, 0)]
}

test "the warm-up leaves out a stuck score's catch if a sample is missing in the first hold" {
  expect_stuck_gains_nothing(stuck_samples().filter(sample => sample.at != hour(2)), [], 2h)
}

test "the warm-up leaves out a stuck score's catch if the recording begins in a gap" {
  expect_stuck_gains_nothing(stuck_samples(), [Gap { start: hour(0), end: hour(5) }], 0s)
}

test "the warm-up is no longer than it has to be, and ignores a hold that never passes" {
  samples = stuck_samples().filter(sample => sample.at != hour(2))
  scorer = Scorer(Recording(samples, [], 1h), [incident(8, 8)], usual_window)
  expect scorer.warm_up_end([0s, 2h - 1us]) == hour(4)
  expect scorer.warm_up_end([2h, 45h, 0s]) == hour(7) + 1us
  expect scorer.score_in(hours(7, 47), Setting { threshold: 1.0, hold: 2h }).catches == 1
  expect scorer.warm_up_end([45h]) == hour(2) + 1us
}

test "a negative hold, or none at all, gives the warm-up of a hold of 0" {
  recording = Recording(stuck_samples(), [Gap { start: hour(0), end: hour(5) }], 1h)
  holds: List<Duration> = each([0s], [-1h], [])
  expect Scorer(recording, [], usual_window).warm_up_end(holds) == hour(7) + 1us
}

test "a warm-up that takes all of the recording leaves a period that's refused" {
  scorer = Scorer(Recording(stuck_samples(), [], 1h), [], usual_window)
  candidates = Candidates { thresholds: [1.0], holds: [46h] }
  period = advised_period(scorer, stuck_samples(), candidates)
  expect period.start == hour(48) + 1us
  expect scorer.best_in(period, candidates) fails :backward_period
}

// Samples go missing, gaps fall anywhere, and there's an incident every hour.
test "a score that was high all along has no catch in the advised period" (seed: u32) {
  var rng = random.new(seed), samples = List<Sample>()
  missing_one_in = 2 + rng.below(9)
  for sample in stuck_samples() {
    if rng.below(missing_one_in) > 0 { samples.push(sample) }
  }

  gaps = List.filled_by(rng.below(3), _ => {
    start = hour(rng.below(12) - 3)
    Gap { start, end: start + rng.below(16) * 30m }
  })

  min_lead = (rng.below(5) - 2) * 1h
  window = Window { max_lead: min_lead + rng.below(4) * 1h, min_lead }
  incidents = List.filled_by(48, n => incident(n, n))
  scorer = Scorer(Recording(samples, gaps, 1h), incidents, window)
  holds = List.filled_by(1 + rng.below(3), _ => rng.below(12) * 30m)
  candidates = Candidates { thresholds: [1.0], holds, snoozes: [0s, 5h] }
  period = advised_period(scorer, samples, candidates)

  // The warm-up may take all of the recording.
  if scorer.recording.observed_in(period) == 0s { return }
  expect scorer.sweep_in(period, candidates).all(score => score.catches == 0)
}

test "no warm-up hides where a recording begins, since one snooze can set the time of the next" {
  (first, catches) = each((0, 1), (2, 0))
  samples = List.filled_by(48, n => Sample { at: hour(n), score: F64(1 - n % 2) })
  window = Window { max_lead: 3h, min_lead: 2h }
  scorer = Scorer(Recording(samples[first..], [], 1h), [incident(39, 39)], window)
  score = scorer.score_in(hours(12, 47), Setting { threshold: 1.0, snooze: 4h })
  expect (score.catches, score.misses) == (catches, 1 - catches)
}
