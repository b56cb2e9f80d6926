// The history that the benchmark and test/speed.stet time: a year of scores, one a second.

import alarmscore { Budget, Candidates, Gap, Incident, Period, Recording, Sample, Scorer, Window }
import random

const seconds = 365 * 24 * 60 * 60

pub const whole = Period { start: second(0), end: second(seconds) }
pub const budget = Budget { needless_alarms_per_day: 5.0 }

pub const candidates = Candidates {
  thresholds: List.filled_by(10, n => F64(n) * 0.7),
  holds: List.filled_by(10, n => n * 5s),
  snoozes: List.filled_by(10, n => n * 5m),
}

fn second(n: Int) -> Moment { Moment.epoch() + n * 1s }

// The score is noisy and wanders, so it often flaps around a threshold.
pub fn samples() -> List<Sample> {
  var rng = random.new(1), level = 0.0
  List.filled_by(seconds, n => {
    level = level * 0.99 + rng.float() - 0.5
    Sample { at: second(n), score: level }
  })
}

pub fn scorer(scores: [Sample]) -> Scorer {
  gaps = List.filled_by(1000, n => Gap { start: second(n * 31_000), end: second(n * 31_000 + 600) })
  incidents = List.filled_by(1000, n => {
    Incident { id: "{n}", start: second(n * 30_011), end: second(n * 30_011 + 900) }
  })

  Scorer(Recording(scores, gaps, 5s), incidents, Window { max_lead: 30m, min_lead: 5m })
}

// A cut after each of the first few steps.
pub fn cuts(count: Size, step: Duration) -> List<Moment> {
  List.filled_by(count, n => whole.start + (n + 1) * step)
}

pub fn days() -> List<Period> {
  List.filled_by(365, n => Period {
    start: whole.start + n * 24h,
    end: whole.start + (n + 1) * 24h,
  })
}
