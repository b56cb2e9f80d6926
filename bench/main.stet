// Times a sweep of 1,000 settings, a trial of them, and the sweep again with hourly reminders, over
// a year of scores, one a second.

import alarmscore { Budget, Candidates, Gap, Incident, Period, Recording, Sample, Scorer, Window }
import random

const seconds = 365 * 24 * 60 * 60

fn second(n: Int) -> Moment { Moment.epoch() + n * 1s }

// The score is noisy and wanders, so it often flaps around a threshold.
fn samples() -> List<Sample> {
  var rng = random.new(1), level = 0.0
  List.filled_by(seconds, n => {
    level = level * 0.99 + rng.float() - 0.5
    Sample { at: second(n), score: level }
  })
}

fn main() {
  scores = samples()
  gaps = List.filled_by(1000, n => Gap { start: second(n * 31_000), end: second(n * 31_000 + 600) })
  incidents = List.filled_by(1000, n => {
    Incident { id: "{n}", start: second(n * 30_011), end: second(n * 30_011 + 900) }
  })

  start = Clock.monotonic()
  scorer = Scorer(Recording(scores, gaps, 5s), incidents, Window { max_lead: 30m, min_lead: 5m })
  loaded = Clock.monotonic()
  Console.print("loaded {scores.size} scores in {loaded - start}")

  candidates = Candidates {
    thresholds: List.filled_by(10, n => F64(n) * 0.7),
    holds: List.filled_by(10, n => n * 5s),
    snoozes: List.filled_by(10, n => n * 5m),
  }

  best = scorer.best(candidates)
  swept = Clock.monotonic()
  Console.print("kept {best.size} of 1000 settings in {swept - loaded}")

  year = Period { start: second(0), end: second(seconds) }
  cuts = List.filled_by(11, n => second((n + 1) * seconds / 12))
  trial = scorer.trial(year, cuts, candidates, Budget { needless_alarms_per_day: 5.0 })
  Console.print("played {trial.rounds.size} rounds in {Clock.monotonic() - swept}")

  played = Clock.monotonic()
  reminded = scorer.with_reminders(1h).best(candidates)
  Console.print("kept {reminded.size} with hourly reminders in {Clock.monotonic() - played}")
}
