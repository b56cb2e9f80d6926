// Checks the speeds that the README promises, on histories of their real size. Each limit compares
// two jobs, so that it holds on any machine. It needs an optimized build and a real clock, so it's
// a script in test/, and not one of the tests in tests/.

import alarmscore { Budget, Candidates, Incident, Period, Recording, Sample, Scorer, Setting }
import random
import /bench/year
import /tests/hours { hour, hourly, usual_window }

data TooSlow { job: Text }
data WrongFigures { job: Text }

fn time_of<E>(job: fn() fails E) -> Duration fails E {
  start = Clock.monotonic()
  job()
  Clock.monotonic() - start
}

// A busy machine can slow either job down, so they take turns, and get several tries.
fn expect_at_most<E>(name: Str, times: F64, usual: fn() fails E, job: fn() fails E) {
  for _ in 0..8 {
    usual_time = time_of(usual)
    job_time = time_of(job)
    ratio = job_time.float_seconds() / usual_time.float_seconds()
    Console.print("{name}: {job_time} against {usual_time}, or {ratio.to_fixed(1)} times")
    if ratio <= times { return }
    if ratio > 5.0 * times { break }
  }

  fail TooSlow { job: name }
}

fn expect_quick_reminders(
  name: Str,
  times: F64,
  plain: Scorer,
  interval: Duration,
  thresholds: [F64],
) {
  candidates = Candidates {
    thresholds,
    holds: List.filled_by(100, n => n * 5s),
    snoozes: List.filled_by(100, n => n * 5m),
  }

  expect_at_most(
    name,
    times,
    () => { _ = plain.sweep(candidates) },
    () => { _ = plain.with_reminders(interval).sweep(candidates) },
  )
}

fn reminders_on_stale_samples() {
  plain = hourly(List.filled(365 * 24, 1.0), stale_after: 59m)
  thresholds = List.filled_by(10, n => F64(n) / 10.0)
  expect_quick_reminders("hourly reminders on stale samples", 2.0, plain, 1h, thresholds)
}

// The data breaks after every sample, some or none, alarms last from an hour to the whole year, and
// a sample has from a dozen reminders to hardly any.
fn reminders_on_drawn_history(seed: u32) {
  var rng = random.new(seed)
  most_late = [0s, 1s, 30m][rng.below(3)]
  stale_after = [30m, 59m, 1h][rng.below(3)]
  low_one_in = [4, 50, 100_000][rng.below(3)]
  interval = [5m, 37m, 1h, 3h, 8h, 24h][rng.below(6)]
  samples = List.filled_by(365 * 24, n => Sample {
    at: hour(n) + most_late * rng.below(1000) / 1000,
    score: F64(min(rng.below(low_one_in), 1)),
  })

  incidents = List.filled_by(rng.below(100), n => {
    start = hour(rng.below(365 * 24))
    Incident { id: "{n}", start, end: start + 2h }
  })

  plain = Scorer(Recording(samples, [], stale_after), incidents, usual_window)

  // Short alarms come close to double, so the limit leaves room for a busy machine.
  expect_quick_reminders("reminders on history {seed}", 3.0, plain, interval, [1.0])
}

// The year's report takes about 0.04 seconds, so the limit is about one.
fn day_by_day(scorer: Scorer) {
  setting = Setting { threshold: 2.8, hold: 5s, snooze: 5m }
  expect_at_most(
    "each day's score and report",
    25.0,
    () => { _ = scorer.replay(setting) },
    () => {
      timeline = scorer.timeline(setting)
      catches = year.days().sum(day => timeline.score_in(day).catches)
      alarms = year.days().sum(day => timeline.replay_in(day).alarms.size)
      if (catches, alarms) != (883, 35_442) { fail WrongFigures { job: "day by day" } }
    },
  )
}

// The periods come in any order and overlap, and the more of them there are, the shorter they are.
fn drawn_periods(plain: Scorer, seed: u32) {
  var rng = random.new(seed)
  scorer = if seed % 2 == 0 { plain } else { plain.with_reminders([10s, 1m, 1h][rng.below(3)]) }
  setting = Setting { threshold: F64(rng.below(4)), hold: 5s, snooze: rng.below(3) * 5m }
  count = [200, 2000, 20_000][seed % 3]
  periods = List.filled_by(count, _ => {
    start = hour(rng.below(364 * 24))
    Period { start, end: start + 11m + rng.below(4 * 365 * 24 * 60 / count) * 1m }
  })

  expect_at_most(
    "periods of draw {seed}",
    25.0,
    () => { _ = scorer.replay(setting) },
    () => {
      timeline = scorer.timeline(setting)
      for period in periods {
        score = timeline.score_in(period)
        if timeline.replay_in(period).score != score { fail WrongFigures { job: "periods" } }
      }
    },
  )
}

fn expect_quick_trial(name: Str, scorer: Scorer, cuts: [Moment], totals: (Int, Int, Int)) {
  expect_at_most(
    name,
    5.0,
    () => { _ = scorer.sweep(year.candidates) },
    () => {
      trial = scorer.trial(year.whole, cuts, year.candidates, year.budget)
      if (trial.catches, trial.misses, trial.needless_alarms) != totals {
        fail WrongFigures { job: name }
      }
    },
  )
}

// However many cuts a trial has, it takes five sweeps at most, and with one cut it takes under two.
fn drawn_trial(plain: Scorer, seed: u32) {
  var rng = random.new(seed)
  scorer = if seed % 2 == 0 { plain } else { plain.with_reminders([10s, 1m, 1h][rng.below(3)]) }
  count = [1, 30, 364][seed % 3]
  cuts = List.filled_by(count, n => hour((n + 1) * 365 * 24 / (count + 1) + rng.below(12)))
  candidates = Candidates { ..year.candidates, thresholds: [F64(rng.below(3)), 6.0] }
  expect_at_most(
    "the trial of draw {seed}",
    if count == 1 { 2.0 } else { 5.0 },
    () => { _ = scorer.sweep(candidates) },
    () => { _ = scorer.trial(year.whole, cuts, candidates, Budget {}) },
  )
}

fn main() {
  scorer = year.scorer(year.samples())
  for seed in 0..6 { drawn_trial(scorer, u32(seed)) }
  expect_quick_trial("a weekly trial", scorer, year.cuts(51, 7 * 24h), (76, 903, 1704))
  for seed in 0..6 { drawn_periods(scorer, u32(seed)) }
  day_by_day(scorer)

  for seed in 0..16 { reminders_on_drawn_history(u32(seed)) }
  reminders_on_stale_samples()
}
