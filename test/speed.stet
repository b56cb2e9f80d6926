// Checks the speeds that the README promises, on histories of their real size. Each limit compares
// two jobs, so that it holds on any machine.

import alarmscore { Candidates, Recording, Sample, Scorer, Window }

type TooSlow { job: Text }

fn time_of<E>(job: fn() fails E) -> Duration fails E {
  start = Clock.monotonic()
  job()
  Clock.monotonic() - start
}

// A busy machine can slow either job down, so the fastest run of each is the one that counts.
fn expect_at_most<E>(name: Str, times: F64, usual: fn() fails E, job: fn() fails E) {
  var usual_time = time_of(usual), job_time = 1000h
  for _ in 0..5 {
    job_time = min(job_time, time_of(job))
    usual_time = min(usual_time, time_of(usual))
    ratio = job_time.float_seconds() / usual_time.float_seconds()
    Console.print("{name}: {job_time} against {usual_time}, or {ratio.to_fixed(1)} times")
    if ratio <= times { return }
  }

  fail TooSlow { job: name }
}

fn reminders_on_stale_samples() {
  samples = List.filled_by(365 * 24, n => Sample { at: Moment.epoch() + n * 1h, score: 1.0 })
  plain = Scorer(Recording(samples, [], 59m), [], Window { max_lead: 3h, min_lead: 1h })
  candidates = Candidates {
    thresholds: List.filled_by(10, n => F64(n) / 10.0),
    holds: List.filled_by(100, n => n * 5s),
    snoozes: List.filled_by(100, n => n * 5m),
  }

  expect_at_most(
    "hourly reminders on stale samples",
    2.0,
    () => { _ = plain.sweep(candidates) },
    () => { _ = plain.with_reminders(1h).sweep(candidates) },
  )
}

fn main() { reminders_on_stale_samples() }
