// Lemmas about reminders.

part of reminders

spec fn are_in_turn(reminders: [Series]) -> Bool {
  (every series in reminders { series.is_valid() }) and every j in 0..reminders.size {
    every i in 0..j { reminders[i].end <= reminders[j].first }
  }
}

spec fn is_listed(reminders: [Series], at: Moment) -> Bool {
  any series in reminders {
    series.first <= at < series.end and is_in_step(at, series.first, series.interval)
  }
}

// Series that follow in turn have each of their moments once, and in order.
proof fn lists_just(reminders: [Series], period: Period?, comes: fn(Moment) -> Bool) {
  require are_in_turn(reminders)
  require every at: Moment {
    is_listed(reminders, at) == (is_in(at, period) and comes(at))
  }

  claim times_of(reminders) == moments_of(period).filter(comes)

  times_rise(reminders)
  moments_rise(period)
  same_times(times_of(reminders), moments_of(period).filter(comes))
}

spec fn rise(times: [Moment]) -> Bool {
  every j in 0..times.size {
    every i in 0..j { times[i] < times[j] }
  }
}

proof fn same_times(a: [Moment], b: [Moment]) {
  require rise(a), rise(b), every at in a { b.has(at) }, every at in b { a.has(at) }
  claim a == b
}

proof fn times_rise(reminders: [Series]) {
  require are_in_turn(reminders)
  decreases reminders.size
  claim rise(times_of(reminders))
  claim every at: Moment { times_of(reminders).has(at) == is_listed(reminders, at) }

  if reminders.last() is some(last) {
    earlier = reminders[..reminders.size - 1]
    times_rise(earlier)
    moments_rise(Period { start: last.first, end: last.end })
    prove times_of(reminders) == times_of(earlier) + last.moments()
    prove rise(last.moments())
  }
}

proof fn moments_are_steps(series: Series) {
  require series.is_valid()
  decreases series.end.micros() - series.first.micros()
  claim series.moments().size
    == (series.end - series.first).micros().ceil_div(series.interval.micros())
  claim every n, at in series.moments() {
    at.micros() == series.first.micros() + n * series.interval.micros()
  }

  last = series.end - 1us
  if series.first < last { moments_are_steps(Series { ..series, end: last }) }
}

// Rounding up finds the next moment that's in step, unless that's past the last moment.
proof fn next_in_step(start: Moment, from: Moment, interval: Duration) {
  require start <= from, interval > 0s

  spec due = start + (from - start).round_up(interval)
  claim from <= due
  claim due == all_time.end or is_in_step(due, start, interval)
  claim every at: Moment {
    if from <= at < due { not is_in_step(at, start, interval) }
  }
}

// The stretches stand in for the readings and the incidents.
pub proof fn series_are_right(
  reminders: [Series],
  alarms: [Alarm],
  snooze: Duration,
  interval: Duration,
  stretches: [Stretch],
  period: Period?,
  recording: Recording,
  incidents: [Incident],
  window: Window,
) {
  require are_apart(alarms, 0s), is_countable(interval, recording)
  require are_stretches_of(stretches, recording.readings, incidents, window)
  require times_of(reminders) == due_in(stretches, alarms, snooze, interval, period)
  require every series in reminders { series.is_valid() and lies_in(series, stretches) }
  claim times_of(reminders) == reminder_times(recording.readings, alarms, snooze, interval, period)
  claim are_judged(reminders, incidents, window)

  filter_same(
    moments_of(period),
    at => is_covered(stretches, at) and any_falls_due(alarms, at, snooze, interval),
    at => is_observed(recording.readings, at) and any_falls_due(alarms, at, snooze, interval),
  )
  few_enough(recording, alarms, snooze, interval, period)
  prove every series in reminders { is_cause(series.cause, series.first, incidents, window) }
}

// They do so too for reminders that are only counted.
pub proof fn stretches_judge_alike(
  alarms: [Alarm],
  snooze: Duration,
  interval: Duration,
  stretches: [Stretch],
  period: Period?,
  recording: Recording,
  incidents: [Incident],
  window: Window,
) {
  require are_apart(alarms, 0s), is_countable(interval, recording)
  require are_stretches_of(stretches, recording.readings, incidents, window)

  spec times = due_in(stretches, alarms, snooze, interval, period)
  claim times == reminder_times(recording.readings, alarms, snooze, interval, period)
  claim times.size <= most_reminders
  claim times.count(at => is_unexplained(stretches, at))
    == times.count(at => is_false(at, incidents, window))

  filter_same(
    moments_of(period),
    at => is_covered(stretches, at) and any_falls_due(alarms, at, snooze, interval),
    at => is_observed(recording.readings, at) and any_falls_due(alarms, at, snooze, interval),
  )
  few_enough(recording, alarms, snooze, interval, period)
  count_same(times, at => is_unexplained(stretches, at), at => is_false(at, incidents, window))
}

// Reminders are at least an interval apart, even those of different alarms.
proof fn keep_apart(alarms: [Alarm], a: Moment, b: Moment, snooze: Duration, interval: Duration) {
  require are_apart(alarms, 0s), a < b
  require any_falls_due(alarms, a, snooze, interval), any_falls_due(alarms, b, snooze, interval)
  claim b - a >= interval
}

pub proof fn few_enough(
  recording: Recording,
  alarms: [Alarm],
  snooze: Duration,
  interval: Duration,
  period: Period?,
) {
  require are_apart(alarms, 0s), is_countable(interval, recording)

  spec times = reminder_times(recording.readings, alarms, snooze, interval, period)
  claim times.size <= most_reminders

  moments_rise(period)
  prove rise(times)
  prove every i in 1..times.size { times[i] - times[i - 1] >= interval } by {
    keep_apart(alarms, times[i - 1], times[i], snooze, interval)
  }

  if times.size > 0 { spread_out(times, times.size - 1, interval) }
}

proof fn spread_out(times: [Moment], n: Int, interval: Duration) {
  require 0 <= n < times.size, every i in 1..times.size { times[i] - times[i - 1] >= interval }
  decreases n
  claim times[n].micros() - times[0].micros() >= n * interval.micros()

  if n > 0 { spread_out(times, n - 1, interval) }
}

// A series is false or extra as a whole.
pub proof fn false_counts_add_up(reminders: [Series], incidents: [Incident], window: Window) {
  require every series in reminders {
    every at in series.moments() { is_cause(series.cause, at, incidents, window) }
  }

  decreases reminders.size
  claim reminders.sum(series => series.false_count())
    == times_of(reminders).count(at => is_false(at, incidents, window))

  if reminders.last() is some(last) {
    earlier = reminders[..reminders.size - 1]
    false_counts_add_up(earlier, incidents, window)
    prove last.false_count() == last.moments().count(at => is_false(at, incidents, window))
  }
}

// A period has the whole history's reminders that come in it.
pub proof fn period_keeps_its_own(
  readings: [Reading],
  alarms: [Alarm],
  snooze: Duration,
  interval: Duration?,
  period: Period,
) {
  claim reminder_times(readings, alarms, snooze, interval, period)
    == reminder_times(readings, alarms, snooze, interval, none).filter(at => is_in(at, period))

  moments_rise(period)
  moments_rise(none)
  same_times(
    reminder_times(readings, alarms, snooze, interval, period),
    reminder_times(readings, alarms, snooze, interval, none).filter(at => is_in(at, period)),
  )
}

// No two alarms or reminders come in the same microsecond.
pub proof fn no_more_than_micros(
  readings: [Reading],
  alarms: [Alarm],
  snooze: Duration,
  interval: Duration?,
  period: Period,
) {
  require are_apart(alarms, 0s), period.start <= period.end
  claim alarms.count(alarm => is_in(alarm.start, period))
      + reminder_times(readings, alarms, snooze, interval, period).size
    <= (period.end - period.start).micros()

  starts_are_moments(alarms, period)
  if interval is some(step) {
    prove every at: Moment {
      not (any_starts(alarms, at) and any_falls_due(alarms, at, snooze, step))
    }
  }
}
