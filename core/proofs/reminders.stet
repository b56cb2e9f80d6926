// Lemmas about reminders.

part of reminders

spec fn are_in_turn(reminders: [Series]) -> Bool {
  (every series in reminders { series.is_valid() }) and every j in 0..reminders.size {
    every i in 0..j { reminders[i].end <= reminders[j].first }
  }
}

spec fn is_listed(reminders: [Series], at: Moment) -> Bool {
  any series in reminders {
    series.first <= at < series.end and is_in_step(at, series.first, series.interval)
  }
}

// Series that follow in turn have each of their moments once, and in order.
proof fn lists_just(reminders: [Series], period: Period?, comes: fn(Moment) -> Bool) {
  require are_in_turn(reminders)
  require every at: Moment {
    is_listed(reminders, at) == (is_in(at, period) and comes(at))
  }

  claim times_of(reminders) == moments_of(period).filter(comes)

  times_rise(reminders)
  moments_rise(period)
  same_times(times_of(reminders), moments_of(period).filter(comes))
}

spec fn rise(times: [Moment]) -> Bool {
  every j in 0..times.size {
    every i in 0..j { times[i] < times[j] }
  }
}

proof fn same_times(a: [Moment], b: [Moment]) {
  require rise(a), rise(b), every at in a { b.has(at) }, every at in b { a.has(at) }
  claim a == b

  same_members_sorted(a, b, (x, y) => x < y)
}

proof fn times_rise(reminders: [Series]) {
  require are_in_turn(reminders)
  decreases reminders.size
  claim rise(times_of(reminders))
  claim every at: Moment { times_of(reminders).has(at) == is_listed(reminders, at) }

  if reminders.last() is some(last) {
    earlier = reminders[..reminders.size - 1]
    times_rise(earlier)
    moments_rise(Period { start: last.first, end: last.end })
    prove times_of(reminders) == times_of(earlier) + last.moments()
    prove rise(last.moments())
  }
}

proof fn none_too_soon(alarm: Alarm, snooze: Duration, interval: Duration) {
  claim every at: Moment {
    if falls_due(alarm, at, snooze, interval) { at >= alarm.start + max(snooze, interval) }
  }
}

// Counting from a moment that's in step gives the same moments.
proof fn steps_carry_on(start: Moment, due: Moment, interval: Duration) {
  require is_in_step(due, start, interval), start <= due
  claim every at: Moment {
    if due <= at {
      is_in_step(at, start, interval) == is_in_step(at, due, interval)
    }
  }
}

proof fn moments_are_steps(series: Series) {
  require series.is_valid()
  decreases series.end.micros() - series.first.micros()
  claim series.moments().size
    == (series.end - series.first).micros().ceil_div(series.interval.micros())
  claim every n, at in series.moments() {
    at.micros() == series.first.micros() + n * series.interval.micros()
  }

  last = series.end - 1us
  moments_join(Period { start: series.first, end: last }, Period { start: last, end: series.end })
  if series.first < last { moments_are_steps(Series { ..series, end: last }) }
}

// Rounding up finds the next moment that's in step, unless that's past the last moment.
proof fn next_in_step(start: Moment, from: Moment, interval: Duration) {
  require start <= from, interval > 0s

  spec due = start + (from - start).round_up(interval)
  claim from <= due
  claim due == all_time.end or is_in_step(due, start, interval)
  claim every at: Moment {
    if from <= at < due { not is_in_step(at, start, interval) }
  }
}
