// Lemmas about counting reminders without listing them.

part of tallies

proof fn steps_are_counted(first: Moment, interval: Duration, period: Period) {
  require interval > 0s, first <= period.start <= period.end
  decreases period.end.micros() - period.start.micros()
  claim moments_of(period).count(at => is_in_step(at, first, interval))
    == steps_before(period.end, first, interval) - steps_before(period.start, first, interval)

  if period.start < period.end {
    last = period.end - 1us
    steps_are_counted(first, interval, Period { ..period, end: last })
  }
}

proof fn steps_follow_the_grid(end: Moment, first: Moment, interval: Duration) {
  require interval > 0s, first <= end

  spec step = interval.micros()
  claim steps_before(end, first, interval)
    == end.micros().floor_div(step)
      - first.micros().floor_div(step)
      + Int(first.micros().floor_mod(step) < end.micros().floor_mod(step))
}

proof fn placing_counts_steps(stretch: Stretch, first: Moment, interval: Duration) {
  require interval > 0s, first <= stretch.start <= stretch.end
  claim placing_of(stretch, interval).count(u64(first.micros().floor_mod(interval.micros())))
    == steps_before(stretch.end, first, interval) - steps_before(stretch.start, first, interval)

  steps_follow_the_grid(stretch.start, first, interval)
  steps_follow_the_grid(stretch.end, first, interval)
}

proof fn step_one_more(
  total: Int,
  false_alarms: Int,
  count: Int,
  stretches: [Stretch],
  i: Int,
  first: Moment,
  interval: Duration,
  period: Period,
) {
  require follow_in_turn(stretches), 0 <= i < stretches.size, interval > 0s
  require first <= period.start < period.end
  require stretches[i].start < period.end, stretches[i].end > period.start
  require are_step_counts(total, false_alarms, stretches[..i], first, interval, period)

  spec part = Period {
    start: max(period.start, stretches[i].start),
    end: min(period.end, stretches[i].end),
  }

  require count
    == steps_before(part.end, first, interval) - steps_before(part.start, first, interval)

  claim are_step_counts(
    total + count,
    false_alarms + if stretches[i].cause is none { count } else { 0 },
    stretches[..i + 1],
    first,
    interval,
    period,
  )

  (earlier, so_far) = (stretches[..i], stretches[..i + 1])
  steps_are_counted(first, interval, part)
  count_gains(
    period,
    part,
    at => is_covered(earlier, at) and is_in_step(at, first, interval),
    at => is_covered(so_far, at) and is_in_step(at, first, interval),
    at => is_in_step(at, first, interval),
  )
  if stretches[i].cause is none {
    count_gains(
      period,
      part,
      at => is_unexplained(earlier, at) and is_in_step(at, first, interval),
      at => is_unexplained(so_far, at) and is_in_step(at, first, interval),
      at => is_in_step(at, first, interval),
    )
  } else {
    count_same(
      moments_of(period),
      at => is_unexplained(earlier, at) and is_in_step(at, first, interval),
      at => is_unexplained(so_far, at) and is_in_step(at, first, interval),
    )
  }
}

proof fn later_stretches_add_nothing(
  total: Int,
  false_alarms: Int,
  stretches: [Stretch],
  end: Int,
  first: Moment,
  interval: Duration,
  period: Period,
) {
  require 0 <= end <= stretches.size,
    every i in end..stretches.size { stretches[i].start >= period.end }
  require are_step_counts(total, false_alarms, stretches[..end], first, interval, period)
  claim are_step_counts(total, false_alarms, stretches, first, interval, period)

  earlier = stretches[..end]
  count_same(
    moments_of(period),
    at => is_covered(earlier, at) and is_in_step(at, first, interval),
    at => is_covered(stretches, at) and is_in_step(at, first, interval),
  )
  count_same(
    moments_of(period),
    at => is_unexplained(earlier, at) and is_in_step(at, first, interval),
    at => is_unexplained(stretches, at) and is_in_step(at, first, interval),
  )
}

// Whether these are the counts of all the alarms' reminders in the period, and of the false ones.
spec fn are_due_counts(
  total: Int,
  false_alarms: Int,
  stretches: [Stretch],
  alarms: [Alarm],
  snooze: Duration,
  interval: Duration,
  period: Period,
) -> Bool {
  moments = moments_of(period)
  total == moments.count(
    at => is_covered(stretches, at) and any_falls_due(alarms, at, snooze, interval)
  )
    and false_alarms == moments.count(
      at => is_unexplained(stretches, at) and any_falls_due(alarms, at, snooze, interval)
    )
}

// An alarm's reminders are the moments in step with the first one that's past its snooze.
proof fn due_from_first(
  alarm: Alarm,
  snooze: Duration,
  interval: Duration,
  first: Moment,
  at: Moment,
) {
  require interval > 0s, first == alarm.start + max(snooze, interval).round_up(interval)
  require at < all_time.end
  claim falls_due(alarm, at, snooze, interval)
    == (is_ringing(alarm, at) and first <= at and is_in_step(at, first, interval))
}

// The next alarm adds the moments of `due` that are in step with `first`.
proof fn one_more_alarm_reminds(
  total: Int,
  false_alarms: Int,
  stretches: [Stretch],
  ringing: [Alarm],
  done: Int,
  snooze: Duration,
  interval: Duration,
  period: Period,
  first: Moment,
  due: Period,
) {
  require are_apart(ringing, 0s), 0 <= done < ringing.size, interval > 0s
  require first == ringing[done].start + max(snooze, interval).round_up(interval)
  require due.start == max(first, period.start),
    due.end == min(ringing[done].end else period.end, period.end)

  require are_due_counts(total, false_alarms, stretches, ringing[..done], snooze, interval, period)
  claim are_due_counts(
    total
      + moments_of(due).count(at => is_covered(stretches, at) and is_in_step(at, first, interval)),
    false_alarms + moments_of(due)
      .count(at => is_unexplained(stretches, at) and is_in_step(at, first, interval)),
    stretches,
    ringing[..done + 1],
    snooze,
    interval,
    period,
  )

  (earlier, so_far) = (ringing[..done], ringing[..done + 1])
  prove every at: Moment {
    if is_in(at, period) {
      falls_due(ringing[done], at, snooze, interval)
        == (is_in(at, due) and is_in_step(at, first, interval))
    }
  } by {
    due_from_first(ringing[done], snooze, interval, first, at)
  }

  count_gains(
    period,
    due,
    at => is_covered(stretches, at) and any_falls_due(earlier, at, snooze, interval),
    at => is_covered(stretches, at) and any_falls_due(so_far, at, snooze, interval),
    at => is_covered(stretches, at) and is_in_step(at, first, interval),
  )
  count_gains(
    period,
    due,
    at => is_unexplained(stretches, at) and any_falls_due(earlier, at, snooze, interval),
    at => is_unexplained(stretches, at) and any_falls_due(so_far, at, snooze, interval),
    at => is_unexplained(stretches, at) and is_in_step(at, first, interval),
  )
}

// The alarms that don't ring in the period have no reminders there.
proof fn others_are_silent(
  total: Int,
  false_alarms: Int,
  stretches: [Stretch],
  alarms: [Alarm],
  snooze: Duration,
  interval: Duration,
  period: Period?,
) {
  spec bounds = period else all_time
  spec ringing = alarms.filter(alarm => reaches(alarm, bounds))
  spec times = due_in(stretches, alarms, snooze, interval, period)

  require are_due_counts(total, false_alarms, stretches, ringing, snooze, interval, bounds)

  claim total == times.size and false_alarms == times.count(at => is_unexplained(stretches, at))

  prove moments_of(period) == moments_of(bounds)
  count_same(
    moments_of(bounds),
    at => is_covered(stretches, at) and any_falls_due(ringing, at, snooze, interval),
    at => is_covered(stretches, at) and any_falls_due(alarms, at, snooze, interval),
  )
  count_same(
    moments_of(bounds),
    at => is_unexplained(stretches, at) and any_falls_due(ringing, at, snooze, interval),
    at => is_covered(stretches, at)
      and any_falls_due(alarms, at, snooze, interval)
      and is_unexplained(stretches, at),
  )
}
