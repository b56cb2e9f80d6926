// Lemmas about runs and alarms.

part of alarms

// High scores with no moment missing are all in one run, since a run goes on for as long as it can.
pub proof fn due_in_one_run(runs: [Run], readings: [Reading], at: Moment, setting: Setting) {
  require in_order(runs), are_whole(runs), setting.hold >= 0s, is_due(readings, at, setting)
  require every reading in readings {
    any run in runs { includes(run, reading, setting.threshold) }
  }

  claim any run in runs { confirms(run, at, setting.hold) }

  prove every run in runs {
    if run.is_high and run.start <= at < run.end { at - run.start >= setting.hold }
  } by {
    if at - run.start < setting.hold {
      prove was_seen(readings, run.start - 1us, setting.threshold, is_high: true)
    }
  }
}

// Only one list of alarms meets the rules, so none can be added, dropped or moved unnoticed.
pub proof fn rules_fix_the_alarms(a: [Alarm], b: [Alarm], readings: [Reading], setting: Setting) {
  require are_alarms_of(a, readings, setting), are_alarms_of(b, readings, setting)
  claim a == b

  agree_up_to(a, b, min(a.size, b.size), readings, setting)
}

proof fn agree_up_to(a: [Alarm], b: [Alarm], count: Int, readings: [Reading], setting: Setting) {
  require are_alarms_of(a, readings, setting), are_alarms_of(b, readings, setting)
  require 0 <= count <= min(a.size, b.size)
  claim every i in 0..count { a[i] == b[i] }

  if count > 0 {
    agree_up_to(a, b, count - 1, readings, setting)

    // The next alarm in a is due, so b can't be later with its own.
    next_comes_no_later(a, b, count - 1, readings, setting)

    // Nor can a be later than b. Both alarms then end at the next low score.
    next_comes_no_later(b, a, count - 1, readings, setting)
  }
}

// If the lists agree before `next`, then b has to ring by the time that a does.
proof fn next_comes_no_later(
  a: [Alarm],
  b: [Alarm],
  next: Int,
  readings: [Reading],
  setting: Setting,
) {
  require are_alarms_of(a, readings, setting), are_alarms_of(b, readings, setting)
  require 0 <= next < a.size, next <= b.size, every i in 0..next { a[i] == b[i] }
  claim next < b.size and b[next].start <= a[next].start

  // The alarm is due, and none of the earlier ones is still ringing or snoozed then.
  prove is_ringing_or_snoozed(b, a[next].start, setting.snooze)
}

// If the next run rings from `start` on, and nothing changes before it, just that time is added.
proof fn one_more_run_rings(
  runs: [Run],
  done: Int,
  before: [Alarm],
  after: [Alarm],
  start: Moment,
  period: Period?,
) {
  require in_order(runs), 0 <= done < runs.size, runs[done].start <= start
  require every at: Moment {
    if at < runs[done].start { any_rings(after, at) == any_rings(before, at) }
  }

  require every at: Moment {
    if runs[done].start <= at < runs[done].end { any_rings(after, at) == (start <= at) }
  }

  claim rung_in(runs[..done + 1], after, period)
    == rung_in(runs[..done], before, period) + time_within(start, runs[done].end, period).micros()

  (earlier, so_far) = (runs[..done], runs[..done + 1])
  count_grows(
    period,
    start,
    runs[done].end,
    at => rings_in(earlier, before, at),
    at => rings_in(so_far, after, at),
  )
}

// The runs cover the same moments as the readings.
proof fn rung_when_observed(
  runs: [Run],
  alarms: [Alarm],
  readings: [Reading],
  threshold: F64,
  period: Period?,
) {
  require every run in runs { is_backed(run, readings, threshold) }
  require every reading in readings {
    any run in runs { includes(run, reading, threshold) }
  }

  claim rung_in(runs, alarms, period) == ringing_micros(alarms, readings, period)

  count_same(
    moments_of(period),
    at => rings_in(runs, alarms, at),
    at => is_observed(readings, at) and any_rings(alarms, at),
  )
}

pub spec fn any_starts(alarms: [Alarm], at: Moment) -> Bool {
  any alarm in alarms { alarm.start == at }
}

// No two alarms start in the same microsecond.
pub proof fn starts_are_moments(alarms: [Alarm], period: Period) {
  require are_apart(alarms, 0s)
  decreases alarms.size
  claim alarms.count(alarm => is_in(alarm.start, period))
    == moments_of(period).count(at => any_starts(alarms, at))

  if alarms.last() is some(last) {
    earlier = alarms[..alarms.size - 1]
    starts_are_moments(earlier, period)
    if is_in(last.start, period) {
      count_grows(
        period,
        last.start,
        last.start + 1us,
        at => any_starts(earlier, at),
        at => any_starts(alarms, at),
      )
    }
  }
}
