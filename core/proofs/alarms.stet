// Lemmas about runs and alarms.

part of alarms

// High scores with no moment missing are all in one run, since a run goes on for as long as it can.
proof fn due_in_one_run(runs: [Run], readings: [Reading], at: Moment, setting: Setting) {
  require in_order(runs), are_whole(runs), setting.hold >= 0s, is_due(readings, at, setting)
  require every reading in readings {
    any run in runs { includes(run, reading, setting.threshold) }
  }

  claim any run in runs { confirms(run, at, setting.hold) }

  prove every run in runs {
    if run.is_high and run.start <= at < run.end { at - run.start >= setting.hold }
  } by {
    if at - run.start < setting.hold {
      prove was_seen(readings, run.start - 1us, setting.threshold, is_high: true)
    }
  }
}

// Only one list of alarms meets the rules, so none can be added, dropped or moved unnoticed.
pub proof fn rules_fix_the_alarms(a: [Alarm], b: [Alarm], readings: [Reading], setting: Setting) {
  require are_alarms_of(a, readings, setting), are_alarms_of(b, readings, setting)
  claim a == b

  agree_up_to(a, b, min(a.size, b.size), readings, setting)
}

proof fn agree_up_to(a: [Alarm], b: [Alarm], count: Int, readings: [Reading], setting: Setting) {
  require are_alarms_of(a, readings, setting), are_alarms_of(b, readings, setting)
  require 0 <= count <= min(a.size, b.size)
  claim every i in 0..count { a[i] == b[i] }

  if count > 0 {
    agree_up_to(a, b, count - 1, readings, setting)

    // The next alarm in a is due, so b can't be later with its own.
    next_comes_no_later(a, b, count - 1, readings, setting)

    // Nor can a be later than b. Both alarms then end at the next low score.
    next_comes_no_later(b, a, count - 1, readings, setting)
  }
}

// If the lists agree before `next`, then b has to ring by the time that a does.
proof fn next_comes_no_later(
  a: [Alarm],
  b: [Alarm],
  next: Int,
  readings: [Reading],
  setting: Setting,
) {
  require are_alarms_of(a, readings, setting), are_alarms_of(b, readings, setting)
  require 0 <= next < a.size, next <= b.size, every i in 0..next { a[i] == b[i] }
  claim next < b.size and b[next].start <= a[next].start

  // The alarm is due, and none of the earlier ones is still ringing or snoozed then.
  prove is_ringing_or_snoozed(b, a[next].start, setting.snooze)
}
