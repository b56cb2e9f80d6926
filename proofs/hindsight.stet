// Lemmas that show that nothing at or after a cut changes a score for the time before it. They go
// from samples to readings, alarms, catches and then scores.

part of alarmscore

// Whether each score that `a` has before the cut is in `b` too, at the same moments.
spec fn readings_recur(a: [Reading], b: [Reading], cut: Moment) -> Bool {
  every reading in a {
    every at: Moment {
      if reading.start <= at < reading.end and at < cut {
        any other in b {
          other.start <= at < other.end and other.score == reading.score
        }
      }
    }
  }
}

spec fn readings_agree(a: [Reading], b: [Reading], cut: Moment) -> Bool {
  readings_recur(a, b, cut) and readings_recur(b, a, cut)
}

proof fn same_samples_give_same_readings(
  a: [Reading],
  b: [Reading],
  samples: [Sample],
  others: [Sample],
  gaps: [Gap],
  stale_after: Duration,
  cut: Moment,
) {
  require samples_recur(samples, others, cut), samples_recur(others, samples, cut)
  require invent_nothing(a, samples, gaps, stale_after), lose_nothing(b, others, gaps, stale_after)
  claim readings_recur(a, b, cut)

  // Whether a sample stands at some moment depends only on the samples up to that moment.
  prove every sample in samples {
    every at: Moment {
      if at < cut and stands(sample, at, samples, gaps, stale_after) {
        any other in others {
          identical(other, sample) and stands(other, at, others, gaps, stale_after)
        }
      }
    }
  }
}

// How many of the alarms start before the cut.
spec fn early_count(alarms: [Alarm], cut: Moment) -> Int {
  alarms.find_where(alarm => alarm.start >= cut) else alarms.size
}

// Whether the first alarms of both lists start together, and ring together until the cut.
spec fn ring_alike(a: [Alarm], b: [Alarm], count: Int, cut: Moment) -> Bool {
  0 <= count <= min(a.size, b.size) and every i in 0..count {
    a[i].start == b[i].start and min(a[i].end else cut, cut) == min(b[i].end else cut, cut)
  }
}

// Whether just the first `count` alarms of each list start before the cut, and those ring alike.
spec fn alarms_agree(a: [Alarm], b: [Alarm], count: Int, cut: Moment) -> Bool {
  ring_alike(a, b, count, cut)
    and (every i, alarm in a { (alarm.start < cut) == (i < count) })
    and every i, alarm in b { (alarm.start < cut) == (i < count) }
}

// The two lists of alarms, and the readings that they came from.
spec fn are_twins(
  a: [Alarm],
  b: [Alarm],
  a_readings: [Reading],
  b_readings: [Reading],
  setting: Setting,
  cut: Moment,
) -> Bool {
  setting.is_valid()
    and recording.in_order(a_readings)
    and recording.in_order(b_readings)
    and readings_agree(a_readings, b_readings, cut)
    and are_alarms_of(a, a_readings, setting)
    and are_alarms_of(b, b_readings, setting)
}

proof fn same_readings_give_same_alarms(
  a: [Alarm],
  b: [Alarm],
  a_readings: [Reading],
  b_readings: [Reading],
  setting: Setting,
  cut: Moment,
) {
  require are_twins(a, b, a_readings, b_readings, setting, cut)
  claim alarms_agree(a, b, early_count(a, cut), cut)

  count = early_count(a, cut)
  ring_alike_up_to(a, b, count, a_readings, b_readings, setting, cut)
  if count < b.size and b[count].start < cut {
    next_is_no_later(b, a, count, b_readings, a_readings, setting, cut)
  }
}

proof fn ring_alike_up_to(
  a: [Alarm],
  b: [Alarm],
  count: Int,
  a_readings: [Reading],
  b_readings: [Reading],
  setting: Setting,
  cut: Moment,
) {
  require are_twins(a, b, a_readings, b_readings, setting, cut)
  require 0 <= count <= a.size, every i in 0..count { a[i].start < cut }
  decreases count
  claim ring_alike(a, b, count, cut)

  if count > 0 {
    ring_alike_up_to(a, b, count - 1, a_readings, b_readings, setting, cut)
    next_is_no_later(a, b, count - 1, a_readings, b_readings, setting, cut)
    next_is_no_later(b, a, count - 1, b_readings, a_readings, setting, cut)
  }
}

// If the lists ring alike before `next`, then b has to ring by the time that a does.
proof fn next_is_no_later(
  a: [Alarm],
  b: [Alarm],
  next: Int,
  a_readings: [Reading],
  b_readings: [Reading],
  setting: Setting,
  cut: Moment,
) {
  require are_twins(a, b, a_readings, b_readings, setting, cut)
  require ring_alike(a, b, next, cut), next < a.size, a[next].start < cut
  claim next < b.size and b[next].start <= a[next].start

  is_due_in_both(a[next].start, a_readings, b_readings, setting, cut)
}

proof fn is_due_in_both(at: Moment, a: [Reading], b: [Reading], setting: Setting, cut: Moment) {
  require setting.hold >= 0s, recording.in_order(a), readings_recur(a, b, cut), at < cut
  require alarms.is_due(a, at, setting)
  claim alarms.is_due(b, at, setting)
}

// Whether each incident took the first free alarm in its window.
spec fn are_catchers(catchers: [Size?], listed: [Incident], rung: [Alarm], window: Window) -> Bool {
  incidents.is_assignment(catchers, listed, rung, window) and every i, _ in catchers {
    incidents.takes_first_free(catchers, i, listed, rung, window)
  }
}

// Whether the first `done` incidents take the same of the first `count` alarms.
spec fn catch_alike(a: [Size?], b: [Size?], done: Int, count: Int) -> Bool {
  0 <= done <= min(a.size, b.size)
    and every i in 0..done { min(a[i] else count, count) == min(b[i] else count, count) }
}

proof fn same_alarms_give_same_catches(
  a_catchers: [Size?],
  b_catchers: [Size?],
  done: Int,
  a: [Alarm],
  b: [Alarm],
  count: Int,
  listed: [Incident],
  window: Window,
  cut: Moment,
) {
  require are_catchers(a_catchers, listed, a, window), are_catchers(b_catchers, listed, b, window)
  require ring_alike(a, b, count, cut), 0 <= done <= listed.size
  decreases done
  claim catch_alike(a_catchers, b_catchers, done, count)

  if done > 0 {
    same_alarms_give_same_catches(
      a_catchers,
      b_catchers,
      done - 1,
      a,
      b,
      count,
      listed,
      window,
      cut,
    )
  }
}

proof fn same_catches_give_same_counts(
  a_score: Score,
  b_score: Score,
  a_catchers: [Size?],
  b_catchers: [Size?],
  a: [Alarm],
  b: [Alarm],
  count: Int,
  listed: [Incident],
  reminded: Tally,
  window: Window,
  period: Period,
) {
  require are_catchers(a_catchers, listed, a, window), are_catchers(b_catchers, listed, b, window)
  require alarms_agree(a, b, count, period.end),
    catch_alike(a_catchers, b_catchers, listed.size, count)
  require follows_from(a_score, a_catchers, listed, a, reminded, window, period)
  require follows_from(b_score, b_catchers, listed, b, reminded, window, period)
  claim a_score.catches == b_score.catches and a_score.misses == b_score.misses
  claim a_score.lateness == b_score.lateness and a_score.warning == b_score.warning
  claim a_score.false_alarms == b_score.false_alarms
    and a_score.extra_alarms == b_score.extra_alarms

  incidents_count_alike(a_catchers, b_catchers, a, b, count, listed, window, period)
  alarms_count_alike(a_catchers, b_catchers, a, b, count, listed, window, period)
}

// A window that closes before the cut holds only alarms from before the cut.
proof fn incidents_count_alike(
  a_catchers: [Size?],
  b_catchers: [Size?],
  a: [Alarm],
  b: [Alarm],
  count: Int,
  listed: [Incident],
  window: Window,
  period: Period,
) {
  require incidents.is_assignment(a_catchers, listed, a, window),
    incidents.is_assignment(b_catchers, listed, b, window)
  require alarms_agree(a, b, count, period.end),
    catch_alike(a_catchers, b_catchers, listed.size, count)

  spec positions = range_list(0, listed.size)
  claim positions.count(
    i => counts_at(i, listed, period, window) and catch_at(i, a_catchers, a) is not none
  )
    == positions.count(
      i => counts_at(i, listed, period, window) and catch_at(i, b_catchers, b) is not none
    )
  claim positions.sum(i => warning_at(i, a_catchers, listed, a, window, period))
    == positions.sum(i => warning_at(i, b_catchers, listed, b, window, period))
  claim positions.sum(i => lateness_at(i, a_catchers, listed, a, window, period))
    == positions.sum(i => lateness_at(i, b_catchers, listed, b, window, period))

  prove every i in 0..listed.size {
    if counts_at(i, listed, period, window) {
      a_catchers[i] == b_catchers[i] and (a_catchers[i] else -1) < count
    }
  }
}

proof fn alarms_count_alike(
  a_catchers: [Size?],
  b_catchers: [Size?],
  a: [Alarm],
  b: [Alarm],
  count: Int,
  listed: [Incident],
  window: Window,
  period: Period,
) {
  require a_catchers.size == listed.size, b_catchers.size == listed.size
  require alarms_agree(a, b, count, period.end),
    catch_alike(a_catchers, b_catchers, listed.size, count)
  claim a.count(alarm => is_in(alarm.start, period)) == b.count(alarm => is_in(alarm.start, period))
  claim a.count(
    alarm => is_in(alarm.start, period) and incidents.is_false(alarm.start, listed, window)
  )
    == b.count(
      alarm => is_in(alarm.start, period) and incidents.is_false(alarm.start, listed, window)
    )
  claim incidents.credited_count(a_catchers, a, period)
    == incidents.credited_count(b_catchers, b, period)

  prove every k in 0..count {
    incidents.is_taken(k, a_catchers) == incidents.is_taken(k, b_catchers)
  }

  only_early_alarms_count(a_catchers, a, count, listed, window, period)
  only_early_alarms_count(b_catchers, b, count, listed, window, period)
  prove every k in 0..count {
    incidents.is_false(a[k].start, listed, window) == incidents.is_false(b[k].start, listed, window)
  }
}

proof fn only_early_alarms_count(
  catchers: [Size?],
  rung: [Alarm],
  count: Int,
  listed: [Incident],
  window: Window,
  period: Period,
) {
  require 0 <= count <= rung.size, every i in count..rung.size { rung[i].start >= period.end }

  spec early = range_list(0, count)
  claim rung.count(alarm => is_in(alarm.start, period))
    == early.count(k => incidents.starts_in(k, rung, period))
  claim rung.count(
    alarm => is_in(alarm.start, period) and incidents.is_false(alarm.start, listed, window)
  )
    == early.count(
      k => rung.get(k) is some(alarm)
        and is_in(alarm.start, period)
        and incidents.is_false(alarm.start, listed, window)
    )
  claim incidents.credited_count(catchers, rung, period)
    == early.count(k => incidents.starts_in(k, rung, period) and incidents.is_taken(k, catchers))

  prove range_list(0, rung.size) == early + range_list(count, rung.size)
  prove rung == rung[..count] + rung[count..]
  prove rung[count..].count(
    alarm => is_in(alarm.start, period) and incidents.is_false(alarm.start, listed, window)
  ) == 0
}

proof fn same_observed_time(a: [Reading], b: [Reading], period: Period) {
  require readings_agree(a, b, period.end)
  claim observed_micros(a, period) == observed_micros(b, period)

  count_same(moments_of(period), at => is_observed(a, at), at => is_observed(b, at))
}

proof fn same_ringing_time(
  a: [Alarm],
  b: [Alarm],
  count: Int,
  a_readings: [Reading],
  b_readings: [Reading],
  period: Period,
) {
  require readings_agree(a_readings, b_readings, period.end), alarms_agree(a, b, count, period.end)
  claim ringing_micros(a, a_readings, period) == ringing_micros(b, b_readings, period)

  count_same(
    moments_of(period),
    at => is_observed(a_readings, at) and any_rings(a, at),
    at => is_observed(b_readings, at) and any_rings(b, at),
  )
}

proof fn same_reminders(
  a: [Alarm],
  b: [Alarm],
  count: Int,
  a_readings: [Reading],
  b_readings: [Reading],
  snooze: Duration,
  interval: Duration?,
  period: Period,
) {
  require readings_agree(a_readings, b_readings, period.end), alarms_agree(a, b, count, period.end)
  claim reminder_times(a_readings, a, snooze, interval, period)
    == reminder_times(b_readings, b, snooze, interval, period)

  if interval is some(step) {
    filter_same(
      moments_of(period),
      at => is_observed(a_readings, at) and any_falls_due(a, at, snooze, step),
      at => is_observed(b_readings, at) and any_falls_due(b, at, snooze, step),
    )
  }
}

proof fn same_rates(a: Score, b: Score) {
  require has_usual_rounding(a), has_usual_rounding(b)
  require a.false_alarms == b.false_alarms, a.extra_alarms == b.extra_alarms
  require a.observed == b.observed, a.ringing == b.ringing
  claim identical(a.false_alarms_per_day, b.false_alarms_per_day)
  claim identical(a.needless_alarms_per_day, b.needless_alarms_per_day)
  claim identical(a.ringing_share, b.ringing_share)
}

spec fn scorers_agree(a: Scorer, b: Scorer, cut: Moment) -> Bool {
  a.incidents == b.incidents
    and a.window == b.window
    and a.reminder_interval == b.reminder_interval
    and readings_agree(a.recording.readings, b.recording.readings, cut)
}

proof fn same_score(a: Scorer, b: Scorer, period: Period, setting: Setting) {
  require scorers_agree(a, b, period.end),
    a.has_data_in(period),
    b.has_data_in(period),
    setting.is_valid()
  claim identical(a.score_in(period, setting), b.score_in(period, setting))

  (a_readings, b_readings) = (a.recording.readings, b.recording.readings)
  a_alarms = alarms_under(a.recording, setting, period).alarms
  b_alarms = alarms_under(b.recording, setting, period).alarms
  same_readings_give_same_alarms(a_alarms, b_alarms, a_readings, b_readings, setting, period.end)

  count = early_count(a_alarms, period.end)
  a_catchers = catchers_of(a.incidents, a_alarms, a.window)
  b_catchers = catchers_of(b.incidents, b_alarms, b.window)
  same_alarms_give_same_catches(
    a_catchers, b_catchers, a.incidents.size, a_alarms, b_alarms, count, a.incidents, a.window,
    period.end,
  )
  same_reminders(
    a_alarms, b_alarms, count, a_readings, b_readings, setting.snooze, a.reminder_interval, period,
  )
  reminded = a.count_reminders(a_alarms, setting.snooze, period)
  prove reminded == b.count_reminders(b_alarms, setting.snooze, period)
  same_catches_give_same_counts(
    a.score_in(period, setting),
    b.score_in(period, setting),
    a_catchers,
    b_catchers,
    a_alarms,
    b_alarms,
    count,
    a.incidents,
    reminded,
    a.window,
    period,
  )
  same_observed_time(a_readings, b_readings, period)
  same_ringing_time(a_alarms, b_alarms, count, a_readings, b_readings, period)
  same_rates(a.score_in(period, setting), b.score_in(period, setting))
}

proof fn same_sweep(a: Scorer, b: Scorer, period: Period, candidates: Candidates) {
  require scorers_agree(a, b, period.end),
    a.has_data_in(period),
    b.has_data_in(period),
    candidates.are_valid()
  claim identical(a.sweep_in(period, candidates), b.sweep_in(period, candidates))

  (a_scores, b_scores) = (a.sweep_in(period, candidates), b.sweep_in(period, candidates))
  prove every i in 0..a_scores.size { identical(a_scores[i], b_scores[i]) } by {
    same_score(a, b, period, a_scores[i].setting)
  }
}
