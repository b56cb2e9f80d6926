// Lemmas about a Scorer's calls.

part of alarmscore

// A period has the same alarms as the whole history, so its score sums up part of the whole replay.
proof fn is_part_of_replay(scorer: Scorer, setting: Setting, period: Period, observed: Duration) {
  require setting.is_valid(), observed > 0s
  require observed.micros() == observed_micros(scorer.recording.readings, period)

  spec score = scorer.score_over(setting, period, observed)
  spec whole = scorer.replay(setting)
  claim sums_up_part(score, whole, period, scorer.window)
  claim scorer.has_right_burden(score, whole, period)

  rung = alarms_under(scorer.recording, setting, none).alarms
  rules_fix_the_alarms(
    rung,
    alarms_under(scorer.recording, setting, period).alarms,
    scorer.recording.readings,
    setting,
  )
  prove whole.alarms.map(judged => judged.alarm) == rung

  // These steps save a long search.
  prove score.ringing.micros() == ringing_micros(rung, scorer.recording.readings, period)
  prove score.observed == observed and rates_agree(score)
  prove scorer.has_right_burden(score, whole, period)

  catchers = catchers_of(scorer.incidents, rung, scorer.window)
  period_keeps_its_own(
    scorer.recording.readings, rung, setting.snooze, scorer.reminder_interval, period,
  )
  score_sums_up_part(
    score,
    whole,
    catchers,
    scorer.incidents,
    rung,
    scorer.count_reminders(rung, setting.snooze, period),
    scorer.reminder_times(rung, setting.snooze, none),
    scorer.window,
    period,
  )
}

// A score counts the reminders that a report lists.
proof fn tally_is_of_series(scorer: Scorer, setting: Setting) {
  spec rung = scorer.alarms_for(setting)
  claim if setting.is_valid()
      and alarms_under(scorer.recording, setting, none) returns _
      and scorer.reminder_series(rung, setting.snooze, none) returns series
      and scorer.count_reminders(rung, setting.snooze, none) returns reminded {
    reminded == tally_by_series(series)
  }

  if setting.is_valid()
      and alarms_under(scorer.recording, setting, none) returns _
      and scorer.reminder_series(rung, setting.snooze, none) returns series {
    false_counts_add_up(series, scorer.incidents, scorer.window)
  }
}

// `replay` judges the history alike, and lists the period's reminders among its own.
proof fn replay_has_the_same(scorer: Scorer, setting: Setting, period: Period) {
  require setting.is_valid()

  spec rung = alarms_under(scorer.recording, setting, none).alarms
  spec history = judge_history(rung, scorer.incidents, scorer.window, scorer.recording)
  spec listed = scorer.list_reminders(rung, setting.snooze, period)
  spec whole = scorer.replay(setting)
  claim history.incidents == whole.incidents and history.alarms == whole.alarms
  claim listed == whole.reminders.filter(judged => is_in(judged.at, period))

  period_keeps_its_own(
    scorer.recording.readings, rung, setting.snooze, scorer.reminder_interval, period,
  )
  part_of_reminders(
    whole.reminders,
    scorer.reminder_times(rung, setting.snooze, none),
    scorer.incidents,
    scorer.window,
    period,
  )
  moments_fix_the_reminders(
    listed,
    whole.reminders.filter(judged => is_in(judged.at, period)),
    scorer.reminder_times(rung, setting.snooze, period),
    scorer.incidents,
    scorer.window,
  )
}

proof fn incidents_add_up(incidents: [Incident], window: Window, first: Period, second: Period) {
  require first.start <= first.end, first.end == second.start, second.start <= second.end

  spec joined = Period { start: first.start, end: second.end }
  claim incidents.count(incident => is_counted(incident, joined, window))
    == incidents.count(incident => is_counted(incident, first, window))
      + incidents.count(incident => is_counted(incident, second, window))
}

proof fn times_add_up(rung: [Alarm], readings: [Reading], first: Period, second: Period) {
  require first.start <= first.end, first.end == second.start, second.start <= second.end

  spec joined = Period { start: first.start, end: second.end }
  claim observed_micros(readings, joined)
    == observed_micros(readings, first) + observed_micros(readings, second)
  claim ringing_micros(rung, readings, joined)
    == ringing_micros(rung, readings, first) + ringing_micros(rung, readings, second)

  moments_join(first, second)
}

// A period's score follows from the whole history's alarms. This doesn't go through a report, which
// may have too many reminders to list.
proof fn follows_from_alarms(scorer: Scorer, setting: Setting, period: Period) {
  require setting.is_valid(), scorer.has_data_in(period)

  spec score = scorer.score_in(period, setting)
  spec rung = scorer.alarms_for(setting)
  claim scorer.has_counts_of(score, rung, setting.snooze, period)
  claim score.observed.micros() == observed_micros(scorer.recording.readings, period)
  claim score.ringing.micros() == ringing_micros(rung, scorer.recording.readings, period)

  rules_fix_the_alarms(
    rung,
    alarms_under(scorer.recording, setting, period).alarms,
    scorer.recording.readings,
    setting,
  )
}

proof fn reminders_add_up(
  scorer: Scorer,
  rung: [Alarm],
  snooze: Duration,
  first: Period,
  second: Period,
) {
  require first.start <= first.end, first.end == second.start, second.start <= second.end
  claim scorer.reminder_times(rung, snooze, Period { start: first.start, end: second.end })
    == scorer.reminder_times(rung, snooze, first) + scorer.reminder_times(rung, snooze, second)

  moments_join(first, second)
}

// Each incident, alarm and reminder of the joined period is in just one of the two.
proof fn counts_add_up(
  scorer: Scorer,
  rung: [Alarm],
  snooze: Duration,
  joined: Score,
  a: Score,
  b: Score,
  first: Period,
  second: Period,
) {
  require first.start <= first.end, first.end == second.start, second.start <= second.end
  require scorer.has_counts_of(a, rung, snooze, first),
    scorer.has_counts_of(b, rung, snooze, second)
  require scorer.has_counts_of(joined, rung, snooze, Period { start: first.start, end: second.end })
  claim joined.catches == a.catches + b.catches
  claim joined.misses == a.misses + b.misses
  claim joined.false_alarms == a.false_alarms + b.false_alarms
  claim joined.extra_alarms == a.extra_alarms + b.extra_alarms

  reminders_add_up(scorer, rung, snooze, first, second)
  incidents_add_up(scorer.incidents, scorer.window, first, second)
  alarms_add_up(
    catchers_of(scorer.incidents, rung, scorer.window),
    scorer.incidents,
    rung,
    scorer.window,
    first,
    second,
  )
}

proof fn alarms_add_up(
  catchers: [Size?],
  listed: [Incident],
  rung: [Alarm],
  window: Window,
  first: Period,
  second: Period,
) {
  require first.start <= first.end, first.end == second.start, second.start <= second.end

  spec joined = Period { start: first.start, end: second.end }
  spec positions = range_list(0, listed.size)
  claim positions.count(
    i => counts_at(i, listed, joined, window) and catch_at(i, catchers, rung) is not none
  )
    == positions.count(
      i => counts_at(i, listed, first, window) and catch_at(i, catchers, rung) is not none
    )
      + positions.count(
        i => counts_at(i, listed, second, window) and catch_at(i, catchers, rung) is not none
      )
  claim rung.count(alarm => is_in(alarm.start, joined))
    == rung.count(alarm => is_in(alarm.start, first))
      + rung.count(alarm => is_in(alarm.start, second))
  claim rung.count(
    alarm => is_in(alarm.start, joined) and incidents.is_false(alarm.start, listed, window)
  )
    == rung.count(
      alarm => is_in(alarm.start, first) and incidents.is_false(alarm.start, listed, window)
    )
      + rung.count(
        alarm => is_in(alarm.start, second) and incidents.is_false(alarm.start, listed, window)
      )
  claim incidents.credited_count(catchers, rung, joined)
    == incidents.credited_count(catchers, rung, first)
      + incidents.credited_count(catchers, rung, second)
}

proof fn same_but_for_reminders(
  plain: Scorer,
  paged: Scorer,
  setting: Setting,
  period: Period?,
  observed: Duration,
) {
  require is_same_history(plain, paged), plain.reminder_interval is none
  require setting.is_valid(), observed > 0s
  claim paged.adds_reminders(
    paged.score_over(setting, period, observed),
    plain.score_over(setting, period, observed),
    setting,
    period,
  )

  rules_fix_the_alarms(
    paged.alarms_for(setting),
    alarms_under(paged.recording, setting, period).alarms,
    paged.recording.readings,
    setting,
  )
}

// A ringing alarm has no low score, and the alarms before it have had their snoozes.
proof fn reminders_come_when_allowed(scorer: Scorer, report: Report, setting: Setting) {
  spec rung = report.alarms.map(judged => judged.alarm)

  require are_alarms_of(rung, scorer.recording.readings, setting)
  require report.reminders.map(judged => judged.at)
    == scorer.reminder_times(rung, setting.snooze, none)

  claim every reminder in report.reminders {
    was_seen(scorer.recording.readings, reminder.at, setting.threshold, is_high: true)
      and every judged in report.alarms {
        not (0s <= reminder.at - judged.alarm.start < setting.snooze)
      }
  }
}
