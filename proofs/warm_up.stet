// Lemmas about a score that was high all along.

part of alarmscore

// Such a score never ends its first alarm, which starts as soon as the data has lasted for the
// hold.
proof fn stuck_alarm_is_early(scorer: Scorer, setting: Setting, warm: Moment) {
  require every reading in scorer.recording.readings { reading.score >= setting.threshold }
  require setting.is_valid(),
    scorer.has_warmed_up(warm, setting.hold),
    not recording.is_end_of_time(warm)
  claim every alarm in scorer.alarms_for(setting) {
    warm - alarm.start > scorer.window.max_lead - scorer.window.min_lead
  }

  readings = scorer.recording.readings
  rung = scorer.alarms_for(setting)
  runs = unbroken_data(scorer.recording)
  unbroken = Setting { ..setting, threshold: lowest_threshold }

  // No score is low, so the first alarm is the only one.
  if rung.first() is some(alarm) {
    prove alarms.is_due(readings, alarm.start, unbroken)
    alarms.due_in_one_run(runs, readings, alarm.start, unbroken)
    prove every run in runs {
      if run.end - run.start > setting.hold { alarm.start <= run.start + setting.hold }
    } by {
      if run.end - run.start > setting.hold {
        prove was_seen(readings, run.start, lowest_threshold, run.is_high)
        prove alarms.is_due(readings, run.start + setting.hold, setting)
      }
    }
  }
}

// An incident of the period has its whole window less than a window's length before the period, or
// later.
proof fn early_alarms_catch_nothing(
  scorer: Scorer,
  score: Score,
  rung: [Alarm],
  snooze: Duration,
  period: Period,
) {
  require scorer.has_counts_of(score, rung, snooze, period)
  require every alarm in rung {
    period.start - alarm.start > scorer.window.max_lead - scorer.window.min_lead
  }

  claim score.catches == 0

  (listed, window) = (scorer.incidents, scorer.window)
  catchers = catchers_of(listed, rung, window)

  count_range(
    range_list(0, listed.size),
    i => counts_at(i, listed, period, window) and catch_at(i, catchers, rung) is not none,
  )
}
