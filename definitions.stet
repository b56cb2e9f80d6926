// The terms that the claims on a Scorer's calls are written in. Those that aren't about a Scorer
// are at the end of their own files in core/.

part of alarmscore

// An empty or backward period has no moments, and so no data.
spec fn Scorer.has_data_in(self, period: Period) -> Bool {
  observed_micros(@recording.readings, period) > 0
}

// Whether the two differ in nothing but their reminder interval.
spec fn is_same_history(a: Scorer, b: Scorer) -> Bool {
  identical(a.recording, b.recording) and a.incidents == b.incidents and a.window == b.window
}

// The alarms that `replay` lists.
spec fn Scorer.alarms_for(self, setting: Setting) -> [Alarm] {
  if setting.is_valid() { alarms_under(@recording, setting, none).alarms } else { [] }
}

spec fn Scorer.reminder_times(self, rung: [Alarm], snooze: Duration, period: Period?) -> [Moment] {
  reminder_times(@recording.readings, rung, snooze, @reminder_interval, period)
}

// Whether the score has the period's observed time, and the part of it in which one of the whole
// report's alarms rang, with the rates that follow.
spec fn Scorer.has_right_burden(self, score: Score, whole: Report, period: Period?) -> Bool {
  alarms_rung = whole.alarms.map(judged => judged.alarm)
  score.observed.micros() == observed_micros(@recording.readings, period)
    and score.ringing.micros() == ringing_micros(alarms_rung, @recording.readings, period)
    and 0s <= score.ringing <= score.observed
    and rates_agree(score)
}

// Whether the score has the period's figures for the setting.
spec fn Scorer.is_score_in(self, score: Score, setting: Setting, period: Period) -> Bool {
  rung = @alarms_for(setting)
  setting.is_valid()
    and @has_data_in(period)
    and identical(score.setting, setting)
    and @has_counts_of(score, rung, setting.snooze, period)
    and score.observed.micros() == observed_micros(@recording.readings, period)
    and score.ringing.micros() == ringing_micros(rung, @recording.readings, period)
    and has_usual_rounding(score)
}

// Whether the score has the period's counts and averages, given the whole history's alarms.
spec fn Scorer.has_counts_of(
  self,
  score: Score,
  rung: [Alarm],
  snooze: Duration,
  period: Period?,
) -> Bool {
  are_apart(rung, 0s) and any reminded: Tally {
    is_tally_of(reminded, @reminder_times(rung, snooze, period), @incidents, @window)
      and follows_from(
        score,
        catchers_of(@incidents, rung, @window),
        @incidents,
        rung,
        reminded,
        @window,
        period,
      )
  }
}

// If the data is ever unbroken for the hold, whether it was so more than a window's length before
// that moment, or that moment is the last of all.
spec fn Scorer.has_warmed_up(self, at: Moment, hold: Duration) -> Bool {
  runs = unbroken_data(@recording)
  if hold >= 0s
      and not recording.is_end_of_time(at)
      and any run in runs { run.end - run.start > hold } {
    any run in runs {
      run.end - run.start > hold and at - (run.start + hold) > @window.max_lead - @window.min_lead
    }
  }
}

spec fn settings_of(scores: [Score]) -> [Setting] { scores.map(score => score.setting) }
