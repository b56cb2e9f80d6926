// Answers for many periods, from one replay of the history.

part of alarmscore

// How one setting would have done over a whole history. It borrows its Scorer.
pub type Timeline {
  pub readonly scorer: read Scorer,
  pub readonly setting: Setting,
  stretches: Stretches,
  ledger: Ledger,
  whole: JudgedHistory,
}
  claim @scorer.is_ledger_of(@ledger, @setting) and @scorer.has_stretches(@stretches.all())
  claim @scorer.is_history_of(@whole, @ledger.alarms)

// Replays the history once. Each period then costs only as much as what happened in it.
pub fn Scorer.timeline(self, setting: Setting) -> Timeline fails Problem {
  claim never panics
  claim terminates
  claim succeeds == setting.is_valid()
  claim if succeeds {
    identical(result.scorer, self) and identical(result.setting, setting)
  }

  setting.check()
  ledger = ledger_of(alarms_under(@recording, setting, none).alarms, @incidents, @window)
  whole = judge_history(ledger.alarms, @incidents, @window, @recording)
  Timeline { scorer: self, setting, stretches: @find_stretches(), ledger, whole }
}

// Gives what `Scorer.score_in` would, and refuses the same periods.
pub fn Timeline.score_in(self, period: Period) -> Score fails TuningProblem {
  claim never panics
  claim terminates
  claim succeeds == @scorer.has_data_in(period)
  claim if succeeds { identical(result, @scorer.score_in(period, @setting)) }

  // This is what `Scorer.observed_time` gives, but there are usually far fewer stretches than
  // readings.
  stretches = @stretches.all()
  observed = micros_within(stretches, first_past(stretches, period.start), period) * 1us
  check_observed(period, observed)

  totals = @scorer.totals_in(period, observed, @setting, @ledger, stretches)
  proof totals_give_the_score(@scorer, totals, @setting, @ledger, period)
  proof score_is_unique(@scorer, totals.score(@setting, @scorer.window), @setting, period)
  totals.score(@setting, @scorer.window)
}

// Gives what `Scorer.replay_in` would, and refuses the same periods.
pub fn Timeline.replay_in(self, period: Period) -> Report fails TuningProblem {
  claim never panics
  claim terminates
  claim succeeds == @scorer.has_data_in(period)
  claim if succeeds { identical(result, @scorer.replay_in(period, @setting)) }

  score = @score_in(period)
  (first_incident, incidents_end) = closing_within(@scorer.incidents, period, @scorer.window)
  (first_alarm, alarms_end) = starting_within(@ledger.alarms, period)
  proof slices_are_the_period(self, period, first_incident, incidents_end, first_alarm, alarms_end)
  Report {
    score,
    incidents: @whole.incidents[first_incident..incidents_end],
    alarms: @whole.alarms[first_alarm..alarms_end],
    reminders: @scorer.list_reminders(@ledger.alarms, @setting.snooze, period),
  }
}

fn Scorer.totals_in(
  self,
  period: Period,
  observed: Duration,
  setting: Setting,
  ledger: Ledger,
  stretches: [Stretch],
) -> Totals {
  proved require @is_ledger_of(ledger, setting) and @has_stretches(stretches)
  proved require observed > 0s and observed.micros() == observed_micros(@recording.readings, period)
  claim @are_totals_in(result, setting, ledger, period)

  reminded = @count_reminders(ledger.alarms, setting.snooze, period)
  ledger.totals_in(
    period,
    reminded,
    observed,
    @incidents,
    @window,
    stretches,
    proof_only(@recording.readings[..]),
  )
}

// The claims above are written in terms of these definitions.

spec fn Scorer.is_ledger_of(self, ledger: Ledger, setting: Setting) -> Bool {
  setting.is_valid()
    and ledger.alarms == @alarms_for(setting)
    and ledger.is_valid(@incidents, @window)
}

spec fn Scorer.is_history_of(self, whole: JudgedHistory, rung: [Alarm]) -> Bool {
  rung.size <= Size.max_items()
    and are_apart(rung, 0s)
    and whole.incidents.size == @incidents.size
    and whole.alarms.size == rung.size
    and judge_history(rung, @incidents, @window, @recording) returns _
    and whole == judge_history(rung, @incidents, @window, @recording)
}

spec fn Scorer.are_totals_in(
  self,
  totals: Totals,
  setting: Setting,
  ledger: Ledger,
  period: Period,
) -> Bool {
  opaque

  times = @reminder_times(ledger.alarms, setting.snooze, period)
  false_reminders = times.count(at => incidents.is_false(at, @incidents, @window))
  @is_ledger_of(ledger, setting)
    and @has_data_in(period)
    and are_totals_of(
      totals,
      ledger.catchers,
      @incidents,
      ledger.alarms,
      false_reminders,
      times.size - false_reminders,
      @window,
      period,
    )
    and totals.observed.micros() == observed_micros(@recording.readings, period)
    and totals.ringing.micros() == ringing_micros(ledger.alarms, @recording.readings, period)
}
