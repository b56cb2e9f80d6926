// Answers for many periods, from one replay of the history.

part of alarmscore

// How one setting would have done over a whole history. It borrows its Scorer.
pub type Timeline {
  scorer: read Scorer,
  setting: Setting,
  stretches: List<Stretch>,
  ledger: Ledger,
  incidents: List<JudgedIncident>,
  alarms: List<JudgedAlarm>,
}

// Replays the history once. Each period then costs only as much as what happened in it.
pub fn Scorer.timeline(self, setting: Setting) -> Timeline fails Problem {
  claim never panics
  claim terminates
  claim succeeds == setting.is_valid()

  // This lists no reminders, since each period works out its own.
  whole = @report_over(setting, Period { start: Moment.epoch(), end: Moment.epoch() })
  Timeline {
    scorer: self,
    setting,
    stretches: stretches_of(@recording, @incidents, @window),
    ledger: ledger_of(whole.alarms.map(judged => judged.alarm), @incidents, @window),
    incidents: whole.incidents,
    alarms: whole.alarms,
  }
}

// Gives what `Scorer.score_in` would, and refuses the same periods.
pub fn Timeline.score_in(self, period: Period) -> Score fails TuningProblem {
  claim never panics
  claim terminates

  period.check()
  observed = observed_within(@stretches, period)
  if observed == 0s { fail TuningProblem.unobserved_period }

  totals = @scorer.totals_in(period, observed, @setting, @ledger, @stretches)
  totals.score(@setting, @scorer.window)
}

// Gives what `Scorer.replay_in` would, and refuses the same periods.
pub fn Timeline.replay_in(self, period: Period) -> Report fails TuningProblem {
  claim never panics
  claim terminates

  score = @score_in(period)
  (first_incident, incidents_end) = closing_within(@scorer.incidents, period, @scorer.window)
  (first_alarm, alarms_end) = starting_within(@ledger.alarms, period)
  reminders = @scorer.reminders_for(@ledger.alarms, @setting.snooze, period)
  Report {
    score,
    incidents: @incidents[first_incident..incidents_end],
    alarms: @alarms[first_alarm..alarms_end],
    reminders: judge_reminders(reminders, @scorer.incidents, proof_only(@scorer.window)),
  }
}

fn Scorer.totals_in(
  self,
  period: Period,
  observed: Duration,
  setting: Setting,
  ledger: Ledger,
  stretches: [Stretch],
) -> Totals {
  reminded = @tally_for(ledger.alarms, setting.snooze, period)
  ledger.totals_in(period, reminded, observed, @incidents, @window, stretches)
}
