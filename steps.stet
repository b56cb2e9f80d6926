// The private steps that a Scorer's calls share. Where a period is optional, none stands for the
// whole history.

part of alarmscore

// A history's stretches, which are borrowed from its Scorer if that keeps them.
type Stretches = borrowed([Stretch]) | made(List<Stretch>)

fn Stretches.all(self) -> [Stretch] {
  match self {
    :borrowed(stretches) => stretches
    :made(stretches) => stretches
  }
}

fn Scorer.find_stretches(self) -> Stretches {
  claim @has_stretches(result.all())

  if @reminder_interval is not none { return :borrowed(@stretches) }
  :made(stretches_of(@recording, @incidents, @window))
}

// Refuses a period that has no observed time to measure against. This reads each of the period's
// readings. `Timeline.score_in` is quicker, but needs the stretches, which a Scorer may not have.
fn Scorer.observed_time(self, period: Period) -> Duration fails TuningProblem {
  claim succeeds == @has_data_in(period)
  claim if succeeds {
    result > 0s and result.micros() == observed_micros(@recording.readings, period)
  }

  observed = @recording.observed_in(period)
  check_observed(period, observed)
  observed
}

fn Scorer.sweep_over(
  self,
  candidates: Candidates,
  period: Period?,
  observed: Duration,
) -> List<Score> fails Problem {
  proved require observed > 0s
  claim succeeds == candidates.are_valid()
  claim if succeeds {
    @are_scores_over(result, candidates.settings(), period, observed)
  }

  var walk = Walk(candidates, @recording, period), scores = List<Score>()
  loop {
    invariant @are_scores_over(scores, walk.visited(), period, observed)
    decreases (Size.largest() - walk.t, Size.largest() - walk.h, Size.largest() - walk.s)

    (setting, raised) = walk.next() else break
    scores.push(@score_raised(raised, setting, period, observed))
  }

  scores
}

fn Scorer.score_over(self, setting: Setting, period: Period?, observed: Duration) -> Score
    fails Problem {
  proved require observed > 0s
  claim never panics
  claim terminates
  claim succeeds == setting.is_valid()

  setting.check()
  @score_raised(alarms_under(@recording, setting, period), setting, period, observed)
}

fn Scorer.score_raised(
  self,
  raised: Raised,
  setting: Setting,
  period: Period?,
  observed: Duration,
) -> Score {
  proved require are_apart(raised.alarms, 0s) and raised.ringing >= 0s and observed > 0s

  reminded = @count_reminders(raised.alarms, setting.snooze, period)
  score_of(setting, raised.alarms, raised.ringing, reminded, @incidents, @window, period, observed)
}

// Lists only the period's reminders, since a long history may have far too many.
fn Scorer.list_reminders(
  self,
  rung: [Alarm],
  snooze: Duration,
  period: Period,
) -> List<JudgedReminder> {
  proved require are_apart(rung, 0s)

  judge_reminders(@reminder_series(rung, snooze, period), @incidents, proof_only(@window))
}

// Counts the period's reminders, in one of two ways that give the same tally. Going by the
// stretches is quicker, unless most of them have no reminder. The Scorer then has no placings, and
// this goes by the series, which skip such stretches.
fn Scorer.count_reminders(self, rung: [Alarm], snooze: Duration, period: Period?) -> Tally {
  proved require are_apart(rung, 0s)
  claim never panics
  claim terminates
  claim is_tally_of(result, @reminder_times(rung, snooze, period), @incidents, @window)
  claim result.false_alarms + result.extra_alarms <= most_reminders

  interval = @reminder_interval else return Tally { false_alarms: 0, extra_alarms: 0 }
  if @placings is some(placings) {
    proof stretches_judge_alike(
      rung, snooze, interval, @stretches, period, @recording, @incidents, @window,
    )
    return tally_by_stretches(rung, snooze, interval, @stretches, placings, period)
  }

  reminders = @reminder_series(rung, snooze, period)
  proof false_counts_add_up(reminders, @incidents, @window)
  tally_by_series(reminders)
}

// The period's reminders as series, ready to be listed or counted. Without an interval, there are
// none.
fn Scorer.reminder_series(self, rung: [Alarm], snooze: Duration, period: Period?) -> List<Series> {
  proved require are_apart(rung, 0s)
  claim times_of(result) == @reminder_times(rung, snooze, period)
  claim are_judged(result, @incidents, @window)

  interval = @reminder_interval else return []
  reminders = series_due(rung, snooze, interval, @stretches, period)
  proof series_are_right(
    reminders, rung, snooze, interval, @stretches, period, @recording, @incidents, @window,
  )
  reminders
}

// The claims above are written in terms of these definitions, and those in definitions.stet.

// Whether each of the settings has the score that it would get on its own, in the same order.
spec fn Scorer.are_scores_over(
  self,
  scores: [Score],
  settings: [Setting],
  period: Period?,
  observed: Duration,
) -> Bool {
  observed > 0s and identical(settings_of(scores), settings) and every score in scores {
    score.setting.is_valid()
      and @score_over(score.setting, period, observed) returns _
      and identical(score, @score_over(score.setting, period, observed))
  }
}

spec fn Scorer.has_stretches(self, stretches: [Stretch]) -> Bool {
  are_stretches_of(stretches, @recording.readings, @incidents, @window)
}
