// The rules that compare several calls. Their lemmas are in proofs/.

part of alarmscore

// For one setting, two adjoining periods add up to the two joined.
pub proof fn periods_add_up(scorer: Scorer, setting: Setting, first: Period, second: Period) {
  require setting.is_valid(), first.end == second.start
  require scorer.has_data_in(first), scorer.has_data_in(second)

  spec joined = Period { start: first.start, end: second.end }
  claim is_sum_of(
    scorer.score_in(joined, setting),
    scorer.score_in(first, setting),
    scorer.score_in(second, setting),
  )

  rung = scorer.alarms_for(setting)
  times_add_up(rung, scorer.recording.readings, first, second)
  follows_from_alarms(scorer, setting, joined)
  follows_from_alarms(scorer, setting, first)
  follows_from_alarms(scorer, setting, second)
  counts_add_up(
    scorer,
    rung,
    setting.snooze,
    scorer.score_in(joined, setting),
    scorer.score_in(first, setting),
    scorer.score_in(second, setting),
    first,
    second,
  )
}

// An interval changes no alarm, verdict or outcome. In a score, it only adds each reminder once.
pub proof fn reminders_only_add(plain: Scorer, paged: Scorer, setting: Setting, period: Period) {
  require is_same_history(plain, paged), plain.reminder_interval is none, setting.is_valid()
  claim paged.replay(setting).alarms == plain.replay(setting).alarms
  claim paged.replay(setting).incidents == plain.replay(setting).incidents
  claim paged.adds_reminders(paged.score(setting), plain.score(setting), setting, none)
  claim if plain.has_data_in(period) {
    paged.adds_reminders(
      paged.score_in(period, setting),
      plain.score_in(period, setting),
      setting,
      period,
    )
  }

  same_but_for_reminders(plain, paged, setting, none, plain.observed)
  if plain.has_data_in(period) {
    same_but_for_reminders(plain, paged, setting, period, plain.observed_time(period))
  }
}

// No sample at or after a period's end changes what's chosen on that period. A trial's choice at a
// cut is the choice on a period that ends there.
pub proof fn later_scores_change_no_choice(
  a: Scorer,
  b: Scorer,
  samples: [Sample],
  others: [Sample],
  gaps: [Gap],
  stale_after: Duration,
  period: Period,
  candidates: Candidates,
  budget: Budget,
) {
  require samples_recur(samples, others, period.end), samples_recur(others, samples, period.end)
  require Recording(samples, gaps, stale_after) returns loaded and identical(a.recording, loaded)
  require Recording(others, gaps, stale_after) returns loaded and identical(b.recording, loaded)
  require a.incidents == b.incidents,
    a.window == b.window,
    a.reminder_interval == b.reminder_interval
  claim if a.choose_in(period, candidates, budget) returns choice {
    identical(b.choose_in(period, candidates, budget), choice)
  }

  (a_readings, b_readings) = (a.recording.readings, b.recording.readings)
  same_samples_give_same_readings(
    a_readings, b_readings, samples, others, gaps, stale_after, period.end,
  )
  same_samples_give_same_readings(
    b_readings, a_readings, others, samples, gaps, stale_after, period.end,
  )
  same_observed_time(a_readings, b_readings, period)
  if a.has_data_in(period) and candidates.are_valid() { same_sweep(a, b, period, candidates) }
}

// A score that was high all along has no catch in a period that starts once the warm-up is over.
pub proof fn warm_up_leaves_out_a_stuck_score(
  scorer: Scorer,
  holds: [Duration],
  setting: Setting,
  period: Period,
) {
  require every reading in scorer.recording.readings { reading.score >= setting.threshold }
  require setting.is_valid(), holds.has(setting.hold)
  require scorer.has_data_in(period), period.start >= scorer.warm_up_end(holds)
  claim scorer.score_in(period, setting).catches == 0

  stuck_alarm_is_early(scorer, setting, scorer.warm_up_end(holds))
  follows_from_alarms(scorer, setting, period)
  early_alarms_catch_nothing(
    scorer,
    scorer.score_in(period, setting),
    scorer.alarms_for(setting),
    setting.snooze,
    period,
  )
}

// The claims above are written in terms of these definitions, and those in definitions.stet.

spec fn is_sum_of(joined: Score, a: Score, b: Score) -> Bool {
  joined.catches == a.catches + b.catches
    and joined.misses == a.misses + b.misses
    and joined.false_alarms == a.false_alarms + b.false_alarms
    and joined.extra_alarms == a.extra_alarms + b.extra_alarms
    and joined.observed.micros() == a.observed.micros() + b.observed.micros()
    and joined.ringing.micros() == a.ringing.micros() + b.ringing.micros()
}

// Whether the score is the plain one, with one more needless alarm for each of the period's
// reminders.
spec fn Scorer.adds_reminders(
  self,
  score: Score,
  plain: Score,
  setting: Setting,
  period: Period?,
) -> Bool {
  times = @reminder_times(@alarms_for(setting), setting.snooze, period)
  false_reminders = times.count(at => incidents.is_false(at, @incidents, @window))
  score.false_alarms == plain.false_alarms + false_reminders
    and score.extra_alarms == plain.extra_alarms + times.size - false_reminders
    and (score.catches, score.misses) == (plain.catches, plain.misses)
    and (score.lateness, score.warning) == (plain.lateness, plain.warning)
    and (score.observed, score.ringing) == (plain.observed, plain.ringing)
    and rates_agree(score)
}

// Whether each of a's samples from before the cut is in b too.
spec fn samples_recur(a: [Sample], b: [Sample], cut: Moment) -> Bool {
  every sample in a {
    sample.at >= cut or any other in b { identical(other, sample) }
  }
}
