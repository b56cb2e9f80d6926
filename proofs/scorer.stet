// Lemmas about a Scorer's calls.

part of alarmscore

// A period has the same alarms as the whole history, so its score sums up part of the whole replay.
proof fn is_part_of_replay(scorer: Scorer, setting: Setting, period: Period, observed: Duration) {
  require setting.is_valid(), observed > 0s
  require observed.micros() == observed_micros(scorer.recording.readings, period)

  spec score = scorer.score_over(setting, period, observed)
  spec whole = scorer.replay(setting)
  claim sums_up_part(score, whole, period, scorer.window)
  claim scorer.has_right_burden(score, whole, period)

  rung = alarms_under(scorer.recording, setting, none).alarms
  rules_fix_the_alarms(
    rung,
    alarms_under(scorer.recording, setting, period).alarms,
    scorer.recording.readings,
    setting,
  )
  prove whole.alarms.map(judged => judged.alarm) == rung
  catchers = catchers_of(scorer.incidents, rung, scorer.window)
  score_sums_up_part(score, whole, catchers, scorer.incidents, rung, scorer.window, period)
}

// The rounds so far have no more than the time that they cover has room for, so no total overflows.
spec fn Scorer.totals_fit_in(self, rounds: [Round], period: Period) -> Bool {
  incident_count = @incidents.count(incident => is_counted(incident, period, @window))
  period.start <= period.end
    and totals_fit(rounds, incident_count, (period.end - period.start).micros())
}

proof fn totals_still_fit(
  scorer: Scorer,
  rounds: [Round],
  round: Round,
  start: Moment,
  after: Period,
) {
  require scorer.totals_fit_in(rounds, Period { start, end: after.start })
  require scorer.has_data_in(after), round.chosen.setting.is_valid()
  require identical(round.later, scorer.score_in(after, round.chosen.setting))
  claim scorer.totals_fit_in(rounds + [round], Period { start, end: after.end })

  score_fits_period(scorer, after, round.chosen.setting)
  incidents_add_up(scorer.incidents, scorer.window, Period { start, end: after.start }, after)
}

proof fn incidents_add_up(incidents: [Incident], window: Window, first: Period, second: Period) {
  require first.start <= first.end, first.end == second.start, second.start <= second.end

  spec joined = Period { start: first.start, end: second.end }
  claim incidents.count(incident => is_counted(incident, joined, window))
    == incidents.count(incident => is_counted(incident, first, window))
      + incidents.count(incident => is_counted(incident, second, window))
}

proof fn score_fits_period(scorer: Scorer, period: Period, setting: Setting) {
  require scorer.has_data_in(period), setting.is_valid()

  spec score = scorer.score_in(period, setting)
  claim score.catches + score.misses
    == scorer.incidents.count(incident => is_counted(incident, period, scorer.window))
  claim score.false_alarms + score.extra_alarms <= (period.end - period.start).micros()
  claim 0s < score.observed <= period.end - period.start

  rung = alarms_under(scorer.recording, setting, period).alarms
  catchers = catchers_of(scorer.incidents, rung, scorer.window)
  prove follows_from(score, catchers, scorer.incidents, rung, scorer.window, period)
  no_more_than_micros(rung, period)
}

proof fn times_add_up(rung: [Alarm], readings: [Reading], first: Period, second: Period) {
  require first.start <= first.end, first.end == second.start, second.start <= second.end

  spec joined = Period { start: first.start, end: second.end }
  claim observed_micros(readings, joined)
    == observed_micros(readings, first) + observed_micros(readings, second)
  claim ringing_micros(rung, readings, joined)
    == ringing_micros(rung, readings, first) + ringing_micros(rung, readings, second)

  moments_join(first, second)
}
