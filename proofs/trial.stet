// Lemmas that show that the leaders at the cuts end up as a trial's rounds.

part of alarmscore

// What `score_in` gives, or a blank score where that would be refused.
spec fn Scorer.score_for(self, period: Period, setting: Setting) -> Score {
  if @has_data_in(period)
      and setting.is_valid()
      and @score_in(period, setting) returns _
      and @score_in(period, setting) returns score {
    return score
  }

  Score {
    setting,
    catches: 0,
    misses: 0,
    lateness: 0s,
    warning: none,
    false_alarms: 0,
    false_alarms_per_day: 0.0,
    extra_alarms: 0,
  }
}

spec fn Scorer.scores_for(self, period: Period, settings: [Setting]) -> [Score] {
  settings.map(setting => @score_for(period, setting))
}

// Whether the leader is the round that there would be with just the settings seen so far.
spec fn Scorer.leads(
  self,
  leader: Round?,
  seen: [Setting],
  before: Period,
  after: Period,
  budget: Budget,
) -> Bool {
  opaque

  (if every setting in seen { @score_in(before, setting) returns _ } {
    is_choice(leader?.chosen, @scores_for(before, seen), budget)
  }) and if leader is some(round) { @is_sound_round(round, before, after, budget) }
}

spec fn Scorer.are_leaders(
  self,
  leaders: [Round?],
  seen: [Setting],
  parts: [Part],
  budget: Budget,
) -> Bool {
  leaders.size == parts.size - 1
    and (every setting in seen { setting.is_valid() })
    and every i, leader in leaders {
      @leads(leader, seen, joined_up_to(parts, i), parts[i + 1].period, budget)
    }
}

proof fn lead_goes_on(
  scorer: Scorer,
  leader: Round?,
  seen: [Setting],
  setting: Setting,
  round: Round,
  before: Period,
  after: Period,
  budget: Budget,
) {
  require scorer.leads(leader, seen, before, after, budget)
  require scorer.is_score_in(round.chosen, setting, before),
    scorer.is_score_in(round.later, setting, after)
  require round.cut == after.start, round.kept_budget == is_affordable(round.later, budget)
  claim if takes_lead(round.chosen, leader?.chosen, budget) {
    scorer.leads(round, seen + [setting], before, after, budget)
  } else {
    scorer.leads(leader, seen + [setting], before, after, budget)
  }

  if every listed in seen + [setting] { scorer.score_in(before, listed) returns _ } {
    score_is_unique(scorer, round.chosen, setting, before)
    prove identical(
      scorer.scores_for(before, seen + [setting]),
      scorer.scores_for(before, seen) + [round.chosen],
    )
    choice_goes_on(leader?.chosen, scorer.scores_for(before, seen), round.chosen, budget)
  }
}

proof fn leader_is_round(
  scorer: Scorer,
  leader: Round?,
  before: Period,
  after: Period,
  candidates: Candidates,
  budget: Budget,
) {
  require candidates.are_valid(),
    budget.is_valid(),
    scorer.has_data_in(before),
    scorer.has_data_in(after)
  require scorer.leads(leader, candidates.settings(), before, after, budget)
  claim scorer.is_played(leader, before, after, candidates, budget)

  if leader is some(round) {
    score_is_unique(scorer, round.later, round.chosen.setting, after)
  }

  if scorer.choose_in(before, candidates, budget) returns choice {
    if scorer.sweep_in(before, candidates) returns swept {
      sweep_is_one_by_one(scorer, swept, before, candidates.settings())
      choice_is_unique(leader?.chosen, choice, swept, budget)
    }
  }
}

proof fn sweep_is_one_by_one(scorer: Scorer, swept: [Score], period: Period, settings: [Setting]) {
  require scorer.has_data_in(period), identical(settings_of(swept), settings)
  require every setting in settings { setting.is_valid() }
  require every score in swept {
    scorer.score_in(period, score.setting) returns _
      and identical(score, scorer.score_in(period, score.setting))
  }

  claim every setting in settings { scorer.score_in(period, setting) returns _ }
  claim identical(swept, scorer.scores_for(period, settings))
}

proof fn leaders_are_rounds(
  scorer: Scorer,
  leaders: [Round?],
  parts: [Part],
  candidates: Candidates,
  budget: Budget,
) {
  require candidates.are_valid(), budget.is_valid(), scorer.are_parts(parts)
  require scorer.are_leaders(leaders, candidates.settings(), parts, budget)
  claim scorer.are_rounds(leaders, parts, candidates, budget)

  prove every i, leader in leaders {
    scorer.is_played(leader, joined_up_to(parts, i), parts[i + 1].period, candidates, budget)
  } by {
    leader_is_round(scorer, leader, joined_up_to(parts, i), parts[i + 1].period, candidates, budget)
  }
}

// The rounds so far have no more than the time that they cover has room for, so no total overflows.
spec fn Scorer.totals_fit_in(self, rounds: [Round], period: Period) -> Bool {
  incident_count = @incidents.count(incident => is_counted(incident, period, @window))
  period.start <= period.end
    and totals_fit(rounds, incident_count, (period.end - period.start).micros())
}

proof fn totals_have_room(
  scorer: Scorer,
  rounds: [Round],
  period: Period,
  cuts: [Moment],
  done: Int,
) {
  require are_valid_cuts(cuts, period), 0 <= done <= rounds.size, rounds.size == cuts.size
  require every i, round in rounds {
    scorer.is_score_in(round.later, round.chosen.setting, after_cut(period, cuts, i))
  }

  decreases done
  claim scorer.totals_fit_in(rounds[..done], Period {
    start: cuts[0],
    end: cuts.get(done) else period.end,
  })

  if done > 0 {
    totals_have_room(scorer, rounds, period, cuts, done - 1)
    totals_still_fit(
      scorer,
      rounds[..done - 1],
      rounds[done - 1],
      cuts[0],
      after_cut(period, cuts, done - 1),
    )
  }
}

proof fn totals_still_fit(
  scorer: Scorer,
  rounds: [Round],
  round: Round,
  start: Moment,
  after: Period,
) {
  require scorer.totals_fit_in(rounds, Period { start, end: after.start })
  require scorer.is_score_in(round.later, round.chosen.setting, after)
  claim scorer.totals_fit_in(rounds + [round], Period { start, end: after.end })

  score_fits_period(scorer, round.later, round.chosen.setting, after)
  incidents_add_up(scorer.incidents, scorer.window, Period { start, end: after.start }, after)
}

proof fn score_fits_period(scorer: Scorer, score: Score, setting: Setting, period: Period) {
  require scorer.is_score_in(score, setting, period)
  claim score.catches + score.misses
    == scorer.incidents.count(incident => is_counted(incident, period, scorer.window))
  claim score.false_alarms + score.extra_alarms <= (period.end - period.start).micros()
  claim 0s < score.observed <= period.end - period.start

  rung = scorer.alarms_for(setting)
  no_more_than_micros(
    scorer.recording.readings, rung, setting.snooze, scorer.reminder_interval, period,
  )
}
