// Judges a detector's alarms against real incidents, and finds the thresholds, holds and snoozes
// with the best tradeoffs among catches, lateness and false alarms.

pub module

import ./core/alarms { alarms_of, alarms_under, are_alarms_of, are_apart, runs_of, was_seen }
import ./core/budgets { choice_among, fits }
import ./core/incidents {
  are_valid, closes_within, ids_differ, in_order, in_time_order, is_useful, none_catches_more,
}
import ./core/periods { is_within }
import ./core/problem
import ./core/recording
import ./core/reports {
  averages_agree, counts_agree, credits_agree, has_right_reason, is_false_just_if_unexplained,
  names_first_cause, no_alarm_catches_twice, no_incident_credited_twice, passes_over_none,
  report_of,
}
import ./core/scores { is_daily_rate, score_of }
import ./core/tradeoffs { are_best_of, are_ranked, best_tradeoffs, unbeaten_count }
import ./core/trials { check_cuts, trial_of }

pub type Problem = problem.Problem
pub type TuningProblem = problem.TuningProblem
pub type Sample = recording.Sample
pub type Gap = recording.Gap
pub type Reading = recording.Reading
pub type Recording = recording.Recording
pub type Incident = incidents.Incident
pub type Window = incidents.Window
pub type Period = periods.Period
pub type Setting = alarms.Setting
pub type Alarm = alarms.Alarm
pub type Score = scores.Score
pub type Budget = budgets.Budget
pub type Round = trials.Round
pub type Trial = trials.Trial
pub type Report = reports.Report
pub type JudgedIncident = reports.JudgedIncident
pub type Outcome = reports.Outcome
pub type Miss = reports.Miss
pub type JudgedAlarm = reports.JudgedAlarm
pub type Verdict = reports.Verdict

// Every combination of these is tried.
pub data Candidates {
  thresholds: List<F64>,
  holds: List<Duration> = [0s],
  snoozes: List<Duration> = [0s],
}

// A detector's history, which can be replayed under any setting.
pub type Scorer {
  pub readonly recording: Recording,

  // These are sorted by their start.
  pub readonly incidents: List<Incident>,
  pub readonly window: Window,

  // The time that had data, which is what false alarms are measured against.
  pub readonly observed: Duration,
}
  claim in_order(@incidents) and ids_differ(@incidents) and @window.is_valid()
  claim @observed > 0s and @observed == @recording.observed()

// The incidents may be in any order, and may overlap.
pub fn Scorer.new(take recording: Recording, incidents: [Incident], window: Window) -> Scorer
    fails Problem {
  claim never panics
  claim terminates
  claim succeeds == (window.is_valid() and are_valid(incidents))
  claim if succeeds {
    is_permutation(result.incidents, incidents) and result.window == window
  }

  claim if succeeds { identical(result.recording, old recording) }

  window.check()
  observed = recording.observed()
  Scorer { recording, incidents: in_time_order(incidents), window, observed }
}

// Returns the scores that no other candidate beats, by being better on one of catches, lateness and
// false alarms while being no worse on the others. Those with the most catches come first.
pub fn Scorer.best(self, candidates: Candidates) -> List<Score> fails Problem {
  claim never panics
  claim terminates
  claim succeeds == candidates.are_valid()
  claim if succeeds { are_best_of(result, @sweep(candidates)) }
  claim if succeeds { result.size == unbeaten_count(@sweep(candidates)) }
  claim if succeeds { not result.is_empty() and are_ranked(result) }

  best_tradeoffs(@sweep(candidates))
}

// Scores every candidate, in the order given. The snooze varies fastest, and the threshold slowest.
pub fn Scorer.sweep(self, candidates: Candidates) -> List<Score> fails Problem {
  claim never panics
  claim terminates
  claim succeeds == candidates.are_valid()
  claim if succeeds { @are_scores_of(result, candidates.settings()) }

  @sweep_over(candidates, none, @observed)
}

// Sums up how one setting would have done.
pub fn Scorer.score(self, setting: Setting) -> Score fails Problem {
  claim never panics
  claim terminates
  claim succeeds == setting.is_valid()
  claim if succeeds { identical(result, @replay(setting).score) }

  @score_over(setting, none, @observed)
}

// Scores one setting, and says what became of each incident and each alarm.
pub fn Scorer.replay(self, setting: Setting) -> Report fails Problem {
  claim never panics
  claim terminates
  claim fails == (setting.threshold.is_nan() or setting.hold < 0s or setting.snooze < 0s)

  // Each incident has one outcome, and a catch takes an alarm of its own that started in time.
  claim if succeeds {
    result.incidents.map(judged => judged.incident) == @incidents
      and no_alarm_catches_twice(result.incidents)
  }

  claim if succeeds {
    every judged in result.incidents {
      if judged.outcome is :caught(alarm) {
        is_useful(alarm, judged.incident, @window)
          and any listed in result.alarms { listed.alarm == alarm }
      }
    }
  }

  // An incident takes the first free alarm in its window, and no other assignment catches more.
  claim if succeeds { passes_over_none(result, @window) }
  claim if succeeds {
    none_catches_more(
      result.score.catches,
      @incidents,
      result.alarms.map(judged => judged.alarm),
      @window,
    )
  }

  // A miss is given the first reason that applies.
  claim if succeeds {
    alarms_rung = result.alarms.map(judged => judged.alarm)
    every judged in result.incidents {
      has_right_reason(judged, alarms_rung, @window, @recording.readings)
    }
  }

  // The alarms tell the same story: one is credited for each catch, and no other is.
  claim if succeeds {
    no_incident_credited_twice(result.alarms) and credits_agree(result.incidents, result.alarms)
  }

  // Every alarm that's due rings, from the first moment that it may until the next low score.
  claim if succeeds {
    are_alarms_of(result.alarms.map(judged => judged.alarm), @recording.readings, setting)
  }

  // An alarm starts only after high scores for the whole hold, with no moment missing.
  claim if succeeds {
    every judged in result.alarms {
      every at: Moment {
        if 0s <= judged.alarm.start - at <= setting.hold {
          was_seen(@recording.readings, at, setting.threshold, is_high: true)
        }
      }
    }
  }

  // Only a low score ends an alarm, and the next one has to wait for that and for the snooze.
  claim if succeeds {
    every judged in result.alarms {
      if judged.alarm.end is some(end) {
        was_seen(@recording.readings, end, setting.threshold, is_high: false)
      }
    }
  }

  claim if succeeds {
    are_apart(result.alarms.map(judged => judged.alarm), setting.snooze)
  }

  claim if succeeds {
    every judged in result.alarms { is_false_just_if_unexplained(judged, @incidents, @window) }
  }

  claim if succeeds {
    every judged in result.alarms { names_first_cause(judged, @incidents, @window) }
  }

  // The score sums up this report, and false alarms are measured against the time that had data.
  claim if succeeds { identical(result.score.setting, setting) }
  claim if succeeds { counts_agree(result) and averages_agree(result, @window) }
  claim if succeeds {
    0s <= result.score.lateness <= @window.max_lead - @window.min_lead
  }

  claim if succeeds {
    is_daily_rate(
      result.score.false_alarms_per_day,
      result.score.false_alarms,
      @recording.observed(),
    )
  }

  setting.check()
  raised = alarms_under(@recording, setting, none)
  report_of(setting, raised.alarms, raised.ringing, @incidents, @window, @recording, @observed)
}

// The next four calls are the same as those above, for one period. Alarms are still formed and
// judged over the whole history. An alarm then belongs to the period in which it starts, and an
// incident to the one in which its window closes.

pub fn Scorer.best_in(self, period: Period, candidates: Candidates) -> List<Score>
    fails Problem | TuningProblem {
  best_tradeoffs(@sweep_in(period, candidates))
}

pub fn Scorer.sweep_in(self, period: Period, candidates: Candidates) -> List<Score>
    fails Problem | TuningProblem {
  @sweep_over(candidates, period, @observed_time(period))
}

pub fn Scorer.score_in(self, period: Period, setting: Setting) -> Score
    fails Problem | TuningProblem {
  @score_over(setting, period, @observed_time(period))
}

pub fn Scorer.replay_in(self, period: Period, setting: Setting) -> Report
    fails Problem | TuningProblem {
  score = @score_in(period, setting)
  whole = @replay(setting)
  Report {
    score,
    incidents: whole.incidents.filter(judged => closes_within(judged.incident, period, @window)),
    alarms: whole.alarms.filter(judged => is_within(judged.alarm.start, period)),
  }
}

// Of all the candidates that fit the budget, returns the score with the most catches, and then the
// least lateness, false alarms, extra alarms and ringing time. A tie goes to the first in a sweep.
// Returns none if no candidate fits.
pub fn Scorer.choose(self, candidates: Candidates, budget: Budget) -> Score?
    fails Problem | TuningProblem {
  budget.check()
  choice_among(@sweep(candidates), budget)
}

// Chooses in the same way, on the scores for one period.
pub fn Scorer.choose_in(self, period: Period, candidates: Candidates, budget: Budget) -> Score?
    fails Problem | TuningProblem {
  budget.check()
  choice_among(@sweep_in(period, candidates), budget)
}

// Plays a round for each cut. It chooses on the time from the period's start to that cut, and then
// scores the choice on the time from there to the next cut, or to the period's end.
pub fn Scorer.trial(
  self,
  period: Period,
  cuts: [Moment],
  candidates: Candidates,
  budget: Budget,
) -> Trial fails Problem | TuningProblem {
  period.check()
  check_cuts(cuts, period)
  budget.check()

  var rounds = List<Round>()
  for i, cut in cuts {
    before = Period { start: period.start, end: cut }
    after = Period { start: cut, end: cuts.get(i + 1) else period.end }
    rounds.push(@play_round(before, after, candidates, budget))
  }

  trial_of(rounds)
}

fn Scorer.play_round(
  self,
  before: Period,
  after: Period,
  candidates: Candidates,
  budget: Budget,
) -> Round fails Problem | TuningProblem {
  cut = after.start
  if @recording.observed_in(before) == 0s { fail TuningProblem.unobserved_before(cut) }
  if @recording.observed_in(after) == 0s { fail TuningProblem.unobserved_after(cut) }

  chosen = @choose_in(before, candidates, budget) else fail TuningProblem.nothing_fits(cut)
  later = @score_in(after, chosen.setting)
  Round { cut, chosen, later, kept_budget: fits(later, budget) }
}

// Refuses a period that has no observed time to measure against.
fn Scorer.observed_time(self, period: Period) -> Duration fails TuningProblem {
  period.check()
  observed = @recording.observed_in(period)
  if observed == 0s { fail TuningProblem.unobserved_period }
  observed
}

fn Scorer.score_over(self, setting: Setting, period: Period?, observed: Duration) -> Score
    fails Problem {
  proved require observed > 0s

  setting.check()
  raised = alarms_under(@recording, setting, period)
  score_of(setting, raised.alarms, raised.ringing, @incidents, @window, period, observed)
}

fn Scorer.sweep_over(
  self,
  candidates: Candidates,
  period: Period?,
  observed: Duration,
) -> List<Score> fails Problem {
  proved require observed > 0s

  var scores = List<Score>()
  for t, threshold in candidates.thresholds {
    invariant @are_scores_of(
      scores,
      combine(candidates.thresholds[..t], candidates.holds, candidates.snoozes),
    )

    runs = runs_of(@recording, threshold)
    spec before_holds = settings_of(scores)
    for h, hold in candidates.holds {
      invariant @are_scores_of(
        scores,
        before_holds + with_threshold(threshold, candidates.holds[..h], candidates.snoozes),
      )

      spec before_snoozes = settings_of(scores)
      for s, snooze in candidates.snoozes {
        invariant @are_scores_of(
          scores,
          before_snoozes + with_hold(threshold, hold, candidates.snoozes[..s]),
        )

        setting = Setting { threshold, hold, snooze }
        proof is_combined(candidates, t, h, s)
        setting.check()
        raised = alarms_of(runs, hold, snooze, period)
        scores.push(
          score_of(setting, raised.alarms, raised.ringing, @incidents, @window, period, observed)
        )
      }
    }
  }

  if scores.is_empty() { fail Problem.no_candidates }
  scores
}

// The claims above are written in terms of these definitions.

// Whether each of the settings has the score that it would get on its own, in the same order.
spec fn Scorer.are_scores_of(self, scores: [Score], settings: [Setting]) -> Bool {
  identical(settings_of(scores), settings) and every score in scores {
    score.setting.is_valid() and identical(score, @score(score.setting))
  }
}

spec fn settings_of(scores: [Score]) -> [Setting] { scores.map(score => score.setting) }

spec fn Candidates.are_valid(self) -> Bool {
  @settings().size > 0 and every setting in @settings() { setting.is_valid() }
}

// Every combination, with the snooze varying fastest and the threshold slowest.
spec fn Candidates.settings(self) -> [Setting] { combine(@thresholds, @holds, @snoozes) }

spec fn combine(thresholds: [F64], holds: [Duration], snoozes: [Duration]) -> [Setting] {
  thresholds.flat_map(threshold => with_threshold(threshold, holds, snoozes))
}

spec fn with_threshold(threshold: F64, holds: [Duration], snoozes: [Duration]) -> [Setting] {
  holds.flat_map(hold => with_hold(threshold, hold, snoozes))
}

spec fn with_hold(threshold: F64, hold: Duration, snoozes: [Duration]) -> [Setting] {
  snoozes.map(snooze => Setting { threshold, hold, snooze })
}

proof fn is_combined(candidates: Candidates, t: Size, h: Size, s: Size) {
  require t < candidates.thresholds.size, h < candidates.holds.size, s < candidates.snoozes.size

  spec setting = Setting {
    threshold: candidates.thresholds[t],
    hold: candidates.holds[h],
    snooze: candidates.snoozes[s],
  }

  claim any listed in candidates.settings() { identical(listed, setting) }

  prove identical(with_hold(setting.threshold, setting.hold, candidates.snoozes)[s], setting)
}
