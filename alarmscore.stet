// Judges a detector's alarms against real incidents, and finds the thresholds, holds and snoozes
// with the best tradeoffs among catches, lateness and false alarms.
//
// This file has the public calls and their claims, apart from those of a timeline and a trial. Each
// of the parts below begins by saying what it holds.

pub module

part definitions
part steps
part theorems
part timeline
part trial
part proofs/hindsight
part proofs/scorer
part proofs/timeline
part proofs/trial
part proofs/warm_up

import ./core/alarms {
  Raised, alarms_under, any_rings, are_alarms_of, are_apart, lowest_threshold, ringing_micros,
  rules_fix_the_alarms, starting_within, unbroken_data, was_seen,
}
import ./core/budgets {
  choice_among, choice_goes_on, choice_is_unique, fits, is_affordable, is_choice, is_sound,
  takes_lead,
}
import ./core/candidates { Walk }
import ./core/incidents {
  are_valid, catchers_of, closes_within, closing_within, ids_differ, in_order, in_time_order,
  is_counted, is_useful, none_catches_more,
}
import ./core/ledgers { Ledger, ledger_of }
import ./core/periods { check_observed, is_in, is_within, moments_join, moments_of }
import ./core/problem
import ./core/recording {
  invent_nothing, is_observed, lose_nothing, observed_micros, span_of, stands,
}
import ./core/reminders {
  Series, any_falls_due, are_judged, check_interval, false_counts_add_up, is_countable,
  most_reminders, no_more_than_micros, period_keeps_its_own, reminder_times, series_are_right,
  series_due, stretches_judge_alike, times_of,
}
import ./core/reports {
  JudgedHistory, averages_agree, counts_agree, credits_agree, has_right_reason,
  is_false_just_if_unexplained, judge_history, judge_reminders, lists_reminders,
  moments_fix_the_reminders, names_first_cause, no_alarm_catches_twice, no_incident_credited_twice,
  part_of_reminders, passes_over_none, report_of, score_sums_up_part, sums_up_part,
}
import ./core/scores {
  Totals, are_totals_of, catch_at, counts_at, follows_from, has_usual_rounding, is_daily_rate,
  lateness_at, per_day, rates_agree, score_of, totals_make_a_score, warning_at,
}
import ./core/stretches { Stretch, are_stretches_of, first_past, micros_within, stretches_of }
import ./core/tallies {
  Placing, Tally, are_placings_of, is_tally_of, placings_of, tally_by_series, tally_by_stretches,
}
import ./core/tradeoffs { are_best_of, are_ranked, best_tradeoffs, unbeaten_count }

pub type Problem = problem.Problem
pub type TuningProblem = problem.TuningProblem
pub type ReminderProblem = problem.ReminderProblem
pub type Sample = recording.Sample
pub type Gap = recording.Gap
pub type Reading = recording.Reading
pub type Recording = recording.Recording
pub type Incident = incidents.Incident
pub type Window = incidents.Window
pub type Period = periods.Period
pub type Setting = alarms.Setting
pub type Alarm = alarms.Alarm
pub type Candidates = candidates.Candidates
pub type Score = scores.Score
pub type Budget = budgets.Budget
pub type Report = reports.Report
pub type JudgedIncident = reports.JudgedIncident
pub type Outcome = reports.Outcome
pub type Miss = reports.Miss
pub type JudgedAlarm = reports.JudgedAlarm
pub type JudgedReminder = reports.JudgedReminder
pub type Verdict = reports.Verdict

// A detector's history, which can be replayed under any setting.
pub type Scorer {
  pub readonly recording: Recording,

  // These are sorted by their start.
  pub readonly incidents: List<Incident>,
  pub readonly window: Window,

  // The time that had data, which is what false alarms are measured against.
  pub readonly observed: Duration,

  // How often the pager repeats an alarm that's still ringing, if it does.
  pub readonly reminder_interval: Duration? = none,

  // Every call needs these if there's an interval, so they're kept. Without one there are none,
  // since most calls would never use them, and they take a pass over the recording to make. A
  // timeline or a trial needs them either way, and asks `find_stretches`.
  stretches: List<Stretch> = [],

  // There are none of these either if the data breaks many times in each interval.
  placings: List<Placing>? = none,
}
  claim in_order(@incidents) and ids_differ(@incidents) and @window.is_valid()
  claim @observed > 0s and @observed == @recording.observed()
  claim if @reminder_interval is some(interval) {
    is_countable(interval, @recording)
      and are_stretches_of(@stretches, @recording.readings, @incidents, @window)
      and if @placings is some(placings) { are_placings_of(placings, @stretches, interval) }
  }

pub Scorer is Equal

// The incidents may be in any order, and may overlap.
pub fn Scorer.new(take recording: Recording, incidents: [Incident], window: Window) -> Scorer
    fails Problem {
  claim never panics
  claim terminates
  claim succeeds == (window.is_valid() and are_valid(incidents))
  claim if succeeds {
    is_permutation(result.incidents, incidents) and result.window == window
  }

  claim if succeeds { identical(result.recording, old recording) }
  claim if succeeds { result.reminder_interval is none }

  window.check()
  observed = recording.observed()
  Scorer { recording, incidents: in_time_order(incidents), window, observed }
}

// Returns the same history, for a pager that repeats each alarm at this interval for as long as it
// rings. Every score, report, choice and trial then counts those reminders.
pub fn Scorer.with_reminders(take self, interval: Duration) -> Scorer fails ReminderProblem {
  claim never panics
  claim terminates
  claim succeeds == is_countable(interval, old @recording)
  claim if succeeds {
    result.reminder_interval == interval and is_same_history(result, old self)
  }

  check_interval(interval, @recording)
  stretches = stretches_of(@recording, @incidents, @window)
  placings = placings_of(stretches, interval, span_of(@recording))
  Scorer { ..self, reminder_interval: interval, stretches, placings }
}

// Returns the scores that no other candidate beats, by being better on one of catches, lateness and
// false alarms while being no worse on the others. Those with the most catches come first.
pub fn Scorer.best(self, candidates: Candidates) -> List<Score> fails Problem {
  claim never panics
  claim terminates
  claim succeeds == candidates.are_valid()
  claim if succeeds { are_best_of(result, @sweep(candidates)) }
  claim if succeeds { result.size == unbeaten_count(@sweep(candidates)) }
  claim if succeeds { not result.is_empty() and are_ranked(result) }

  best_tradeoffs(@sweep(candidates))
}

// Scores every candidate, in the order given. The snooze varies fastest, and the threshold slowest.
pub fn Scorer.sweep(self, candidates: Candidates) -> List<Score> fails Problem {
  claim never panics
  claim terminates
  claim succeeds == candidates.are_valid()
  claim if succeeds { identical(settings_of(result), candidates.settings()) }
  claim if succeeds {
    every score in result { identical(score, @score(score.setting)) }
  }

  @sweep_over(candidates, none, @observed)
}

// Sums up how one setting would have done.
pub fn Scorer.score(self, setting: Setting) -> Score fails Problem {
  claim never panics
  claim terminates
  claim succeeds == setting.is_valid()
  claim if succeeds { identical(result, @replay(setting).score) }

  proof tally_is_of_series(self, setting)
  @score_over(setting, none, @observed)
}

// Scores one setting, and says what became of each incident, each alarm and each reminder.
pub fn Scorer.replay(self, setting: Setting) -> Report fails Problem {
  claim never panics
  claim terminates
  claim fails == (setting.threshold.is_nan() or setting.hold < 0s or setting.snooze < 0s)

  // Each incident has one outcome, and a catch takes an alarm of its own that started in time.
  claim if succeeds {
    result.incidents.map(judged => judged.incident) == @incidents
      and no_alarm_catches_twice(result.incidents)
  }

  claim if succeeds {
    every judged in result.incidents {
      if judged.outcome is :caught(alarm) {
        is_useful(alarm, judged.incident, @window)
          and any listed in result.alarms { listed.alarm == alarm }
      }
    }
  }

  // An incident takes the first free alarm in its window, and no other assignment catches more.
  claim if succeeds { passes_over_none(result, @window) }
  claim if succeeds {
    none_catches_more(
      result.score.catches,
      @incidents,
      result.alarms.map(judged => judged.alarm),
      @window,
    )
  }

  // A miss is given the first reason that applies.
  claim if succeeds {
    alarms_rung = result.alarms.map(judged => judged.alarm)
    every judged in result.incidents {
      has_right_reason(judged, alarms_rung, @window, @recording.readings)
    }
  }

  // The alarms tell the same story: one is credited for each catch, and no other is.
  claim if succeeds {
    no_incident_credited_twice(result.alarms) and credits_agree(result.incidents, result.alarms)
  }

  // Every alarm that's due rings, from the first moment that it may until the next low score.
  claim if succeeds {
    are_alarms_of(result.alarms.map(judged => judged.alarm), @recording.readings, setting)
  }

  // An alarm starts only after high scores for the whole hold, with no moment missing.
  claim if succeeds {
    every judged in result.alarms {
      every at: Moment {
        if 0s <= judged.alarm.start - at <= setting.hold {
          was_seen(@recording.readings, at, setting.threshold, is_high: true)
        }
      }
    }
  }

  // Only a low score ends an alarm, and the next one has to wait for that and for the snooze.
  claim if succeeds {
    every judged in result.alarms {
      if judged.alarm.end is some(end) {
        was_seen(@recording.readings, end, setting.threshold, is_high: false)
      }
    }
  }

  claim if succeeds {
    are_apart(result.alarms.map(judged => judged.alarm), setting.snooze)
  }

  claim if succeeds {
    every judged in result.alarms { is_false_just_if_unexplained(judged, @incidents, @window) }
  }

  claim if succeeds {
    every judged in result.alarms { names_first_cause(judged, @incidents, @window) }
  }

  // Each reminder that comes is listed once, in time order, and is judged by its moment.
  claim if succeeds {
    times = @reminder_times(result.alarms.map(judged => judged.alarm), setting.snooze, none)
    lists_reminders(result.reminders, times, @incidents, @window)
  }

  // Nobody is reminded unless there's data with a high score, nor during any alarm's snooze.
  claim if succeeds {
    every reminder in result.reminders {
      was_seen(@recording.readings, reminder.at, setting.threshold, is_high: true)
        and every judged in result.alarms {
          not (0s <= reminder.at - judged.alarm.start < setting.snooze)
        }
    }
  }

  claim if succeeds and @reminder_interval is none { result.reminders.is_empty() }

  // The score sums up this report, and false alarms are measured against the time that had data.
  claim if succeeds { identical(result.score.setting, setting) }
  claim if succeeds { counts_agree(result) and averages_agree(result, @window) }
  claim if succeeds {
    0s <= result.score.lateness <= @window.max_lead - @window.min_lead
  }

  claim if succeeds {
    is_daily_rate(
      result.score.false_alarms_per_day,
      result.score.false_alarms,
      @recording.observed(),
    )
  }

  claim if succeeds { @has_right_burden(result.score, result, none) }

  setting.check()
  raised = alarms_under(@recording, setting, none)
  reminders = @reminder_series(raised.alarms, setting.snooze, none)
  report = report_of(
    setting, raised.alarms, raised.ringing, reminders, @incidents, @window, @recording, @observed,
  )

  proof reminders_come_when_allowed(self, report, setting)
  report
}

// The next four calls are the same as those above, for one period. Alarms are still formed and
// judged over the whole history. An alarm then belongs to the period in which it starts, a
// reminder to the one in which it comes, and an incident to the one in which its window closes.

pub fn Scorer.best_in(self, period: Period, candidates: Candidates) -> List<Score>
    fails Problem | TuningProblem {
  claim never panics
  claim terminates
  claim succeeds == (@has_data_in(period) and candidates.are_valid())
  claim if succeeds { are_best_of(result, @sweep_in(period, candidates)) }
  claim if succeeds { result.size == unbeaten_count(@sweep_in(period, candidates)) }
  claim if succeeds { not result.is_empty() and are_ranked(result) }

  best_tradeoffs(@sweep_in(period, candidates))
}

pub fn Scorer.sweep_in(self, period: Period, candidates: Candidates) -> List<Score>
    fails Problem | TuningProblem {
  claim never panics
  claim terminates
  claim succeeds == (@has_data_in(period) and candidates.are_valid())
  claim if succeeds { identical(settings_of(result), candidates.settings()) }
  claim if succeeds {
    every score in result {
      @score_in(period, score.setting) returns _
        and identical(score, @score_in(period, score.setting))
    }
  }

  @sweep_over(candidates, period, @observed_time(period))
}

pub fn Scorer.score_in(self, period: Period, setting: Setting) -> Score
    fails Problem | TuningProblem {
  claim never panics
  claim terminates
  claim succeeds == (@has_data_in(period) and setting.is_valid())
  claim if succeeds { identical(result.setting, setting) }
  claim if succeeds { sums_up_part(result, @replay(setting), period, @window) }
  claim if succeeds { @has_right_burden(result, @replay(setting), period) }

  score = @score_over(setting, period, @observed_time(period))
  proof is_part_of_replay(self, setting, period, score.observed)
  score
}

pub fn Scorer.replay_in(self, period: Period, setting: Setting) -> Report
    fails Problem | TuningProblem {
  claim never panics
  claim terminates
  claim succeeds == (@has_data_in(period) and setting.is_valid())
  claim if succeeds { identical(result.score, @score_in(period, setting)) }
  claim if succeeds {
    result.incidents
      == @replay(setting).incidents.filter(judged => is_counted(judged.incident, period, @window))
  }

  claim if succeeds {
    result.alarms == @replay(setting).alarms.filter(judged => is_in(judged.alarm.start, period))
  }

  claim if succeeds {
    result.reminders == @replay(setting).reminders.filter(judged => is_in(judged.at, period))
  }

  score = @score_in(period, setting)
  rung = alarms_under(@recording, setting, none).alarms
  whole = judge_history(rung, @incidents, @window, @recording)
  proof replay_has_the_same(self, setting, period)
  Report {
    score,
    incidents: whole.incidents.filter(judged => closes_within(judged.incident, period, @window)),
    alarms: whole.alarms.filter(judged => is_within(judged.alarm.start, period)),
    reminders: @list_reminders(rung, setting.snooze, period),
  }
}

// Returns the moment from which a period has no catch for a score that was high all along, under
// any of these holds. Such a score rings once the data has been unbroken for the hold, and the last
// window that it could catch closes a window's length later.
pub fn Scorer.warm_up_end(self, holds: [Duration]) -> Moment {
  claim never panics
  claim terminates
  claim every hold in holds { @has_warmed_up(result, hold) }

  runs = unbroken_data(@recording)
  var latest = @recording.readings[0].start
  for hold in holds {
    if runs.first_where(run => run.end - run.start > hold) is some(run) {
      latest = max(latest, run.start + hold)
    }
  }

  latest + (@window.max_lead - @window.min_lead) + 1us
}

// Of all the candidates that fit the budget, returns the score with the most catches, and then the
// least lateness, false alarms, extra alarms and ringing time. A tie goes to the first in a sweep.
// Returns none if no candidate fits.
pub fn Scorer.choose(self, candidates: Candidates, budget: Budget) -> Score?
    fails Problem | TuningProblem {
  claim never panics
  claim terminates
  claim succeeds == (candidates.are_valid() and budget.is_valid())
  claim if succeeds { is_choice(result, @sweep(candidates), budget) }
  claim if succeeds { is_sound(result, @sweep(candidates), budget) }

  budget.check()
  choice_among(@sweep(candidates), budget)
}

// Chooses in the same way, on the scores for one period.
pub fn Scorer.choose_in(self, period: Period, candidates: Candidates, budget: Budget) -> Score?
    fails Problem | TuningProblem {
  claim never panics
  claim terminates
  claim succeeds == (@has_data_in(period) and candidates.are_valid() and budget.is_valid())
  claim if succeeds { is_choice(result, @sweep_in(period, candidates), budget) }
  claim if succeeds { is_sound(result, @sweep_in(period, candidates), budget) }

  budget.check()
  choice_among(@sweep_in(period, candidates), budget)
}

// The claims above are written in terms of these definitions.
