// Counts and lists a pager's reminders.

import alarmscore {
  Alarm, Budget, Candidates, Gap, JudgedReminder, Recording, ReminderProblem, Report, Sample,
  Scorer, Setting, Verdict, Window,
}
import ./hours { from_to, hour, hourly, hours, incident, scores }

const plain = Setting { threshold: 1.0 }

fn alarm(start: Int, end: Int?) -> Alarm {
  Alarm { start: hour(start), end: end.map(n => hour(n)) }
}

fn alarms_in(report: Report) -> List<Alarm> { report.alarms.map(judged => judged.alarm) }

fn reminders_at(times: [Int], verdict: Verdict = :false_alarm) -> List<JudgedReminder> {
  times.map(n => JudgedReminder { at: hour(n), verdict })
}

test "each reminder of a false alarm is another false alarm" {
  scorer = hourly(scores(from_to(10, 16)))
  report = scorer.with_reminders(2h).replay(plain)
  expect alarms_in(report) == [alarm(10, 17)] and report.reminders == reminders_at([12, 14, 16])
  expect report.score.false_alarms == 4 and report.score.false_alarms_per_day == 2.0
  expect report.score.ringing == 7h

  without = scorer.replay(plain)
  expect without.alarms == report.alarms and without.reminders.is_empty()
  expect without.score.false_alarms == 1 and without.score.ringing == 7h
}

test "reminders stop when the alarm ends, or the data does" {
  report = hourly(scores(from_to(10, 15) + from_to(44, 47))).with_reminders(2h).replay(plain)
  expect alarms_in(report) == [alarm(10, 16), alarm(44, none)]
  expect report.reminders == reminders_at([12, 14, 46])
  expect report.score.false_alarms == 5
}

test "a reminder is judged by the moment at which it comes" {
  report = hourly(scores(from_to(10, 19)), [incident(13, 16)]).with_reminders(3h).replay(plain)
  expect report.incidents[0].outcome == :caught(alarm(10, 20))
  expect report.reminders == reminders_at([13, 16], :extra("at 13")) + reminders_at([19])
  expect report.score.catches == 1 and report.score.extra_alarms == 2
  expect report.score.false_alarms == 1 and report.score.needless_alarms_per_day == 1.5
}

test "a reminder is skipped during the snooze, and starts none of its own" {
  scorer = hourly(scores(from_to(10, 18) + [20])).with_reminders(2h)
  report = scorer.replay(Setting { ..plain, snooze: 4h })
  expect alarms_in(report) == [alarm(10, 19), alarm(20, 21)]
  expect report.reminders == reminders_at([14, 16, 18])
  expect report.score.false_alarms == 5
}

test "a reminder is skipped during a gap" {
  scorer = hourly(scores(from_to(10, 20)), gaps: [Gap { start: hour(13), end: hour(17) }])
  report = scorer.with_reminders(2h).replay(plain)
  expect alarms_in(report) == [alarm(10, 21)] and report.reminders == reminders_at([12, 18, 20])
  expect report.score.false_alarms == 4
  expect report.score.ringing == 7h and report.score.observed == 44h
}

test "a reminder belongs to the period in which it comes" {
  scorer = hourly(scores(from_to(20, 27))).with_reminders(2h)
  (first, second) = (scorer.replay_in(hours(0, 24), plain), scorer.replay_in(hours(24, 48), plain))
  expect alarms_in(first) == [alarm(20, 28)] and first.reminders == reminders_at([22])
  expect second.alarms.is_empty() and second.reminders == reminders_at([24, 26])
  expect first.score.false_alarms == 2 and second.score.false_alarms == 2
}

test "reminders change the best setting and the choice" {
  scorer = hourly(scores([10, 30]))
  candidates = Candidates { thresholds: [0.0, 1.0] }
  budget = Budget { needless_alarms_per_day: 1.0 }
  stuck = scorer.score(Setting { threshold: 0.0 })
  expect stuck.false_alarms == 1
  expect scorer.best(candidates) == [stuck] and scorer.choose(candidates, budget) == stuck

  paged = scorer.with_reminders(2h)
  expect paged.sweep(candidates).map(score => score.false_alarms) == [24, 2]
  expect paged.best(candidates) == [paged.score(plain)]
  expect paged.choose(candidates, budget) == paged.score(plain)
}

test "an interval of zero or less is refused" {
  interval = each(0s, -1h)
  expect hourly(scores([])).with_reminders(interval) fails ReminderProblem.interval_not_positive(
    interval
  )
}

test "a reminder earns no catch, since its alarm was already ringing" {
  report = hourly(scores(from_to(10, 20)), [incident(17, 18)]).with_reminders(2h).replay(plain)
  expect report.incidents.map(judged => judged.outcome) == [:missed(:already_ringing)]
  expect report.reminders
    == reminders_at([12]) + reminders_at([14, 16, 18], :extra("at 17")) + reminders_at([20])
  expect report.score.catches == 0 and report.score.lateness == 2h
  expect report.score.extra_alarms == 3 and report.score.false_alarms == 3
}

test "an alarm can't catch a second incident by its reminder" {
  scorer = hourly(scores(from_to(10, 12)), [incident(12, 12), incident(13, 13)]).with_reminders(2h)
  report = scorer.replay(plain)
  expect report.incidents[1].outcome == :missed(:alarm_taken)
  expect report.reminders == reminders_at([12], :extra("at 12"))
  expect report.score.catches == 1 and report.score.extra_alarms == 1
}

test "a trial counts reminders on both sides of a cut" {
  scorer = hourly(scores(from_to(20, 31))).with_reminders(2h)
  budget = Budget { needless_alarms_per_day: 2.0 }
  trial = scorer.trial(hours(0, 48), [hour(24)], Candidates { thresholds: [1.0] }, budget)
  expect trial.rounds[0].chosen.false_alarms == 2 and not trial.rounds[0].kept_budget
  expect trial.needless_alarms == 4
}

test "a history has one interval, which is the last that it was given" {
  scorer = hourly(scores(from_to(10, 16)))
  expect scorer.with_reminders(1h).with_reminders(2h) == scorer.with_reminders(2h)
  expect scorer.with_reminders(2h).reminder_interval == 2h and scorer.reminder_interval is none
}

test "a year of samples that each go stale before the next has a reminder in each" {
  scorer = hourly(List.filled(365 * 24, 1.0), stale_after: 59m)
  candidates = Candidates { thresholds: [0.9], snoozes: [0s, 5h] }
  expect scorer.with_reminders(1h).sweep(candidates).map(score => score.false_alarms)
    == [8760, 8756]
}

// A score counts reminders in one of two ways, by how many breaks in the data an interval has.
test "a score counts the reminders that a report lists, however often the data breaks" {
  samples = List.filled_by(200, n => Sample { at: hour(n - 100), score: F64(min(n % 70, 1)) })
  window = Window { max_lead: 9h, min_lead: 1h }
  scorer = Scorer(Recording(samples, [], 40m), [incident(-50, -20), incident(30, 31)], window)
    .with_reminders(each(7m, 1h, 100m, 8h, 9h + 10m, 24h))

  setting = Setting { ..plain, hold: each(0s, 25m), snooze: each(0s, 10h) }
  report = scorer.replay(setting)
  expect not report.reminders.is_empty() and scorer.score(setting) == report.score
}

test "reminders during an incident count against a budget, but not against being the best" {
  scorer = hourly(scores(from_to(10, 29), twos: [11]), [incident(13, 30)]).with_reminders(1h)
  candidates = Candidates { thresholds: [1.0, 2.0] }
  expect scorer.best(candidates)
      .map(s => (s.setting.threshold, s.catches, s.lateness, s.extra_alarms))
    == [(1.0, 1, 0s, 19)]

  choice = scorer.choose(candidates, Budget { needless_alarms_per_day: 5.0 })
  expect choice.map(s => (s.setting.threshold, s.catches, s.lateness, s.extra_alarms))
    == (2.0, 1, 1h, 0)
}

test "reminders go on while the last sample stands, unless a period leaves that time out" {
  scorer = hourly(scores([47]), stale_after: 10h).with_reminders(1h)
  (whole, recorded) = (scorer.score(plain), scorer.score_in(hours(0, 48), plain))
  expect whole.false_alarms == 10 and whole.observed == 57h
  expect recorded.false_alarms == 1 and recorded.observed == 48h
}
