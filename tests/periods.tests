// Scores a part of a history.

import alarmscore {
  Alarm, Candidates, Gap, JudgedAlarm, Outcome, Period, Problem, Recording, Sample, Scorer, Setting,
  TuningProblem,
}
import ./hours { four_days, from_to, hour, hourly, hours, incident, scores, usual_window }

const plain = Setting { threshold: 1.0 }

fn false_alarm(start: Int, end: Int) -> JudgedAlarm {
  JudgedAlarm { alarm: Alarm { start: hour(start), end: hour(end) }, verdict: :false_alarm }
}

test "an alarm rings on into the next period, and earns no catch there" {
  scorer = hourly(scores(from_to(20, 27)), [incident(28, 29)])
  first = scorer.replay_in(hours(0, 24), plain)
  expect first.incidents.is_empty() and first.alarms == [false_alarm(20, 28)]
  expect first.score.false_alarms == 1 and first.score.ringing == 4h

  second = scorer.replay_in(hours(24, 48), plain)
  expect second.alarms.is_empty() and second.score.ringing == 4h and second.score.misses == 1
  expect second.incidents.map(judged => judged.outcome) == [:missed(:already_ringing)]
}

test "a snooze carries into a period" {
  scorer = hourly(scores([22] + from_to(25, 29)))
  report = scorer.replay_in(hours(24, 48), Setting { ..plain, snooze: 6h })
  expect report.alarms == [false_alarm(28, 30)]
  expect report.score.false_alarms == 1 and report.score.ringing == 2h
}

test "a hold carries into a period" {
  report = hourly(scores(from_to(22, 25))).replay_in(hours(24, 48), Setting { ..plain, hold: 3h })
  expect report.alarms == [false_alarm(25, 26)] and report.score.ringing == 1h
}

test "a catch and its alarm can be in different periods" {
  scorer = hourly(scores([23]), [incident(25, 26)])
  first = scorer.replay_in(hours(0, 24), plain)
  expect first.incidents.is_empty()
  expect first.alarms.map(judged => judged.verdict) == [:credited("at 25")]
  expect first.score.catches == 0 and first.score.needless_alarms_per_day == 0.0
  expect first.score.false_alarms == 0 and first.score.extra_alarms == 0

  second = scorer.replay_in(hours(24, 48), plain)
  expect second.alarms.is_empty() and second.score.extra_alarms == 0
  expect second.score.catches == 1 and second.score.lateness == 1h and second.score.warning == 2h
}

test "only observed time counts, in a period that reaches past the recording" {
  scorer = hourly(scores(from_to(10, 21)), gaps: [Gap { start: hour(12), end: hour(18) }])
  score = scorer.score_in(hours(-100, 30), plain)
  expect score.observed == 24h and score.needless_alarms_per_day == 1.0
  expect score.ringing == 6h and score.ringing_share == 0.25
}

type Call = score | replay | sweep | best | timeline_score | timeline_replay

fn ask(scorer: Scorer, call: Call, period: Period) {
  match call {
    :score => _ = scorer.score_in(period, plain)
    :replay => _ = scorer.replay_in(period, plain)
    :sweep => _ = scorer.sweep_in(period, Candidates { thresholds: [1.0] })
    :best => _ = scorer.best_in(period, Candidates { thresholds: [1.0] })
    :timeline_score => _ = scorer.timeline(plain).score_in(period)
    :timeline_replay => _ = scorer.timeline(plain).replay_in(period)
  }
}

test "a period that's empty, backward or without observed time is refused" {
  call = each(Call.all)
  scorer = hourly(scores(from_to(10, 21)), gaps: [Gap { start: hour(12), end: hour(18) }])
  expect ask(scorer, call, hours(12, 18)) fails TuningProblem.unobserved_period
  expect ask(scorer, call, hours(48, 60)) fails TuningProblem.unobserved_period
  expect ask(scorer, call, hours(5, 5)) fails TuningProblem.empty_period
  expect ask(scorer, call, hours(6, 5)) fails TuningProblem.backward_period
}

test "bad settings are refused in a period too" {
  scorer = hourly(scores([]))
  expect scorer.score_in(hours(0, 9), Setting { ..plain, hold: -1s }) fails Problem.negative_hold(
    -1s
  )
  expect scorer.best_in(hours(0, 9), Candidates { thresholds: [] }) fails Problem.no_candidates
  expect scorer.timeline(Setting { ..plain, snooze: -1s }) fails Problem.negative_snooze(-1s)
}

test "a timeline gives each day what it gets when it's asked for alone" {
  scorer = four_days()
  days = List.filled_by(4, n => hours(24 * n, 24 * n + 24))
  timeline = scorer.timeline(plain)
  expect days.map(day => timeline.score_in(day)).map(s => (s.catches, s.false_alarms, s.ringing))
    == [(0, 0, 2h), (1, 2, 24h), (0, 0, 3h), (1, 0, 0h)]

  reports = days.map(day => timeline.replay_in(day))
  expect reports.map(report => report.alarms.map(judged => judged.alarm.start))
    == [[hour(22)], [], [hour(70)], []]
  expect reports[1].reminders.map(reminder => reminder.at) == [hour(34), hour(46)]
  expect reports == days.map(day => scorer.replay_in(day, plain))
}

test "a sample inside a gap is dropped, and the score from before a gap doesn't come back" {
  caught = Outcome.caught(Alarm { start: hour(10), end: hour(20) })
  (gaps, observed, outcome): (List<Gap>, Duration, Outcome) = each(
    ([], 48h, caught),
    ([Gap { start: hour(1), end: hour(1) + 1s }], 39h, caught),
    ([Gap { start: hour(10), end: hour(10) + 1s }], 38h, Outcome.missed(:no_data)),
  )

  samples = [(0, 0.0), (10, 1.0), (20, 0.0)].map(((at, score)) => Sample { at: hour(at), score })
  scorer = Scorer(Recording(samples, gaps, 30h), [incident(13, 13)], usual_window)
  report = scorer.replay_in(hours(0, 48), plain)
  expect report.score.observed == observed and report.incidents[0].outcome == outcome
}
