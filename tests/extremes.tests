// Tries the ends of the ranges of times and scores.

import alarmscore {
  Budget, Candidates, Gap, Incident, Period, Recording, Sample, Scorer, Setting, Window,
}

const forever = Duration.from_seconds(Int.max_value())
const first = Moment.epoch() - forever
const last = Moment.epoch() + forever

test "averages are exact even if their totals are too long for a Duration" {
  recording = Recording([Sample { at: first, score: F64.infinity() }], [], forever)
  incidents = List.filled_by(100, n => Incident { id: "{n}", start: last, end: last })
  scorer = Scorer(recording, incidents, Window { max_lead: forever, min_lead: 0s })
  score = scorer.score(Setting { threshold: F64.infinity() })
  expect scorer.observed == forever and score.catches == 1 and score.warning == forever
  expect score.lateness.micros() == Int(i128(forever.micros()) * 99 / 100)
  expect score.ringing == forever and score.ringing_share == 1.0
}

test "an endless hold never rings, and an endless snooze rings once" {
  samples = List.filled_by(9, n => Sample { at: last - n * 1m, score: F64(n % 2) })
  scorer = Scorer(Recording(samples, [], 1h), [], Window { max_lead: 0s, min_lead: 0s })
  expect scorer.score(Setting { threshold: 1.0, hold: forever }).false_alarms == 0
  expect scorer.score(Setting { threshold: 1.0, snooze: forever }).false_alarms == 1
}

test "no score stands at the last moment that a Moment can hold" {
  expect Recording([Sample { at: last - 1us, score: 1.0 }], [], 1h).observed() == 1us
  expect Recording([Sample { at: last, score: 1.0 }], [], 1h) fails :no_data
}

test "an incident whose window closes outside the range of a Moment is in no period" {
  (start, lead) = each((first, 1us), (last, 0s), (last, -1us))
  recording = Recording([Sample { at: first, score: 0.0 }], [], forever)
  scorer = Scorer(recording, [Incident { id: "a", start, end: start }], Window {
    max_lead: lead,
    min_lead: lead,
  })

  expect scorer.score(Setting { threshold: 1.0 }).misses == 1
  expect scorer.score_in(Period { start: first, end: last }, Setting { threshold: 1.0 }).misses == 0
}

test "valid input of any size is scored" (
  points: List<(Moment, i8)>,
  outages: List<(Moment, Duration)>,
  events: List<(Moment, Duration)>,
  stale_after: Duration,
  min_lead: Duration,
  width: Duration,
  hold: Duration,
  snooze: Duration,
  cut: Moment,
  interval: Duration,
) {
  var samples = List<Sample>()
  for at, score in Map.of_pairs(points) { samples.push(Sample { at, score: F64(score) }) }

  gaps = outages.map(((start, length)) => Gap { start, end: start + length.abs() })
  recording = Recording(samples, gaps, max(stale_after.abs(), 1us)) catch :no_data { return }
  incidents = List.filled_by(events.size, n => {
    (start, length) = events[n]
    Incident { id: "{n}", start, end: start + length.abs() }
  })

  window = Window { max_lead: min_lead + width.abs(), min_lead }
  scorer = Scorer(recording, incidents, window)
  candidates = Candidates { thresholds: [0.0], holds: [hold.abs()], snoozes: [snooze.abs()] }
  best = scorer.best(candidates)
  report = scorer.replay(best[0].setting)
  expect best == [report.score]
  expect 0s <= report.score.lateness <= window.max_lead - window.min_lead
  expect report.score.false_alarms_per_day.is_finite()
  expect 0.0 <= report.score.ringing_share <= 1.0

  if scorer.recording.readings.any(reading => reading.start < cut)
      and scorer.recording.readings.any(reading => reading.end > cut) {
    round = scorer.trial(Period { start: first, end: last }, [cut], candidates, Budget {}).rounds[0]
    expect round.chosen.observed + round.later.observed == scorer.observed
    expect round.chosen.ringing + round.later.ringing == report.score.ringing

    // Any recording has room for an interval of this length.
    paged = scorer.with_reminders(max(interval.abs(), 17us))
    whole = paged.score(best[0].setting)
    split = paged.trial(Period { start: first, end: last }, [cut], candidates, Budget {}).rounds[0]
    expect whole.catches == report.score.catches and whole.ringing == report.score.ringing
    expect split.chosen.false_alarms + split.later.false_alarms == whole.false_alarms
    expect split.chosen.extra_alarms + split.later.extra_alarms == whole.extra_alarms

    period = Period { start: cut, end: last }
    setting = whole.setting
    expect scorer.timeline(setting).replay_in(period) == scorer.replay_in(period, setting)
    expect paged.timeline(setting).score_in(period) == paged.score_in(period, setting)
  }
}

fn stuck_for(length: Duration) -> Scorer {
  recording = Recording([Sample { at: first, score: 1.0 }], [], length)
  Scorer(recording, [], Window { max_lead: 0s, min_lead: 0s })
}

test "reminders are counted exactly, however many there are" {
  (length, interval) = each((forever, 17us), (2000 * 365 * 24h, 1us), (forever, forever))
  score = stuck_for(length).with_reminders(interval).score(Setting { threshold: 1.0 })
  expect score.false_alarms == length.micros().ceil_div(interval.micros())
}

test "an interval is refused if a score couldn't hold the count" {
  expect stuck_for(forever).with_reminders(16us) fails :too_many_to_count
}

test "a reminder that would fall due after the last moment never comes" {
  recording = Recording([Sample { at: last - 3h, score: 1.0 }], [], forever)
  scorer = Scorer(recording, [], Window { max_lead: 0s, min_lead: 0s })
  (interval, snooze, count) = each((2h, 0s, 2), (3h, 0s, 1), (2h, 150m, 1), (1h, forever, 1))
  expect scorer.with_reminders(interval).score(Setting { threshold: 1.0, snooze }).false_alarms
    == count
}

test "a period's report doesn't list the reminders outside it" {
  scorer = stuck_for(forever).with_reminders(1s)
  period = Period { start: first + 1h, end: first + 1h + 2s }
  report = scorer.replay_in(period, Setting { threshold: 1.0 })
  expect report.reminders.map(judged => judged.at) == [first + 1h, first + 1h + 1s]
}
