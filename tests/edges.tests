// Tries a microsecond on each side of every edge, with lengths of time that are realistic.

import alarmscore {
  Gap, Incident, Miss, Outcome, Recording, Report, Sample, Scorer, Setting, Verdict, Window,
}

const noon = Moment.from_seconds(1_796_126_400)

// The window is from 11:00 to 11:45.
const outage = Incident { id: "outage", start: noon, end: noon + 30m }
const window = Window { max_lead: 1h, min_lead: 15m }
const plain = Setting { threshold: 1.0 }

fn high(after_noon: Duration) -> Sample { Sample { at: noon + after_noon, score: 1.0 } }
fn low(after_noon: Duration) -> Sample { Sample { at: noon + after_noon, score: 0.0 } }

fn replay(samples: [Sample], setting: Setting = plain, gaps: [Gap] = []) -> Report {
  Scorer(Recording(samples, gaps, stale_after: 3h), [outage], window).replay(setting)
}

fn starts(report: Report) -> List<Duration> {
  report.alarms.map(judged => judged.alarm.start - noon)
}

test "the edges of a window and of an incident" {
  (start, verdict, lateness) = each(
    (-1h - 1us, Verdict.false_alarm, 45m),
    (-1h, Verdict.credited("outage"), 0s),
    (-1h + 1us, Verdict.credited("outage"), 1us),
    (-15m - 1us, Verdict.credited("outage"), 45m - 1us),
    (-15m, Verdict.credited("outage"), 45m),
    (-15m + 1us, Verdict.extra("outage"), 45m),
    (30m, Verdict.extra("outage"), 45m),
    (30m + 1us, Verdict.false_alarm, 45m),
  )

  report = replay([low(-2h), high(start)])
  expect report.alarms.map(judged => judged.verdict) == [verdict]
  expect report.score.lateness == lateness
}

test "the edge of a hold" {
  setting = Setting { ..plain, hold: 10m }
  expect starts(replay([high(0s), low(10m)], setting)).is_empty()
  expect starts(replay([high(0s), low(10m + 1us)], setting)) == [10m]
}

test "the edge of a snooze" {
  setting = Setting { ..plain, snooze: 1h }
  expect starts(replay([high(0s), low(1m), high(2m), low(1h)], setting)) == [0s]
  expect starts(replay([high(0s), low(1m), high(2m), low(1h + 1us)], setting)) == [0s, 1h]
  expect starts(replay([high(0s), low(1m), high(1h + 1us)], setting)) == [0s, 1h + 1us]
}

test "the edges of a gap" {
  (at, observed) = each((-1us, 1us), (0s, 0s), (1h - 1us, 0s), (1h, 5m))
  recording = Recording([low(-9h), high(at)], [Gap { start: noon, end: noon + 1h }], 5m)
  expect recording.observed() == 5m + observed
}

test "a microsecond without data starts the hold again" {
  setting = Setting { ..plain, hold: 4h }
  expect starts(replay([high(0s), high(3h), high(6h)], setting)) == [4h]
  expect starts(replay([high(0s), high(3h + 1us), high(6h)], setting)) == [7h + 1us]

  blink = Gap { start: noon + 1h - 1us, end: noon + 1h }
  expect starts(replay([high(0s), high(1h), high(3h)], setting, [blink])) == [5h]
}

test "the edges of the reasons for a miss" {
  (samples, reason): (List<Sample>, Miss) = each(
    ([low(-4h), low(-15m + 1us)], Miss.no_data),
    ([low(-4h + 1us), low(-15m + 1us)], Miss.no_alarm),
    ([low(-4h), low(-15m)], Miss.no_alarm),
    ([high(-2h), low(-1h)], Miss.no_alarm),
    ([high(-2h), low(-1h + 1us)], Miss.already_ringing),
    ([low(-2h), high(30m)], Miss.too_late),
    ([low(-2h), high(30m + 1us)], Miss.no_alarm),
  )

  expect replay(samples).incidents[0].outcome == Outcome.missed(reason)
}
