import ./core/helpers { alarm, gap, incident, recording_of, sample }

// For an incident at minute 10, this is from minute 4 to minute 8.
const usual = Window { max_lead: 6m, min_lead: 2m }
const plain = Setting { threshold: 5.0 }

test "a score counts each alarm once" {
  //       0         10        20        30
  chart = "090009090090000000000000000009000000"
  score =
    Scorer(recording_of(chart), [incident("a", 10, 12), incident("b", 30, 32)], usual).score(plain)

  expect score == Score {
    setting: plain,
    catches: 1,
    misses: 1,
    lateness: 150s,
    warning: 5m,
    false_alarms: 1,
    false_alarms_per_day: 40.0,
    extra_alarms: 3,
    observed: 36m,
    needless_alarms_per_day: 160.0,
    ringing: 5m,
    ringing_share: 5.0 / 36.0,
  }
}

test "ringing time leaves out a hold, a snooze and time without data" {
  (chart, setting, ringing) = each(
    ("0000", plain, 0s),
    ("0999", plain, 3m),
    ("099...990", plain, 4m),
    ("09999.990", Setting { ..plain, hold: 3m }, 3m),
    ("909999990", Setting { ..plain, snooze: 5m }, 4m),
  )

  expect Scorer(recording_of(chart), [], usual).score(setting).ringing == ringing
}

test "a detector that's stuck high catches nothing, even if its data comes and goes" {
  chart = each("999999999999", "999..9999999")
  score = Scorer(recording_of(chart), [incident("a", 10, 11)], usual).score(plain)
  expect score.catches == 0 and score.false_alarms == 1
  expect score.lateness == 4m and score.warning is none
}

test "time without data doesn't dilute false alarms, whether or not it was declared" {
  samples = [sample(0, 9.0), sample(60, 0.0), sample(100_000, 0.0)]
  recording = Recording(samples, each([], [gap(120, 100_000)]), 1h)
  expect Scorer(recording, [], usual).score(plain).false_alarms_per_day == 8.0
}

test "a gap from the end of the recording keeps the last score from counting as observed" {
  samples = [sample(0, 9.0), sample(30, 0.0)]
  stale_after = each(24h, Duration.from_seconds(Int.max_value()))
  end = samples[1].at + 30m
  recording = Recording(samples, [Gap { start: end, end: end + stale_after }], stale_after)
  expect Scorer(recording, [], usual).score(plain).false_alarms_per_day == 24.0
}

test "an incident with no data before it is a miss" {
  score = Scorer(recording_of("000"), [incident("a", 500, 501)], usual).score(plain)
  expect score.catches == 0 and score.misses == 1
}

test "with no incidents, nothing is late and every alarm is false" {
  score = Scorer(recording_of("9090"), [], usual).score(plain)
  expect score.lateness == 0s and score.warning is none and score.false_alarms == 2
}

test "bad incidents, windows and settings are refused" {
  recording = recording_of("0")
  expect Scorer(recording, [incident("a", 2, 1)], usual) fails Problem.backward_incident("a")
  expect Scorer(recording, [], Window { max_lead: 0s, min_lead: 1s }) fails Problem.backward_window
  expect Scorer(recording, [], usual)
    .score(Setting { ..plain, hold: -1s }) fails Problem.negative_hold(-1s)
}

fn replay(chart: Str, incidents: [Incident]) -> Report {
  Scorer(recording_of(chart), incidents, usual).replay(plain)
}

test "a report credits one alarm for an incident, and names the rest" {
  report = replay("090009090090", [incident("a", 10, 12)])
  expect report.incidents.map(judged => judged.outcome) == [:caught(alarm(5, 6))]
  expect report.alarms.map(judged => judged.verdict)
    == [:false_alarm, :credited("a"), :extra("a"), :extra("a")]
}

test "a report says why an incident was missed" {
  (chart, reason) = each(
    ("0000.....0000", Miss.no_data),
    ("0000....00000", Miss.no_alarm),
    ("00000....0000", Miss.no_alarm),
    ("0009900000000", Miss.already_ringing),
    ("0009000000000", Miss.no_alarm),
    ("0000000009000", Miss.too_late),
    ("0000000000090", Miss.too_late),
    ("0000000000009", Miss.no_alarm),
  )

  expect replay(chart, [incident("a", 10, 11)]).incidents[0].outcome == :missed(reason)
}

test "an alarm that could warn of two incidents goes to the earlier one" {
  report = replay("000000900000", [incident("b", 11, 11), incident("a", 10, 10)])
  expect report.incidents.map(judged => (judged.incident.id, judged.outcome))
    == [("a", :caught(alarm(6, 7))), ("b", :missed(:alarm_taken))]
}

test "a sweep scores every combination, in order" {
  scorer = Scorer(recording_of("070099909900"), [incident("a", 10, 11)], usual)
  candidates = Candidates { thresholds: [8.0, 5.0], holds: [0s, 2m], snoozes: [0s, 9m] }
  scores = scorer.sweep(candidates)
  expect scores.size == 8
  expect scores[1].setting == Setting { threshold: 8.0, snooze: 9m }
  expect scores[6].setting == Setting { threshold: 5.0, hold: 2m }
  for score in scores { expect score == scorer.score(score.setting) }
}

test "a hold trades warning time for fewer false alarms" {
  scorer = Scorer(recording_of("090099990000"), [incident("a", 10, 11)], usual)
  best = scorer.best(Candidates { thresholds: [5.0], holds: [0s, 1m, 2m, 9m] })
  expect best.map(score => (score.setting.hold, score.lateness, score.false_alarms))
    == [(1m, 1m, 0), (0s, 0s, 1)]
}

test "missing an incident never makes a setting look less late" {
  //       0         10        20
  chart = "00009000000000000600000"
  scorer = Scorer(recording_of(chart), [incident("a", 10, 11), incident("b", 20, 21)], usual)
  best = scorer.best(Candidates { thresholds: [8.0, 5.0] })
  expect best.map(score => score.setting.threshold) == [5.0]
}

test "a candidate that's listed twice is among the best twice" {
  scorer = Scorer(recording_of("000090000000"), [incident("a", 10, 11)], usual)
  best = scorer.best(Candidates { thresholds: [5.0, 10.0, 5.0] })
  expect best.map(score => score.setting.threshold) == [5.0, 5.0]
}

test "candidates that are missing or bad are refused" {
  scorer = Scorer(recording_of("0"), [], usual)
  expect scorer.best(Candidates { thresholds: [] }) fails Problem.no_candidates
  expect scorer.best(Candidates { thresholds: [1.0], holds: [] }) fails Problem.no_candidates
  expect scorer.best(Candidates { thresholds: [1.0, 0.0 / 0.0] }) fails Problem.nan_threshold
  expect scorer.best(Candidates {
    thresholds: [1.0],
    snoozes: [0s, -1s],
  }) fails Problem.negative_snooze(-1s)
}
