import ./alarms { alarms_under }
import ./helpers { minute, recording_of }

fn walked(
  candidates: Candidates,
  recording: Recording,
  period: Period?,
) -> List<(Setting, Raised)> {
  var walk = Walk(candidates, recording, period), steps = List<(Setting, Raised)>()
  while walk.next() is some(step) { steps.push(step) }
  steps
}

fn settings_visited(candidates: Candidates) -> List<(F64, Duration, Duration)> {
  walked(candidates, recording_of("0"), none)
    .map(((setting, _)) => (setting.threshold, setting.hold, setting.snooze))
}

test "the snooze varies fastest, and the threshold slowest" {
  candidates = Candidates { thresholds: [8.0, 5.0], holds: [1m, 0s], snoozes: [0s, 9m] }
  expect settings_visited(candidates) == [
    (8.0, 1m, 0s),
    (8.0, 1m, 9m),
    (8.0, 0s, 0s),
    (8.0, 0s, 9m),
    (5.0, 1m, 0s),
    (5.0, 1m, 9m),
    (5.0, 0s, 0s),
    (5.0, 0s, 9m),
  ]
}

test "each setting comes with the alarms that it would have on its own" {
  recording = recording_of("0709990990")
  period = Period { start: minute(4), end: minute(8) }
  candidates = Candidates { thresholds: [8.0, 5.0], holds: [0s, 2m], snoozes: [0s, 5m] }
  raised_under = walked(candidates, recording, period)
  expect raised_under.size == 8
  for (setting, raised) in raised_under {
    expect raised == alarms_under(recording, setting, period)
  }
}

test "an empty list is refused before a bad setting, and otherwise the first bad one is" {
  bad = Candidates { thresholds: [1.0, 0.0 / 0.0], holds: [0s, -1s], snoozes: [0s, -2s] }
  expect settings_visited(bad) fails Problem.negative_snooze(-2s)
  expect settings_visited(Candidates { ..bad, snoozes: [0s] }) fails Problem.negative_hold(-1s)
  expect settings_visited(Candidates { ..bad, snoozes: [] }) fails Problem.no_candidates
}
