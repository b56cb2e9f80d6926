import ./helpers { alarm, minute, recording_of }

fn alarms_in(chart: Str, hold: Duration = 0s, snooze: Duration = 0s) -> List<Alarm> {
  require hold >= 0s and snooze >= 0s

  alarms_of(runs_of(recording_of(chart), 5.0), hold, snooze, period: none).alarms
}

test "an alarm rings from a score that reaches the threshold until one that doesn't" {
  expect alarms_in("0459400099") == [alarm(2, 4), alarm(8, none)]
  expect alarms_in("04440").is_empty()
}

test "the score has to be still high when the hold has passed" {
  expect alarms_in("09909990", hold: 2m) == [alarm(6, 7)]
}

test "time without data starts the hold again" {
  expect alarms_in("99.99.9990", hold: 2m) == [alarm(8, 9)]
}

test "time without data doesn't clear an alarm" { expect alarms_in("09...99..0") == [alarm(1, 9)] }

test "a snooze drops the alarms inside it, and they don't prolong it" {
  expect alarms_in("9090909090", snooze: 4m) == [alarm(0, 1), alarm(4, 5), alarm(8, 9)]
}

test "a new alarm that outlasts the snooze starts when the snooze ends" {
  expect alarms_in("9099990", snooze: 4m) == [alarm(0, 1), alarm(4, 6)]
}

test "the hold runs during a snooze" {
  expect alarms_in("99099990", hold: 1m, snooze: 4m) == [alarm(1, 2), alarm(5, 7)]
}

test "an alarm that's still ringing doesn't ring again after the snooze" {
  expect alarms_in("999999990", snooze: 2m) == [alarm(0, 8)]
}

test "a snooze that ends without data doesn't start an alarm there" {
  expect alarms_in("909...90", snooze: 4m) == [alarm(0, 1), alarm(6, 7)]
}

test "a setting with no meaning is refused" {
  expect Setting { threshold: 0.0 / 0.0 }.check() fails Problem.nan_threshold
  expect Setting { threshold: 1.0, hold: -1s }.check() fails Problem.negative_hold(-1s)
  expect Setting { threshold: 1.0, snooze: -1s }.check() fails Problem.negative_snooze(-1s)
}

test "only a loss of data breaks the unbroken data" {
  expect unbroken_data(recording_of("0909..90")).map(run => (run.start, run.end))
    == [(minute(0), minute(4)), (minute(6), minute(8))]
}
