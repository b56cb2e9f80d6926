import ./helpers { incident, minute, recording_of }

// For an incident at minute 10, this is from minute 4 to minute 8.
const usual = Window { max_lead: 6m, min_lead: 2m }

test "only a loss of data splits a history without incidents" {
  expect stretches_of(recording_of("0909..90"), [], usual) == [
    Stretch { start: minute(0), end: minute(4), cause: none },
    Stretch { start: minute(6), end: minute(8), cause: none },
  ]
}

test "an incident explains the time from its window's opening to its own last moment" {
  expect stretches_of(recording_of("000000.0000000"), [incident("a", 10, 11)], usual) == [
    Stretch { start: minute(0), end: minute(4), cause: none },
    Stretch { start: minute(4), end: minute(6), cause: 0 },
    Stretch { start: minute(7), end: minute(11) + 1us, cause: 0 },
    Stretch { start: minute(11) + 1us, end: minute(14), cause: none },
  ]
}

test "a window that closes after its incident has ended explains the time until then" {
  late = Window { max_lead: 0s, min_lead: -3m }
  expect stretches_of(recording_of("00000"), [incident("a", 0, 1)], late) == [
    Stretch { start: minute(0), end: minute(3) + 1us, cause: 0 },
    Stretch { start: minute(3) + 1us, end: minute(5), cause: none },
  ]
}

test "time that several incidents explain goes to the earliest" {
  overlapping = [incident("long", 6, 10), incident("inside", 7, 8), incident("later", 9, 20)]
  expect stretches_of(recording_of("00000000000000"), overlapping, usual) == [
    Stretch { start: minute(0), end: minute(10) + 1us, cause: 0 },
    Stretch { start: minute(10) + 1us, end: minute(14), cause: 2 },
  ]
}
