import ./alarms { Setting, alarms_under }
import ./helpers { incident, minute, recording_of }
import ./stretches { stretches_of }

// For an incident at minute 10, this is from minute 4 to minute 8.
const usual = Window { max_lead: 6m, min_lead: 2m }
const no_reminders = Tally { false_alarms: 0, extra_alarms: 0 }

fn totals_between(start: Int, end: Int) -> Totals {
  //                        0         10        20
  recording = recording_of("0900099..990900000000999")
  incidents = [incident("a", 10, 12), incident("b", 20, 20)]
  period = Period { start: minute(start), end: minute(end) }
  stretches = stretches_of(recording, incidents, usual)
  alarms = alarms_under(recording, Setting { threshold: 5.0 }, none).alarms
  ledger_of(alarms, incidents, usual).totals_in(
    period,
    no_reminders,
    recording.observed_in(period),
    incidents,
    usual,
    stretches,
    proof_only(recording.readings[..]),
  )
}

test "a period that has the whole history has all of its figures" {
  expect totals_between(-9, 99) == Totals {
    incidents: 2,
    catches: 1,
    total_warning_micros: 5m.micros(),
    false_alarms: 2,
    extra_alarms: 1,
    observed: 22m,
    ringing: 9m,
  }
}

test "a period has a catch whose window closes in it, and the ringing of an earlier alarm" {
  expect totals_between(6, 10) == Totals {
    incidents: 1,
    catches: 1,
    total_warning_micros: 5m.micros(),
    false_alarms: 0,
    extra_alarms: 0,
    observed: 2m,
    ringing: 2m,
  }
}

test "a period has an alarm at its start, but not one at its end" {
  totals = totals_between(12, 21)
  expect totals.extra_alarms == 1 and totals.false_alarms == 0 and totals.ringing == 1m
}
