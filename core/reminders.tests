import ./alarms { Setting, alarms_under }
import ./helpers { incident, minute, recording_of }
import ./incidents { Incident, Window }
import ./stretches { stretches_of }

const plain = Setting { threshold: 5.0 }

fn series_in(
  chart: Str,
  interval: Duration,
  setting: Setting = plain,
  period: Period? = none,
  incidents: [Incident] = [],
) -> List<Series> {
  recording = recording_of(chart)
  stretches = stretches_of(recording, incidents, Window { max_lead: 3m, min_lead: 1m })
  alarms = alarms_under(recording, setting, period).alarms
  series_due(alarms, setting.snooze, interval, stretches, period)
}

fn minutes_of(reminders: [Series]) -> List<Int> {
  reminders.flat_map(series => series.times()).map(at => (at - minute(0)) / 1m)
}

test "reminders count from their own alarm's start, and none comes when it ends" {
  expect minutes_of(series_in("0999999099999", 2m)) == [3, 5, 10, 12]
  expect minutes_of(series_in("09999990", 2m, Setting { ..plain, hold: 1m })) == [4, 6]
  expect series_in("099090", 2m).is_empty()
}

test "a reminder in the snooze is skipped, and the later ones keep their times" {
  (snooze, expected) = each((2m, 2), (2m + 1us, 4), (3m, 4), (4m, 4), (4m + 1us, 6))
  expect minutes_of(series_in("999999999", 2m, Setting { ..plain, snooze }))
    == [2, 4, 6, 8].filter(at => at >= expected)
}

test "a reminder without data is skipped, and the later ones keep their times" {
  expect minutes_of(series_in("999....9999", 2m)) == [2, 8, 10]
  expect minutes_of(series_in("99.9.9.99..0", 2m)) == [8]
}

test "a reminder doesn't wait for the hold again after a loss of data" {
  expect minutes_of(series_in("9999..90", 2m, Setting { ..plain, hold: 2m })) == [6]
}

test "a period has the reminders from its start until just before its end" {
  period = Period { start: minute(4), end: minute(8) }
  expect minutes_of(series_in("99999999999", 2m, period: period)) == [4, 6]
}

test "a series ends where its cause does" {
  reminders = series_in("999999999999", 2m, incidents: [incident("a", 7, 8)])
  expect reminders.map(series => (minutes_of([series]), series.cause))
    == [([2], none), ([4, 6, 8], some(0)), ([10], none)]
}

test "reminders are counted without being listed" {
  expect series_in("999.9", 1us).map(series => series.count()) == [179_999_999, 60_000_000]
}
