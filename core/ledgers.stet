// Adds up any period's figures for one setting, and reads only that period's part of the history.

import ./alarms { Alarm, are_apart, ringing_within, starting_within }
import ./incidents { Incident, Window, catchers_of, closing_within, in_order }
import ./periods { Period }
import ./reminders { Tally }
import ./scores { Totals }
import ./stretches { Stretch, first_past }

// A setting's alarms over the whole history, with the one that caught each incident, and whether
// each was credited.
pub data Ledger { alarms: List<Alarm>, catchers: List<Size?>, credited: List<Bool> }

pub fn ledger_of(take alarms: List<Alarm>, incidents: [Incident], window: Window) -> Ledger {
  proved require in_order(incidents) and are_apart(alarms, 0s)

  catchers = catchers_of(incidents, alarms, window)
  var credited = List.filled(alarms.size, false)
  for catcher in catchers {
    if catcher is some(a) { credited[a] = true }
  }

  Ledger { alarms, catchers, credited }
}

// `reminded` and `observed` are the period's.
pub fn Ledger.totals_in(
  self,
  period: Period,
  reminded: Tally,
  observed: Duration,
  incidents: [Incident],
  window: Window,
  stretches: [Stretch],
) -> Totals {
  (first_incident, incidents_end) = closing_within(incidents, period, window)
  var catches: Size = 0, warning: i128 = 0
  for i in first_incident..incidents_end {
    a = @catchers[i] else continue
    catches += 1
    warning += (incidents[i].start - @alarms[a].start).micros()
  }

  (first_alarm, alarms_end) = starting_within(@alarms, period)
  uncredited = @credited[first_alarm..alarms_end].count(is_credited => not is_credited)
  (ringing, false_starts) = burden_within(@alarms, stretches, period)
  Totals {
    incidents: incidents_end - first_incident,
    catches,
    warning,
    false_alarms: false_starts + reminded.false_alarms,
    extra_alarms: uncredited - false_starts + reminded.extra_alarms,
    observed,
    ringing,
  }
}

// The period's ringing time, and how many false alarms start in it. The time is added up as an Int,
// since clamping each sum to a Duration would slow down a trial.
fn burden_within(alarms: [Alarm], stretches: [Stretch], period: Period) -> (Duration, Size) {
  var micros = 0, false_starts: Size = 0, next = first_past(stretches, period.start)
  for alarm in ringing_within(alarms, period) {
    start = max(alarm.start, period.start)
    end = min(alarm.end else period.end, period.end)
    while next < stretches.size and stretches[next].end <= start { next += 1 }

    // An alarm starts when there's data, so this stretch has its cause.
    if alarm.start >= period.start and stretches[next].cause is none { false_starts += 1 }

    while next < stretches.size and stretches[next].start < end {
      micros += min(end, stretches[next].end).micros() - max(start, stretches[next].start).micros()

      // The next alarm may ring in this stretch too.
      if stretches[next].end > end { break }
      next += 1
    }
  }

  (micros * 1us, false_starts)
}
