// Works out when the pager repeats an alarm that's still ringing.

import ./alarms { Alarm, are_apart, is_ringing }
import ./periods { Period, all_time }
import ./problem { ReminderProblem }
import ./recording { Recording, span_of }
import ./stretches { Stretch, follow_in_turn }

// Reminders that come at `first`, and then at each `interval` until just before `end`. They have
// the same cause, so a sweep can count them without listing them.
pub data Series { first: Moment, end: Moment, interval: Duration, cause: Size? }

// How many reminders were false alarms, and how many were extra ones.
pub data Tally { false_alarms: Size, extra_alarms: Size }

// A Score counts in Sizes, which also need room for a whole list of alarms.
pub const most_reminders = Size.largest() - Size.max_items()

pub fn check_interval(interval: Duration, recording: Recording) fails ReminderProblem {
  if interval <= 0s { fail ReminderProblem.interval_not_positive(interval) }
  if span_of(recording) / interval >= most_reminders { fail ReminderProblem.too_many_to_count }
}

// The reminders that come in the period, in time order.
pub fn reminders_of(
  alarms: [Alarm],
  snooze: Duration,
  interval: Duration,
  stretches: [Stretch],
  period: Period?,
) -> List<Series> {
  proved require are_apart(alarms, 0s) and interval > 0s and follow_in_turn(stretches)

  bounds = period else all_time
  var reminders = List<Series>(), next: Size = 0
  for alarm in alarms {
    end = min(alarm.end else bounds.end, bounds.end)
    var from = max(alarm.start + max(snooze, interval), bounds.start)
    while from < end {
      due = alarm.start + (from - alarm.start).round_up(interval)
      if due >= end { break }

      while next < stretches.size and stretches[next].end <= due { next += 1 }
      stretch = stretches.get(next) else break
      if stretch.start <= due {
        from = min(stretch.end, end)
        reminders.push(Series { first: due, end: from, interval, cause: stretch.cause })
      } else {
        // Those that fall due before the data comes back are skipped.
        from = stretch.start
      }
    }
  }

  reminders
}

pub fn tally_of(reminders: [Series]) -> Tally {
  var false_alarms: Size = 0, extra_alarms: Size = 0
  for series in reminders {
    if series.cause is none {
      false_alarms += series.count()
    } else {
      extra_alarms += series.count()
    }
  }

  Tally { false_alarms, extra_alarms }
}

pub fn Series.count(self) -> Int {
  proved require @first < @end and @interval > 0s

  (@end - @first).micros().ceil_div(@interval.micros())
}

pub fn Series.times(self) -> List<Moment> {
  proved require @first < @end and @interval > 0s

  List.filled_by(@count(), n => @first + n * @interval)
}
