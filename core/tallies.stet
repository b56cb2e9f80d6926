// Counts a setting's reminders where they're about as many as the stretches, as when each sample
// goes stale before the next. A sweep does this for every candidate, so a stretch has to cost less
// here than a run does in `alarms_of`. That leaves no time to list the reminders, or to divide.

import ./alarms { Alarm, are_apart, ringing_within }
import ./periods { Period, all_time }
import ./reminders { Tally }
import ./stretches { Stretch, first_past }

// Where a stretch lies on a grid that has a line at each multiple of the reminder interval. It
// crosses `lines` of them, and its start and end are this many microseconds past the latest one.
pub data Placing { lines: Int, start_phase: Int, end_phase: Int }

// Past this, it's quicker to go from one reminder to the next, as `reminders_of` does.
const most_stretches_per_interval = 8

// Places each stretch of a recording with that span, unless most of them would have no reminder.
pub fn placings_of(stretches: [Stretch], interval: Duration, span: Duration) -> List<Placing>? {
  proved require interval > 0s

  if stretches.size / most_stretches_per_interval > span / interval { return none }
  stretches.map(stretch => placing_of(stretch, interval))
}

fn placing_of(stretch: Stretch, interval: Duration) -> Placing {
  proved require interval > 0s

  (start, end, step) = (stretch.start.micros(), stretch.end.micros(), interval.micros())
  Placing {
    lines: end.floor_div(step) - start.floor_div(step),
    start_phase: start.floor_mod(step),
    end_phase: end.floor_mod(step),
  }
}

// How many of the stretch's moments are `phase` microseconds past a line.
fn Placing.count(self, phase: Int) -> Int {
  @lines + Int(phase < @end_phase) - Int(phase < @start_phase)
}

// How many of the moments from `first` until just before `end` are in step with `first`.
fn steps_before(end: Moment, first: Moment, interval: Duration) -> Int {
  if end <= first { 0 } else { (end.micros() - first.micros() - 1) / interval.micros() + 1 }
}

// Counts the reminders that come in the period.
pub fn tally_in(
  alarms: [Alarm],
  snooze: Duration,
  interval: Duration,
  stretches: [Stretch],
  placings: [Placing],
  period: Period?,
) -> Tally {
  proved require are_apart(alarms, 0s) and interval > 0s and placings.size == stretches.size

  bounds = period else all_time
  wait = max(snooze, interval).round_up(interval)
  var total = 0, false_alarms = 0
  var next = first_past(stretches, bounds.start)
  for alarm in ringing_within(alarms, bounds) {
    first = alarm.start + wait
    from = max(first, bounds.start)
    end = min(alarm.end else bounds.end, bounds.end)
    if from >= end { continue }

    phase = first.micros().floor_mod(interval.micros())
    while next < stretches.size and stretches[next].end <= from { next += 1 }
    while next < stretches.size and stretches[next].start < end {
      stretch = stretches[next]

      // Only the stretches at the two ends can be cut short, and need a division.
      count = if from <= stretch.start and stretch.end <= end {
        placings[next].count(phase)
      } else {
        steps_before(min(end, stretch.end), first, interval)
          - steps_before(max(from, stretch.start), first, interval)
      }

      total += count
      if stretch.cause is none { false_alarms += count }

      // The next alarm may ring in this stretch too.
      if stretch.end > end { break }
      next += 1
    }
  }

  Tally { false_alarms, extra_alarms: total - false_alarms }
}
