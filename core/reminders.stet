// Works out when the pager repeats an alarm that's still ringing.

part proofs/reminders

import ./alarms { Alarm, any_starts, are_apart, is_ringing, ringing_within, starts_are_moments }
import ./incidents { Incident, Window, is_cause, is_false }
import ./periods { Period, all_time, is_in, moments_join, moments_of, moments_rise }
import ./problem { ReminderProblem }
import ./recording { Reading, Recording, is_observed, span_of }
import ./stretches {
  Stretch, are_stretches_of, first_past, follow_in_turn, is_covered, is_unexplained,
}

// Reminders that come at `first`, and then at each `interval` until just before `end`. They have
// the same cause, so a sweep can count them without listing them.
pub data Series { first: Moment, end: Moment, interval: Duration, cause: Size? }

// A Score counts in Sizes, which also need room for a whole list of alarms.
pub const most_reminders = Size.largest() - Size.max_items()

pub fn check_interval(interval: Duration, recording: Recording) fails ReminderProblem {
  claim succeeds == is_countable(interval, recording)

  if interval <= 0s { fail ReminderProblem.interval_not_positive(interval) }
  if span_of(recording) / interval >= most_reminders { fail ReminderProblem.too_many_to_count }
}

// The reminders that come in the period, as series in time order.
pub fn series_due(
  alarms: [Alarm],
  snooze: Duration,
  interval: Duration,
  stretches: [Stretch],
  period: Period?,
) -> List<Series> {
  proved require are_apart(alarms, 0s) and interval > 0s and follow_in_turn(stretches)
  claim times_of(result) == due_in(stretches, alarms, snooze, interval, period)
  claim every series in result { series.is_valid() and lies_in(series, stretches) }

  bounds = period else all_time
  ringing = ringing_within(alarms, bounds)
  var reminders = List<Series>(), next = first_past(stretches, bounds.start)
  for done, alarm in ringing {
    invariant every series in reminders { lies_in(series, stretches) }

    // The list has just the reminders of the alarms that are done.
    invariant every at: Moment {
      is_listed(reminders, at)
        == (is_in(at, period)
          and is_covered(stretches, at)
          and any_falls_due(ringing[..done], at, snooze, interval))
    }

    spec before = reminders
    end = min(alarm.end else bounds.end, bounds.end)
    var from = max(alarm.start + max(snooze, interval), bounds.start)
    while from < end {
      invariant from >= max(alarm.start + max(snooze, interval), bounds.start)
      invariant every series in reminders { series.end <= min(from, max(end, alarm.start)) }
      invariant next <= stretches.size and every i in 0..next {
        stretches[i].end <= min(from, max(end, max(alarm.start, bounds.start)))
      }

      invariant every at: Moment {
        is_listed(reminders, at)
          == (is_listed(before, at)
            or (at < from
              and is_in(at, period)
              and is_covered(stretches, at)
              and falls_due(alarm, at, snooze, interval)))
      }

      decreases end.micros() - from.micros()

      due = alarm.start + (from - alarm.start).round_up(interval)
      proof next_in_step(alarm.start, from, interval)
      if due >= end { break }

      while next < stretches.size and stretches[next].end <= due { next += 1 }
      stretch = stretches.get(next) else break
      if stretch.start <= due {
        from = min(stretch.end, end)
        reminders.push(Series { first: due, end: from, interval, cause: stretch.cause })
      } else {
        // Those that fall due before the data comes back are skipped.
        from = stretch.start
      }
    }
  }

  proof lists_just(
    reminders,
    period,
    at => is_covered(stretches, at) and any_falls_due(alarms, at, snooze, interval),
  )
  reminders
}

pub fn Series.count(self) -> Int {
  proved require @is_valid()
  claim result == @moments().size

  proof moments_are_steps(self)
  (@end - @first).micros().ceil_div(@interval.micros())
}

pub fn Series.times(self) -> List<Moment> {
  proved require @is_valid()
  claim result == @moments()

  proof moments_are_steps(self)
  List.filled_by(@count(), n => @first + n * @interval)
}

// The claims above are written in terms of these definitions.

pub spec fn is_countable(interval: Duration, recording: Recording) -> Bool {
  interval > 0s and span_of(recording).micros() / interval.micros() < most_reminders
}

// Whether a whole number of intervals lies between the two moments.
pub spec fn is_in_step(at: Moment, start: Moment, interval: Duration) -> Bool {
  interval > 0s and (at.micros() - start.micros()) % interval.micros() == 0
}

// Whether one of the alarm's reminders falls due at that moment, and isn't in its snooze.
pub spec fn falls_due(alarm: Alarm, at: Moment, snooze: Duration, interval: Duration) -> Bool {
  is_ringing(alarm, at)
    and at != alarm.start
    and is_in_step(at, alarm.start, interval)
    and at - alarm.start >= snooze
}

pub spec fn any_falls_due(
  alarms: [Alarm],
  at: Moment,
  snooze: Duration,
  interval: Duration,
) -> Bool {
  any alarm in alarms { falls_due(alarm, at, snooze, interval) }
}

// Each moment of the period at which a reminder comes, once and in order.
pub spec fn reminder_times(
  readings: [Reading],
  alarms: [Alarm],
  snooze: Duration,
  interval: Duration?,
  period: Period?,
) -> [Moment] {
  step = interval else return []
  moments_of(period)
    .filter(at => is_observed(readings, at) and any_falls_due(alarms, at, snooze, step))
}

// The same, with stretches in place of readings.
pub spec fn due_in(
  stretches: [Stretch],
  alarms: [Alarm],
  snooze: Duration,
  interval: Duration,
  period: Period?,
) -> [Moment] {
  moments_of(period)
    .filter(at => is_covered(stretches, at) and any_falls_due(alarms, at, snooze, interval))
}

pub spec fn Series.is_valid(self) -> Bool { @first < @end and @interval > 0s }

pub spec fn Series.moments(self) -> [Moment] {
  moments_of(Period { start: @first, end: @end }).filter(at => is_in_step(at, @first, @interval))
}

pub spec fn Series.false_count(self) -> Int {
  if @cause is none { @moments().size } else { 0 }
}

pub spec fn times_of(reminders: [Series]) -> [Moment] {
  reminders.flat_map(series => series.moments())
}

pub spec fn lies_in(series: Series, stretches: [Stretch]) -> Bool {
  any stretch in stretches {
    stretch.start <= series.first and series.end <= stretch.end and series.cause == stretch.cause
  }
}

// Whether each reminder has the right cause, and there aren't too many to count.
pub spec fn are_judged(reminders: [Series], incidents: [Incident], window: Window) -> Bool {
  times_of(reminders).size <= most_reminders and every series in reminders {
    series.is_valid()
      and (series.cause else -1) < incidents.size
      and every at in series.moments() { is_cause(series.cause, at, incidents, window) }
  }
}
