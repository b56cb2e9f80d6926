// Counts a setting's reminders where they're about as many as the stretches, as when each sample
// goes stale before the next. A sweep does this for every candidate, so a stretch has to cost less
// here than a run does in `alarms_of`. That leaves no time to list the reminders, or to divide.

part proofs/tallies

import ./alarms { Alarm, are_apart, is_ringing, reaches, ringing_within }
import ./periods { Period, all_time, count_gains, is_in, moments_of }
import ./reminders { Tally, any_falls_due, due_in, falls_due, is_in_step, most_reminders }
import ./stretches { Stretch, first_past, follow_in_turn, is_covered, is_unexplained }

// Where a stretch lies on a grid that has a line at each multiple of the reminder interval. It
// crosses `lines` of them, and its start and end are this many microseconds past the latest one.
pub data Placing { lines: Int, start_phase: Int, end_phase: Int }

// Past this, it's quicker to go from one reminder to the next, as `reminders_of` does.
const most_stretches_per_interval = 8

// Places each stretch of a recording with that span, unless most of them would have no reminder.
pub fn placings_of(stretches: [Stretch], interval: Duration, span: Duration) -> List<Placing>? {
  proved require interval > 0s
  claim if result is some(placings) { are_placings_of(placings, stretches, interval) }

  if stretches.size / most_stretches_per_interval > span / interval { return none }
  stretches.map(stretch => placing_of(stretch, interval))
}

fn placing_of(stretch: Stretch, interval: Duration) -> Placing {
  proved require interval > 0s

  (start, end, step) = (stretch.start.micros(), stretch.end.micros(), interval.micros())
  Placing {
    lines: end.floor_div(step) - start.floor_div(step),
    start_phase: start.floor_mod(step),
    end_phase: end.floor_mod(step),
  }
}

// How many of the stretch's moments are `phase` microseconds past a line.
fn Placing.count(self, phase: Int) -> Int {
  @lines + Int(phase < @end_phase) - Int(phase < @start_phase)
}

// How many of the moments from `first` until just before `end` are in step with `first`.
fn steps_before(end: Moment, first: Moment, interval: Duration) -> Int {
  proved require interval > 0s

  if end <= first { 0 } else { (end.micros() - first.micros() - 1) / interval.micros() + 1 }
}

// Counts the reminders that come in the period.
pub fn tally_in(
  alarms: [Alarm],
  snooze: Duration,
  interval: Duration,
  stretches: [Stretch],
  placings: [Placing],
  period: Period?,
) -> Tally {
  proved require are_apart(alarms, 0s) and are_placings_of(placings, stretches, interval)

  spec times = due_in(stretches, alarms, snooze, interval, period)
  proved require follow_in_turn(stretches) and times.size <= most_reminders
  claim result.false_alarms + result.extra_alarms == times.size
  claim result.false_alarms == times.count(at => is_unexplained(stretches, at))

  bounds = period else all_time
  ringing = ringing_within(alarms, bounds)
  wait = max(snooze, interval).round_up(interval)
  var total = 0, false_alarms = 0, next = first_past(stretches, bounds.start)
  for done, alarm in ringing {
    invariant are_due_counts(
      total,
      false_alarms,
      stretches,
      ringing[..done],
      snooze,
      interval,
      bounds,
    )
    invariant next <= stretches.size and every i in 0..next {
      done == ringing.size or stretches[i].end <= max(ringing[done].start, bounds.start)
    }

    first = alarm.start + wait
    due = Period {
      start: max(first, bounds.start),
      end: min(alarm.end else bounds.end, bounds.end),
    }

    proof ring_one_more(
      total, false_alarms, stretches, ringing, done, snooze, interval, bounds, first, due,
    )
    if due.start >= due.end { continue }

    (count, false_count) = count_steps(first, interval, due, stretches, placings, edit next)
    total += count
    false_alarms += false_count
  }

  proof others_are_silent(total, false_alarms, stretches, alarms, snooze, interval, period)
  Tally { false_alarms, extra_alarms: total - false_alarms }
}

// Counts the period's moments that have data and are in step with `first`, and then those of them
// that no incident explains. `next` moves on to the last stretch that this reads.
inline fn count_steps(
  first: Moment,
  interval: Duration,
  period: Period,
  stretches: [Stretch],
  placings: [Placing],
  edit next: Size,
) -> (Int, Int) {
  proved require are_placings_of(placings, stretches, interval) and follow_in_turn(stretches)
  proved require first <= period.start < period.end
  proved require next <= stretches.size and every i in 0..next { stretches[i].end <= period.start }
  claim are_step_counts(result.0, result.1, stretches, first, interval, period)
  claim next <= stretches.size and every i in 0..next { stretches[i].end <= period.end }

  while next < stretches.size and stretches[next].end <= period.start {
    invariant next <= stretches.size and every i in 0..next { stretches[i].end <= period.start }

    next += 1
  }

  phase = first.micros().floor_mod(interval.micros())
  var total = 0, false_alarms = 0, at = next
  while at < stretches.size and stretches[at].start < period.end {
    invariant next <= at <= stretches.size and every i in 0..next { stretches[i].end <= period.end }
    invariant every i in at..stretches.size { stretches[i].end > period.start }
    invariant are_step_counts(total, false_alarms, stretches[..at], first, interval, period)

    // Only the stretches at the two ends can be cut short, and need a division.
    stretch = stretches[at]
    count = if period.start <= stretch.start and stretch.end <= period.end {
      proof placing_counts_steps(stretch, first, interval)
      placings[at].count(phase)
    } else {
      steps_before(min(period.end, stretch.end), first, interval)
        - steps_before(max(period.start, stretch.start), first, interval)
    }

    proof step_one_more(total, false_alarms, count, stretches, at, first, interval, period)
    total += count
    if stretch.cause is none { false_alarms += count }
    next = at
    at += 1
  }

  proof later_stretches_add_nothing(total, false_alarms, stretches, at, first, interval, period)
  (total, false_alarms)
}

// The claims above are written in terms of these definitions.

pub spec fn are_placings_of(placings: [Placing], stretches: [Stretch], interval: Duration) -> Bool {
  interval > 0s
    and placings.size == stretches.size
    and every i, placing in placings { placing == placing_of(stretches[i], interval) }
}

spec fn are_step_counts(
  total: Int,
  false_alarms: Int,
  stretches: [Stretch],
  first: Moment,
  interval: Duration,
  period: Period,
) -> Bool {
  moments = moments_of(period)
  total == moments.count(at => is_covered(stretches, at) and is_in_step(at, first, interval))
    and false_alarms
      == moments.count(at => is_unexplained(stretches, at) and is_in_step(at, first, interval))
}
