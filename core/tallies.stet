// Counts a setting's reminders, by their series or by the stretches. `Scorer.count_reminders` picks
// the quicker way.

part proofs/tallies

import ./alarms { Alarm, are_apart, is_ringing, reaches, ringing_within }
import ./incidents { Incident, Window, is_false }
import ./periods { Period, all_time, count_gains, is_in, moments_of }
import ./reminders {
  Series, any_falls_due, due_in, falls_due, is_in_step, most_reminders, times_of,
}
import ./stretches { Stretch, first_past, follow_in_turn, is_covered, is_unexplained }

// How many reminders were false alarms, and how many were extra ones.
pub data Tally { false_alarms: Size, extra_alarms: Size }

// Counts the reminders that `series_due` found. Finding them takes a division for each series.
pub fn tally_by_series(reminders: [Series]) -> Tally {
  proved require every series in reminders { series.is_valid() }
  proved require times_of(reminders).size <= most_reminders
  claim result.false_alarms + result.extra_alarms == times_of(reminders).size
  claim result.false_alarms == reminders.sum(series => series.false_count())

  var false_alarms: Size = 0, extra_alarms: Size = 0
  for done, series in reminders {
    invariant false_alarms + extra_alarms == times_of(reminders[..done]).size
    invariant false_alarms == reminders[..done].sum(earlier => earlier.false_count())

    prove times_of(reminders)
      == times_of(reminders[..done]) + series.moments() + times_of(reminders[done + 1..])
    if series.cause is none {
      false_alarms += series.count()
    } else {
      extra_alarms += series.count()
    }
  }

  Tally { false_alarms, extra_alarms }
}

// Where a stretch lies on a grid that has a line at each multiple of the reminder interval. It
// crosses `lines` of them, and its start and end are this many microseconds past the latest one.
// These types let `count` run with no guard, in fewer instructions.
pub data Placing { lines: Int where -(1 << 61) <= it <= 1 << 61, start_phase: u64, end_phase: u64 }

// Past this, it's quicker to go from one reminder to the next, as `series_due` does.
const most_stretches_per_interval = 8

// Places each stretch of a recording with that span, unless most of them would have no reminder.
pub fn placings_of(stretches: [Stretch], interval: Duration, span: Duration) -> List<Placing>? {
  proved require interval > 0s
  claim if result is some(placings) { are_placings_of(placings, stretches, interval) }

  if stretches.size / most_stretches_per_interval > span / interval { return none }
  stretches.map(stretch => placing_of(stretch, interval))
}

fn placing_of(stretch: Stretch, interval: Duration) -> Placing {
  proved require interval > 0s

  (start, end, step) = (stretch.start.micros(), stretch.end.micros(), interval.micros())
  Placing {
    lines: end.floor_div(step) - start.floor_div(step),
    start_phase: u64(start.floor_mod(step)),
    end_phase: u64(end.floor_mod(step)),
  }
}

// How many of the stretch's moments are `phase` microseconds past a line.
fn Placing.count(self, phase: u64) -> Int {
  @lines + Int(phase < @end_phase) - Int(phase < @start_phase)
}

// How many of the moments from `first` until just before `end` are in step with `first`.
fn steps_before(end: Moment, first: Moment, interval: Duration) -> Int {
  proved require interval > 0s

  if end <= first { 0 } else { (end.micros() - first.micros() - 1) / interval.micros() + 1 }
}

// How many of the stretch's moments are in the period, and in step with `first`.
inline fn steps_within(stretch: Stretch, period: Period, first: Moment, interval: Duration) -> Int {
  proved require interval > 0s

  steps_before(min(stretch.end, period.end), first, interval)
    - steps_before(max(stretch.start, period.start), first, interval)
}

// Counts the reminders that come in the period, where they're about as many as the stretches, as
// when each sample goes stale before the next. A sweep does this for every candidate, so a stretch
// has to cost less here than a run does in `alarms_of`. That leaves no time to find the series, or
// to divide.
pub fn tally_by_stretches(
  alarms: [Alarm],
  snooze: Duration,
  interval: Duration,
  stretches: [Stretch],
  placings: [Placing],
  period: Period?,
) -> Tally {
  proved require are_apart(alarms, 0s) and are_placings_of(placings, stretches, interval)

  spec times = due_in(stretches, alarms, snooze, interval, period)
  proved require follow_in_turn(stretches) and times.size <= most_reminders
  claim result.false_alarms + result.extra_alarms == times.size
  claim result.false_alarms == times.count(at => is_unexplained(stretches, at))

  bounds = period else all_time
  ringing = ringing_within(alarms, bounds)
  wait = max(snooze, interval).round_up(interval)
  var total = 0, false_alarms = 0, next = first_past(stretches, bounds.start)
  for done, alarm in ringing {
    invariant are_due_counts(
      total,
      false_alarms,
      stretches,
      ringing[..done],
      snooze,
      interval,
      bounds,
    )
    invariant next <= stretches.size and every i in 0..next {
      done == ringing.size or stretches[i].end <= max(ringing[done].start, bounds.start)
    }

    first = alarm.start + wait
    due = Period {
      start: max(first, bounds.start),
      end: min(alarm.end else bounds.end, bounds.end),
    }

    proof one_more_alarm_reminds(
      total, false_alarms, stretches, ringing, done, snooze, interval, bounds, first, due,
    )
    if due.start >= due.end { continue }

    (count, false_count) = count_steps(first, interval, due, stretches, placings, edit next)
    total += count
    false_alarms += false_count
  }

  proof others_are_silent(total, false_alarms, stretches, alarms, snooze, interval, period)
  Tally { false_alarms, extra_alarms: total - false_alarms }
}

// Counts the period's moments that have data and are in step with `first`, and then those of them
// that no incident explains. `next` moves on past the stretches that end by the period's end.
inline fn count_steps(
  first: Moment,
  interval: Duration,
  period: Period,
  stretches: [Stretch],
  placings: [Placing],
  edit next: Size,
) -> (Int, Int) {
  proved require are_placings_of(placings, stretches, interval) and follow_in_turn(stretches)
  proved require first <= period.start < period.end
  proved require next <= stretches.size and every i in 0..next { stretches[i].end <= period.start }
  claim are_step_counts(result.0, result.1, stretches, first, interval, period)
  claim next <= stretches.size and every i in 0..next { stretches[i].end <= period.end }

  while next < stretches.size and stretches[next].end <= period.start {
    invariant next <= stretches.size and every i in 0..next { stretches[i].end <= period.start }

    next += 1
  }

  // The first stretch and the last may be cut short, so they need a division.
  var total = 0, false_alarms = 0
  prove are_step_counts(0, 0, stretches[..next], first, interval, period)
  if stretches.get(next) is some(stretch) and stretch.start < period.start {
    total = steps_within(stretch, period, first, interval)
    if stretch.cause is none { false_alarms = total }
    proof step_one_more(0, 0, total, stretches, next, first, interval, period)
    if stretch.end > period.end {
      proof later_stretches_add_nothing(
        total,
        false_alarms,
        stretches,
        next + 1,
        first,
        interval,
        period,
      )
      return (total, false_alarms)
    }

    next += 1
  }

  // This is where a sweep spends its time, so the loop is kept as short as it can be.
  phase = u64(first.micros().floor_mod(interval.micros()))
  while next < stretches.size and stretches[next].end <= period.end {
    invariant next <= stretches.size and every i in 0..next { stretches[i].end <= period.end }
    invariant every i in next..stretches.size { stretches[i].start >= period.start }
    invariant are_step_counts(total, false_alarms, stretches[..next], first, interval, period)

    count = placings[next].count(phase)
    proof placing_counts_steps(stretches[next], first, interval)
    proof step_one_more(total, false_alarms, count, stretches, next, first, interval, period)
    total += count
    if stretches[next].cause is none { false_alarms += count }
    next += 1
  }

  spec var counted = next
  if stretches.get(next) is some(stretch) and stretch.start < period.end {
    count = steps_within(stretch, period, first, interval)
    proof step_one_more(total, false_alarms, count, stretches, next, first, interval, period)
    total += count
    if stretch.cause is none { false_alarms += count }
    spec counted += 1
  }

  proof later_stretches_add_nothing(
    total, false_alarms, stretches, counted, first, interval, period,
  )
  (total, false_alarms)
}

// The claims above are written in terms of these definitions.

// Whether each of the moments is counted once: as false if no incident explains it, or else as
// extra.
pub spec fn is_tally_of(
  tally: Tally,
  times: [Moment],
  incidents: [Incident],
  window: Window,
) -> Bool {
  tally.false_alarms == times.count(at => is_false(at, incidents, window))
    and tally.false_alarms + tally.extra_alarms == times.size
}

pub spec fn are_placings_of(placings: [Placing], stretches: [Stretch], interval: Duration) -> Bool {
  interval > 0s
    and placings.size == stretches.size
    and every i, placing in placings { placing == placing_of(stretches[i], interval) }
}

spec fn are_step_counts(
  total: Int,
  false_alarms: Int,
  stretches: [Stretch],
  first: Moment,
  interval: Duration,
  period: Period,
) -> Bool {
  moments = moments_of(period)
  total == moments.count(at => is_covered(stretches, at) and is_in_step(at, first, interval))
    and false_alarms
      == moments.count(at => is_unexplained(stretches, at) and is_in_step(at, first, interval))
}
