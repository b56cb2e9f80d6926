// Adds up any period's figures for one setting, and reads only that period's part of the history.

part proofs/ledgers

import ./alarms { Alarm, any_rings, are_apart, ringing_micros, ringing_within, starting_within }
import ./incidents {
  Incident, Window, catchers_of, catches_leave_false_alarms, credited_count, in_order,
  is_assignment, is_false, is_taken, starts_in,
}
import ./periods { Period, count_gains, is_in, moments_of }
import ./recording { Reading, is_observed }
import ./reminders { most_reminders }
import ./scores { Totals, are_totals_of, catches_within }
import ./stretches {
  Stretch, are_stretches_of, covered_micros, first_past, follow_in_turn, is_covered, is_unexplained,
  micros_within,
}
import ./tallies { Tally }

// A setting's alarms over the whole history, with the one that caught each incident, and whether
// each was credited.
pub data Ledger { alarms: List<Alarm>, catchers: List<Size?>, credited: List<Bool> }

pub fn ledger_of(take alarms: List<Alarm>, incidents: [Incident], window: Window) -> Ledger {
  proved require in_order(incidents) and are_apart(alarms, 0s)
  claim result.alarms == old alarms and result.is_valid(incidents, window)

  catchers = catchers_of(incidents, alarms, window)
  var credited = List.filled(alarms.size, false)
  for done, catcher in catchers {
    invariant credited.size == alarms.size
      and every a, is_credited in credited { is_credited == is_taken(a, catchers[..done]) }

    if catcher is some(a) { credited[a] = true }
  }

  Ledger { alarms, catchers, credited }
}

// `reminded` and `observed` are the period's. This gives what `totals_of` in scores.stet does. That
// one goes through all the incidents, and has its ringing time from a pass over the whole history,
// which is too slow to repeat for each of a timeline's periods or a trial's parts.
pub fn Ledger.totals_in(
  self,
  period: Period,
  reminded: Tally,
  observed: Duration,
  incidents: [Incident],
  window: Window,
  stretches: [Stretch],
  readings: ProofOnly<[Reading]>,
) -> Totals {
  proved require @is_valid(incidents, window) and period.start < period.end
  proved require are_stretches_of(stretches, readings, incidents, window)
  proved require every alarm in @alarms { is_observed(readings, alarm.start) }
  proved require reminded.false_alarms + reminded.extra_alarms <= most_reminders
  claim are_totals_of(
    result, @catchers, incidents, @alarms, reminded.false_alarms, reminded.extra_alarms, window,
    period,
  )
  claim result.observed == observed
  claim result.ringing.micros() == ringing_micros(@alarms, readings, period)

  (incident_count, catches, total_warning_micros) =
    catches_within(@catchers, incidents, @alarms, window, period)
  (first_alarm, alarms_end) = starting_within(@alarms, period)
  uncredited = @credited[first_alarm..alarms_end].count(is_credited => not is_credited)
  (ringing, false_starts) = burden_within(@alarms, stretches, period)
  proof uncredited_are_the_rest(self, first_alarm, alarms_end, incidents, window, period)
  proof stretches_stand_in(@alarms, stretches, readings, incidents, window, period)
  proof catches_leave_false_alarms(@catchers, incidents, @alarms, window, period)
  Totals {
    incidents: incident_count,
    catches,
    total_warning_micros,
    false_alarms: false_starts + reminded.false_alarms,
    extra_alarms: uncredited - false_starts + reminded.extra_alarms,
    observed,
    ringing: ringing * 1us,
  }
}

// The period's ringing time in microseconds, and how many false alarms start in it.
fn burden_within(alarms: [Alarm], stretches: [Stretch], period: Period) -> (Int, Size) {
  proved require are_apart(alarms, 0s) and follow_in_turn(stretches) and period.start < period.end
  proved require every alarm in alarms { is_covered(stretches, alarm.start) }
  claim result.0 == rung_within(alarms, stretches, period)
  claim result.1
    == alarms.count(alarm => is_in(alarm.start, period) and is_unexplained(stretches, alarm.start))

  ringing = ringing_within(alarms, period)
  var micros = 0, false_starts: Size = 0, next = first_past(stretches, period.start)
  for done, alarm in ringing {
    invariant micros == rung_within(ringing[..done], stretches, period)
    invariant false_starts == ringing[..done].count(
      earlier => is_in(earlier.start, period) and is_unexplained(stretches, earlier.start)
    )
    invariant next <= stretches.size and every i in 0..next {
      done == ringing.size or stretches[i].end <= max(ringing[done].start, period.start)
    }

    rung = Period {
      start: max(alarm.start, period.start),
      end: min(alarm.end else period.end, period.end),
    }

    while next < stretches.size and stretches[next].end <= rung.start {
      invariant next <= stretches.size and every i in 0..next { stretches[i].end <= rung.start }

      next += 1
    }

    proof one_more_alarm_rings(ringing, done, stretches, period, rung)
    micros += micros_within(stretches, next, rung)

    // An alarm starts when there's data, so this stretch has its cause.
    if alarm.start >= period.start and stretches[next].cause is none { false_starts += 1 }
  }

  proof count_same(
    moments_of(period),
    at => is_covered(stretches, at) and any_rings(ringing, at),
    at => is_covered(stretches, at) and any_rings(alarms, at),
  )
  (micros, false_starts)
}

// The claims above are written in terms of these definitions.

pub spec fn Ledger.is_valid(self, incidents: [Incident], window: Window) -> Bool {
  in_order(incidents)
    and are_apart(@alarms, 0s)
    and @catchers == catchers_of(incidents, @alarms, window)
    and is_assignment(@catchers, incidents, @alarms, window)
    and @credited.size == @alarms.size
    and every a, is_credited in @credited { is_credited == is_taken(a, @catchers) }
}

spec fn rung_within(alarms: [Alarm], stretches: [Stretch], period: Period) -> Int {
  claim 0 <= result <= 1 << 60

  moments_of(period).count(at => is_covered(stretches, at) and any_rings(alarms, at))
}
