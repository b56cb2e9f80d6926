// Splits the observed time by the incident that would explain an interruption. No setting changes
// this, so it's worked out once for a history.

part proofs/stretches

import ./alarms { unbroken_data }
import ./incidents { Incident, Window, in_order, is_cause }
import ./periods { Period, count_grows, moments_of, time_within }
import ./recording { Reading, Recording, is_observed }

// A stretch of unbroken data. It doesn't include its end. `cause` is the position of the first
// incident that explains each of its moments, if any does.
pub data Stretch { start: Moment, end: Moment, cause: Size? }

pub fn stretches_of(recording: Recording, incidents: [Incident], window: Window) -> List<Stretch> {
  proved require in_order(incidents)
  claim are_stretches_of(result, recording.readings, incidents, window)

  var stretches = List<Stretch>(), next: Size = 0
  runs = unbroken_data(recording)
  for done, run in runs {
    invariant follow_in_turn(stretches)
    invariant every at: Moment {
      is_covered(stretches, at)
        == (done > 0 and at < runs[done - 1].end and is_observed(recording.readings, at))
    }

    var start = run.start
    while start < run.end {
      invariant run.start <= start <= run.end and follow_in_turn(stretches)
      invariant every stretch in stretches { has_right_cause(stretch, incidents, window) }
      invariant every i in 0..next { incidents[i].is_over(start, window) }
      invariant every at: Moment {
        is_covered(stretches, at) == (at < start and is_observed(recording.readings, at))
      }

      decreases run.end.micros() - start.micros()

      while next < incidents.size and incidents[next].is_over(start, window) { next += 1 }

      var end = run.end, cause: Size? = none
      if incidents.get(next) is some(incident) {
        if incident.start - start > window.max_lead {
          end = min(end, incident.start - window.max_lead)
        } else {
          end = min(end, max(incident.end, incident.start - window.min_lead) + 1us)
          cause = next
        }
      }

      stretches.push(Stretch { start, end, cause })
      start = end
    }
  }

  stretches
}

// The position of the first stretch that goes on past that moment.
pub fn first_past(stretches: [Stretch], at: Moment) -> Size {
  proved require follow_in_turn(stretches)
  claim is_first_past(result, stretches, at)

  stretches.partition_point(stretch => stretch.end <= at)
}

// How many of the period's microseconds had data, given the first stretch past its start. They're
// added up as an Int, since clamping each sum to a Duration would slow down a trial.
pub fn micros_within(stretches: [Stretch], first: Size, period: Period) -> Int {
  proved require follow_in_turn(stretches) and is_first_past(first, stretches, period.start)
  claim result == covered_micros(stretches, period)

  var micros = 0, next = first
  while next < stretches.size and stretches[next].start < period.end {
    invariant next <= stretches.size and micros == covered_micros(stretches[..next], period)

    proof cover_one_more(stretches, next, period)
    micros += time_within(stretches[next].start, stretches[next].end, period).micros()
    next += 1
  }

  proof count_same(
    moments_of(period),
    at => is_covered(stretches[..next], at),
    at => is_covered(stretches, at),
  )
  micros
}

// The claims above are written in terms of these definitions.

// Whether the stretches have each observed moment once, and no other, with its cause.
pub spec fn are_stretches_of(
  stretches: [Stretch],
  readings: [Reading],
  incidents: [Incident],
  window: Window,
) -> Bool {
  follow_in_turn(stretches)
    and (every at: Moment { is_covered(stretches, at) == is_observed(readings, at) })
    and every stretch in stretches { has_right_cause(stretch, incidents, window) }
}

pub spec fn follow_in_turn(stretches: [Stretch]) -> Bool {
  (every stretch in stretches { stretch.start < stretch.end }) and every j in 0..stretches.size {
    every i in 0..j { stretches[i].end <= stretches[j].start }
  }
}

pub spec fn is_covered(stretches: [Stretch], at: Moment) -> Bool {
  any stretch in stretches { stretch.start <= at < stretch.end }
}

pub spec fn has_right_cause(stretch: Stretch, incidents: [Incident], window: Window) -> Bool {
  every at: Moment {
    if stretch.start <= at < stretch.end { is_cause(stretch.cause, at, incidents, window) }
  }
}

// Whether there's data at that moment, and no incident explains it.
pub spec fn is_unexplained(stretches: [Stretch], at: Moment) -> Bool {
  any stretch in stretches { stretch.start <= at < stretch.end and stretch.cause is none }
}

pub spec fn covered_micros(stretches: [Stretch], period: Period) -> Int {
  claim 0 <= result <= 1 << 60

  moments_of(period).count(at => is_covered(stretches, at))
}

pub spec fn is_first_past(first: Int, stretches: [Stretch], at: Moment) -> Bool {
  0 <= first <= stretches.size
    and every i, stretch in stretches { (stretch.end <= at) == (i < first) }
}
