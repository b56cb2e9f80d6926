// Works out when the detector had data, and what its score was then.

part proofs/recording

import ./periods { Period, count_grows, moments_of, time_within }
import ./problem { Problem }

pub data Sample { at: Moment, score: F64 }

// A period without data. It includes its start but not its end.
pub data Gap { start: Moment, end: Moment }

// A score, and the time for which it stood. It includes its start but not its end.
pub data Reading { start: Moment, end: Moment, score: F64 }

// Any time outside the readings is time without data.
pub type Recording { pub readonly readings: List<Reading> }
  claim @readings.size > 0 and in_order(@readings)

// A score stands until the next sample, the next gap or `stale_after`, whichever comes first. The
// samples and the gaps may be in any order, and gaps may overlap.
pub fn Recording.new(samples: [Sample], gaps: [Gap], stale_after: Duration) -> Recording
    fails Problem {
  claim never panics
  claim terminates
  claim if succeeds {
    every reading in result.readings {
      (every gap in gaps { not overlaps(reading, gap) })
        and any sample in samples { comes_from(reading, sample, stale_after) }
    }
  }

  // The readings have a score at exactly the moments when a sample stands.
  claim if succeeds { lose_nothing(result.readings, samples, gaps, stale_after) }
  claim if succeeds { invent_nothing(result.readings, samples, gaps, stale_after) }

  // Nothing is refused but input with no clear meaning, or with no data.
  claim succeeds
    == (stale_after > 0s
      and are_clear_outside(samples, gaps)
      and (every gap in gaps { gap.start <= gap.end })
      and any sample in samples { stands(sample, sample.at, samples, gaps, stale_after) })

  if stale_after <= 0s { fail Problem.stale_at_once }
  if gaps.first_where(gap => gap.end < gap.start) is some(gap) {
    fail Problem.backward_gap(gap.start)
  }

  sorted_samples = samples.sorted_by(sample => sample.at)
  sorted_gaps = gaps.filter(gap => gap.start < gap.end).sorted_by(gap => gap.start)
  check_scores(sorted_samples, sorted_gaps)

  readings = readings_of(sorted_samples, sorted_gaps, stale_after)
  if readings.is_empty() { fail Problem.no_data }
  Recording { readings }
}

// NaN is below every threshold, so it would pass for quiet. And with two scores for one moment, the
// answer would depend on the order of the samples. Neither matters inside a gap, where no score is
// used.
fn check_scores(samples: [Sample], gaps: [Gap]) {
  proved require in_time_order(samples) and start_in_order(gaps)
  claim succeeds == are_clear_outside(samples, gaps)

  var next_gap = 0
  for i, sample in samples {
    invariant every g in 0..next_gap { i > 0 and gaps[g].end <= samples[i - 1].at }

    while next_gap < gaps.size and gaps[next_gap].end <= sample.at { next_gap += 1 }
    if gaps.get(next_gap) is some(gap) and gap.start <= sample.at { continue }

    if sample.score.is_nan() { fail Problem.nan_score(sample.at) }
    if i > 0 and samples[i - 1].at == sample.at and samples[i - 1].score != sample.score {
      fail Problem.conflicting_scores(sample.at)
    }
  }
}

fn readings_of(samples: [Sample], gaps: [Gap], stale_after: Duration) -> List<Reading> {
  proved require in_time_order(samples) and are_clear_outside(samples, gaps) and stale_after > 0s
  proved require start_in_order(gaps) and every gap in gaps { gap.start < gap.end }
  claim in_order(result)
  claim lose_nothing(result, samples, gaps, stale_after)
  claim invent_nothing(result, samples, gaps, stale_after)
  claim every reading in result {
    every gap in gaps { not overlaps(reading, gap) }
  }

  claim every reading in result {
    any sample in samples { comes_from(reading, sample, stale_after) }
  }

  var readings = List<Reading>(), next_gap = 0
  readings.reserve(samples.size)
  for i, sample in samples {
    invariant every reading in readings { i == samples.size or reading.end <= samples[i].at }
    invariant every g in 0..next_gap { i > 0 and gaps[g].end <= samples[i - 1].at }

    // A repeated sample leaves its time to the last of its copies.
    invariant every done in 0..i {
      every at: Moment {
        if stands(samples[done], at, samples, gaps, stale_after) {
          (i < samples.size and samples[i].at == samples[done].at) or any reading in readings {
            reading.start <= at < reading.end and reading.score == samples[done].score
          }
        }
      }
    }

    while next_gap < gaps.size and gaps[next_gap].end <= sample.at { next_gap += 1 }

    var end = sample.at + stale_after
    if samples.get(i + 1) is some(next) { end = min(end, next.at) }
    if gaps.get(next_gap) is some(gap) { end = min(end, gap.start) }

    // The gaps are sorted by their start, so no later one can cut this reading shorter.
    prove every at: Moment {
      if sample.at <= at < end { stands(sample, at, samples, gaps, stale_after) }
    }

    // Nothing is left of a sample that's repeated, or inside a gap.
    if sample.at < end {
      readings.push(Reading { start: sample.at, end, score: sample.score })
    }
  }

  readings
}

// The total time that had data.
pub fn Recording.observed(self) -> Duration {
  claim result > 0s
  claim result.micros() == @readings.sum(reading => (reading.end - reading.start).micros())
  claim result.micros() == observed_micros(@readings, none)

  var total = 0s
  for i, reading in @readings {
    proof observe_one_more(@readings, i, none)
    total += reading.end - reading.start
  }

  total
}

// The time in the period that had data.
pub fn Recording.observed_in(self, period: Period) -> Duration {
  claim result.micros() == observed_micros(@readings, period)

  begun = @readings[..@readings.partition_point(reading => reading.start < period.end)]
  inside = begun[begun.partition_point(reading => reading.end <= period.start)..]
  var total = 0s
  for i, reading in inside {
    invariant total.micros() == observed_micros(inside[..i], period)

    proof observe_one_more(inside, i, period)
    total += time_within(reading.start, reading.end, period)
  }

  proof count_same(
    moments_of(period),
    at => is_observed(inside, at),
    at => is_observed(@readings, at),
  )
  total
}

// The time from the first data to the end of the last, including any without data in between.
pub fn span_of(recording: Recording) -> Duration {
  recording.readings[recording.readings.size - 1].end - recording.readings[0].start
}

// The claims above are written in terms of these definitions.

pub spec fn in_order(readings: [Reading]) -> Bool {
  (every reading in readings { reading.start < reading.end }) and every j in 0..readings.size {
    every i in 0..j { readings[i].end <= readings[j].start }
  }
}

pub spec fn is_observed(readings: [Reading], at: Moment) -> Bool {
  any reading in readings { reading.start <= at < reading.end }
}

// How many of the period's microseconds had data.
pub spec fn observed_micros(readings: [Reading], period: Period?) -> Int {
  claim 0 <= result <= 1 << 60

  moments_of(period).count(at => is_observed(readings, at))
}

// Whether any moment of the reading is inside the gap.
pub spec fn overlaps(reading: Reading, gap: Gap) -> Bool {
  max(reading.start, gap.start) < min(reading.end, gap.end)
}

// Whether the reading begins at the sample, has its score, and ends before that goes stale.
pub spec fn comes_from(reading: Reading, sample: Sample, stale_after: Duration) -> Bool {
  reading.start == sample.at
    and identical(reading.score, sample.score)
    and reading.end - sample.at <= stale_after
}

// Whether the sample still gives the score at that moment. It mustn't be stale, and there can't
// have been another sample or any part of a gap since.
pub spec fn stands(
  sample: Sample,
  at: Moment,
  samples: [Sample],
  gaps: [Gap],
  stale_after: Duration,
) -> Bool {
  0s <= at - sample.at < stale_after
    and not is_end_of_time(at)
    and (every other in samples { not (sample.at < other.at <= at) })
    and every gap in gaps { gap.start > at or gap.end <= max(gap.start, sample.at) }
}

// A reading doesn't include its end, so none can include the last moment that a Moment can hold.
pub spec fn is_end_of_time(at: Moment) -> Bool { at.micros() == 1 << 59 }

// Whether the readings have each sample's score for as long as it stands.
pub spec fn lose_nothing(
  readings: [Reading],
  samples: [Sample],
  gaps: [Gap],
  stale_after: Duration,
) -> Bool {
  every sample in samples {
    every at: Moment {
      if stands(sample, at, samples, gaps, stale_after) {
        any reading in readings {
          reading.start <= at < reading.end and reading.score == sample.score
        }
      }
    }
  }
}

// Whether the readings only have a score at the moments when it stands.
pub spec fn invent_nothing(
  readings: [Reading],
  samples: [Sample],
  gaps: [Gap],
  stale_after: Duration,
) -> Bool {
  every reading in readings {
    every at: Moment {
      if reading.start <= at < reading.end {
        any sample in samples {
          stands(sample, at, samples, gaps, stale_after) and reading.score == sample.score
        }
      }
    }
  }
}

// Whether every score outside the gaps is a number, and no moment outside them has two.
pub spec fn are_clear_outside(samples: [Sample], gaps: [Gap]) -> Bool {
  every a in samples {
    is_in_gap(a.at, gaps)
      or (not a.score.is_nan() and every b in samples { a.at != b.at or a.score == b.score })
  }
}

pub spec fn is_in_gap(at: Moment, gaps: [Gap]) -> Bool {
  any gap in gaps { gap.start <= at < gap.end }
}

spec fn in_time_order(samples: [Sample]) -> Bool {
  every j in 0..samples.size {
    every i in 0..j { samples[i].at <= samples[j].at }
  }
}

spec fn start_in_order(gaps: [Gap]) -> Bool {
  every j in 0..gaps.size {
    every i in 0..j { gaps[i].start <= gaps[j].start }
  }
}
