// Works out when the detector had data, and what its score was then.

import ./problem { Problem }

pub data Sample { at: Moment, score: F64 }

// A period without data. It includes its start but not its end.
pub data Gap { start: Moment, end: Moment }

// A score, and the time for which it stood. It includes its start but not its end.
pub data Reading { start: Moment, end: Moment, score: F64 }

// Any time outside the readings is time without data.
pub type Recording { pub readonly readings: List<Reading> }
  claim @readings.size > 0 and in_order(@readings)

pub spec fn in_order(readings: [Reading]) -> Bool {
  (every reading in readings { reading.start < reading.end }) and every j in 0..readings.size {
    every i in 0..j { readings[i].end <= readings[j].start }
  }
}

// Whether any moment of the reading is inside the gap.
pub spec fn overlaps(reading: Reading, gap: Gap) -> Bool {
  max(reading.start, gap.start) < min(reading.end, gap.end)
}

// Whether the reading begins at the sample, has its score, and ends before that goes stale.
pub spec fn comes_from(reading: Reading, sample: Sample, stale_after: Duration) -> Bool {
  reading.start == sample.at
    and identical(reading.score, sample.score)
    and reading.end - sample.at <= stale_after
}

// A score stands until the next sample, the next gap or `stale_after`, whichever comes first. The
// samples and the gaps may be in any order, and gaps may overlap.
pub fn Recording.new(samples: [Sample], gaps: [Gap], stale_after: Duration) -> Recording
    fails Problem {
  claim if succeeds {
    every reading in result.readings {
      (every gap in gaps { not overlaps(reading, gap) })
        and any sample in samples { comes_from(reading, sample, stale_after) }
    }
  }

  if stale_after <= 0s { fail Problem.stale_at_once }
  if gaps.first_where(gap => gap.end < gap.start) is some(gap) {
    fail Problem.backward_gap(gap.start)
  }

  sorted_samples = samples.sorted_by(sample => sample.at)
  check_scores(sorted_samples)

  sorted_gaps = gaps.filter(gap => gap.start < gap.end).sorted_by(gap => gap.start)
  readings = readings_of(sorted_samples, sorted_gaps, stale_after)
  if readings.is_empty() { fail Problem.no_data }
  Recording { readings }
}

// NaN is below every threshold, so it would pass for quiet. And with two scores for one moment, the
// answer would depend on the order of the samples.
fn check_scores(sorted_samples: [Sample]) {
  for i, sample in sorted_samples {
    if sample.score.is_nan() { fail Problem.nan_score(sample.at) }
    if i > 0
        and sorted_samples[i - 1].at == sample.at
        and sorted_samples[i - 1].score != sample.score {
      fail Problem.conflicting_scores(sample.at)
    }
  }
}

fn readings_of(samples: [Sample], gaps: [Gap], stale_after: Duration) -> List<Reading> {
  proved require every j in 0..samples.size {
    every i in 0..j { samples[i].at <= samples[j].at }
  }

  proved require every j in 0..gaps.size {
    every i in 0..j { gaps[i].start <= gaps[j].start }
  }

  claim in_order(result)
  claim every reading in result {
    every gap in gaps { not overlaps(reading, gap) }
  }

  claim every reading in result {
    any sample in samples { comes_from(reading, sample, stale_after) }
  }

  var readings = List<Reading>(), next_gap = 0
  readings.reserve(samples.size)
  for i, sample in samples {
    while next_gap < gaps.size and gaps[next_gap].end <= sample.at { next_gap += 1 }

    var end = sample.at + stale_after
    if samples.get(i + 1) is some(next) { end = min(end, next.at) }
    if gaps.get(next_gap) is some(gap) { end = min(end, gap.start) }

    // Nothing is left of a sample that's repeated, or inside a gap.
    if sample.at < end {
      readings.push(Reading { start: sample.at, end, score: sample.score })
    }
  }

  readings
}

// The total time that had data.
pub fn Recording.observed(self) -> Duration {
  claim result > 0s
  claim result.micros() == @readings.sum(reading => (reading.end - reading.start).micros())

  var total = 0s
  for i, reading in @readings {
    invariant if i > 0 { 0s < total <= @readings[i - 1].end - @readings[0].start }

    total += reading.end - reading.start
  }

  total
}
