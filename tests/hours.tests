// Builds histories with a sample each hour, which goes stale after an hour.

import alarmscore { Gap, Incident, Period, Recording, Sample, Scorer, Window }

pub fn hour(n: Int) -> Moment { Moment.epoch() + n * 1h }

pub fn hours(start: Int, end: Int) -> Period { Period { start: hour(start), end: hour(end) } }

pub fn incident(start: Int, end: Int) -> Incident {
  Incident { id: "at {start}", start: hour(start), end: hour(end) }
}

// The score is 0 at each hour that isn't listed.
pub fn scores(ones: [Int], twos: [Int] = [], length: Size = 48) -> List<F64> {
  List.filled_by(length, n => if twos.has(n) { 2.0 } else if ones.has(n) { 1.0 } else { 0.0 })
}

// A warning is useful from 3 hours to 1 hour before an incident.
pub fn hourly(levels: [F64], incidents: [Incident] = [], gaps: [Gap] = []) -> Scorer {
  samples = List.filled_by(levels.size, n => Sample { at: hour(n), score: levels[n] })
  Scorer(Recording(samples, gaps, 1h), incidents, Window { max_lead: 3h, min_lead: 1h })
}
