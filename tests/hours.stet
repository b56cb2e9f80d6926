// Builds the histories that tests share, with times in hours.
//
// There are two folders because Stet gives each its own meaning. `stet test` runs the .tests files
// here in tests/, which see the package as a user does. test/ has the scripts, which are built and
// run on a real clock, and only by `stet test --scripts`. A script can't import a .tests file, so
// this is an ordinary module.

import alarmscore { Gap, Incident, Period, Recording, Sample, Scorer, Window }

// A warning is useful from 3 hours to 1 hour before an incident.
pub const usual_window = Window { max_lead: 3h, min_lead: 1h }

pub fn hour(n: Int) -> Moment { Moment.epoch() + n * 1h }

pub fn hours(start: Int, end: Int) -> Period { Period { start: hour(start), end: hour(end) } }

// Both hours are included.
pub fn from_to(first: Int, last: Int) -> List<Int> {
  List.filled_by(last - first + 1, n => first + n)
}

pub fn incident(start: Int, end: Int) -> Incident {
  Incident { id: "at {start}", start: hour(start), end: hour(end) }
}

// The score is 0 at each hour that isn't listed.
pub fn scores(ones: [Int], twos: [Int] = [], length: Size = 48) -> List<F64> {
  List.filled_by(length, n => if twos.has(n) { 2.0 } else if ones.has(n) { 1.0 } else { 0.0 })
}

// Has a sample for each of the levels, one an hour from hour 0.
pub fn hourly(
  levels: [F64],
  incidents: [Incident] = [],
  gaps: [Gap] = [],
  stale_after: Duration = 1h,
) -> Scorer {
  samples = List.filled_by(levels.size, n => Sample { at: hour(n), score: levels[n] })
  Scorer(Recording(samples, gaps, stale_after), incidents, usual_window)
}

// The score is high from late on the first day until early on the third, and for an hour near the
// end of that one. Each time, it warns of an incident on the next day.
pub fn four_days() -> Scorer {
  levels = scores(from_to(22, 49), twos: [70], length: 96)
  hourly(levels, [incident(25, 26), incident(73, 74)]).with_reminders(12h)
}
