// Tests count time in whole minutes from the epoch.

import ./alarms { Alarm }
import ./incidents { Incident }
import ./recording { Gap, Recording, Sample }

pub fn minute(n: Int) -> Moment { Moment.epoch() + n * 1m }

pub fn sample(at: Int, score: F64) -> Sample { Sample { at: minute(at), score } }

pub fn gap(start: Int, end: Int) -> Gap { Gap { start: minute(start), end: minute(end) } }

pub fn alarm(start: Int, end: Int?) -> Alarm {
  Alarm { start: minute(start), end: end.map(n => minute(n)) }
}

pub fn incident(id: Str, start: Int, end: Int) -> Incident {
  Incident { id, start: minute(start), end: minute(end) }
}

// Each character is a minute. A digit is that minute's score, and anything else is no data.
pub fn recording_of(chart: Str) -> Recording {
  var samples = List<Sample>()
  for at, mark in chart.bytes {
    if mark.to_digit(10) is some(score) { samples.push(sample(at, F64(score))) }
  }

  Recording(samples, [], 1m)
}
