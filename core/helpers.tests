// Tests count time in whole minutes from the epoch.

import ./recording { Gap, Sample }

pub fn minute(n: Int) -> Moment { Moment.epoch() + n * 1m }

pub fn sample(at: Int, score: F64) -> Sample { Sample { at: minute(at), score } }

pub fn gap(start: Int, end: Int) -> Gap { Gap { start: minute(start), end: minute(end) } }
