// Forms the alarms that a recording would have caused under one setting.

import ./problem { Problem }
import ./recording { Reading, Recording }

// A score is high if it's at least `threshold`. An alarm starts once the score has been high for
// `hold` without a break, but no sooner than `snooze` after the previous alarm started.
pub data Setting { threshold: F64, hold: Duration = 0s, snooze: Duration = 0s }

// One interruption. It ends at the next low score, and has no end if there never was one.
pub data Alarm { start: Moment, end: Moment? }

// A stretch of unbroken data that stayed on one side of a threshold. It doesn't include its end.
pub data Run { start: Moment, end: Moment, is_high: Bool }

pub fn Setting.check(self) fails Problem {
  claim fails == (@threshold.is_nan() or @hold < 0s or @snooze < 0s)

  if @threshold.is_nan() { fail Problem.nan_threshold }
  if @hold < 0s { fail Problem.negative_hold(@hold) }
  if @snooze < 0s { fail Problem.negative_snooze(@snooze) }
}

// Joins neighboring readings into runs. These are usually far fewer, and all the settings that have
// this threshold can share them.
pub fn runs_of(recording: Recording, threshold: F64) -> List<Run> {
  claim in_order(result)
  claim every run in result { is_backed(run, recording.readings, threshold) }

  var runs = List<Run>()
  for i, reading in recording.readings {
    invariant every run in runs { i > 0 and run.end <= recording.readings[i - 1].end }

    is_high = reading.score >= threshold
    if edit runs.last() is some(run) and run.end == reading.start and run.is_high == is_high {
      run.end = reading.end
    } else {
      runs.push(Run { start: reading.start, end: reading.end, is_high })
    }
  }

  runs
}

pub fn alarms_of(runs: [Run], hold: Duration, snooze: Duration) -> List<Alarm> {
  proved require in_order(runs) and hold >= 0s and snooze >= 0s
  claim every alarm in result {
    any run in runs { confirms(run, alarm.start, hold) }
  }

  claim every alarm in result {
    if alarm.end is some(end) {
      alarm.start < end and any run in runs { clears(run, end) }
    }
  }

  claim are_apart(result, snooze)

  var alarms = List<Alarm>()
  for run in runs {
    var start = run.start + hold
    if edit alarms.last() is some(previous) {
      if previous.end is none {
        // A high run here follows a loss of data, and the same alarm rings on through it.
        if not run.is_high { previous.end = run.start }
        continue
      }

      start = max(start, previous.start + snooze)
    }

    if run.is_high and start < run.end { alarms.push(Alarm { start, end: none }) }
  }

  alarms
}

// The claims above are written in terms of these definitions.

pub spec fn in_order(runs: [Run]) -> Bool {
  (every run in runs { run.start < run.end }) and every j in 0..runs.size {
    every i in 0..j { runs[i].end <= runs[j].start }
  }
}

// Whether there was data at that moment, with a score on the given side of the threshold.
pub spec fn was_seen(readings: [Reading], at: Moment, threshold: F64, is_high: Bool) -> Bool {
  any reading in readings {
    reading.start <= at < reading.end and (reading.score >= threshold) == is_high
  }
}

pub spec fn is_backed(run: Run, readings: [Reading], threshold: F64) -> Bool {
  every at: Moment {
    if run.start <= at < run.end { was_seen(readings, at, threshold, run.is_high) }
  }
}

pub spec fn confirms(run: Run, at: Moment, hold: Duration) -> Bool {
  run.is_high and at - run.start >= hold and at < run.end
}

pub spec fn clears(run: Run, at: Moment) -> Bool { not run.is_high and run.start == at }

// Each alarm starts after the earlier ones have ended, and their snoozes have passed.
pub spec fn are_apart(alarms: [Alarm], snooze: Duration) -> Bool {
  every j in 0..alarms.size {
    every i in 0..j {
      alarms[i].end is some(end)
        and alarms[i].start < end < alarms[j].start
        and alarms[j].start - alarms[i].start >= snooze
    }
  }
}
