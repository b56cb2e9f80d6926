// Forms the alarms that a recording would have caused under one setting.

part proofs/alarms

import ./incidents { start_in_order }
import ./periods { Period, count_grows, is_in, moments_of, time_within }
import ./problem { Problem }
import ./recording { Reading, Recording, is_observed }

// A score is high if it's at least `threshold`. An alarm starts once the score has been high for
// `hold` without a break, but no sooner than `snooze` after the previous alarm started.
pub data Setting { threshold: F64, hold: Duration = 0s, snooze: Duration = 0s }

// One interruption. It ends at the next low score, and has no end if there never was one.
pub data Alarm { start: Moment, end: Moment? }

// All of a setting's alarms, and the observed time for which they rang in some period.
pub data Raised { alarms: List<Alarm>, ringing: Duration }

// A stretch of unbroken data that stayed on one side of a threshold. It doesn't include its end.
pub data Run { start: Moment, end: Moment, is_high: Bool }

pub fn Setting.check(self) fails Problem {
  claim succeeds == @is_valid()

  if @threshold.is_nan() { fail Problem.nan_threshold }
  if @hold < 0s { fail Problem.negative_hold(@hold) }
  if @snooze < 0s { fail Problem.negative_snooze(@snooze) }
}

// Joins neighboring readings into runs. These are usually far fewer, and all the settings that have
// this threshold can share them.
pub fn runs_of(recording: Recording, threshold: F64) -> List<Run> {
  claim in_order(result)
  claim every run in result { is_backed(run, recording.readings, threshold) }
  claim are_whole(result)
  claim every reading in recording.readings {
    any run in result { includes(run, reading, threshold) }
  }

  var runs = List<Run>()
  for reading in recording.readings {
    is_high = reading.score >= threshold
    if edit runs.last() is some(run) and run.end == reading.start and run.is_high == is_high {
      run.end = reading.end
    } else {
      runs.push(Run { start: reading.start, end: reading.end, is_high })
    }
  }

  runs
}

// Every score is high at this threshold.
pub const lowest_threshold = -F64.infinity()

// The runs that only a loss of data ends, whatever the scores were.
pub fn unbroken_data(recording: Recording) -> List<Run> { runs_of(recording, lowest_threshold) }

// The ringing time is added up here, since a second pass over the runs would slow down a sweep.
pub fn alarms_of(runs: [Run], hold: Duration, snooze: Duration, period: Period?) -> Raised {
  proved require in_order(runs) and hold >= 0s and snooze >= 0s
  claim every alarm in result.alarms {
    any run in runs { confirms(run, alarm.start, hold) }
  }

  claim every alarm in result.alarms {
    if alarm.end is some(end) {
      alarm.start < end and any run in runs { clears(run, end) }
    }
  }

  claim are_apart(result.alarms, snooze)
  claim every run in runs { is_heeded(run, result.alarms, hold, snooze) }
  claim result.ringing.micros() == rung_in(runs, result.alarms, period)

  var alarms = List<Alarm>(), ringing = 0s
  for done, run in runs {
    invariant every alarm in alarms {
      done > 0
        and alarm.start < runs[done - 1].end
        and (alarm.end else alarm.start) < runs[done - 1].end
    }

    invariant ringing.micros() == rung_in(runs[..done], alarms, period)

    spec before = alarms
    var start = run.start + hold
    if edit alarms.last() is some(previous) {
      if previous.end is none {
        // A high run here follows a loss of data, and the same alarm rings on through it.
        if run.is_high {
          ringing += time_within(run.start, run.end, period)
        } else {
          previous.end = run.start
        }

        proof one_more_run_rings(
          runs,
          done,
          before,
          alarms,
          if run.is_high { run.start } else { run.end },
          period,
        )
        continue
      }

      start = max(start, previous.start + snooze)
    }

    if run.is_high and start < run.end {
      alarms.push(Alarm { start, end: none })
      ringing += time_within(start, run.end, period)
    }

    proof one_more_run_rings(
      runs,
      done,
      before,
      alarms,
      if run.is_high { start } else { run.end },
      period,
    )
  }

  Raised { alarms, ringing }
}

// The alarms that the recording would have caused under the setting.
pub fn alarms_under(recording: Recording, setting: Setting, period: Period?) -> Raised {
  proved require setting.hold >= 0s and setting.snooze >= 0s
  claim are_alarms_of(result.alarms, recording.readings, setting)
  claim result.ringing.micros() == ringing_micros(result.alarms, recording.readings, period)

  runs = runs_of(recording, setting.threshold)
  raised = alarms_of(runs, setting.hold, setting.snooze, period)
  prove every at: Moment {
    if is_due(recording.readings, at, setting) {
      any run in runs { confirms(run, at, setting.hold) }
    }
  } by {
    due_in_one_run(runs, recording.readings, at, setting)
  }

  proof rung_when_observed(runs, raised.alarms, recording.readings, setting.threshold, period)
  raised
}

// The alarms that start in the period are those from the first position until just before the
// second.
pub fn starting_within(alarms: [Alarm], period: Period) -> (Size, Size) {
  proved require start_in_order(alarms)
  claim result.0 <= result.1 <= alarms.size
  claim every a, alarm in alarms { is_in(alarm.start, period) == (result.0 <= a < result.1) }

  end = alarms.partition_point(alarm => alarm.start < period.end)
  (alarms[..end].partition_point(alarm => alarm.start < period.start), end)
}

// The alarms that ring at some time in the period.
pub fn ringing_within(alarms: [Alarm], period: Period) -> [Alarm] {
  proved require are_apart(alarms, 0s)
  claim are_apart(result, 0s)
  claim result == alarms.filter(alarm => reaches(alarm, period))

  begun = alarms[..alarms.partition_point(alarm => alarm.start < period.end)]
  begun[begun.partition_point(alarm => alarm.end is some(end) and end <= period.start)..]
}

// The claims above are written in terms of these definitions.

pub spec fn Setting.is_valid(self) -> Bool {
  not @threshold.is_nan() and @hold >= 0s and @snooze >= 0s
}

pub spec fn in_order(runs: [Run]) -> Bool {
  (every run in runs { run.start < run.end }) and every j in 0..runs.size {
    every i in 0..j { runs[i].end <= runs[j].start }
  }
}

// Whether there was data at that moment, with a score on the given side of the threshold.
pub spec fn was_seen(readings: [Reading], at: Moment, threshold: F64, is_high: Bool) -> Bool {
  any reading in readings {
    reading.start <= at < reading.end and (reading.score >= threshold) == is_high
  }
}

pub spec fn is_backed(run: Run, readings: [Reading], threshold: F64) -> Bool {
  every at: Moment {
    if run.start <= at < run.end { was_seen(readings, at, threshold, run.is_high) }
  }
}

pub spec fn confirms(run: Run, at: Moment, hold: Duration) -> Bool {
  run.is_high and at - run.start >= hold and at < run.end
}

pub spec fn clears(run: Run, at: Moment) -> Bool { not run.is_high and run.start == at }

// Each alarm starts after the earlier ones have ended, and their snoozes have passed.
pub spec fn are_apart(alarms: [Alarm], snooze: Duration) -> Bool {
  (every alarm in alarms {
    if alarm.end is some(end) { alarm.start < end }
  })
    and every j in 0..alarms.size {
      every i in 0..j {
        alarms[i].end is some(end)
          and alarms[i].start < end < alarms[j].start
          and alarms[j].start - alarms[i].start >= snooze
      }
    }
}

// Whether each run goes on for as long as it can.
pub spec fn are_whole(runs: [Run]) -> Bool {
  every j in 1..runs.size {
    runs[j - 1].end < runs[j].start or runs[j - 1].is_high != runs[j].is_high
  }
}

pub spec fn includes(run: Run, reading: Reading, threshold: F64) -> Bool {
  run.start <= reading.start
    and reading.end <= run.end
    and run.is_high == (reading.score >= threshold)
}

pub spec fn is_ringing(alarm: Alarm, at: Moment) -> Bool {
  alarm.start <= at and not (alarm.end is some(end) and end <= at)
}

pub spec fn reaches(alarm: Alarm, period: Period) -> Bool {
  alarm.start < period.end and not (alarm.end is some(end) and end <= period.start)
}

pub spec fn any_rings(alarms: [Alarm], at: Moment) -> Bool {
  any alarm in alarms { is_ringing(alarm, at) }
}

// How many of the period's microseconds had both data and a ringing alarm.
pub spec fn ringing_micros(alarms: [Alarm], readings: [Reading], period: Period?) -> Int {
  moments_of(period).count(at => is_observed(readings, at) and any_rings(alarms, at))
}

// The same, with runs in place of readings.
pub spec fn rung_in(runs: [Run], alarms: [Alarm], period: Period?) -> Int {
  claim 0 <= result <= 1 << 60

  moments_of(period).count(at => rings_in(runs, alarms, at))
}

spec fn rings_in(runs: [Run], alarms: [Alarm], at: Moment) -> Bool {
  any_rings(alarms, at) and any run in runs { run.start <= at < run.end }
}

// Whether an alarm is ringing at that moment, or started less than the snooze before it.
pub spec fn is_ringing_or_snoozed(alarms: [Alarm], at: Moment, snooze: Duration) -> Bool {
  any alarm in alarms { is_ringing(alarm, at) or 0s <= at - alarm.start < snooze }
}

// Whether a high run has an alarm or a snooze from the end of its hold, or a low run has no alarm.
pub spec fn is_heeded(run: Run, alarms: [Alarm], hold: Duration, snooze: Duration) -> Bool {
  every at: Moment {
    if confirms(run, at, hold) {
      is_ringing_or_snoozed(alarms, at, snooze)
    } else if not run.is_high and run.start <= at < run.end {
      every alarm in alarms { not is_ringing(alarm, at) }
    } else {
      true
    }
  }
}

// Whether the recording goes back for the hold before that moment, and was high all through it.
pub spec fn is_due(readings: [Reading], at: Moment, setting: Setting) -> Bool {
  (any reading in readings { at - reading.start >= setting.hold }) and every then: Moment {
    if 0s <= at - then <= setting.hold {
      was_seen(readings, then, setting.threshold, is_high: true)
    }
  }
}

pub spec fn rings_when_due(alarms: [Alarm], readings: [Reading], setting: Setting) -> Bool {
  every at: Moment {
    if is_due(readings, at, setting) { is_ringing_or_snoozed(alarms, at, setting.snooze) }
  }
}

pub spec fn is_silent_when_low(alarms: [Alarm], readings: [Reading], threshold: F64) -> Bool {
  every at: Moment {
    if was_seen(readings, at, threshold, is_high: false) {
      every alarm in alarms { not is_ringing(alarm, at) }
    }
  }
}

// All the rules for alarms. `rules_fix_the_alarms` shows that they leave nothing open.
pub spec fn are_alarms_of(alarms: [Alarm], readings: [Reading], setting: Setting) -> Bool {
  (every alarm in alarms { is_due(readings, alarm.start, setting) })
    and (every alarm in alarms {
      if alarm.end is some(end) {
        alarm.start < end and was_seen(readings, end, setting.threshold, is_high: false)
      }
    })
    and are_apart(alarms, setting.snooze)
    and rings_when_due(alarms, readings, setting)
    and is_silent_when_low(alarms, readings, setting.threshold)
}
