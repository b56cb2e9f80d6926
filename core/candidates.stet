// Goes through the settings that a sweep or a trial compares.

part proofs/candidates

import ./alarms { Raised, Run, Setting, alarms_of, alarms_under, runs_of }
import ./periods { Period }
import ./problem { Problem }
import ./recording { Recording }

// Every combination of these is tried.
pub data Candidates {
  thresholds: List<F64>,
  holds: List<Duration> = [0s],
  snoozes: List<Duration> = [0s],
}

// Yields each setting in turn, with its alarms and their ringing time in the period. The threshold
// varies slowest, so the recording is read just once for each. It fails at the first bad setting.
pub type Walk {
  pub readonly candidates: read Candidates,
  pub readonly recording: read Recording,
  pub readonly period: Period?,

  // The positions of the next setting's threshold, hold and snooze.
  pub readonly t: Size = 0,
  pub readonly h: Size = 0,
  pub readonly s: Size = 0,

  // The runs at the latest threshold.
  runs: List<Run> = [],
}
  where t <= candidates.thresholds.size
    and h < candidates.holds.size
    and s < candidates.snoozes.size
  claim if @h > 0 or @s > 0 {
    @t < @candidates.thresholds.size
      and runs_of(@recording, @candidates.thresholds[@t]) returns _
      and identical(@runs, runs_of(@recording, @candidates.thresholds[@t]))
  }

pub fn Walk.new(candidates: Candidates, recording: Recording, period: Period?) -> Walk
    fails Problem {
  claim succeeds == (candidates.settings().size > 0)
  claim if succeeds {
    result.covers(candidates, recording, period) and result.visited().is_empty()
  }

  if candidates.thresholds.is_empty()
      or candidates.holds.is_empty()
      or candidates.snoozes.is_empty() {
    fail Problem.no_candidates
  }

  Walk { candidates, recording, period }
}

// This isn't an Iterator, since a `for` over one would be reported to users as a loop that may not
// end.
pub fn Walk.next(edit self) -> (Setting, Raised)? fails Problem {
  claim @covers(old @candidates, old @recording, old @period)
  claim if succeeds and result is not none { (@t, @h, @s) > (old @t, old @h, old @s) }
  claim if fails { not @candidates.are_valid() }
  claim if succeeds and result is none { identical((old self).visited(), @candidates.settings()) }
  claim if succeeds and result is some((setting, raised)) {
    identical(@visited(), (old self).visited() + [setting])
      and setting.is_valid()
      and alarms_under(@recording, setting, @period) returns _
      and identical(raised, alarms_under(@recording, setting, @period))
  }

  threshold = try @candidates.thresholds.get(@t)
  setting = Setting { threshold, hold: @candidates.holds[@h], snooze: @candidates.snoozes[@s] }
  proof is_combined(@candidates, @t, @h, @s)
  setting.check()

  if @h == 0 and @s == 0 {
    @runs = []  // The old runs are freed first, since they can be as large as the recording.
    @runs = runs_of(@recording, threshold)
  }

  (@t, @h, @s) = if @s + 1 < @candidates.snoozes.size {
    (@t, @h, @s + 1)
  } else if @h + 1 < @candidates.holds.size {
    (@t, @h + 1, 0)
  } else {
    (@t + 1, 0, 0)
  }

  (setting, alarms_of(@runs, setting.hold, setting.snooze, @period))
}

// The claims above are written in terms of these definitions.

pub spec fn Candidates.are_valid(self) -> Bool {
  @settings().size > 0 and every setting in @settings() { setting.is_valid() }
}

// Every combination, with the snooze varying fastest and the threshold slowest.
pub spec fn Candidates.settings(self) -> [Setting] { combine(@thresholds, @holds, @snoozes) }

pub spec fn Walk.covers(
  self,
  candidates: Candidates,
  recording: Recording,
  period: Period?,
) -> Bool {
  identical(@candidates, candidates) and identical(@recording, recording) and @period == period
}

// The settings that it has yielded so far.
pub spec fn Walk.visited(self) -> [Setting] {
  (thresholds, holds, snoozes) = (@candidates.thresholds, @candidates.holds, @candidates.snoozes)
  threshold = thresholds.get(@t) else return @candidates.settings()
  combine(thresholds[..@t], holds, snoozes)
    + with_threshold(threshold, holds[..@h], snoozes)
    + with_hold(threshold, holds[@h], snoozes[..@s])
}

spec fn combine(thresholds: [F64], holds: [Duration], snoozes: [Duration]) -> [Setting] {
  thresholds.flat_map(threshold => with_threshold(threshold, holds, snoozes))
}

spec fn with_threshold(threshold: F64, holds: [Duration], snoozes: [Duration]) -> [Setting] {
  holds.flat_map(hold => with_hold(threshold, hold, snoozes))
}

spec fn with_hold(threshold: F64, hold: Duration, snoozes: [Duration]) -> [Setting] {
  snoozes.map(snooze => Setting { threshold, hold, snooze })
}
