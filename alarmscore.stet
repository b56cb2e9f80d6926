// Judges a detector's alarms against real incidents, and finds the thresholds, holds and snoozes
// with the best tradeoffs among catches, lateness and false alarms.

pub module

import ./core/alarms { alarms_of, runs_of }
import ./core/incidents { in_order, in_time_order }
import ./core/problem
import ./core/recording
import ./core/scores { score_of }

pub type Problem = problem.Problem
pub type Sample = recording.Sample
pub type Gap = recording.Gap
pub type Reading = recording.Reading
pub type Recording = recording.Recording
pub type Incident = incidents.Incident
pub type Window = incidents.Window
pub type Setting = alarms.Setting
pub type Score = scores.Score

// A detector's history, which can be replayed under any setting.
pub type Scorer {
  pub readonly recording: Recording,

  // These are sorted by their start.
  pub readonly incidents: List<Incident>,
  pub readonly window: Window,

  // The time that had data, which is what false alarms are measured against.
  pub readonly observed: Duration,
}
  claim in_order(@incidents) and @window.is_valid()
  claim @observed > 0s and @observed == @recording.observed()

// The incidents may be in any order, and may overlap.
pub fn Scorer.new(take recording: Recording, incidents: [Incident], window: Window) -> Scorer
    fails Problem {
  claim if succeeds {
    is_permutation(result.incidents, incidents) and result.window == window
  }

  claim if succeeds { identical(result.recording, old recording) }

  window.check()
  observed = recording.observed()
  Scorer { recording, incidents: in_time_order(incidents), window, observed }
}

// Sums up how one setting would have done.
pub fn Scorer.score(self, setting: Setting) -> Score fails Problem {
  setting.check()
  alarms = alarms_of(runs_of(@recording, setting.threshold), setting.hold, setting.snooze)
  score_of(setting, alarms, @incidents, @window, @observed)
}
