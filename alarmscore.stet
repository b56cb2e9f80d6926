// Judges a detector's alarms against real incidents, and finds the thresholds, holds and snoozes
// with the best tradeoffs among catches, lateness and false alarms.

pub module

import ./core/problem
import ./core/recording

pub type Problem = problem.Problem
pub type Sample = recording.Sample
pub type Gap = recording.Gap
pub type Reading = recording.Reading
pub type Recording = recording.Recording
