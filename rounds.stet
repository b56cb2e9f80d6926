// Plays all of a trial's rounds at once. A setting's alarms are the same in every round, so each
// candidate is replayed once, and only the one that leads at each cut is kept.

part of alarmscore

// Returns the round at each cut between two of the parts, or none where no candidate fits.
fn Scorer.play_rounds(self, parts: [Part], candidates: Candidates, budget: Budget) -> List<Round?>
    fails Problem | TuningProblem {
  // A single round has nothing to share, and a plain sweep is quicker than a ledger.
  if parts is [before, after] {
    chosen = @choose_in(before.period, candidates, budget) else return [none]
    return [round_of(after.period.start, chosen, @score_in(after.period, chosen.setting), budget)]
  }

  if candidates.thresholds.is_empty()
      or candidates.holds.is_empty()
      or candidates.snoozes.is_empty() {
    fail Problem.no_candidates
  }

  stretches = stretches_of(@recording, @incidents, @window)
  var leaders: List<Round?> = List.filled(parts.size - 1, none)
  for threshold in candidates.thresholds {
    runs = runs_of(@recording, threshold)
    for hold in candidates.holds {
      for snooze in candidates.snoozes {
        setting = Setting { threshold, hold, snooze }
        setting.check()
        ledger = ledger_of(alarms_of(runs, hold, snooze, none).alarms, @incidents, @window)
        @challenge(edit leaders, setting, ledger, parts, stretches, budget)
      }
    }
  }

  leaders
}

// Lets one more candidate take the lead at each cut where it's the better choice.
fn Scorer.challenge(
  self,
  edit leaders: List<Round?>,
  setting: Setting,
  ledger: Ledger,
  parts: [Part],
  stretches: [Stretch],
  budget: Budget,
) {
  var before = @totals_in(parts[0].period, parts[0].observed, setting, ledger, stretches)
  for i in 0..leaders.size {
    part = parts[i + 1]
    after = @totals_in(part.period, part.observed, setting, ledger, stretches)
    chosen = before.score(setting, @window)
    if takes_lead(chosen, leaders[i]?.chosen, budget) {
      leaders[i] = round_of(part.period.start, chosen, after.score(setting, @window), budget)
    }

    before = before.plus(after)
  }
}
