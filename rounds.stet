// Plays all of a trial's rounds at once. A setting's alarms are the same in every round, so each
// candidate is replayed once, and only the one that leads at each cut is kept.

part of alarmscore

// Returns the round at each cut between two of the parts, or none where no candidate fits.
fn Scorer.play_rounds(self, parts: [Part], candidates: Candidates, budget: Budget) -> List<Round?>
    fails Problem | TuningProblem {
  proved require @are_parts(parts) and budget.is_valid()
  claim never panics
  claim terminates
  claim succeeds == candidates.are_valid()
  claim if succeeds { @are_rounds(result, parts, candidates, budget) }

  // A single round has nothing to share, and a plain sweep is quicker than a ledger.
  if parts is [before, after] {
    chosen = @choose_in(before.period, candidates, budget) else return [none]
    proof follows_from_alarms(self, chosen.setting, after.period)
    return [round_of(after.period.start, chosen, @score_in(after.period, chosen.setting), budget)]
  }

  stretches = stretches_of(@recording, @incidents, @window)
  var leaders: List<Round?> = List.filled(parts.size - 1, none)
  spec var seen: [Setting] = []
  for (setting, raised) in Walk(candidates, @recording, none) {
    invariant _rest.covers(candidates, @recording, none) and identical(seen, _rest.visited())
    invariant @are_leaders(leaders, seen, parts, budget)
    decreases candidates.settings().size - seen.size

    ledger = ledger_of(raised.alarms, @incidents, @window)
    @challenge(edit leaders, proof_only(seen), setting, ledger, parts, stretches, budget)
    spec seen = seen + [setting]
  }

  proof leaders_are_rounds(self, leaders, parts, candidates, budget)
  leaders
}

// Lets one more candidate take the lead at each cut where it's the better choice.
fn Scorer.challenge(
  self,
  edit leaders: List<Round?>,
  seen: ProofOnly<[Setting]>,
  setting: Setting,
  ledger: Ledger,
  parts: [Part],
  stretches: [Stretch],
  budget: Budget,
) {
  proved require @are_parts(parts) and @has_stretches(stretches) and @is_ledger_of(ledger, setting)
  proved require @are_leaders(leaders, seen, parts, budget)
  claim @are_leaders(leaders, seen + [setting], parts, budget)

  var before = @totals_in(parts[0].period, parts[0].observed, setting, ledger, stretches)
  for i in 0..parts.size - 1 {
    // `before` has the figures from the trial's start to this cut.
    invariant @are_totals_in(before, setting, ledger, joined_up_to(parts, i))
    invariant leaders.size == parts.size - 1 and every j, leader in leaders {
      @leads(
        leader,
        if j < i { seen + [setting] } else { seen },
        joined_up_to(parts, j),
        parts[j + 1].period,
        budget,
      )
    }

    part = parts[i + 1]
    after = @totals_in(part.period, part.observed, setting, ledger, stretches)
    proof totals_give_the_score(self, before, setting, ledger, joined_up_to(parts, i))
    proof totals_give_the_score(self, after, setting, ledger, part.period)
    proof totals_add_up(self, before, after, setting, ledger, joined_up_to(parts, i), part.period)
    chosen = before.score(setting, @window)
    spec round = round_of(part.period.start, chosen, after.score(setting, @window), budget)
    proof lead_goes_on(
      self,
      leaders[i],
      seen,
      setting,
      round,
      joined_up_to(parts, i),
      part.period,
      budget,
    )
    if takes_lead(chosen, leaders[i]?.chosen, budget) {
      leaders[i] = round_of(part.period.start, chosen, after.score(setting, @window), budget)
    }

    before = before.plus(after)
  }
}

// The claims above are written in terms of these definitions.

// Whether there are two or more, which adjoin and all have data.
spec fn Scorer.are_parts(self, parts: [Part]) -> Bool {
  parts.size >= 2
    and (every i in 1..parts.size { parts[i - 1].period.end == parts[i].period.start })
    and every part in parts {
      part.observed > 0s
        and part.observed.micros() == observed_micros(@recording.readings, part.period)
    }
}

// The first part, and all the others up to and including part i.
spec fn joined_up_to(parts: [Part], i: Int) -> Period {
  if 0 <= i < parts.size {
    Period { start: parts[0].period.start, end: parts[i].period.end }
  } else {
    no_time
  }
}

spec fn Scorer.are_rounds(
  self,
  rounds: [Round?],
  parts: [Part],
  candidates: Candidates,
  budget: Budget,
) -> Bool {
  rounds.size == parts.size - 1 and every i, played in rounds {
    @is_played(played, joined_up_to(parts, i), parts[i + 1].period, candidates, budget)
  }
}

spec fn Scorer.is_played(
  self,
  played: Round?,
  before: Period,
  after: Period,
  candidates: Candidates,
  budget: Budget,
) -> Bool {
  if played is some(round) {
    @is_round(round, before, after, candidates, budget)
  } else {
    if @choose_in(before, candidates, budget) returns choice { choice is none }
  }
}
