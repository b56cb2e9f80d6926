// Tries a choice on later data. A trial splits its period into parts at the cuts, plays a round at
// each cut, and adds up the rounds.

part of alarmscore

pub data Round {
  cut: Moment,

  // The choice, with its score from the period's start to the cut.
  chosen: Score,

  // That setting's score from the cut to the next one, or to the period's end.
  later: Score,
  kept_budget: Bool,
}

// The totals are of the rounds' later scores.
pub data Trial {
  rounds: List<Round>,
  catches: Int,
  misses: Int,
  needless_alarms: Int,
  observed: Duration,
  needless_alarms_per_day: F64,
}

// The time before the first cut, between two cuts or after the last, and how much of it had data.
data Part { period: Period, observed: Duration }

// Plays a round for each cut. It chooses on the time from the period's start to that cut, and then
// scores the choice on the time from there to the next cut, or to the period's end.
pub fn Scorer.trial(
  self,
  period: Period,
  cuts: [Moment],
  candidates: Candidates,
  budget: Budget,
) -> Trial fails Problem | TuningProblem {
  claim never panics
  claim terminates

  spec is_valid = are_valid_cuts(cuts, period) and candidates.are_valid() and budget.is_valid()
  claim if succeeds { is_valid }
  claim if is_valid and every i in 0..cuts.size {
    @can_play(before_cut(period, cuts, i), after_cut(period, cuts, i), candidates, budget)
  } {
    succeeds
  }

  claim if succeeds { result.rounds.size == cuts.size and totals_agree(result) }
  claim if succeeds {
    every i, round in result.rounds {
      @is_round(round, before_cut(period, cuts, i), after_cut(period, cuts, i), candidates, budget)
    }
  }

  period.check()
  check_cuts(cuts, period)
  budget.check()

  parts = leading_parts_with_data(period, cuts, @recording)
  if parts.size == 0 { fail TuningProblem.unobserved_before(cuts[0]) }
  if parts.size == 1 { fail TuningProblem.unobserved_after(cuts[0]) }

  // A later part without data refuses the trial too. But a refusal names the first cut at fault, so
  // the rounds before that part are played first.
  played = @play_rounds(parts, candidates, budget)
  if played.find(none) is some(i) { fail TuningProblem.nothing_fits(cuts[i]) }
  if played.size < cuts.size { fail TuningProblem.unobserved_after(cuts[played.size]) }

  rounds = played.filter_map(round => round)
  prove rounds.size == played.size
    and every i, round in rounds { identical(played[i], some(round)) }
  proof totals_have_room(self, rounds, period, cuts, rounds.size)
  trial_of(rounds)
}

fn check_cuts(cuts: [Moment], period: Period) fails TuningProblem {
  claim succeeds == are_valid_cuts(cuts, period)

  if cuts.is_empty() { fail TuningProblem.no_cuts }
  for i, cut in cuts {
    if not (period.start < cut < period.end) { fail TuningProblem.cut_outside_period(cut) }
    if i > 0 and cut <= cuts[i - 1] { fail TuningProblem.cut_out_of_order(cut) }
  }
}

// Splits the period at the cuts, and stops before the first part that has no data.
fn leading_parts_with_data(whole: Period, cuts: [Moment], recording: Recording) -> List<Part> {
  claim result.size <= cuts.size + 1
  claim every i, part in result {
    part.period == part_at(whole, cuts, i) and part.is_measured(recording)
  }

  claim if result.size <= cuts.size {
    observed_micros(recording.readings, part_at(whole, cuts, result.size)) == 0
  }

  var parts = List<Part>()
  for i in 0..cuts.size + 1 {
    period = Period { start: cuts.get(i - 1) else whole.start, end: cuts.get(i) else whole.end }
    observed = recording.observed_in(period)
    if observed == 0s { break }
    parts.push(Part { period, observed })
  }

  parts
}

// Returns the round at each cut between two of the parts, or none where no candidate fits. A
// setting's alarms are the same in every round, so each candidate is replayed once, and only the
// one that leads at each cut is kept.
fn Scorer.play_rounds(self, parts: [Part], candidates: Candidates, budget: Budget) -> List<Round?>
    fails Problem | TuningProblem {
  proved require @are_parts(parts) and budget.is_valid()
  claim never panics
  claim terminates
  claim succeeds == candidates.are_valid()
  claim if succeeds { @are_rounds(result, parts, candidates, budget) }

  // A single round has nothing to share, and a plain sweep is quicker than a ledger.
  if parts is [before, after] {
    chosen = @choose_in(before.period, candidates, budget) else return [none]
    proof follows_from_alarms(self, chosen.setting, before.period)
    proof follows_from_alarms(self, chosen.setting, after.period)
    return [round_of(after.period.start, chosen, @score_in(after.period, chosen.setting), budget)]
  }

  var walk = Walk(candidates, @recording, none)
  stretches = @find_stretches()
  var leaders: List<Round?> = List.filled(parts.size - 1, none)
  loop {
    // Each leader is the round that there would be with just the settings seen so far.
    invariant @are_leaders(leaders, walk.visited(), parts, budget)
    decreases (Size.largest() - walk.t, Size.largest() - walk.h, Size.largest() - walk.s)

    spec seen = walk.visited()
    (setting, raised) = walk.next() else break
    ledger = ledger_of(raised.alarms, @incidents, @window)
    @challenge(edit leaders, proof_only(seen), setting, ledger, parts, stretches.all(), budget)
  }

  proof leaders_are_rounds(self, leaders, parts, candidates, budget)
  leaders
}

// Lets one more candidate take the lead at each cut where it's the better choice.
fn Scorer.challenge(
  self,
  edit leaders: List<Round?>,
  seen: ProofOnly<[Setting]>,
  setting: Setting,
  ledger: Ledger,
  parts: [Part],
  stretches: [Stretch],
  budget: Budget,
) {
  proved require @are_parts(parts) and @has_stretches(stretches) and @is_ledger_of(ledger, setting)
  proved require @are_leaders(leaders, seen, parts, budget)
  claim @are_leaders(leaders, seen + [setting], parts, budget)

  var before = @totals_in(parts[0].period, parts[0].observed, setting, ledger, stretches)
  for i in 0..parts.size - 1 {
    // `before` has the figures from the trial's start to this cut.
    invariant @are_totals_in(before, setting, ledger, joined_up_to(parts, i))
    invariant leaders.size == parts.size - 1 and every j, leader in leaders {
      @leads(
        leader,
        if j < i { seen + [setting] } else { seen },
        joined_up_to(parts, j),
        parts[j + 1].period,
        budget,
      )
    }

    part = parts[i + 1]
    after = @totals_in(part.period, part.observed, setting, ledger, stretches)
    proof totals_give_the_score(self, before, setting, ledger, joined_up_to(parts, i))
    proof totals_give_the_score(self, after, setting, ledger, part.period)
    proof totals_add_up(self, before, after, setting, ledger, joined_up_to(parts, i), part.period)
    chosen = before.score(setting, @window)
    spec round = round_of(part.period.start, chosen, after.score(setting, @window), budget)
    proof lead_goes_on(
      self,
      leaders[i],
      seen,
      setting,
      round,
      joined_up_to(parts, i),
      part.period,
      budget,
    )
    if takes_lead(chosen, leaders[i]?.chosen, budget) {
      leaders[i] = round_of(part.period.start, chosen, after.score(setting, @window), budget)
    }

    before = before.plus(after)
  }
}

fn round_of(cut: Moment, chosen: Score, later: Score, budget: Budget) -> Round {
  Round { cut, chosen, later, kept_budget: fits(later, budget) }
}

fn trial_of(take rounds: List<Round>) -> Trial {
  proved require rounds.size > 0 and every round in rounds { round.later.observed > 0s }
  proved require totals_fit(rounds, 1 << 60, 1 << 60)
  claim identical(result.rounds, old rounds) and totals_agree(result)

  var catches = 0, misses = 0, needless_alarms = 0, observed = 0s
  for done, round in rounds {
    invariant catches == rounds[..done].sum(played => played.later.catches)
    invariant misses == rounds[..done].sum(played => played.later.misses)
    invariant needless_alarms
      == rounds[..done].sum(played => played.later.false_alarms + played.later.extra_alarms)
    invariant observed.micros() == rounds[..done].sum(played => played.later.observed.micros())

    catches += round.later.catches
    misses += round.later.misses
    needless_alarms += round.later.false_alarms + round.later.extra_alarms
    observed += round.later.observed
  }

  needless_alarms_per_day = per_day(needless_alarms, observed)
  Trial { rounds, catches, misses, needless_alarms, observed, needless_alarms_per_day }
}

// The claims above are written in terms of these definitions, and those in definitions.stet.

spec fn are_valid_cuts(cuts: [Moment], period: Period) -> Bool {
  cuts.size > 0
    and (every cut in cuts { period.start < cut < period.end })
    and every i in 1..cuts.size { cuts[i - 1] < cuts[i] }
}

spec fn totals_agree(trial: Trial) -> Bool {
  trial.catches == trial.rounds.sum(round => round.later.catches)
    and trial.misses == trial.rounds.sum(round => round.later.misses)
    and trial.needless_alarms
      == trial.rounds.sum(round => round.later.false_alarms + round.later.extra_alarms)
    and trial.observed.micros() == trial.rounds.sum(round => round.later.observed.micros())
    and is_daily_rate(trial.needless_alarms_per_day, trial.needless_alarms, trial.observed)
}

spec fn before_cut(period: Period, cuts: [Moment], i: Int) -> Period {
  Period { ..period, end: cuts.get(i) else period.end }
}

spec fn after_cut(period: Period, cuts: [Moment], i: Int) -> Period {
  Period { start: cuts.get(i) else period.end, end: cuts.get(i + 1) else period.end }
}

spec fn Scorer.can_play(
  self,
  before: Period,
  after: Period,
  candidates: Candidates,
  budget: Budget,
) -> Bool {
  @has_data_in(before)
    and @has_data_in(after)
    and candidates.are_valid()
    and budget.is_valid()
    and @choose_in(before, candidates, budget) returns _
    and @choose_in(before, candidates, budget) returns some(_)
}

spec fn Scorer.is_round(
  self,
  round: Round,
  before: Period,
  after: Period,
  candidates: Candidates,
  budget: Budget,
) -> Bool {
  // A trial doesn't make the calls that this compares it with, and they could run out of memory
  // where it doesn't.
  candidates.are_valid()
    and budget.is_valid()
    and @is_sound_round(round, before, after, budget)
    and (if @choose_in(before, candidates, budget) returns choice {
      identical(choice, some(round.chosen))
    })
    and if @score_in(after, round.chosen.setting) returns later { identical(round.later, later) }
}

// Whether the choice fits the budget and has the figures of the time before the cut, and the later
// score has those of the time after it.
spec fn Scorer.is_sound_round(
  self,
  round: Round,
  before: Period,
  after: Period,
  budget: Budget,
) -> Bool {
  round.cut == after.start
    and is_affordable(round.chosen, budget)
    and @is_score_in(round.chosen, round.chosen.setting, before)
    and @is_score_in(round.later, round.chosen.setting, after)
    and round.kept_budget == is_affordable(round.later, budget)
}

spec fn part_at(period: Period, cuts: [Moment], i: Int) -> Period {
  if i == 0 { before_cut(period, cuts, 0) } else { after_cut(period, cuts, i - 1) }
}

spec fn Part.is_measured(self, recording: Recording) -> Bool {
  @observed > 0s and @observed.micros() == observed_micros(recording.readings, @period)
}

// Whether there are two or more, which adjoin and all have data.
spec fn Scorer.are_parts(self, parts: [Part]) -> Bool {
  parts.size >= 2
    and (every i in 1..parts.size { parts[i - 1].period.end == parts[i].period.start })
    and every part in parts { part.is_measured(@recording) }
}

// The first part, and all the others up to and including part i.
spec fn joined_up_to(parts: [Part], i: Int) -> Period {
  require 0 <= i < parts.size

  Period { start: parts[0].period.start, end: parts[i].period.end }
}

spec fn Scorer.are_rounds(
  self,
  rounds: [Round?],
  parts: [Part],
  candidates: Candidates,
  budget: Budget,
) -> Bool {
  rounds.size == parts.size - 1 and every i, played in rounds {
    @is_played(played, joined_up_to(parts, i), parts[i + 1].period, candidates, budget)
  }
}

spec fn Scorer.is_played(
  self,
  played: Round?,
  before: Period,
  after: Period,
  candidates: Candidates,
  budget: Budget,
) -> Bool {
  if played is some(round) {
    @is_round(round, before, after, candidates, budget)
  } else {
    if @choose_in(before, candidates, budget) returns choice { choice is none }
  }
}

// Whether the later scores have at most this many incidents, and no more observed microseconds or
// needless alarms than `micros`.
spec fn totals_fit(rounds: [Round], incidents: Int, micros: Int) -> Bool {
  rounds.sum(round => round.later.catches) + rounds.sum(round => round.later.misses) <= incidents
    and rounds.sum(round => round.later.false_alarms + round.later.extra_alarms) <= micros
    and rounds.sum(round => round.later.observed.micros()) <= micros
}
