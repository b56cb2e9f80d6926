// Chooses one score within a budget.

part proofs/budgets

import ./problem { TuningProblem }
import ./scores { Score }
import ./tradeoffs { gains_something }

// The most that the person on call will put up with. A figure has no limit if it's left out.
pub data Budget { needless_alarms_per_day: F64? = none, ringing_share: F64? = none }

pub fn Budget.check(self) fails TuningProblem {
  claim succeeds == @is_valid()

  if is_bad(@needless_alarms_per_day) { fail TuningProblem.bad_needless_limit }
  if is_bad(@ringing_share) { fail TuningProblem.bad_ringing_limit }
}

fn is_bad(limit: F64?) -> Bool { limit is some(most) and (most.is_nan() or most < 0.0) }

pub fn fits(score: Score, budget: Budget) -> Bool {
  claim result == is_affordable(score, budget)

  not is_over(score.needless_alarms_per_day, budget.needless_alarms_per_day)
    and not is_over(score.ringing_share, budget.ringing_share)
}

fn is_over(figure: F64, limit: F64?) -> Bool { limit is some(most) and figure > most }

// Of the scores that fit and tie on everything, this returns the first.
pub fn choice_among(scores: [Score], budget: Budget) -> Score? {
  claim is_choice(result, scores, budget)
  claim is_sound(result, scores, budget)

  scores.filter(score => fits(score, budget)).min_by(score => preference(score))
}

// Whether the score becomes the choice, if it follows those that `leader` was chosen from.
pub fn takes_lead(score: Score, leader: Score?, budget: Budget) -> Bool {
  claim result
    == (is_affordable(score, budget) and if leader is some(other) { is_preferred(score, other) })

  fits(score, budget) and not (leader is some(other) and preference(other) <= preference(score))
}

// The least of these is the one that's chosen.
fn preference(score: Score) -> (Int, Duration, Size, Size, Duration) {
  (-score.catches, score.lateness, score.false_alarms, score.extra_alarms, score.ringing)
}

// The claims above are written in terms of these definitions.

pub spec fn Budget.is_valid(self) -> Bool {
  (@needless_alarms_per_day else 0.0) >= 0.0 and (@ringing_share else 0.0) >= 0.0
}

pub spec fn is_affordable(score: Score, budget: Budget) -> Bool {
  not (score.needless_alarms_per_day > (budget.needless_alarms_per_day else F64.infinity()))
    and not (score.ringing_share > (budget.ringing_share else F64.infinity()))
}

// Whether `a` is better on the first measure on which the two differ.
pub spec fn is_preferred(a: Score, b: Score) -> Bool {
  if a.catches != b.catches { return a.catches > b.catches }
  if a.lateness != b.lateness { return a.lateness < b.lateness }
  if a.false_alarms != b.false_alarms { return a.false_alarms < b.false_alarms }
  if a.extra_alarms != b.extra_alarms { return a.extra_alarms < b.extra_alarms }
  a.ringing < b.ringing
}

// Whether the choice is the first of the scores that fit to which none that fits is preferred, or
// is none because no score fits.
pub spec fn is_choice(choice: Score?, scores: [Score], budget: Budget) -> Bool {
  chosen = choice else return every score in scores { not is_affordable(score, budget) }
  is_affordable(chosen, budget) and any at in 0..scores.size {
    identical(scores[at], chosen) and every i, other in scores {
      if is_affordable(other, budget) {
        if i < at { is_preferred(chosen, other) } else { not is_preferred(other, chosen) }
      }
    }
  }
}

// The harm to rule out, whatever the order of preference: a choice never goes over a limit, and no
// score that fits is better on catches, lateness or false alarms without being worse on one.
pub spec fn is_sound(choice: Score?, scores: [Score], budget: Budget) -> Bool {
  if choice is some(chosen) {
    is_affordable(chosen, budget) and every other in scores {
      if is_affordable(other, budget) and gains_something(other, chosen) {
        gains_something(chosen, other)
      }
    }
  }
}
