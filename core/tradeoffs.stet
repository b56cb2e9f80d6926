// Picks the scores that no other score beats.

import ./scores { Score }

// The scores have to come from one recording, so that fewer false alarms means fewer per day.
// Those with the most catches come first, and then those with the fewest false alarms. Scores that
// tie on all three measures are all kept, with the fewest extra alarms first.
pub fn best_tradeoffs(scores: [Score]) -> List<Score> {
  claim are_best_of(result, scores)

  ranked = scores.sorted_by(score => {
    (-score.catches, score.false_alarms, score.lateness, score.extra_alarms)
  })

  ranked.filter(score => not ranked.any(other => beats(other, score)))
}

fn beats(a: Score, b: Score) -> Bool {
  a.catches >= b.catches
    and a.lateness <= b.lateness
    and a.false_alarms <= b.false_alarms
    and (a.catches, a.lateness, a.false_alarms) != (b.catches, b.lateness, b.false_alarms)
}

// The claims above are written in terms of these definitions.

spec fn gains_something(a: Score, b: Score) -> Bool {
  a.catches > b.catches or a.lateness < b.lateness or a.false_alarms < b.false_alarms
}

// Whether some other score gains something on this one, and gives up nothing.
spec fn is_beaten(score: Score, scores: [Score]) -> Bool {
  any other in scores {
    gains_something(other, score) and not gains_something(score, other)
  }
}

spec fn is_among(score: Score, scores: [Score]) -> Bool {
  any other in scores { identical(other, score) }
}

pub spec fn are_best_of(best: [Score], scores: [Score]) -> Bool {
  (every score in best { is_among(score, scores) and not is_beaten(score, scores) })
    and every score in scores { is_among(score, best) or is_beaten(score, scores) }
}
