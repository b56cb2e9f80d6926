// Picks the scores that no other score beats.

import ./scores { Score }

// The scores have to come from one recording, so that fewer false alarms means fewer per day.
// Those with the most catches come first, and then those with the fewest false alarms. Scores that
// tie on all three measures are all kept, with the fewest extra alarms first.
pub fn best_tradeoffs(scores: [Score]) -> List<Score> {
  claim are_best_of(result, scores)
  claim are_ranked(result)
  claim result.is_empty() == scores.is_empty()
  claim result.size == unbeaten_count(scores)

  ranked = scores.sorted_by(score => {
    (-score.catches, score.false_alarms, score.lateness, score.extra_alarms)
  })

  // Only a score that's ranked earlier can beat another. A large sweep has many ties, so each score
  // is compared with just one of each group of winners that tie.
  var best = List<Score>(), rivals = List<Score>()
  for done, score in ranked {
    invariant are_ranked(best)
      and every kept in best { done > 0 and rank(kept) <= rank(ranked[done - 1]) }
    invariant best.size == ranked[..done].count(seen => not is_beaten(seen, scores))
    invariant every rival in rivals { is_among(rival, ranked) }
    invariant every seen in ranked[..done] { is_among(seen, best) or is_beaten(seen, ranked) }
    invariant every seen in ranked[..done] {
      any rival in rivals { not gains_something(seen, rival) }
    }

    if rivals.any(rival => beats(rival, score)) { continue }
    if not (rivals.last() is some(rival) and ties(rival, score)) { rivals.push(score) }
    best.push(score)
  }

  best
}

fn beats(a: Score, b: Score) -> Bool {
  a.catches >= b.catches
    and a.lateness <= b.lateness
    and a.false_alarms <= b.false_alarms
    and not ties(a, b)
}

fn ties(a: Score, b: Score) -> Bool {
  a.catches == b.catches and a.lateness == b.lateness and a.false_alarms == b.false_alarms
}

// The claims above are written in terms of these definitions.

pub spec fn gains_something(a: Score, b: Score) -> Bool {
  a.catches > b.catches or a.lateness < b.lateness or a.false_alarms < b.false_alarms
}

// Whether some other score gains something on this one, and gives up nothing.
spec fn is_beaten(score: Score, scores: [Score]) -> Bool {
  any other in scores {
    gains_something(other, score) and not gains_something(score, other)
  }
}

pub spec fn unbeaten_count(scores: [Score]) -> Int {
  scores.count(score => not is_beaten(score, scores))
}

spec fn is_among(score: Score, scores: [Score]) -> Bool {
  any other in scores { identical(other, score) }
}

pub spec fn are_best_of(best: [Score], scores: [Score]) -> Bool {
  (every score in best { is_among(score, scores) and not is_beaten(score, scores) })
    and every score in scores { is_among(score, best) or is_beaten(score, scores) }
}

// Whether the scores are ordered by catches, false alarms, lateness and then extra alarms.
pub spec fn are_ranked(scores: [Score]) -> Bool {
  every j in 1..scores.size { rank(scores[j - 1]) <= rank(scores[j]) }
}

spec fn rank(score: Score) -> (Int, Int, Duration, Int) {
  (-score.catches, score.false_alarms, score.lateness, score.extra_alarms)
}
