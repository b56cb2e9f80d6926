// Lemmas about making a choice one score at a time.

part of budgets

pub proof fn choice_goes_on(leader: Score?, scores: [Score], score: Score, budget: Budget) {
  require is_choice(leader, scores, budget)
  claim is_choice(
    if takes_lead(score, leader, budget) { some(score) } else { leader },
    scores + [score],
    budget,
  )
}

pub proof fn choice_is_unique(a: Score?, b: Score?, scores: [Score], budget: Budget) {
  require is_choice(a, scores, budget), is_choice(b, scores, budget)
  claim identical(a, b)
}
