// Times a sweep of 1,000 settings, a trial of them, and the sweep again with hourly reminders, over
// a year of scores, one a second.

import ./year

fn main() {
  scores = year.samples()
  start = Clock.monotonic()
  scorer = year.scorer(scores)
  loaded = Clock.monotonic()
  Console.print("loaded {scores.size} scores in {loaded - start}")

  best = scorer.best(year.candidates)
  swept = Clock.monotonic()
  Console.print("kept {best.size} of 1000 settings in {swept - loaded}")

  trial = scorer.trial(year.whole, year.cuts(11, 730h), year.candidates, year.budget)
  Console.print("played {trial.rounds.size} rounds in {Clock.monotonic() - swept}")

  played = Clock.monotonic()
  reminded = scorer.with_reminders(1h).best(year.candidates)
  Console.print("kept {reminded.size} with hourly reminders in {Clock.monotonic() - played}")
}
