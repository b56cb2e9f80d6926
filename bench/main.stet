// Times the calls that the README gives figures for, over a year of scores, one a second.

import alarmscore { Setting }
import ./year

fn timed<E>(job: fn() -> Text fails E) fails E {
  start = Clock.monotonic()
  outcome = job()
  Console.print("{outcome} in {Clock.monotonic() - start}")
}

fn main() {
  scores = year.samples()
  start = Clock.monotonic()
  scorer = year.scorer(scores)
  Console.print("loaded {scores.size} scores in {Clock.monotonic() - start}")

  timed(() => "kept {scorer.best(year.candidates).size} of 1000 settings")
  timed(() => "kept {scorer.with_reminders(1h).best(year.candidates).size} with hourly reminders")
  for cuts in [year.cuts(51, 7 * 24h), year.cuts(364, 24h)] {
    timed(() => {
      trial = scorer.trial(year.whole, cuts, year.candidates, year.budget)
      "played {trial.rounds.size} rounds, with {trial.catches} catches,"
    })
  }

  timed(() => {
    timeline = scorer.timeline(Setting { threshold: 2.8, hold: 5s, snooze: 5m })
    "listed {year.days().sum(day => timeline.replay_in(day).alarms.size)} alarms, day by day,"
  })
}
