# alarmscore

A detector can be right nearly every second and still be useless to the person on call. This Stet
package helps you tune one. You give it the detector's past scores, the real incidents, and how
early a warning has to come. It replays the scores under candidate thresholds, holds and snoozes,
and returns the settings with the best tradeoffs among catches, lateness and false alarms per
observed day.

## Finding the best settings
In your program's folder, run `stet add PATH_TO_THIS_FOLDER local/alarmscore`. Then save this as
src/main.stet, and run it with `stet run`.

```stet
import local/alarmscore { Candidates, Gap, Incident, Recording, Sample, Scorer, Window }

fn hour(n: Int) -> Moment { Moment.epoch() + n * 1h }

fn main() {
  scores = [0.1, 0.9, 0.1, 0.1, 0.1, 0.1, 0.8, 0.9, 0.9, 0.9]
  samples = List.filled_by(scores.size, n => Sample { at: hour(n), score: scores[n] })
  gaps = [Gap { start: hour(3), end: hour(5) }]
  recording = Recording(samples, gaps, stale_after: 1h)

  // A warning helps if it comes from three hours to one hour before an incident.
  incidents = [Incident { id: "disk full", start: hour(9), end: hour(10) }]
  scorer = Scorer(recording, incidents, Window { max_lead: 3h, min_lead: 1h })

  for score in scorer.best(Candidates { thresholds: [0.5, 0.85], holds: [0s, 1h] }) {
    Console.print("threshold {score.setting.threshold}, hold {score.setting.hold / 1h}h:")
    Console.print("  caught {score.catches}, {score.lateness / 1h}h late")
    Console.print("  {score.false_alarms_per_day} false alarms a day")
  }
}
```
```text
threshold 0.5, hold 1h:
  caught 1, 1h late
  0 false alarms a day
threshold 0.5, hold 0h:
  caught 1, 0h late
  3 false alarms a day
```
demo/main.stet is a fuller program to start from, which tunes an alarm on a month of a pump's data.

| Call | What it does |
|-|-|
| `Recording(samples, gaps, stale_after)` | Works out when there was data. |
| `Scorer(recording, incidents, window)` | Holds a history to replay. |
| `scorer.best(candidates)` | Returns the scores that no other candidate beats. |
| `scorer.sweep(candidates)` | Returns the score of every combination of threshold, hold and snooze. |
| `scorer.score(setting)` | Returns the score of one setting. |
| `scorer.replay(setting)` | Adds a verdict on each alarm and reminder, and each incident's catch or the reason for its miss. |
| `scorer.choose(candidates, budget)` | Returns one score that fits the budget, or none if no candidate does. |
| `scorer.best_in(period, …)`, `sweep_in`, `score_in`, `replay_in`, `choose_in` | Do the same for one period. |
| `scorer.timeline(setting)` | Replays once, for many periods. |
| `scorer.warm_up_end(holds)` | Returns where to start a period, so that a score that was high all along has no catch. |
| `scorer.trial(period, cuts, candidates, budget)` | Chooses at each cut, and scores the choice on the time after it. |
| `scorer.with_reminders(interval)` | Returns the same history, for a pager that repeats a ringing alarm. |

## How it judges
- **Data.** Samples, gaps and incidents may be in any order. A score stands until the next sample or
  gap, and for `stale_after` at most. That time is *observed*, and all other time is without data. A
  sample inside a gap is dropped, and the score from before a gap doesn't come back after it. So if
  a sensor only reports changes, a gap of one second can cost hours.
- **Alarms.** An alarm starts once the score has been at or above the `threshold` for the `hold`,
  with no break in the data, and no sooner than the `snooze` after the previous alarm started. It
  rings until a score is below the threshold, even through a loss of data.
- **Catches.** An incident's useful window runs from `max_lead` to `min_lead` before its start. Use
  a negative `min_lead` if an alarm soon after the start still helps. The first alarm that *starts*
  in the window is the catch, unless an earlier incident took that one. Each incident is caught once
  or missed, and no other way of assigning the alarms would catch more.
- **Misses.** A miss is given the first of these reasons that applies: its window had no data,
  earlier incidents took the alarms there, an alarm was already ringing when it opened, an alarm
  came after it closed but by the incident's end, or there was no alarm.
- **Needless alarms.** An alarm that isn't a catch is *extra* if it starts between a window's
  opening and the end of both that window and its incident, and it names the earliest such incident.
  The rest are *false*, even if they ring on into a window. Both kinds are *needless*.
- **Figures.** `lateness` is the time from a window's opening to the catch, averaged over all
  incidents, with a miss counted as the whole window. `warning` is how far ahead the catches came,
  on average. `ringing` is the observed time during which any alarm rings, credited or not. The
  daily rates and `ringing_share` are measured against the observed time.
- **Best.** One setting beats another if it's better on catches, lateness or false alarms, and worse
  on none. Extra alarms don't count. `best` returns all the candidates that no other beats, ordered
  by catches, false alarms, lateness and then extra alarms. There's always at least one.

Set `stale_after` to the longest normal wait between samples, and allow for their jitter. A wait
that's even a millisecond longer is a loss of data, which restarts a hold and skips any reminder
that falls due in it. But a dropout that you don't declare as a gap counts as observed for
`stale_after`, and so does the time after the last sample. That makes false alarms look rarer, and
can confirm a hold or add reminders. If `stale_after` is long, use a period, or declare a gap from
the end of your recording, as in `Gap { start: end, end: end + stale_after }`.

## Periods
A period includes its start but not its end, and may reach past the recording. Alarms are still
formed and judged over the whole history. An alarm then belongs to the period in which it starts,
and an incident to the one in which its window closes, so a catch and its alarm may be in different
periods. Observed and ringing time are cut to the period, even for an alarm that started earlier.

`scorer.score_in` and `scorer.replay_in` each replay the whole history. For more than a few periods,
make `timeline = scorer.timeline(setting)`, and call `timeline.score_in(period)` or
`timeline.replay_in(period)`. They give the same answers and refusals, for any periods in any order,
and each costs only as much as what happened in it. A timeline can't outlive its scorer.

### Leaving out the warm-up and the time after the end
Nothing is ringing when a recording begins, so a score that was high all along starts a new alarm
there, which can earn a catch. This period leaves that out, and the time after the last sample too.
If you know when the recording stopped, end it there.

```stet
period = Period { start: scorer.warm_up_end(candidates.holds), end: last_sample.at }
```
The warm-up lasts until the data has first been unbroken for the longest hold, and then for just
over a window's length. It ignores a hold that the data is never unbroken for. If it takes all of
the recording, the period is refused.

No warm-up removes every effect of where a recording begins, since one snooze can set the time of
the next. If the score is high at each even hour and the snooze is 4 hours, the alarms come at 0, 4,
8 and so on, but at 2, 6, 10 if the recording begins at 2. That can decide a catch days later.

## Choosing within a budget
A candidate fits a `Budget` if neither its `needless_alarms_per_day` nor its `ringing_share` is
above the limit. Either limit may be left out, but without the second, one alarm that never stops
can fit. Of all the candidates that fit, and not only the best, the choice has the most catches,
then the least lateness, the fewest false alarms, the fewest extra alarms and the least ringing
time, and then comes first in a sweep. So with no incident to learn from, a choice prefers silence.

A setting looks better on the data that chose it than it will in use. A trial shows by how much. At
each cut, it chooses on the time from the period's start to that cut, and then scores the choice
until the next cut, or the period's end. Its totals are those of the later scores.

```stet
import local/alarmscore { Budget, Candidates, Incident, Period, Recording, Sample, Scorer, Window }

fn hour(n: Int) -> Moment { Moment.epoch() + n * 1h }

fn score_at(n: Int) -> F64 {
  if [12, 36].has(n) { 2.0 } else if [10, 28, 30, 32, 58].has(n) { 1.0 } else { 0.0 }
}

fn main() {
  samples = List.filled_by(72, n => Sample { at: hour(n), score: score_at(n) })
  incidents = [13, 37, 61].map(n => Incident { id: "{n}", start: hour(n), end: hour(n + 1) })
  scorer = Scorer(Recording(samples, [], 1h), incidents, Window { max_lead: 3h, min_lead: 1h })

  trial = scorer.trial(
    Period { start: hour(0), end: hour(72) },
    cuts: [hour(24), hour(48)],
    candidates: Candidates { thresholds: [1.0, 2.0] },
    budget: Budget { needless_alarms_per_day: 1.0, ringing_share: 0.25 },
  )

  for round in trial.rounds {
    Console.print("{round.cut}: chose threshold {round.chosen.setting.threshold}")
    Console.print("  then caught {round.later.catches}, kept the budget: {round.kept_budget}")
  }

  Console.print("{trial.catches} caught, {trial.misses} missed")
  Console.print("{trial.needless_alarms_per_day} needless alarms a day")
}
```
```text
1970-01-02T00:00:00.000Z: chose threshold 1
  then caught 1, kept the budget: false
1970-01-03T00:00:00.000Z: chose threshold 2
  then caught 0, kept the budget: true
1 caught, 1 missed
1.5 needless alarms a day
```

## Reminders
If your pager repeats itself while an alarm rings, a detector that sticks high costs far more than
one alarm. `scorer.with_reminders(1h)` returns a scorer whose every score, report, choice and trial
counts those reminders. Without an interval, there are none.

- A reminder falls due at each whole multiple of the interval after its alarm's start, until just
  before that alarm ends. One that falls due during the alarm's snooze, or without data, is skipped,
  and the later ones keep their times. A reminder starts no snooze.
- It's extra or false just as an alarm that started then would be, and belongs to the period in
  which it comes. It never earns a catch, since its alarm was already ringing, so an incident that
  nothing else caught is still a miss.
- Reminders during an incident are extra. So they count against a budget, but never keep a setting
  out of the best.
- `report.reminders` lists them in time order, apart from `report.alarms`. A score only counts them,
  but a report holds each one, so use `replay_in` if there are very many.

## What's refused
A bad period, budget or trial fails with a `TuningProblem`, a bad interval with a `ReminderProblem`,
and anything else with a `Problem`. A call fails in these cases, and in no others.
- A moment outside the gaps has a NaN score or two different scores, a gap ends before it starts,
  `stale_after` isn't positive, or the recording has no data.
- An incident's id is repeated, an incident ends before it starts, or the window is backward or
  longer than a Duration can hold.
- A threshold is NaN, a hold or a snooze is negative, or a list of candidates is empty.
  `warm_up_end` refuses nothing.
- A period is empty, backward or without observed time, or a budget's limit is negative or NaN.
- A trial has no cuts, or they don't rise strictly, or aren't strictly inside its period. Or a round
  has no observed time on one side of its cut, or nothing that fits. The first such cut is named.
- An interval isn't positive, or leaves room for more reminders than a score can count. That takes
  16 microseconds or less, on a recording that spans over 2,000 years.

## What's proved
The rules above on data, alarms, catches, misses, figures, the best settings, periods, choices,
trials, reminders and refusals are proved for every input, apart from what's listed as only tested.
So are these.
- Every call in the table comes to an end, and none of them panics.
- The calls agree. A score sums up its report, and is the same alone, in a sweep, in a timeline or
  in a trial. The counts and times of two adjoining periods add up to those of the two joined.
- A round's choice fits its budget, has the figures of the time before its cut, and is what
  `choose_in` gives. No sample at or after the cut changes it, so long as `Recording` accepts the
  samples and the gaps and incidents stay the same.
- Reminders only add false and extra alarms, one each. They change no alarm, catch or time.
- If every score is high, a period that starts at or after `warm_up_end` has no catch, under any of
  the holds that it was given.

### Where the proofs stop
- They say nothing about time or memory, and a call can still run out of memory. A rule that
  involves a report assumes that it has at most 2^48 reminders. One that compares a trial or a
  timeline with another call assumes that the other call doesn't run out.
- They take your input as true. An alarm for an incident that you don't list may count as false.
- "Already ringing" means in the replay. A score that went high before the recording began, or
  during a gap, can still earn a catch.
- Where windows overlap, the assignment catches the most incidents, but another may be less late.
- Averages are rounded toward 0 to a microsecond, and rates and shares are right to about 1 part in
  10^14. `best` and `choose` compare those rounded figures, with no tolerance, and only for the
  candidates that you give them.
- No score stands at the very last moment that a Moment can hold.
- A choice can depend on *incidents* after its cut, since an alarm that warns of one isn't needless.
- A trial doesn't model the switch between settings. A later score is that of a setting that was in
  use all along, so it can get a catch from an alarm before the cut.

### What's only tested
- Which problem a refusal gives, which cut it names, its message, and just how short an interval has
  to be before it's refused.
- That ties keep the order in which they were given, both for incidents that start together and for
  best settings that tie on everything.
- That `warm_up_end` is no later than it has to be.
- That picking the best stays fast when many tie, loading does with many gaps, and a timeline does
  with many periods. A trial takes five sweeps at most. Reminders at most double the sweep of stale
  samples below, and at most triple one on other hourly histories.
- The demo.

A claim could misread a rule, so the tests check the proved rules too. They compare the package with
a step-by-step model on random histories, try a microsecond on each side of the edges of a window,
hold, snooze and gap, and try the ends of the ranges of times.

## How long it takes
These were measured by hand. The benchmark (bench/main.stet) has a year of scores, one a second, and
1,000 candidates: 10 thresholds, 10 holds and 10 snoozes. It needs about 1.7 GB.

| On that year | Seconds |
|-|-:|
| Loading it | 1 |
| A sweep or a choice, for the whole year or a period | 1.9 |
| Adding hourly reminders, and sweeping with them | 2.1 |
| A trial with a cut each week, or each day | 2.1 |
| A trial with a cut each hour | 4.3 |
| One setting's score or report, for the whole year or a period | 0.04 to 0.08 |
| A timeline, and the scores and reports of all 365 days | 0.08 |

Each threshold reads all the scores, so 1,000 thresholds take about 40 seconds. A hold or snooze
costs more the more often the score crosses the threshold, so on pure noise the benchmark's sweep
takes about 18 seconds. On a year of hourly samples that each go stale before the next, 100,000
settings take 2 seconds, or 2.8 with hourly reminders. A timeline, or a trial with several cuts,
keeps about 30 bytes for each break in the data.

## Working on the package
The public calls and their claims are in alarmscore.stet, timeline.stet and trial.stet, and the
rules that compare calls are in theorems.stet. core/ does the work, and lemmas are in the proofs/
folders. NOTES.md has the finer rules. `stet prove` checks the claims, and `stet test` runs the
tests beside the code and in tests/. test/ is where Stet looks for scripts, which
`stet test --scripts` runs too. Its one script checks speeds on a real clock.
