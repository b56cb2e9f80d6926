# alarmscore

A detector can be right nearly every second and still be useless to the person on call. This Stet
package replays a detector's scores under candidate thresholds, holds and snoozes, judges the alarms
against real incidents, and returns the settings with the best tradeoffs among catches, lateness and
false alarms per observed day. It can also count a pager's reminders, choose one setting within a
budget, and try that choice on later data.

## Using it
Add it to your program with `stet add PATH_TO_THIS_FOLDER local/alarmscore`.

```stet
import local/alarmscore { Candidates, Gap, Incident, Recording, Sample, Scorer, Window }

fn hour(n: Int) -> Moment { Moment.epoch() + n * 1h }

fn main() {
  scores = [0.1, 0.9, 0.1, 0.1, 0.1, 0.1, 0.8, 0.9, 0.9, 0.9]
  samples = List.filled_by(scores.size, n => Sample { at: hour(n), score: scores[n] })
  gaps = [Gap { start: hour(3), end: hour(5) }]
  recording = Recording(samples, gaps, stale_after: 1h)

  // A warning helps if it comes from three hours to one hour before an incident.
  incidents = [Incident { id: "disk full", start: hour(9), end: hour(10) }]
  scorer = Scorer(recording, incidents, Window { max_lead: 3h, min_lead: 1h })

  for score in scorer.best(Candidates { thresholds: [0.5, 0.85], holds: [0s, 1h] }) {
    Console.print("threshold {score.setting.threshold}, hold {score.setting.hold / 1h}h:")
    Console.print("  caught {score.catches}, {score.lateness / 1h}h late")
    Console.print("  {score.false_alarms_per_day} false alarms a day")
  }
}
```
```text
threshold 0.5, hold 1h:
  caught 1, 1h late
  0 false alarms a day
threshold 0.5, hold 0h:
  caught 1, 0h late
  3 false alarms a day
```
demo/main.stet is a fuller program to start from, which tunes an alarm on a month of a pump's data.

| Call | What it does |
|-|-|
| `Recording(samples, gaps, stale_after)` | Works out when there was data. |
| `Scorer(recording, incidents, window)` | Holds a history to replay. |
| `scorer.with_reminders(interval)` | Returns the same history, for a pager that repeats a ringing alarm. |
| `scorer.best(candidates)` | Returns the scores that no other candidate beats, with the most catches first. |
| `scorer.sweep(candidates)` | Returns the score of every combination of threshold, hold and snooze. |
| `scorer.score(setting)` | Returns the score of one setting. |
| `scorer.replay(setting)` | Adds a verdict on each alarm and reminder, and each incident's catch or the reason for its miss. |
| `scorer.choose(candidates, budget)` | Returns one score that fits the budget, or none if no candidate does. |
| `scorer.best_in(period, …)`, `sweep_in`, `score_in`, `replay_in`, `choose_in` | Do the same for one period. |
| `scorer.timeline(setting)` | Replays once, for many periods. Ask it for each by `score_in(period)` or `replay_in(period)`. |
| `scorer.warm_up_end(holds)` | Returns where to start a period, so that a score that was high all along has no catch. |
| `scorer.trial(period, cuts, candidates, budget)` | Chooses at each cut, and scores the choice on the time after it. |

Samples, gaps and incidents may be in any order. Input with no clear meaning, such as a NaN score
outside the gaps or an incident id that's listed twice, fails with a `Problem`. So does a recording
with no data. A bad period, budget or trial fails with a `TuningProblem`, and a bad reminder
interval with a `ReminderProblem`.

## Counting reminders
If your pager repeats itself while an alarm rings, a detector that sticks high costs far more than
one alarm. Give the history that interval, and every score, report, choice and trial counts the
reminders among its false and extra alarms.

```stet
import local/alarmscore { Incident, Recording, Sample, Scorer, Setting, Window }

fn hour(n: Int) -> Moment { Moment.epoch() + n * 1h }

fn score_at(n: Int) -> F64 { if 10 <= n < 20 { 1.0 } else { 0.0 } }

fn main() {
  samples = List.filled_by(48, n => Sample { at: hour(n), score: score_at(n) })
  incidents = [Incident { id: "disk full", start: hour(13), end: hour(16) }]
  scorer = Scorer(Recording(samples, [], 1h), incidents, Window { max_lead: 3h, min_lead: 1h })

  report = scorer.with_reminders(3h).replay(Setting { threshold: 1.0 })
  for judged in report.alarms { Console.print("{judged.alarm.start}: alarm") }
  for reminder in report.reminders {
    verdict = if reminder.verdict is :extra(id) { "extra, for {id}" } else { "false" }
    Console.print("{reminder.at}: reminder, {verdict}")
  }

  Console.print("{report.score.needless_alarms_per_day} needless alarms a day")
}
```
```text
1970-01-01T10:00:00.000Z: alarm
1970-01-01T13:00:00.000Z: reminder, extra, for disk full
1970-01-01T16:00:00.000Z: reminder, extra, for disk full
1970-01-01T19:00:00.000Z: reminder, false
1.5 needless alarms a day
```
- A reminder falls due at each whole multiple of the interval after its alarm's start, for as long
  as that alarm rings. None comes at the moment when the alarm ends.
- One that falls due during the alarm's snooze, or at a moment without data, is skipped, and the
  later ones keep their times. A reminder starts no snooze.
- It's judged by the moment at which it comes, and belongs to the period in which it comes. It's
  extra from a window's opening to the end of both that window and its incident, and otherwise
  false.
- **A reminder never earns a catch,** since its alarm was already ringing. If nothing else caught
  the incident, the reminder is extra and the incident is still a miss.
- `report.reminders` lists them in time order, and `report.alarms` has just the alarms. A score only
  counts them, but a report holds each one, so use `replay_in` if there are very many.
- An interval of zero or less is refused. So is one that leaves room for more reminders than a score
  can count, which takes 16 microseconds or less on a recording that spans over 2,000 years.

## Asking for many periods
`scorer.score_in` and `scorer.replay_in` each replay the whole history. For more than a few periods,
make a timeline, which replays it once. Each period then costs only as much as what happened in it.

```stet
import local/alarmscore { Incident, Period, Recording, Sample, Scorer, Setting, Window }

fn hour(n: Int) -> Moment { Moment.epoch() + n * 1h }

fn score_at(n: Int) -> F64 { if 22 <= n < 50 { 1.0 } else { 0.0 } }

fn main() {
  samples = List.filled_by(72, n => Sample { at: hour(n), score: score_at(n) })
  incidents = [Incident { id: "disk full", start: hour(25), end: hour(26) }]
  scorer = Scorer(Recording(samples, [], 1h), incidents, Window { max_lead: 3h, min_lead: 1h })

  timeline = scorer.timeline(Setting { threshold: 1.0 })
  for day in 1..=4 {
    period = Period { start: hour(24 * (day - 1)), end: hour(24 * day) }
    score = timeline.score_in(period) catch :unobserved_period {
      Console.print("day {day}: no data")
      continue
    }

    listed = timeline.replay_in(period).alarms.size
    Console.print("day {day}: {listed} new, {score.catches} caught, rang {score.ringing / 1h}h")
  }
}
```
```text
day 1: 1 new, 0 caught, rang 2h
day 2: 0 new, 1 caught, rang 24h
day 3: 0 new, 0 caught, rang 2h
day 4: no data
```
Each answer or refusal is that of the period asked for alone. The periods may overlap, and come in
any order. A timeline borrows its scorer, so it can't outlive it.

## Trying a choice on later data
A setting looks better on the data that chose it than it will in use. A trial shows by how much. For
each cut, it chooses on the time from the period's start to that cut, and then scores the choice
until the next cut, or the period's end.

```stet
import local/alarmscore { Budget, Candidates, Incident, Period, Recording, Sample, Scorer, Window }

fn hour(n: Int) -> Moment { Moment.epoch() + n * 1h }

fn score_at(n: Int) -> F64 {
  if [12, 36].has(n) { 2.0 } else if [10, 28, 30, 32, 58].has(n) { 1.0 } else { 0.0 }
}

fn main() {
  samples = List.filled_by(72, n => Sample { at: hour(n), score: score_at(n) })
  incidents = [13, 37, 61].map(n => Incident { id: "{n}", start: hour(n), end: hour(n + 1) })
  scorer = Scorer(Recording(samples, [], 1h), incidents, Window { max_lead: 3h, min_lead: 1h })

  trial = scorer.trial(
    Period { start: hour(0), end: hour(72) },
    cuts: [hour(24), hour(48)],
    candidates: Candidates { thresholds: [1.0, 2.0] },
    budget: Budget { needless_alarms_per_day: 1.0, ringing_share: 0.25 },
  )

  for round in trial.rounds {
    Console.print("{round.cut}: chose threshold {round.chosen.setting.threshold}")
    Console.print("  then caught {round.later.catches}, kept the budget: {round.kept_budget}")
  }

  Console.print("{trial.catches} caught, {trial.misses} missed")
  Console.print("{trial.needless_alarms_per_day} needless alarms a day")
}
```
```text
1970-01-02T00:00:00.000Z: chose threshold 1
  then caught 1, kept the budget: false
1970-01-03T00:00:00.000Z: chose threshold 2
  then caught 0, kept the budget: true
1 caught, 1 missed
1.5 needless alarms a day
```
The cuts have to rise strictly, and lie strictly inside the period. If a round has no observed time
before or after its cut, or nothing fits, the trial is refused, and names the first such cut and
why.

### Leaving out the warm-up and the time after the end
Nothing is ringing when a recording begins, so a score that was high all along starts a new alarm
there, which can earn a catch. And the last sample counts as observed for `stale_after`, which skews
the rate of needless alarms. A period leaves out both:

```stet
period = Period { start: scorer.warm_up_end(candidates.holds), end: last_sample.at }
```
A hold only runs on unbroken data, so the warm-up lasts until the data has first been unbroken for
the longest hold. It then goes on for just over a window's length, because an incident counts where
its window closes, even if its catch came before the period. A hold that the data is never unbroken
for can't ring, and is ignored. If the warm-up takes all of the recording, the period is refused.

The scores before the period still run the holds and snoozes, and start the alarms that ring into
it. If you know when the recording stopped, end the period there. An incident whose window closes
outside the period is left out too.

**No warm-up removes every effect of where a recording begins,** however long it is, since one
snooze can set the time of the next. Say that the score is high at each even hour, and the snooze is
4 hours. The alarms come at 0, 4, 8 and so on if the recording begins at 0, but at 2, 6, 10 and so
on if it begins at 2. An incident days later can be a catch in one, and a miss in the other.

## How it judges
- **Data.** A score stands until the next sample or gap, and for `stale_after` at most. All other
  time is without data. Set `stale_after` to the longest normal wait between samples, since a
  dropout that you don't declare as a gap counts as observed for that long. So does the time after
  the last sample. That makes false alarms look rarer, or if an alarm is still ringing, adds
  reminders from after the recording stopped. If `stale_after` is long, use a period, or declare a
  gap from the end of your recording, as in `Gap { start: end, end: end + stale_after }`.
- **Alarms.** An alarm starts once the score has been at or above the `threshold` for the `hold`,
  with no break in the data, and no sooner than the `snooze` after the previous alarm started. It
  rings until a score is below the threshold. Nothing is ringing when the recording begins, so a
  score that was high all along can earn a catch, unless you leave out the warm-up.
- **Catches.** An incident's useful window runs from `max_lead` to `min_lead` before its start. The
  first alarm that *starts* in it is the catch, unless an earlier incident took that one. Use a
  negative `min_lead` if an alarm soon after the start still helps.
- **Other alarms.** One that starts between a window's opening and the end of both that window and
  its incident is an *extra* alarm. The rest are *false*, even if they ring on into a window.
- **Lateness** is the time from a window's opening to the catch, averaged over all incidents, with a
  miss counted as the whole window. `warning` is how far ahead the catches came, on average.
- **Best.** One setting beats another if it's better on catches, lateness or false alarms, and worse
  on none. Extra alarms don't count. Settings that tie are all returned.
- **Burden.** *Needless* alarms are the false and the extra ones. *Ringing* time is the observed
  time during which any alarm rings, credited or not. Each score gives its `observed` time,
  `needless_alarms_per_day`, `ringing` and `ringing_share`.
- **Periods.** A period includes its start but not its end, and may reach past the recording. One
  that's empty, backward or without observed time is refused. Alarms are formed and judged over the
  whole history. An alarm then belongs to the period in which it starts, and an incident to the one
  in which its window closes, so a catch and its alarm may be in different periods. Observed and
  ringing time are cut to the period, and include the ringing of an alarm that started earlier.
- **Choice.** A candidate fits a `Budget` if neither its `needless_alarms_per_day` nor its
  `ringing_share` is above the limit. Either limit may be left out, but without the second, one
  alarm that never stops can fit. Of all the candidates that fit, and not only the best, the choice
  has the most catches, then the least lateness, the fewest false alarms, the fewest extra alarms
  and the least ringing time, and then comes first in a sweep.

## How long it takes
The benchmark (bench/main.stet) has a year of scores, one a second, and 1,000 candidates: 10
thresholds, 10 holds and 10 snoozes. It needs about 1.7 GB.

| On that year | Seconds |
|-|-:|
| Loading it | 1 |
| A sweep or a choice, for the whole year or a period | 1.9 |
| Adding hourly reminders, and sweeping with them | 2.1 |
| A trial with a cut each week, or each day | 2.1 |
| A trial with a cut each hour | 4.3 |
| One setting's score or report, for the whole year or a period | 0.04 to 0.08 |
| A timeline, and the scores and reports of all 365 days | 0.08 |

Each threshold reads all the scores, so 1,000 thresholds take about 40 seconds. A hold or snooze
costs more the more often the score crosses the threshold: on pure noise, the 10 by 10 by 10 sweep
takes about 18 seconds.

Reminders at most double a sweep's time where samples go stale before the next. On a year of such
samples, one an hour, 100,000 settings take 2 seconds, or 2.8 with hourly reminders. A timeline, or
a trial with several cuts, keeps about 30 bytes for each break in the data.

## What's proved
These hold for every input, within the limits under "Where the proofs stop". Most of the claims are
in alarmscore.stet. Those on data are in core/recording.stet, and a timeline's in timeline.stet.

**Data**
- A recording has a sample's score at exactly the moments when that sample stands: until the next
  sample or gap, and for `stale_after` at most. Nothing is lost, and nothing is made up.
- Observed time is the total of those moments, so it has no part of a gap or of a stale score.

**Alarms**
- An alarm starts only after high scores for the whole hold, with no moment of data missing.
- Whenever the score has been high for the whole hold, an alarm is ringing or a snooze is running.
- An alarm ends at the first low score, and at nothing else. The next one starts after that, and
  not before the snooze has ended.
- Only one list of alarms meets those three rules, and it's the one that `replay` gives.

**Catches**
- Each incident is either caught once or missed, and no alarm catches two incidents.
- A report marks each catch as credited, with its incident's id, and marks no other alarm that way.
- A catch started inside its window, so it wasn't already ringing. It's the first alarm there that
  no earlier incident took, and an incident is missed only if there's none.
- No other way of assigning the alarms would catch more incidents.
- A miss is given the first of these reasons that applies: its window had no data, earlier incidents
  took the alarms there, an alarm was already ringing when it opened, an alarm came after it closed
  but by the incident's end, or there was no alarm.
- An alarm that isn't credited is extra if it started in an incident's window, or after that but by
  the incident's end, and it names the earliest such incident. Every other alarm is false.

**Reminders**
- A report lists exactly the reminders that "Counting reminders" describes, once each and in time
  order. Each is extra or false by the same rule as an alarm that isn't credited.
- A reminder only comes when there's data with a high score, and never during any alarm's snooze.
- Each reminder adds one false or extra alarm to the score, and to that of a period in which it
  comes.
- Reminders change no alarm or its verdict, no catch or miss, and no lateness, warning, observed
  time or ringing time.
- A new Scorer has no interval, and without one there are no reminders.

**Scores**
- A report's catches, misses, false alarms and extra alarms are the counts of its own outcomes and
  verdicts, including those of its reminders.
- Its `lateness` and `warning` are the averages under "How it judges", rounded toward 0 to a
  microsecond. Lateness is never negative, or longer than the window.
- `false_alarms_per_day` is the false alarms over the observed days, to about 1 part in 10^14.
- `score` gives exactly the score of `replay`. `sweep` gives that score for every combination, in
  order.
- Of the scores that `sweep` gives, `best` returns all those that no other beats, and only those.
  There's always at least one. They're ordered by catches, false alarms, lateness and then extra
  alarms.

**Burden and periods**
- A score's `observed` is exactly the time that had data, within its period if it has one. Its
  `ringing` is the part of that time in which an alarm rang, even one from before the period.
- `needless_alarms_per_day` is the false and extra alarms over the observed days, and
  `ringing_share` is ringing over observed time, both to about 1 part in 10^14.
- `replay_in` lists just the alarms that start in the period, the reminders that come in it and the
  incidents whose windows close in it, each as `replay` has it. Its score counts and averages
  just those.
- `score_in` gives exactly that score. `sweep_in` and `best_in` use it as `sweep` and `best` use
  `score`.
- A timeline gives exactly the score of `score_in` and the report of `replay_in`, for any period.
- If every score in the recording is high, a period that starts at or after `warm_up_end` has no
  catch, under any of the holds that it was given.
- For one setting, the catches, misses, false alarms, extra alarms, observed time and ringing time
  of two adjoining periods add up to those of the two joined.

**Choices and trials**
- A choice is one of the sweep's scores, and fits its budget. Of all that fit, it's the first in the
  order under "How it judges", and none of them beats it. If anything fits, there's a choice.
- A trial has a round for each cut. Its choice is that of `choose_in` from the period's start to the
  cut, and its later score is that of `score_in` until the next cut or the period's end.
  `kept_budget` says whether that fits, and the trial's totals are those of the later scores.
- Changing, adding or removing samples at or after a cut doesn't change the choice there, or its
  score, so long as `Recording` accepts them and the gaps and incidents stay the same.

**Refusals.** Each call fails in these cases, and in no others.
- `Recording` fails if a moment outside the gaps has a NaN score or two different scores, a gap ends
  before it starts, `stale_after` isn't positive, or there's no data.
- `Scorer` fails if an id is repeated, an incident ends before it starts, or the window is
  backward or longer than a Duration can hold.
- `with_reminders` fails if the interval isn't positive, or is too short for a score to count the
  reminders. Where that limit lies is only tested.
- `score`, `replay` and `timeline` fail if the threshold is NaN, or the hold or snooze is negative.
  `sweep`, `best` and `choose` fail if any candidate is like that, or there are no candidates.
- A choice also fails if a limit is negative or NaN.
- A call for a period also fails if the period is empty, backward or without observed time.
- A trial fails if its candidates or budget are bad in those ways, or if its cuts are missing, don't
  rise or aren't strictly inside the period. It also fails if a round has no observed time on one
  side of its cut, or nothing that fits.

**Every call** in the table under "Using it" comes to an end, and none of them panics.

### Where the proofs stop
- They say nothing about time or memory, and a call can still run out of memory. A rule that
  involves a report assumes that it has at most 2^48 reminders. One that compares a trial or a
  timeline with another call assumes that the other call doesn't run out.
- They take your input as true. A dropout that you don't declare counts as observed for
  `stale_after`, as does the time after the last sample, and reminders can come in both. An alarm
  for an incident that you don't list may count as false.
- Any wait longer than `stale_after` is a loss of data, even by a millisecond. It restarts a hold,
  and skips a reminder that falls due in it, so allow for your samples' jitter.
- "Already ringing" means in the replay. They can't tell whether the score was already high before
  the recording began, or went high during a gap.
- Where windows overlap, the assignment catches the most incidents, but another may be less late.
- No score stands at the very last moment that a Moment can hold.
- `best` and `choose` compare only the candidates that you give them, and compare lateness after
  rounding. A budget is compared with a score's rounded figures.
- A choice can depend on *incidents* after its cut, since an alarm that warns of one isn't needless.
- A trial's later score is that of a setting that was in use all along. It doesn't model the switch
  from the previous round's setting.

## What's only tested
- Which `Problem`, `TuningProblem` or `ReminderProblem` a refusal gives, which cut it names, and its
  message.
- That no interval is refused as too short unless it's as extreme as "Counting reminders" says.
- That ties keep the order in which they were given: incidents that start together, which decides
  who gets an alarm that both could take, and best settings that tie on everything.
- That picking the best settings stays fast when many tie, and loading does when there are many
  gaps. test/speed.stet checks that a trial takes five sweeps at most, that a timeline stays fast,
  and that reminders at most double the sweep of stale samples above, and at most triple one on
  other hourly histories. Other speeds, and memory, are only measured by hand.
- That `warm_up_end` is no later than it has to be.
- The demo.

A claim could misread a rule, so the tests check the proved rules too. tests/model.tests compares
whole reports, periods, timelines, choices and trials with a step-by-step model on random histories,
with and without reminders, whose steps are as short as a microsecond. tests/edges.tests tries a
microsecond on each side of the edges of a window, hold, snooze and gap, and tests/extremes.tests
tries the ends of the ranges of times. tests/warm_up.tests follows the advice on a warm-up as it's
written here.
