# alarmscore

A detector can be right nearly every second and still be useless to the person on call. This Stet
package replays a detector's scores under candidate thresholds, holds and snoozes, judges the alarms
against real incidents, and returns the settings with the best tradeoffs among catches, lateness and
false alarms per observed day.

## Using it
Add it to your program with `stet add PATH_TO_THIS_FOLDER local/alarmscore`.

```stet
import local/alarmscore { Candidates, Gap, Incident, Recording, Sample, Scorer, Window }

fn hour(n: Int) -> Moment { Moment.epoch() + n * 1h }

fn main() {
  scores = [0.1, 0.9, 0.1, 0.1, 0.1, 0.1, 0.8, 0.9, 0.9, 0.9]
  samples = List.filled_by(scores.size, n => Sample { at: hour(n), score: scores[n] })
  gaps = [Gap { start: hour(3), end: hour(5) }]
  recording = Recording(samples, gaps, stale_after: 1h)

  // A warning helps if it comes from three hours to one hour before an incident.
  incidents = [Incident { id: "disk full", start: hour(9), end: hour(10) }]
  scorer = Scorer(recording, incidents, Window { max_lead: 3h, min_lead: 1h })

  for score in scorer.best(Candidates { thresholds: [0.5, 0.85], holds: [0s, 1h] }) {
    Console.print("threshold {score.setting.threshold}, hold {score.setting.hold / 1h}h:")
    Console.print("  caught {score.catches}, {score.lateness / 1h}h late")
    Console.print("  {score.false_alarms_per_day} false alarms a day")
  }
}
```
```text
threshold 0.5, hold 1h:
  caught 1, 1h late
  0 false alarms a day
threshold 0.5, hold 0h:
  caught 1, 0h late
  3 false alarms a day
```
demo/main.stet is a fuller program to start from, which tunes an alarm on a month of a pump's data.

| Call | What it does |
|-|-|
| `Recording(samples, gaps, stale_after)` | Works out when there was data. |
| `Scorer(recording, incidents, window)` | Holds a history to replay. |
| `scorer.best(candidates)` | Returns the scores that no other candidate beats, with the most catches first. |
| `scorer.sweep(candidates)` | Returns the score of every combination of threshold, hold and snooze. |
| `scorer.score(setting)` | Returns the score of one setting. |
| `scorer.replay(setting)` | Adds a verdict on each alarm, and each incident's catch or the reason for its miss. |

Samples, gaps and incidents may be in any order. Input with no clear meaning, such as a NaN score or
an incident id that's listed twice, fails with a `Problem`. So does a recording with no data.

## How it judges
- **Data.** A score stands until the next sample or gap, and for `stale_after` at most. All other
  time is without data. Set `stale_after` to the longest normal wait between samples, since a
  dropout that you don't declare as a gap counts as observed for that long.
- **Alarms.** An alarm starts once the score has been at or above the `threshold` for the `hold`,
  with no break in the data, and no sooner than the `snooze` after the previous alarm started. It
  rings until a score is below the threshold.
- **Catches.** An incident's useful window runs from `max_lead` to `min_lead` before its start. The
  first alarm that *starts* in it is the catch, unless an earlier incident took that one. Use a
  negative `min_lead` if an alarm soon after the start still helps.
- **Other alarms.** One that starts between a window's opening and the end of both that window and
  its incident is an *extra* alarm. The rest are *false*, even if they ring on into a window.
- **Lateness** is the time from a window's opening to the catch, averaged over all incidents, with a
  miss counted as the whole window. `warning` is how far ahead the catches came, on average.
- **Best.** One setting beats another if it's better on catches, lateness or false alarms, and worse
  on none. Settings that tie are all returned.

A year of scores, one a second, takes about 3 seconds and 1.7 GB to load and sweep with 1,000
settings (bench/main.stet).

## What's proved
For every input that's accepted:
- Observed time is the sum of stretches that don't overlap each other or any gap, each of which
  begins at a sample and lasts no longer than `stale_after`.
- In a replay, each incident has exactly one outcome, and no alarm catches two incidents.
- An alarm that catches an incident started inside its window, so it wasn't already ringing.
- An alarm starts only after high scores for the whole hold, with no moment of data missing.
- Only a low score ends an alarm. The next one starts after that, and after the snooze.
- A replay never calls an alarm false if it started in an incident's window, or after that but by
  the incident's end. It calls every other alarm false.
- Of the scores that `sweep` gives, `best` returns those that no other beats, and only those.

## What's only tested
These are compared with a step-by-step model on random histories, whose steps are as short as a
microsecond (tests/model.tests):
- No valid sample is lost, and every alarm that's due starts and ends on time.
- Each score's numbers, and that `sweep` tries every combination and agrees with `replay`.
- The reason for a miss, and which alarms a report marks as credited or extra.
- No other way of assigning the alarms would catch more incidents.

Examples test which input is refused, the order of the best settings, and extreme times. Indexes and
arithmetic that the compiler can't prove safe are checked at run time.
