# Reviews

## 2027-01-09, at 1d95e5b
One bug, of speed. No wrong answer or panic was found.

### What was tried
- A separate caller against a new tick-by-tick model, on 20,000 random histories, with ties,
  overlapping gaps and incidents, negative leads, repeated and shuffled samples, and ticks from a
  microsecond to an hour. Every report, sweep, best list, choice, period and trial agreed, and so
  did the refusals that came up. That covered 1.7 million listed reminders and 10,861 full trials.
- 2 million samples in order, reversed, shuffled and all at one moment, with 200,000 nested gaps and
  200,000 overlapping incidents, and a million candidates that tie. Each took under a second.
- A year's sweep with and without reminders, at one sample a second, a minute and an hour. Hourly
  reminders took 1.1 to 1.7 times as long, and at most 0.3 s more.
- README's three examples, the demo, a caller from before the reminders, and the gaps listed below.

### Bug: a trial with many cuts takes minutes where seconds would do
- **Input:** bench/main.stet's history, 1,000 candidates, period and budget, with a cut at the end
  of each day but the last: `List.filled_by(364, n => second((n + 1) * 86400))`.
- **Right answer:** the same rounds, in seconds. One sweep of that year takes 1.9 s, and a setting's
  alarms and verdicts are the same in every round. A throwaway program gave the same 364 choices,
  with the same later catches, false alarms, extra alarms and ringing time, in 2.7 s.
- **What it did:** it took 764 s. With 51 weekly cuts, it took 109 s. README does say that each
  round takes about as long as a sweep, but retuning daily or weekly is an ordinary use.

### For the owner to decide
These all follow the written rules, apart from the first. Times are in hours, with hourly samples
and a window from 3 to 1 hours ahead, unless they say otherwise.

1. **One kind of existing caller does need a change,** though the reminders ticket says that none
   does. `Report { score, incidents, alarms } = scorer.replay(setting)` runs at e458286, and no
   longer compiles until `..` is added. Neither README.md nor NOTES.md says so.
2. **Reminders go on after the recording has stopped.** Take 48 samples, of which only the last is
   high, and hourly reminders. With `stale_after` of an hour, that's 1 false alarm, or 0.5 a day.
   With 30 days, as for a sensor that only reports changes, it's 720, or 22.5 a day. With an endless
   one, it's 160 million, and `replay` takes 10 s and 12.5 GB. A period that ends at 48 gives 1.
3. **A few milliseconds of jitter can hide a quarter of the reminders.** Take a score that's stuck
   high for 20 days, with a sample each minute that's 0 to 10 ms late, and hourly reminders. With
   `stale_after` of 61 s, that's 481 false alarms. With 60 s, it's 364, though only 0.003% of the
   time is lost, since reminders fall due just when a sample does. With 60 s and a hold of 30
   minutes, it never rings at all.
4. **`best` ignores any number of extra reminders.** An incident runs from 13 to 490, the score is 1
   from 10 to 489 but 2 at 11, and reminders are hourly. `best` returns only threshold 1, which
   interrupts 480 times. It drops threshold 2, which catches the incident an hour later and
   interrupts once. Extra alarms were settled as a tie-break before there were reminders.
5. **A reminder in the window of a missed incident is extra.** The score is 1 from 10 to 20, an
   incident runs from 17 to 18, and the interval is 2. The pager goes off at 14 and 16, both in the
   window, but the incident is a miss. Those two and the one at 18 aren't false either, so they cost
   nothing in `best`. This is NOTES.md's first open question.
6. **README's warm-up doesn't always remove the effect of where a recording begins,** since one
   snooze can set the time of the next. The score is 1 at every even hour, the snooze is 4, the
   window is from 3 to 2 ahead, and an incident is at 39. The period 12 to 47 has a catch if the
   recording begins at 0, and a miss if it begins at 2.

Gaps that the owner has already settled also behave as written: a score that was high all along
earns a catch, an incident outside the recording is a miss, an incident after a cut can change the
choice there, and a trial's later score can get a catch from before its cut.

## 2027-01-09, at 35feb6b
A second review, of what the first didn't try. No new bug was found. The code hasn't changed, so the
slow trial above is still open.

### What was tried
- The package as a dependency, by `stet add`: a caller's build, its tests on a month of samples a
  second and on generated input, and 40 tasks sharing one Scorer. `stet prove deps` passes there,
  and so does `stet release` in a clone of the package.
- 2,000 random histories of 2,000 samples, each with 30 settings, for the whole history and a
  period. The counts and times stayed the same when a history was moved across 1970, stretched over
  27,000 years, or shrunk to microseconds with infinite, tiny and -0 scores. They also did with its
  gaps split in two, its samples given twice and its incidents reversed.
- 1,121 budgets that a setting meets exactly, which all fit. The limit on a short reminder interval
  lies where README says. Odd ids and refusals at extreme times caused no panic.
- Reports of 4 million reminders took 0.3 s at most. `best` of 200,000 candidates, with 2,645
  winners, took about as long as their sweep. With each of 129,600 scores as a threshold,
  it took 17 s.

### For the owner to decide
Times are in hours, with hourly samples that go stale after an hour and a window from 3 to 1 hours
ahead, unless they say otherwise. The numbers go on from the list above.

7. **README's warm-up can leave a stuck detector as the only best setting.** The score is 1 from 0
   to 47, an incident is at 8, the thresholds are 1 and 9, the hold is 2, and the period is the one
   that README's formula gives. With every sample, nothing is caught, as README promises. Without
   the sample at 2, threshold 1 has a catch, no lateness and no false alarm, and `best_in` returns
   it alone. So it does with every sample, no hold and a gap from 0 to 5. The catch follows a
   settled rule, but the advice only works if the data is unbroken through the first hold.
8. **With no incident to learn from, a choice prefers silence, and doesn't say so.** The score is 1
   at 5 and 34, an incident is at 37, the thresholds are 1 and 9, and the budget is 5 needless
   alarms a day. A trial from 0 to 48 with a cut at 24 chooses 9, which never rings, and misses the
   incident with `kept_budget` true. Threshold 1 fits too, and would catch it. Where incidents are
   rare, a trial's early rounds add such misses to its totals.
9. **One outage between two cuts loses the whole trial.** Ten days with daily cuts and a gap from
   192 to 216 are refused, and none of the other rounds is returned. That's the written rule, but
   the caller has to drop such cuts, and only hears of one after all the earlier rounds are played.
10. **A one-second gap can erase hours from a sensor that only reports changes.** The samples are 0
    at 0, 1 at 10, 0 at 20 and 0 at 48, `stale_after` is 30 days, and an incident is at 13. The
    period 0 to 48 has a catch. With a gap of one second at 10, it has a miss and 38 observed hours.
    A gap of one second at 1 loses 9 hours. NOTES.md has both rules, but README doesn't say that a
    sample inside a gap is dropped.
11. **Hourly reminders can make a sweep 4.6 times as slow.** The ticket asks for about as long, and
    README says that they can double it. On a year of samples that are all high and go stale after
    59 minutes, 100,000 settings took 1.7 s without reminders and 7.7 s with them, in each of three
    runs. Samples up to a second late, with `stale_after` of an hour, gave much the same ratio.
12. **Asking for one day costs as much as the whole history, outside a trial too.** On
    bench/main.stet's year, with threshold 2.8, a hold of 5 s and a snooze of 5 minutes, `replay`
    took 0.04 s. Its 365 days took 29 s by `score_in`, and 40 s by `replay_in`, which listed the
    same alarms. A cure for the slow trial alone would leave this.
