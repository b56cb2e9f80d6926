# Reviews

## 2027-01-09, at 1d95e5b
One bug, of speed. No wrong answer or panic was found.

### What was tried
- A separate caller against a new tick-by-tick model, on 20,000 random histories, with ties,
  overlapping gaps and incidents, negative leads, repeated and shuffled samples, and ticks from a
  microsecond to an hour. Every report, sweep, best list, choice, period and trial agreed, and so
  did the refusals that came up. That covered 1.7 million listed reminders and 10,861 full trials.
- 2 million samples in order, reversed, shuffled and all at one moment, with 200,000 nested gaps and
  200,000 overlapping incidents, and a million candidates that tie. Each took under a second.
- A year's sweep with and without reminders, at one sample a second, a minute and an hour. Hourly
  reminders took 1.1 to 1.7 times as long, and at most 0.3 s more.
- README's three examples, the demo, a caller from before the reminders, and the gaps listed below.

### Bug: a trial with many cuts takes minutes where seconds would do
- **Input:** bench/main.stet's history, 1,000 candidates, period and budget, with a cut at the end
  of each day but the last: `List.filled_by(364, n => second((n + 1) * 86400))`.
- **Right answer:** the same rounds, in seconds. One sweep of that year takes 1.9 s, and a setting's
  alarms and verdicts are the same in every round. A throwaway program gave the same 364 choices,
  with the same later catches, false alarms, extra alarms and ringing time, in 2.7 s.
- **What it did:** it took 764 s. With 51 weekly cuts, it took 109 s. README does say that each
  round takes about as long as a sweep, but retuning daily or weekly is an ordinary use.

### For the owner to decide
These all follow the written rules, apart from the first. Times are in hours, with hourly samples
and a window from 3 to 1 hours ahead, unless they say otherwise.

1. **One kind of existing caller does need a change,** though the reminders ticket says that none
   does. `Report { score, incidents, alarms } = scorer.replay(setting)` runs at e458286, and no
   longer compiles until `..` is added. Neither README.md nor NOTES.md says so.
2. **Reminders go on after the recording has stopped.** Take 48 samples, of which only the last is
   high, and hourly reminders. With `stale_after` of an hour, that's 1 false alarm, or 0.5 a day.
   With 30 days, as for a sensor that only reports changes, it's 720, or 22.5 a day. With an endless
   one, it's 160 million, and `replay` takes 10 s and 12.5 GB. A period that ends at 48 gives 1.
3. **A few milliseconds of jitter can hide a quarter of the reminders.** Take a score that's stuck
   high for 20 days, with a sample each minute that's 0 to 10 ms late, and hourly reminders. With
   `stale_after` of 61 s, that's 481 false alarms. With 60 s, it's 364, though only 0.003% of the
   time is lost, since reminders fall due just when a sample does. With 60 s and a hold of 30
   minutes, it never rings at all.
4. **`best` ignores any number of extra reminders.** An incident runs from 13 to 490, the score is 1
   from 10 to 489 but 2 at 11, and reminders are hourly. `best` returns only threshold 1, which
   interrupts 480 times. It drops threshold 2, which catches the incident an hour later and
   interrupts once. Extra alarms were settled as a tie-break before there were reminders.
5. **A reminder in the window of a missed incident is extra.** The score is 1 from 10 to 20, an
   incident runs from 17 to 18, and the interval is 2. The pager goes off at 14 and 16, both in the
   window, but the incident is a miss. Those two and the one at 18 aren't false either, so they cost
   nothing in `best`. This is NOTES.md's first open question.
6. **README's warm-up doesn't always remove the effect of where a recording begins,** since one
   snooze can set the time of the next. The score is 1 at every even hour, the snooze is 4, the
   window is from 3 to 2 ahead, and an incident is at 39. The period 12 to 47 has a catch if the
   recording begins at 0, and a miss if it begins at 2.

Gaps that the owner has already settled also behave as written: a score that was high all along
earns a catch, an incident outside the recording is a miss, an incident after a cut can change the
choice there, and a trial's later score can get a catch from before its cut.
