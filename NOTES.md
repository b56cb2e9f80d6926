# Notes

## Open questions
There are none.

## Rules that must always hold
1. An incident is credited at most once, however many alarms it causes, and one alarm is credited
   for at most one incident, even if two start together.
2. Only an alarm that starts inside the useful window earns a catch. One that was already ringing
   earns none, and nor do its reminders.
3. Time without data never counts as quiet, correct operation. It isn't observed time, it doesn't
   confirm an alarm, and it doesn't clear one.
4. Nobody is interrupted before the hold has passed, or during a snooze.
5. Every alarm that has nothing to do with an incident is counted as false, and no other is.
6. No setting is among the best if another beats it, and none is left out unless another beats it.
7. A period's figures are the same whether it's asked for alone, among others or in a trial. For one
   setting, the counts, observed time and ringing time of two adjoining periods add up to those of
   the two joined.
8. A choice fits its budget, and no candidate that fits beats it.
9. No score at or after a cut changes what's chosen at that cut.
10. Every reminder that comes is counted exactly once, and that's all that a reminder interval
    changes. No alarm's start or end, and no ringing time, depends on it.

## Other rules
### Data
- A gap includes its start but not its end. A window and an incident include both of their ends.
- A repeated sample is harmless. Infinite scores and thresholds are allowed.
- Observed time includes the time during incidents.

### Alarms and reminders
- The score has to be still high at the moment when the hold has passed.
- The hold runs during a snooze, so an alarm that's due starts as soon as the snooze ends. An alarm
  that's still ringing then doesn't ring again.
- An alarm that a hold or a snooze delays into a window is a catch.
- A history has one reminder interval, which is the last that it was given.
- A reminder that falls due just as the snooze ends does come. One doesn't wait for the hold again
  after a loss of data.

### Incidents
- An incident is a miss even if its window had no data, or lay outside the recording. One moment of
  data in the window is enough to rule out `no_data` as the reason.
- An incident whose window closes outside the range of a Moment, or at its last moment, is in no
  period. It still counts in the whole history.
- With no incidents, lateness is 0.

### Candidates, budgets and trials
- In a sweep, the snooze varies fastest and the threshold slowest. A candidate that's listed twice
  is scored twice.
- A setting that never rings is among the best if nothing else is free of false alarms.
- A budget's limit may be 0, infinite or a share above 1.
- A trial's bad period, cuts or budget are refused before any round is played. A round is refused
  for no observed time before its cut, then for none after it, and then because nothing fits. Bad
  candidates are refused after a first cut that has no observed time on one side, and before
  anything else about a round.
