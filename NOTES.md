# Notes

## Open questions
SPEC.md is a short brief, and leaves these open. Each says what the package does today.

- **What is lateness?** It's how long after the useful window opened the alarm came, averaged over
  all incidents, with a miss counted as the whole window. Averaged over the catches alone, it would
  make a setting look worse for catching one more incident near the end of its window.
- **Is an incident a miss if its window had no data?** Yes, since nobody was warned. The report
  gives that as the reason, so that the owner can tell it from the detector's own failures.
- **Is a repeated or late alarm for a real incident a false alarm?** No. It's counted apart, as an
  extra alarm, which only breaks ties in the order of the best settings.
- **When does a snooze begin?** When an alarm starts. It holds back new alarms, and never makes one
  that's still ringing ring again.
- **Does losing data end an alarm?** No, however long the loss. Only a low score does. Otherwise a
  stuck detector would earn a fresh catch each time that its data came back.

## Rules that must always hold
1. An incident is credited at most once, however many alarms it causes, and one alarm is credited
   for at most one incident.
2. Only an alarm that starts inside the useful window earns a catch. One that was already ringing
   earns none.
3. Time without data never counts as quiet, correct operation. It isn't observed time, it doesn't
   confirm an alarm, and it doesn't clear one.
4. Nobody is interrupted before the hold has passed, or during a snooze.
5. Every alarm that has nothing to do with an incident is counted as false, and no other is.
6. No setting is recommended if another beats it, and none is left out unless another beats it.

## Other rules
- A gap includes its start but not its end. A window and an incident include both of their ends.
- A sample inside a gap is ignored, whatever its score. A score from before a gap doesn't come back
  after it.
- The last sample stands for `stale_after`, like any other. A gap can cut that short.
- No score stands at the last moment that a Moment can hold, some 18,000 years from now.
- A repeated sample is harmless, but two different scores for a moment outside the gaps are refused.
- Infinite scores and thresholds are allowed.
- The score has to be still high at the moment when the hold has passed.
- The hold runs during a snooze, so an alarm that's due starts as soon as the snooze ends.
- Incidents that start together take alarms in the order in which they were given.
- An extra alarm that several incidents could explain is reported under the earliest.
- Observed time includes the time during incidents.
- With no incidents, lateness is 0. Averages are rounded toward 0, to a microsecond.
- A candidate that's listed twice is scored twice. An empty list of candidates is refused.
- The best settings are ordered by catches, false alarms, lateness and then extra alarms.
- A setting that never rings is among the best if nothing else is free of false alarms.
