# Notes

## Open questions
SPEC.md is a short brief, and leaves these open. Each says what the package does today.

- **When does a recording end?** The package isn't told, so the last sample stands for
  `stale_after`, unless a gap cuts that short. That time counts as observed, and can confirm a hold.
  Three false alarms in ten minutes are 432 a day with a `stale_after` of a minute, 3 a day with one
  of a day, and almost 0 with an endless one. `Recording` could require an end instead, which every
  caller would have to add.
- **Can an alarm earn a catch if nobody saw the score rise?** Yes. If the recording begins inside a
  window, or data comes back there with the first high score, the alarm starts then. So a threshold
  that's always exceeded can get a catch with no lateness and no false alarm, and be the only best
  setting. Denying such catches would also deny real warnings from a detector that's just restarted.
- **Can one alarm warn of two incidents?** No. If two start together, a setting that rings once
  catches one, and a setting that flaps catches both, so the flapping one beats its snoozed twin.
  The alternative is to credit an alarm to every incident whose window it starts in.
- **Who gets an alarm that's in two windows?** The earlier incident, even if the later one would be
  less late. So a slower setting can win: with windows of minutes 4 to 8 and 8 to 12, an alarm at 8
  scores a lateness of 4 minutes, and the same alarm held until 9 scores 2.5. The alternative is the
  least late of the assignments that catch the most.
- **What is lateness?** It's how long after the useful window opened the alarm came, averaged over
  all incidents, with a miss counted as the whole window. Averaged over the catches alone, it would
  make a setting look worse for catching one more incident near the end of its window.
- **Is an incident a miss if its window had no data?** Yes, since nobody was warned. The report
  gives that as the reason, so that the owner can tell it from the detector's own failures. But one
  moment of data in the window is enough for the reason to be `no_alarm`. An incident from before or
  after the recording is a miss too.
- **Is a repeated or late alarm for a real incident a false alarm?** No. It's counted apart, as an
  extra alarm, which only breaks ties in the order of the best settings. So a setting that rings ten
  times for an incident beats one that rings once, a minute later. Extra alarms could instead be a
  fourth measure, which would keep both.
- **When does a snooze begin?** When an alarm starts. It holds back new alarms, and never makes one
  that's still ringing ring again. An alarm that a hold or a snooze delays into a window is a catch,
  even if the score was high before that opened.
- **Does losing data end an alarm?** No, however long the loss. Only a low score does. Otherwise a
  stuck detector would earn a fresh catch each time that its data came back. The price is that a
  real warning just after a long outage is missed, if the score before the outage was high too.

## Rules that must always hold
1. An incident is credited at most once, however many alarms it causes, and one alarm is credited
   for at most one incident.
2. Only an alarm that starts inside the useful window earns a catch. One that was already ringing
   earns none.
3. Time without data never counts as quiet, correct operation. It isn't observed time, it doesn't
   confirm an alarm, and it doesn't clear one.
4. Nobody is interrupted before the hold has passed, or during a snooze.
5. Every alarm that has nothing to do with an incident is counted as false, and no other is.
6. No setting is recommended if another beats it, and none is left out unless another beats it.

## Other rules
- A gap includes its start but not its end. A window and an incident include both of their ends.
- A sample inside a gap is ignored, whatever its score. A score from before a gap doesn't come back
  after it.
- No score stands at the last moment that a Moment can hold, some 18,000 years from now.
- A repeated sample is harmless, but two different scores for a moment outside the gaps are refused.
- Infinite scores and thresholds are allowed.
- The score has to be still high at the moment when the hold has passed.
- The hold runs during a snooze, so an alarm that's due starts as soon as the snooze ends.
- Incidents that start together take alarms in the order in which they were given.
- An extra alarm that several incidents could explain is reported under the earliest.
- Observed time includes the time during incidents.
- With no incidents, lateness is 0. Averages are rounded toward 0, to a microsecond.
- A candidate that's listed twice is scored twice. An empty list of candidates is refused.
- The best settings are ordered by catches, false alarms, lateness and then extra alarms.
- A setting that never rings is among the best if nothing else is free of false alarms.
