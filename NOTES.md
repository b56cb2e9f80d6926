# Notes

## Open questions
There are none.

## Rules that must always hold
1. An incident is credited at most once, however many alarms it causes, and one alarm is credited
   for at most one incident.
2. Only an alarm that starts inside the useful window earns a catch. One that was already ringing
   earns none.
3. Time without data never counts as quiet, correct operation. It isn't observed time, it doesn't
   confirm an alarm, and it doesn't clear one.
4. Nobody is interrupted before the hold has passed, or during a snooze.
5. Every alarm that has nothing to do with an incident is counted as false, and no other is.
6. No setting is among the best if another beats it, and none is left out unless another beats it.
7. For one setting, the counts, observed time and ringing time of two adjoining periods add up to
   those of the two joined.
8. A choice fits its budget, and no candidate that fits beats it.
9. No score at or after a cut changes what's chosen at that cut.
10. Without a reminder interval, there are no reminders, and every answer is that of the alarms
    alone.
11. Every reminder that comes is counted exactly once.
12. Reminders change no alarm's start or end, and no ringing time.
13. A period's figures are the same whether it's asked for alone, among others or in a trial.

## Other rules
### Settled by the owner
- A recording has no declared end. Its last sample stands for `stale_after`, unless a gap cuts that
  short. That time counts as observed, and can confirm a hold.
- An alarm can earn a catch though nobody saw the score rise, as when the recording begins inside a
  window, or data comes back there with the first high score.
- One alarm can't warn of two incidents, even if they start together.
- An alarm that's in two windows goes to the earlier incident, even if the later would be less late.
- Lateness is how long after the useful window opened the alarm came, averaged over all incidents,
  with a miss counted as the whole window.
- An incident is a miss even if its window had no data, or lay outside the recording. The reason is
  then `no_data`, but one moment of data in the window is enough to rule that reason out.
- A repeated or late alarm for a real incident is extra, and not false. Among the best settings,
  extra alarms only break ties in the order.
- A snooze begins when an alarm starts. It holds back new alarms and reminders, and its end never
  makes an alarm that's still ringing ring again. An alarm that a hold or a snooze delays into a
  window is a catch.
- Losing data doesn't end an alarm, however long the loss. Only a low score does.
- A choice may use incidents from after its cut, since alarms are judged over the whole history. An
  alarm just before a cut isn't needless if it catches an incident that starts after the cut.
- A trial doesn't model the switch between settings. A later score is that of a setting that had
  been in use all along, so it can get a catch from an alarm before the cut.
- A reminder never earns a catch, since its alarm was already ringing. One in the window of an
  incident that nothing caught is extra, and the incident is still a miss.
- An interval is refused if a Score couldn't hold the count of its reminders, which goes up to 2^56.
  That takes an interval of 16 microseconds or less, on a recording that spans over 2,000 years.

### Reminders
- A history may have one reminder interval, which applies to every setting, in every score, report,
  choice and trial. An interval of zero or less is refused.
- A reminder falls due at each whole multiple of the interval after its alarm's start, for as long
  as that alarm rings. None comes at the moment when the alarm ends.
- One that falls due during the alarm's snooze, or at a moment without data, is skipped, and the
  later ones keep their times. One comes at the moment when the snooze ends, and starts no snooze.
- A reminder doesn't wait for the hold again after a loss of data.
- A reminder is judged by the moment at which it comes. It's extra if an alarm that started then
  would have to do with an incident, and is reported under the earliest. Otherwise it's false.
- A report lists the reminders apart from the alarms, in time order, with a moment and a verdict.
- A reminder belongs to the period in which it comes, even if its alarm started earlier.

### Burden and periods
- Needless alarms are the false ones and the extra ones. Ringing time is the observed time during
  which any alarm rings, credited or not.
- A period includes its start but not its end, and may reach past the recording. One that's empty,
  backward or without observed time is refused.
- Alarms are formed and judged over the whole history. An alarm then belongs to the period in which
  it starts, and an incident to the one in which its window closes. A period's report, counts and
  averages cover only those, and its observed and ringing time are cut to it.
- An incident whose window closes outside the range of a Moment, or at its last moment, is in no
  period. It still counts in the whole history.

### Choices and trials
- A candidate fits a budget if neither its needless alarms per observed day nor its ringing share is
  above its limit. The figures are compared as its score gives them, with no tolerance.
- A limit may be left out, 0, infinite or a share above 1. One that's negative or NaN is refused.
- Of all the candidates that fit, the choice has the most catches, then the least lateness, the
  fewest false alarms, the fewest extra alarms and the least ringing time, and then comes first in a
  sweep. If none fits, that's an answer, and not a refusal.
- A trial's round chooses on the time from the period's start to its cut, and scores that choice on
  the time from there to the next cut or the period's end.
- A trial needs a cut. Its cuts have to rise strictly, and lie strictly inside its period.
- A trial is refused at the first cut with no observed time before it, none after it, or nothing
  that fits, and the first of those reasons is given. Bad cuts, and a bad period or budget, are
  refused before any round is played. Bad candidates are refused after a first cut that has no
  observed time on one side, and before anything else about a round.

### Details
- A gap includes its start but not its end. A window and an incident include both of their ends.
- A sample inside a gap is ignored, whatever its score. A score from before a gap doesn't come back
  after it.
- No score stands at the last moment that a Moment can hold, some 18,000 years from now.
- A repeated sample is harmless, but two different scores for a moment outside the gaps are refused.
- Infinite scores and thresholds are allowed.
- The score has to be still high at the moment when the hold has passed.
- The hold runs during a snooze, so an alarm that's due starts as soon as the snooze ends.
- Incidents that start together take alarms in the order in which they were given.
- An extra alarm that several incidents could explain is reported under the earliest.
- Observed time includes the time during incidents.
- With no incidents, lateness is 0. Averages are rounded toward 0, to a microsecond.
- A candidate that's listed twice is scored twice. An empty list of candidates is refused.
- The best settings are ordered by catches, false alarms, lateness and then extra alarms.
- A setting that never rings is among the best if nothing else is free of false alarms.
