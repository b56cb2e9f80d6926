// Says what became of each incident, each alarm and each reminder.

part proofs/reports

import ./alarms { Alarm, Setting, are_apart }
import ./incidents {
  Incident, Window, catch_count, catchers_of, causes_of, credited_count, explains, ids_differ,
  in_order, is_assignment, is_counted, is_false, is_taken, is_useful, lead, start_in_order,
  starts_in, takes_first_free,
}
import ./periods { Period, is_in }
import ./recording { Reading, Recording }
import ./reminders { Series, are_judged, false_counts_add_up, times_of }
import ./scores {
  Score, catch_at, counts_at, follows_from, is_mean, lateness_at, score_of, warning_at,
}
import ./tallies { Tally, is_tally_of, tally_by_series }

// Each list is in time order. `reminders` has a default for callers that build a Report without it.
pub data Report {
  score: Score,
  incidents: List<JudgedIncident>,
  alarms: List<JudgedAlarm>,
  reminders: List<JudgedReminder> = [],
}

// What became of every incident and alarm. A period changes none of this, and only picks from it.
pub data JudgedHistory { incidents: List<JudgedIncident>, alarms: List<JudgedAlarm> }

pub data JudgedIncident { incident: Incident, outcome: Outcome }
pub data JudgedAlarm { alarm: Alarm, verdict: Verdict }

// A reminder is never credited, since its alarm was already ringing.
pub data JudgedReminder { at: Moment, verdict: Verdict }

pub type Outcome = caught(Alarm) | missed(Miss)

// Why an incident was missed. The first of these that applies is the one given.
pub type Miss =
  | no_data          // There was no data at any time in its window.
  | alarm_taken      // Each alarm in its window was credited for an earlier incident.
  | already_ringing  // An alarm from before its window was ringing when that opened.
  | too_late         // An alarm came after its window, by the time that it ended.
  | no_alarm

// The text is an incident's id.
pub type Verdict = credited(Text) | extra(Text) | false_alarm

// The report of the whole history.
pub fn report_of(
  setting: Setting,
  alarms: [Alarm],
  ringing: Duration,
  reminders: [Series],
  incidents: [Incident],
  window: Window,
  recording: Recording,
  observed: Duration,
) -> Report {
  proved require in_order(incidents) and ids_differ(incidents) and are_apart(alarms, 0s)
  proved require window.is_valid() and observed > 0s and ringing >= 0s
  proved require are_judged(reminders, incidents, window)
  claim lists_reminders(result.reminders, times_of(reminders), incidents, window)
  claim credits_agree(result.incidents, result.alarms)
  claim no_incident_credited_twice(result.alarms)
  claim passes_over_none(result, window)
  claim every judged in result.incidents {
    has_right_reason(judged, alarms, window, recording.readings)
  }

  claim counts_agree(result) and averages_agree(result, window)
  claim is_judged_by(result, catchers_of(incidents, alarms, window), incidents, alarms, window)

  spec catchers = catchers_of(incidents, alarms, window)
  history = judge_history(alarms, incidents, window, recording)
  report = Report {
    score: score_of(
      setting,
      alarms,
      ringing,
      tally_by_series(reminders),
      incidents,
      window,
      none,
      observed,
    ),
    incidents: history.incidents,
    alarms: history.alarms,
    reminders: judge_reminders(reminders, incidents, proof_only(window)),
  }

  prove counts_agree(report) and averages_agree(report, window) by {
    prove is_judged_by(report, catchers, incidents, alarms, window)
    prove catch_count(catchers) == report.alarms.count(judged => judged.verdict is :credited(_))
    false_counts_add_up(reminders, incidents, window)
    score_sums_up_whole(
      report,
      catchers,
      incidents,
      alarms,
      tally_by_series(reminders),
      times_of(reminders),
      window,
    )
  }

  report
}

pub fn judge_history(
  alarms: [Alarm],
  incidents: [Incident],
  window: Window,
  recording: Recording,
) -> JudgedHistory {
  proved require in_order(incidents) and are_apart(alarms, 0s) and window.is_valid()

  catchers = catchers_of(incidents, alarms, window)
  JudgedHistory {
    incidents: judge_incidents(incidents, alarms, catchers, window, recording),
    alarms: judge_alarms(incidents, alarms, catchers, window),
  }
}

fn judge_incidents(
  incidents: [Incident],
  alarms: [Alarm],
  catchers: [Size?],
  window: Window,
  recording: Recording,
) -> List<JudgedIncident> {
  proved require in_order(incidents) and are_apart(alarms, 0s) and window.is_valid()
  proved require is_assignment(catchers, incidents, alarms, window)
  proved require every i, _ in catchers { takes_first_free(catchers, i, incidents, alarms, window) }
  claim result.size == incidents.size
  claim every i, judged in result { judged.incident == incidents[i] }
  claim every i, judged in result {
    if catchers[i] is some(a) {
      judged.outcome == :caught(alarms[a])
    } else {
      judged.outcome is :missed(_)
    }
  }

  claim every judged in result {
    if judged.outcome is :caught(alarm) {
      alarms.has(alarm) and is_useful(alarm, judged.incident, window)
    }
  }

  claim every judged in result { has_right_reason(judged, alarms, window, recording.readings) }
  claim no_alarm_catches_twice(result)
  claim every judged in result {
    every alarm in alarms {
      if judged.outcome is :missed(_) and is_useful(alarm, judged.incident, window) {
        any other in result { other.outcome == :caught(alarm) }
      }
    }
  }

  List.filled_by(incidents.size, i => JudgedIncident {
    incident: incidents[i],
    outcome: if catchers[i] is some(a) {
      :caught(alarms[a])
    } else {
      :missed(why_missed(incidents[i], alarms, window, recording))
    },
  })
}

fn judge_alarms(
  incidents: [Incident],
  alarms: [Alarm],
  catchers: [Size?],
  window: Window,
) -> List<JudgedAlarm> {
  proved require in_order(incidents) and start_in_order(alarms)
  proved require is_assignment(catchers, incidents, alarms, window)
  claim result.size == alarms.size
  claim every a, judged in result { judged.alarm == alarms[a] }
  claim every judged in result { is_false_just_if_unexplained(judged, incidents, window) }
  claim every judged in result { names_first_cause(judged, incidents, window) }
  claim every a, judged in result { (judged.verdict is :credited(_)) == catchers.has(some(a)) }
  claim every i, catcher in catchers {
    if catcher is some(a) { result[a].verdict == :credited(incidents[i].id) }
  }

  claim result.count(judged => judged.verdict is :credited(_))
    == catchers.count(catcher => catcher is not none)

  var credits: List<Size?> = List.filled(alarms.size, none)
  for i, catcher in catchers {
    invariant credits.count(credit => credit is not none)
      == catchers[..i].count(earlier => earlier is not none)
    invariant every a, credit in credits {
      if credit is some(at) { at < i and catchers[at] == some(a) }
    }

    invariant every done in 0..i {
      if catchers[done] is some(a) { credits[a] == some(done) }
    }

    if catcher is some(a) { credits[a] = i }
  }

  causes = causes_of(incidents, alarms, window)
  List.filled_by(alarms.size, a => JudgedAlarm {
    alarm: alarms[a],
    verdict: match (credits[a], causes[a]) {
      (some(i), _) => :credited(incidents[i].id)
      (none, some(i)) => :extra(incidents[i].id)
      (none, none) => :false_alarm
    },
  })
}

pub fn judge_reminders(
  reminders: [Series],
  incidents: [Incident],
  window: ProofOnly<Window>,
) -> List<JudgedReminder> {
  proved require are_judged(reminders, incidents, window)
  claim lists_reminders(result, times_of(reminders), incidents, window)

  var judged = List<JudgedReminder>()
  for done, series in reminders {
    invariant lists_reminders(judged, times_of(reminders[..done]), incidents, window)

    verdict: Verdict = if series.cause is some(i) { :extra(incidents[i].id) } else { :false_alarm }
    judged.append(series.times().map(at => JudgedReminder { at, verdict }))
  }

  judged
}

fn why_missed(incident: Incident, alarms: [Alarm], window: Window, recording: Recording) -> Miss {
  proved require are_apart(alarms, 0s) and window.is_valid()
  claim result == reason_for_miss(incident, alarms, window, recording.readings)

  if not has_data(recording, incident, window) { return :no_data }

  // This is the first alarm that didn't start before the window opened.
  next = alarms.partition_point(alarm => incident.start - alarm.start > window.max_lead)
  if alarms.get(next) is some(alarm) and incident.start - alarm.start >= window.min_lead {
    return :alarm_taken
  }

  if alarms.get(next - 1) is some(alarm) and rings_into(alarm, incident, window) {
    return :already_ringing
  }

  if alarms.get(next) is some(alarm) and alarm.start <= incident.end {
    :too_late
  } else {
    :no_alarm
  }
}

fn has_data(recording: Recording, incident: Incident, window: Window) -> Bool {
  proved require window.is_valid()
  claim result == had_data(recording.readings, incident, window)

  next =
    recording.readings.partition_point(reading => incident.start - reading.end >= window.max_lead)
  prove if recording.readings.get(next) is some(first)
      and incident.start - first.start >= window.min_lead {
    at = max(first.start, incident.start - window.max_lead)
    is_in_window(at, incident, window) and first.start <= at < first.end
  }

  recording.readings.get(next) is some(reading)
    and incident.start - reading.start >= window.min_lead
}

fn rings_into(alarm: Alarm, incident: Incident, window: Window) -> Bool {
  end = alarm.end else return true
  incident.start - end < window.max_lead
}

// The claims above are written in terms of these definitions.

pub spec fn no_alarm_catches_twice(judged: [JudgedIncident]) -> Bool {
  every j in 0..judged.size {
    every i in 0..j {
      if judged[i].outcome is :caught(a) and judged[j].outcome is :caught(b) { a.start != b.start }
    }
  }
}

pub spec fn is_false_just_if_unexplained(
  judged: JudgedAlarm,
  incidents: [Incident],
  window: Window,
) -> Bool {
  (judged.verdict is :false_alarm)
    == every incident in incidents { not explains(incident, judged.alarm.start, window) }
}

pub spec fn no_incident_credited_twice(judged: [JudgedAlarm]) -> Bool {
  every j in 0..judged.size {
    every i in 0..j {
      if judged[i].verdict is :credited(a) and judged[j].verdict is :credited(b) { a != b }
    }
  }
}

// Whether an alarm is credited with an incident's id just if it's that incident's catch.
pub spec fn credits_agree(incidents: [JudgedIncident], alarms: [JudgedAlarm]) -> Bool {
  (every listed in alarms {
    if listed.verdict is :credited(id) {
      any judged in incidents {
        judged.incident.id == id and judged.outcome == :caught(listed.alarm)
      }
    }
  })
    and every judged in incidents {
      every listed in alarms {
        if judged.outcome == :caught(listed.alarm) {
          listed.verdict == :credited(judged.incident.id)
        }
      }
    }
}

// Whether an extra alarm is reported under the earliest incident that explains it.
pub spec fn names_first_cause(judged: JudgedAlarm, incidents: [Incident], window: Window) -> Bool {
  if judged.verdict is :extra(id) {
    incidents.first_where(incident => explains(incident, judged.alarm.start, window)) is some(first)
      and first.id == id
  }
}

// Whether a reminder is extra for the earliest incident that explains its moment, or false if none
// does.
pub spec fn has_right_verdict(
  judged: JudgedReminder,
  incidents: [Incident],
  window: Window,
) -> Bool {
  if incidents.first_where(incident => explains(incident, judged.at, window)) is some(first) {
    judged.verdict is :extra(id) and id == first.id
  } else {
    judged.verdict is :false_alarm
  }
}

// Whether there's one reminder for each of the moments, in the same order, with the right verdict.
pub spec fn lists_reminders(
  listed: [JudgedReminder],
  times: [Moment],
  incidents: [Incident],
  window: Window,
) -> Bool {
  listed.map(judged => judged.at) == times
    and every judged in listed { has_right_verdict(judged, incidents, window) }
}

// Whether the score's counts are those of the report's own outcomes and verdicts.
pub spec fn counts_agree(report: Report) -> Bool {
  report.score.catches == report.incidents.count(judged => judged.outcome is :caught(_))
    and report.score.misses == report.incidents.count(judged => judged.outcome is :missed(_))
    and report.score.catches == report.alarms.count(judged => judged.verdict is :credited(_))
    and report.score.extra_alarms
      == report.alarms.count(judged => judged.verdict is :extra(_))
        + report.reminders.count(judged => judged.verdict is :extra(_))
    and report.score.false_alarms
      == report.alarms.count(judged => judged.verdict is :false_alarm)
        + report.reminders.count(judged => judged.verdict is :false_alarm)
}

// Whether lateness is averaged over all of the report's incidents, and warning over its catches.
pub spec fn averages_agree(report: Report, window: Window) -> Bool {
  total_lateness = report.incidents.sum(judged => lateness_of(judged, window))
  total_warning = report.incidents.sum(judged => warning_of(judged))
  is_mean(report.score.lateness, total_lateness, max(report.incidents.size, 1))
    and is_mean(report.score.warning, total_warning, report.score.catches)
}

// Whether the score's counts and averages are those of the period's part of a whole report.
pub spec fn sums_up_part(score: Score, whole: Report, period: Period?, window: Window) -> Bool {
  incidents = whole.incidents.filter(judged => is_counted(judged.incident, period, window))
  alarms = whole.alarms.filter(judged => is_in(judged.alarm.start, period))
  reminders = whole.reminders.filter(judged => is_in(judged.at, period))
  score.catches == incidents.count(judged => judged.outcome is :caught(_))
    and score.misses == incidents.count(judged => judged.outcome is :missed(_))
    and score.extra_alarms
      == alarms.count(judged => judged.verdict is :extra(_))
        + reminders.count(judged => judged.verdict is :extra(_))
    and score.false_alarms
      == alarms.count(judged => judged.verdict is :false_alarm)
        + reminders.count(judged => judged.verdict is :false_alarm)
    and is_mean(
      score.lateness,
      incidents.sum(judged => lateness_of(judged, window)),
      max(incidents.size, 1),
    )
    and is_mean(score.warning, incidents.sum(judged => warning_of(judged)), score.catches)
}

// Whether the report's outcomes and verdicts are those that the catchers give.
pub spec fn is_judged_by(
  report: Report,
  catchers: [Size?],
  incidents: [Incident],
  alarms: [Alarm],
  window: Window,
) -> Bool {
  report.incidents.size == incidents.size
    and report.alarms.size == alarms.size
    and (every i, judged in report.incidents {
      judged.incident == incidents[i]
        and if catch_at(i, catchers, alarms) is some(alarm) {
          judged.outcome == :caught(alarm)
        } else {
          judged.outcome is :missed(_)
        }
    })
    and every a, judged in report.alarms {
      judged.alarm == alarms[a]
        and (judged.verdict is :credited(_)) == is_taken(a, catchers)
        and (judged.verdict is :false_alarm) == is_false(alarms[a].start, incidents, window)
    }
}

// The microseconds from the window's opening to the catch, or for a miss, to its closing.
pub spec fn lateness_of(judged: JudgedIncident, window: Window) -> Int {
  opens = judged.incident.start.micros() - window.max_lead.micros()
  closes = judged.incident.start.micros() - window.min_lead.micros()
  if judged.outcome is :caught(alarm) { alarm.start.micros() - opens } else { closes - opens }
}

// The microseconds from the catch to the incident.
pub spec fn warning_of(judged: JudgedIncident) -> Int {
  if judged.outcome is :caught(alarm) { (judged.incident.start - alarm.start).micros() } else { 0 }
}

// Whether each useful alarm before an incident's catch, or each one at all for a miss, had gone to
// an earlier incident.
pub spec fn passes_over_none(report: Report, window: Window) -> Bool {
  every i, judged in report.incidents {
    every listed in report.alarms {
      if is_useful(listed.alarm, judged.incident, window)
          and not (judged.outcome is :caught(alarm) and alarm.start <= listed.alarm.start) {
        any earlier in 0..i { report.incidents[earlier].outcome == :caught(listed.alarm) }
      }
    }
  }
}

pub spec fn has_right_reason(
  judged: JudgedIncident,
  alarms: [Alarm],
  window: Window,
  readings: [Reading],
) -> Bool {
  if judged.outcome is :missed(reason) {
    reason == reason_for_miss(judged.incident, alarms, window, readings)
  }
}

pub spec fn reason_for_miss(
  incident: Incident,
  alarms: [Alarm],
  window: Window,
  readings: [Reading],
) -> Miss {
  if not had_data(readings, incident, window) {
    :no_data
  } else if any alarm in alarms { is_useful(alarm, incident, window) } {
    :alarm_taken
  } else if any alarm in alarms { was_already_ringing(alarm, incident, window) } {
    :already_ringing
  } else if any alarm in alarms {
    lead(alarm, incident) < window.min_lead and alarm.start <= incident.end
  } {
    :too_late
  } else {
    :no_alarm
  }
}

pub spec fn had_data(readings: [Reading], incident: Incident, window: Window) -> Bool {
  any at: Moment {
    is_in_window(at, incident, window)
      and any reading in readings { reading.start <= at < reading.end }
  }
}

pub spec fn is_in_window(at: Moment, incident: Incident, window: Window) -> Bool {
  window.min_lead <= incident.start - at <= window.max_lead
}

// Whether the alarm started before the window opened, and hadn't ended by then.
pub spec fn was_already_ringing(alarm: Alarm, incident: Incident, window: Window) -> Bool {
  opens = incident.start.micros() - window.max_lead.micros()
  alarm.start.micros() < opens and not (alarm.end is some(end) and end.micros() <= opens)
}
