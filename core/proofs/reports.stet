// Lemmas that tie a period's score to the whole report.

part of reports

pub proof fn score_sums_up_part(
  score: Score,
  whole: Report,
  catchers: [Size?],
  incidents: [Incident],
  alarms: [Alarm],
  reminded: Tally,
  times: [Moment],
  window: Window,
  period: Period?,
) {
  require follows_from(score, catchers, incidents, alarms, reminded, window, period)
  require lists_reminders(whole.reminders, times, incidents, window)
  require is_tally_of(reminded, times.filter(at => is_in(at, period)), incidents, window)
  require is_judged_by(whole, catchers, incidents, alarms, window)
  claim sums_up_part(score, whole, period, window)

  incidents_agree(whole, catchers, incidents, alarms, window, period)
  alarms_agree(whole, catchers, incidents, alarms, window, period)
  part_of_reminders(whole.reminders, times, incidents, window, period)
  reminders_agree(
    whole.reminders.filter(judged => is_in(judged.at, period)),
    times.filter(at => is_in(at, period)),
    reminded,
    incidents,
    window,
  )
}

pub proof fn part_of_reminders(
  listed: [JudgedReminder],
  times: [Moment],
  incidents: [Incident],
  window: Window,
  period: Period?,
) {
  require lists_reminders(listed, times, incidents, window)
  claim lists_reminders(
    listed.filter(judged => is_in(judged.at, period)),
    times.filter(at => is_in(at, period)),
    incidents,
    window,
  )
}

pub proof fn moments_fix_the_reminders(
  a: [JudgedReminder],
  b: [JudgedReminder],
  times: [Moment],
  incidents: [Incident],
  window: Window,
) {
  require lists_reminders(a, times, incidents, window), lists_reminders(b, times, incidents, window)
  claim a == b
}

proof fn reminders_agree(
  listed: [JudgedReminder],
  times: [Moment],
  reminded: Tally,
  incidents: [Incident],
  window: Window,
) {
  require lists_reminders(listed, times, incidents, window),
    is_tally_of(reminded, times, incidents, window)
  claim listed.count(judged => judged.verdict is :false_alarm) == reminded.false_alarms
  claim listed.count(judged => judged.verdict is :extra(_)) == reminded.extra_alarms
}

proof fn score_sums_up_whole(
  report: Report,
  catchers: [Size?],
  incidents: [Incident],
  alarms: [Alarm],
  reminded: Tally,
  times: [Moment],
  window: Window,
) {
  require follows_from(report.score, catchers, incidents, alarms, reminded, window, none)
  require lists_reminders(report.reminders, times, incidents, window)
  require is_tally_of(reminded, times, incidents, window)
  require is_judged_by(report, catchers, incidents, alarms, window)
  require is_assignment(catchers, incidents, alarms, window)
  require catch_count(catchers) == report.alarms.count(judged => judged.verdict is :credited(_))
  claim counts_agree(report) and averages_agree(report, window)

  filter_all(times, at => is_in(at, none))
  score_sums_up_part(
    report.score, report, catchers, incidents, alarms, reminded, times, window, none,
  )
  filter_all(report.reminders, judged => is_in(judged.at, none))
  filter_all(report.incidents, judged => is_counted(judged.incident, none, window))
  filter_all(report.alarms, judged => is_in(judged.alarm.start, none))
  prove report.score.catches == catch_count(catchers)
}

proof fn incidents_agree(
  whole: Report,
  catchers: [Size?],
  incidents: [Incident],
  alarms: [Alarm],
  window: Window,
  period: Period?,
) {
  require is_judged_by(whole, catchers, incidents, alarms, window)

  spec listed = whole.incidents.filter(judged => is_counted(judged.incident, period, window))
  spec positions = range_list(0, incidents.size)
  claim listed.size == incidents.count(incident => is_counted(incident, period, window))
  claim listed.count(judged => judged.outcome is :caught(_)) == positions.count(
    i => counts_at(i, incidents, period, window) and catch_at(i, catchers, alarms) is not none
  )
  claim listed.size
    == listed.count(judged => judged.outcome is :caught(_))
      + listed.count(judged => judged.outcome is :missed(_))
  claim listed.sum(judged => warning_of(judged))
    == positions.sum(i => warning_at(i, catchers, incidents, alarms, window, period))
  claim listed.sum(judged => lateness_of(judged, window))
    == positions.sum(i => lateness_at(i, catchers, incidents, alarms, window, period))
}

proof fn alarms_agree(
  whole: Report,
  catchers: [Size?],
  incidents: [Incident],
  alarms: [Alarm],
  window: Window,
  period: Period?,
) {
  require is_judged_by(whole, catchers, incidents, alarms, window)

  spec listed = whole.alarms.filter(judged => is_in(judged.alarm.start, period))
  claim listed.size == alarms.count(alarm => is_in(alarm.start, period))
  claim listed.count(judged => judged.verdict is :credited(_))
    == credited_count(catchers, alarms, period)
  claim listed.count(judged => judged.verdict is :false_alarm) == alarms.count(
    alarm => is_in(alarm.start, period) and is_false(alarm.start, incidents, window)
  )
  claim listed.size
    == listed.count(judged => judged.verdict is :credited(_))
      + listed.count(judged => judged.verdict is :false_alarm)
      + listed.count(judged => judged.verdict is :extra(_))
}
