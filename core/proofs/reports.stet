// Lemmas that tie a period's score to the whole report.

part of reports

pub proof fn score_sums_up_part(
  score: Score,
  whole: Report,
  catchers: [Size?],
  incidents: [Incident],
  alarms: [Alarm],
  window: Window,
  period: Period?,
) {
  require follows_from(score, catchers, incidents, alarms, window, period)
  require is_judged_by(whole, catchers, incidents, alarms, window)
  claim sums_up_part(score, whole, period, window)

  incidents_agree(whole, catchers, incidents, alarms, window, period)
  alarms_agree(whole, catchers, incidents, alarms, window, period)
}

proof fn score_sums_up_whole(
  report: Report,
  catchers: [Size?],
  incidents: [Incident],
  alarms: [Alarm],
  window: Window,
) {
  require follows_from(report.score, catchers, incidents, alarms, window, none)
  require is_judged_by(report, catchers, incidents, alarms, window)
  require is_assignment(catchers, incidents, alarms, window)
  require catch_count(catchers) == report.alarms.count(judged => judged.verdict is :credited(_))
  claim counts_agree(report) and averages_agree(report, window)

  score_sums_up_part(report.score, report, catchers, incidents, alarms, window, none)
  filter_all(report.incidents, judged => is_counted(judged.incident, none, window))
  filter_all(report.alarms, judged => is_in(judged.alarm.start, none))
  prove report.score.catches == catch_count(catchers)
}

proof fn incidents_agree(
  whole: Report,
  catchers: [Size?],
  incidents: [Incident],
  alarms: [Alarm],
  window: Window,
  period: Period?,
) {
  require is_judged_by(whole, catchers, incidents, alarms, window)

  spec listed = whole.incidents.filter(judged => is_counted(judged.incident, period, window))
  spec positions = range_list(0, incidents.size)
  claim listed.size == incidents.count(incident => is_counted(incident, period, window))
  claim listed.count(judged => judged.outcome is :caught(_)) == positions.count(
    i => counts_at(i, incidents, period, window) and catch_at(i, catchers, alarms) is not none
  )
  claim listed.size
    == listed.count(judged => judged.outcome is :caught(_))
      + listed.count(judged => judged.outcome is :missed(_))
  claim listed.sum(judged => warning_of(judged))
    == positions.sum(i => warning_at(i, catchers, incidents, alarms, window, period))
  claim listed.sum(judged => lateness_of(judged, window))
    == positions.sum(i => lateness_at(i, catchers, incidents, alarms, window, period))
}

proof fn alarms_agree(
  whole: Report,
  catchers: [Size?],
  incidents: [Incident],
  alarms: [Alarm],
  window: Window,
  period: Period?,
) {
  require is_judged_by(whole, catchers, incidents, alarms, window)

  spec listed = whole.alarms.filter(judged => is_in(judged.alarm.start, period))
  claim listed.size == alarms.count(alarm => is_in(alarm.start, period))
  claim listed.count(judged => judged.verdict is :credited(_))
    == credited_count(catchers, alarms, period)
  claim listed.count(judged => judged.verdict is :false_alarm) == alarms.count(
    alarm => is_in(alarm.start, period) and is_false(alarm.start, incidents, window)
  )
  claim listed.size
    == listed.count(judged => judged.verdict is :credited(_))
      + listed.count(judged => judged.verdict is :false_alarm)
      + listed.count(judged => judged.verdict is :extra(_))
}

// Each incident and each alarm of the joined period is in just one of the two.
pub proof fn parts_add_up(
  joined: Score,
  a: Score,
  b: Score,
  whole: Report,
  first: Period,
  second: Period,
  window: Window,
) {
  require first.start <= first.end, first.end == second.start, second.start <= second.end
  require sums_up_part(a, whole, first, window), sums_up_part(b, whole, second, window)
  require sums_up_part(joined, whole, Period { start: first.start, end: second.end }, window)
  claim joined.catches == a.catches + b.catches
  claim joined.misses == a.misses + b.misses
  claim joined.false_alarms == a.false_alarms + b.false_alarms
  claim joined.extra_alarms == a.extra_alarms + b.extra_alarms

  incidents_split(whole.incidents, first, second, window, judged => judged.outcome is :caught(_))
  incidents_split(whole.incidents, first, second, window, judged => judged.outcome is :missed(_))
  alarms_split(whole.alarms, first, second, judged => judged.verdict is :false_alarm)
  alarms_split(whole.alarms, first, second, judged => judged.verdict is :extra(_))
}

proof fn incidents_split(
  listed: [JudgedIncident],
  first: Period,
  second: Period,
  window: Window,
  holds: fn(JudgedIncident) -> Bool,
) {
  require first.start <= first.end, first.end == second.start, second.start <= second.end

  spec joined = Period { start: first.start, end: second.end }
  claim listed.filter(judged => is_counted(judged.incident, joined, window)).count(holds)
    == listed.filter(judged => is_counted(judged.incident, first, window)).count(holds)
      + listed.filter(judged => is_counted(judged.incident, second, window)).count(holds)
}

proof fn alarms_split(
  listed: [JudgedAlarm],
  first: Period,
  second: Period,
  holds: fn(JudgedAlarm) -> Bool,
) {
  require first.start <= first.end, first.end == second.start, second.start <= second.end

  spec joined = Period { start: first.start, end: second.end }
  claim listed.filter(judged => is_in(judged.alarm.start, joined)).count(holds)
    == listed.filter(judged => is_in(judged.alarm.start, first)).count(holds)
      + listed.filter(judged => is_in(judged.alarm.start, second)).count(holds)
}
