// Lemmas that show that a ledger gives a period what it gets when it's asked for alone.

part of alarmscore

proof fn totals_give_the_score(
  scorer: Scorer,
  totals: Totals,
  setting: Setting,
  ledger: Ledger,
  period: Period,
) {
  require scorer.are_totals_in(totals, setting, ledger, period)
  claim totals.are_possible(scorer.window)
  claim scorer.is_score_in(totals.score(setting, scorer.window), setting, period)

  (rung, listed, window) = (ledger.alarms, scorer.incidents, scorer.window)
  reminders_are_few(scorer, rung, setting.snooze, period)
  times = scorer.reminder_times(rung, setting.snooze, period)
  false_alarms = times.count(at => incidents.is_false(at, listed, window))
  reminded = Tally { false_alarms, extra_alarms: times.size - false_alarms }
  totals_make_a_score(totals, setting, ledger.catchers, listed, rung, reminded, window, period)
}

proof fn reminders_are_few(scorer: Scorer, rung: [Alarm], snooze: Duration, period: Period) {
  require are_apart(rung, 0s)
  claim scorer.reminder_times(rung, snooze, period).size <= most_reminders

  if scorer.reminder_interval is some(interval) {
    reminders.few_enough(scorer.recording, rung, snooze, interval, period)
  }
}

// A period's figures leave nothing open.
proof fn score_is_unique(scorer: Scorer, score: Score, setting: Setting, period: Period) {
  require scorer.is_score_in(score, setting, period)
  claim if scorer.score_in(period, setting) returns alone { identical(score, alone) }

  if scorer.score_in(period, setting) returns alone {
    follows_from_alarms(scorer, setting, period)
    same_counts(scorer, score, alone, scorer.alarms_for(setting), setting.snooze, period)
    same_rates(score, alone)
  }
}

proof fn same_counts(
  scorer: Scorer,
  a: Score,
  b: Score,
  rung: [Alarm],
  snooze: Duration,
  period: Period,
) {
  require scorer.has_counts_of(a, rung, snooze, period),
    scorer.has_counts_of(b, rung, snooze, period)
  claim a.catches == b.catches and a.misses == b.misses
  claim a.false_alarms == b.false_alarms and a.extra_alarms == b.extra_alarms
  claim a.lateness == b.lateness and a.warning == b.warning
}

proof fn totals_add_up(
  scorer: Scorer,
  a: Totals,
  b: Totals,
  setting: Setting,
  ledger: Ledger,
  first: Period,
  second: Period,
) {
  require scorer.are_totals_in(a, setting, ledger, first),
    scorer.are_totals_in(b, setting, ledger, second)
  require first.end == second.start

  spec joined = Period { start: first.start, end: second.end }
  claim a.can_add(b)
  claim scorer.are_totals_in(a.plus(b), setting, ledger, joined)

  (rung, listed, window) = (ledger.alarms, scorer.incidents, scorer.window)
  prove first.start < first.end and second.start < second.end
  reminders_add_up(scorer, rung, setting.snooze, first, second)
  incidents_add_up(listed, window, first, second)
  alarms_add_up(ledger.catchers, listed, rung, window, first, second)
  warnings_add_up(ledger.catchers, listed, rung, window, first, second)
  reminders_are_few(scorer, rung, setting.snooze, joined)
  totals_give_the_score(scorer, a, setting, ledger, first)
  totals_give_the_score(scorer, b, setting, ledger, second)
}

proof fn warnings_add_up(
  catchers: [Size?],
  listed: [Incident],
  rung: [Alarm],
  window: Window,
  first: Period,
  second: Period,
) {
  require first.start <= first.end, first.end == second.start, second.start <= second.end

  spec joined = Period { start: first.start, end: second.end }
  spec positions = range_list(0, listed.size)
  claim positions.sum(i => warning_at(i, catchers, listed, rung, window, joined))
    == positions.sum(i => warning_at(i, catchers, listed, rung, window, first))
      + positions.sum(i => warning_at(i, catchers, listed, rung, window, second))
}

proof fn slices_are_the_period(
  timeline: Timeline,
  period: Period,
  first_incident: Int,
  incidents_end: Int,
  first_alarm: Int,
  alarms_end: Int,
) {
  spec scorer = timeline.scorer

  require 0 <= first_incident <= incidents_end <= scorer.incidents.size
  require every i, incident in scorer.incidents {
    is_counted(incident, period, scorer.window) == (first_incident <= i < incidents_end)
  }

  require 0 <= first_alarm <= alarms_end <= timeline.ledger.alarms.size
  require every a, alarm in timeline.ledger.alarms {
    is_in(alarm.start, period) == (first_alarm <= a < alarms_end)
  }

  spec whole = timeline.whole
  claim whole.incidents[first_incident..incidents_end]
    == whole.incidents.filter(judged => closes_within(judged.incident, period, scorer.window))
  claim whole.alarms[first_alarm..alarms_end]
    == whole.alarms.filter(judged => is_within(judged.alarm.start, period))

  filter_is_slice(
    whole.incidents,
    first_incident,
    incidents_end,
    judged => closes_within(judged.incident, period, scorer.window),
  )
  filter_is_slice(
    whole.alarms,
    first_alarm,
    alarms_end,
    judged => is_within(judged.alarm.start, period),
  )
}

proof fn filter_is_slice<T: Exact>(items: [T], first: Int, end: Int, passes: fn(T) -> Bool) {
  require 0 <= first <= end <= items.size,
    every i, item in items { passes(item) == (first <= i < end) }
  claim identical(items.filter(passes), items[first..end])

  // Nothing before the slice passes, and everything in it does.
  filter_none(items[..first], passes)
  filter_all(items[first..end], passes)

  // Nothing after the slice passes either.
  filter_none(items[end..], passes)
}
