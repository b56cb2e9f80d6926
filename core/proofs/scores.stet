// Lemmas that lead from a period's totals to its score.

part of scores

pub proof fn totals_make_a_score(
  totals: Totals,
  setting: Setting,
  catchers: [Size?],
  incidents: [Incident],
  alarms: [Alarm],
  reminded: Tally,
  window: Window,
  period: Period?,
) {
  require window.is_valid(), is_assignment(catchers, incidents, alarms, window)
  require are_totals_of(
    totals, catchers, incidents, alarms, reminded.false_alarms, reminded.extra_alarms, window,
    period,
  )
  require totals.observed > 0s, totals.ringing >= 0s
  claim totals.are_possible(window)
  claim follows_from(
    totals.score(setting, window),
    catchers,
    incidents,
    alarms,
    reminded,
    window,
    period,
  )

  lateness_is_the_rest(incidents.size, catchers, incidents, alarms, window, period)
}

// A catch is as late as its warning is short of the longest, and a miss is the whole window late.
proof fn lateness_is_the_rest(
  done: Int,
  catchers: [Size?],
  incidents: [Incident],
  alarms: [Alarm],
  window: Window,
  period: Period?,
) {
  require 0 <= done <= incidents.size, is_assignment(catchers, incidents, alarms, window)
  decreases done

  spec positions = range_list(0, done)
  spec counted = incidents[..done].count(incident => is_counted(incident, period, window))
  spec catches = positions.count(
    i => counts_at(i, incidents, period, window) and catch_at(i, catchers, alarms) is not none
  )
  spec warning = positions.sum(i => warning_at(i, catchers, incidents, alarms, window, period))
  claim catches <= counted
  claim catches * window.min_lead.micros() <= warning <= catches * window.max_lead.micros()
  claim positions.sum(i => lateness_at(i, catchers, incidents, alarms, window, period))
    == counted * (window.max_lead.micros() - window.min_lead.micros())
      - warning
      + catches * window.min_lead.micros()

  if done > 0 {
    lateness_is_the_rest(done - 1, catchers, incidents, alarms, window, period)
  }
}

proof fn others_add_nothing(
  first: Int,
  end: Int,
  catchers: [Size?],
  incidents: [Incident],
  alarms: [Alarm],
  window: Window,
  period: Period?,
) {
  require 0 <= first <= end <= incidents.size
  require every i, incident in incidents {
    is_counted(incident, period, window) == (first <= i < end)
  }

  claim incidents.count(incident => is_counted(incident, period, window)) == end - first
  claim range_list(0, incidents.size).count(
    j => counts_at(j, incidents, period, window) and catch_at(j, catchers, alarms) is not none
  )
    == range_list(0, end).count(
      j => counts_at(j, incidents, period, window) and catch_at(j, catchers, alarms) is not none
    )
  claim range_list(0, incidents.size)
      .sum(j => warning_at(j, catchers, incidents, alarms, window, period))
    == range_list(0, end).sum(j => warning_at(j, catchers, incidents, alarms, window, period))

  prove incidents == incidents[..first] + incidents[first..end] + incidents[end..]
  prove range_list(0, incidents.size) == range_list(0, end) + range_list(end, incidents.size)
}

// The whole history has each catch's alarm too.
proof fn each_catch_is_credited(
  catchers: [Size?],
  incidents: [Incident],
  alarms: [Alarm],
  window: Window,
) {
  require is_assignment(catchers, incidents, alarms, window)
  claim credited_count(catchers, alarms, none) == range_list(0, incidents.size)
    .count(i => counts_at(i, incidents, none, window) and catch_at(i, catchers, alarms) is not none)

  count_by_alarm(catchers, alarms.size)
  prove credited_count(catchers, alarms, none) == catch_count(catchers)
}
