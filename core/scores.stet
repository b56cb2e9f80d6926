// Sums up how one setting did.

import ./alarms { Alarm, Setting }
import ./incidents {
  Incident, Window, catchers_of, catches_leave_false_alarms, causes_of, closes_within, explains,
  in_order, is_useful, start_in_order,
}
import ./periods { Period, is_within }

pub data Score {
  setting: Setting,
  catches: Size,
  misses: Size,

  // How long after an incident's window opened it was caught, averaged over all the incidents. A
  // miss counts as the whole window, so that missing an incident never looks better than catching
  // it.
  lateness: Duration,

  // How long before an incident it was caught, averaged over the catches, if there were any.
  warning: Duration?,

  // The alarms that had nothing to do with any incident.
  false_alarms: Size,
  false_alarms_per_day: F64,

  // The alarms for a real incident that earned no catch, because they were repeats or too late.
  extra_alarms: Size,

  // The package always sets the rest. They have defaults for callers that build a Score without
  // them.

  // The time that had data.
  observed: Duration = 0s,

  // The false alarms and the extra ones.
  needless_alarms_per_day: F64 = 0.0,

  // The observed time during which an alarm rang, credited or not, and its share of all of that
  // time.
  ringing: Duration = 0s,
  ringing_share: F64 = 0.0,
}

// The alarms and the incidents are those of the whole history, and `ringing` and `observed` are the
// period's.
pub fn score_of(
  setting: Setting,
  alarms: [Alarm],
  ringing: Duration,
  incidents: [Incident],
  window: Window,
  period: Period?,
  observed: Duration,
) -> Score {
  proved require in_order(incidents) and start_in_order(alarms)
  proved require window.is_valid() and observed > 0s
  claim identical(result.setting, setting)
  claim result.catches + result.misses == incidents.size
  claim result.catches <= incidents.count(incident => {
    any alarm in alarms { is_useful(alarm, incident, window) }
  })

  claim result.false_alarms == alarms.count(alarm => {
    every incident in incidents { not explains(incident, alarm, window) }
  })

  // reports.stet restates these in terms of a report's outcomes and verdicts.
  spec chosen = catchers_of(incidents, alarms, window)
  spec positions = range_list(0, incidents.size)
  claim result.catches == chosen.count(catcher => catcher is not none)
  claim result.catches + result.false_alarms + result.extra_alarms == alarms.size
  claim is_mean(
    result.warning,
    positions.sum(i => warning_at(i, chosen, incidents, alarms)),
    result.catches,
  )
  claim is_mean(
    result.lateness,
    positions.sum(i => lateness_at(i, chosen, incidents, alarms, window)),
    max(incidents.size, 1),
  )
  claim 0s <= result.lateness <= window.max_lead - window.min_lead
  claim is_daily_rate(result.false_alarms_per_day, result.false_alarms, observed)

  // A catch and its alarm may be in different periods, so they're counted separately.
  var catches: Size = 0, credited: Size = 0, total_warning: i128 = 0
  for i, catcher in catchers_of(incidents, alarms, window) {
    a = catcher else continue
    if is_within(alarms[a].start, period) { credited += 1 }
    if closes_within(incidents[i], period, window) {
      catches += 1
      total_warning += (incidents[i].start - alarms[a].start).micros()
    }
  }

  incident_count = incidents.count(incident => closes_within(incident, period, window))
  misses = incident_count - catches
  total_lateness = i128(incident_count) * window.max_lead.micros()
    - total_warning
    - i128(misses) * window.min_lead.micros()

  started = started_within(alarms, period)
  needless_alarms = started.size - credited
  false_alarms = causes_of(incidents, started, window).count(cause => cause is none)
  Score {
    setting,
    catches,
    misses,
    lateness: mean(total_lateness, incident_count) else 0s,
    warning: mean(total_warning, catches),
    false_alarms,
    false_alarms_per_day: per_day(false_alarms, observed),
    extra_alarms: needless_alarms - false_alarms,
    observed,
    needless_alarms_per_day: per_day(needless_alarms, observed),
    ringing,
    ringing_share: F64(ringing.micros()) / F64(observed.micros()),
  }
}

fn started_within(alarms: [Alarm], period: Period?) -> [Alarm] {
  proved require start_in_order(alarms)

  bounds = period else return alarms
  before_end = alarms[..alarms.partition_point(alarm => alarm.start < bounds.end)]
  before_end[before_end.partition_point(alarm => alarm.start < bounds.start)..]
}

pub fn per_day(count: Int, observed: Duration) -> F64 {
  proved require count >= 0 and observed > 0s
  claim is_daily_rate(result, count, observed)

  F64(count) * F64(24h.micros()) / F64(observed.micros())
}

// Rounds toward 0, to a whole microsecond.
fn mean(total_micros: i128, count: Size) -> Duration? {
  proved require -(count << 60) <= total_micros <= count << 60
  claim is_mean(result, total_micros, count)

  if count == 0 { return none }
  Duration.checked_from_micros(Int(total_micros / count)) else panic("a mean of Durations is one")
}

// The claims above are written in terms of these definitions.

pub spec fn is_mean(average: Duration?, total_micros: Int, count: Int) -> Bool {
  if average is some(time) {
    count > 0 and time.micros() == total_micros / count
  } else {
    count == 0
  }
}

// Whether that many a day, kept up for the observed time, comes to the count, apart from rounding.
pub spec fn is_daily_rate(rate: F64, count: Int, observed: Duration) -> Bool {
  (rate * (F64(observed.micros()) / 86_400e6) - F64(count)).abs() <= F64(count) * 1e-14
}

// The alarm that caught incident i.
pub spec fn catch_at(i: Int, catchers: [Size?], alarms: [Alarm]) -> Alarm? {
  if 0 <= i < catchers.size and catchers[i] is some(a) { alarms.get(a) } else { none }
}

// The microseconds from incident i's catch to its start, or 0 for a miss.
pub spec fn warning_at(i: Int, catchers: [Size?], incidents: [Incident], alarms: [Alarm]) -> Int {
  if 0 <= i < incidents.size and catch_at(i, catchers, alarms) is some(alarm) {
    (incidents[i].start - alarm.start).micros()
  } else {
    0
  }
}

// How many microseconds late incident i was caught, where a miss counts as the whole window.
pub spec fn lateness_at(
  i: Int,
  catchers: [Size?],
  incidents: [Incident],
  alarms: [Alarm],
  window: Window,
) -> Int {
  window.max_lead.micros()
    - if catch_at(i, catchers, alarms) is none {
      window.min_lead.micros()
    } else {
      warning_at(i, catchers, incidents, alarms)
    }
}
