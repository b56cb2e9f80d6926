// Sums up how one setting did.

import ./alarms { Alarm, Setting }
import ./incidents {
  Incident, Window, catchers_of, causes_of, explains, in_order, is_useful, start_in_order,
}

pub data Score {
  setting: Setting,
  catches: Size,
  misses: Size,

  // How long after an incident's window opened it was caught, averaged over all the incidents. A
  // miss counts as the whole window, so that missing an incident never looks better than catching
  // it.
  lateness: Duration,

  // How long before an incident it was caught, averaged over the catches, if there were any.
  warning: Duration?,

  // The alarms that had nothing to do with any incident.
  false_alarms: Size,
  false_alarms_per_day: F64,

  // The alarms for a real incident that earned no catch, because they were repeats or too late.
  extra_alarms: Size,
}

pub fn score_of(
  setting: Setting,
  alarms: [Alarm],
  incidents: [Incident],
  window: Window,
  observed: Duration,
) -> Score {
  proved require in_order(incidents) and start_in_order(alarms)
  proved require window.is_valid() and observed > 0s
  claim identical(result.setting, setting)
  claim result.catches + result.misses == incidents.size
  claim result.catches <= incidents.count(incident => {
    any alarm in alarms { is_useful(alarm, incident, window) }
  })

  claim result.false_alarms == alarms.count(alarm => {
    every incident in incidents { not explains(incident, alarm, window) }
  })

  var catches: Size = 0, total_warning: i128 = 0
  for i, catcher in catchers_of(incidents, alarms, window) {
    invariant catches <= incidents[..i].count(incident => {
      any alarm in alarms { is_useful(alarm, incident, window) }
    })

    a = catcher else continue
    catches += 1
    total_warning += (incidents[i].start - alarms[a].start).micros()
  }

  misses = incidents.size - catches
  total_lateness = i128(incidents.size) * window.max_lead.micros()
    - total_warning
    - i128(misses) * window.min_lead.micros()

  false_alarms = causes_of(incidents, alarms, window).count(cause => cause is none)
  Score {
    setting,
    catches,
    misses,
    lateness: mean(total_lateness, incidents.size) else 0s,
    warning: mean(total_warning, catches),
    false_alarms,
    false_alarms_per_day: F64(false_alarms) * F64(24h.micros()) / F64(observed.micros()),
    extra_alarms: alarms.size - catches - false_alarms,
  }
}

// Rounds toward 0, to a whole microsecond.
fn mean(total_micros: i128, count: Size) -> Duration? {
  if count == 0 { return none }
  Duration.checked_from_micros(Int(total_micros / count)) else panic("a mean of Durations is one")
}
