// Sums up how one setting did.

part proofs/scores

import ./alarms { Alarm, Setting, starting_within }
import ./incidents {
  Incident, Window, catch_count, catchers_of, count_by_alarm, catches_leave_false_alarms, causes_of,
  closing_within, credit_one_more, credited_count, in_order, is_assignment, is_counted, is_false,
  none_is_shared, start_in_order,
}
import ./periods { Period, is_in, is_within }
import ./reminders { most_reminders }
import ./tallies { Tally }

pub data Score {
  setting: Setting,
  catches: Size,
  misses: Size,

  // How long after an incident's window opened it was caught, averaged over all the incidents. A
  // miss counts as the whole window, so that missing an incident never looks better than catching
  // it.
  lateness: Duration,

  // How long before an incident it was caught, averaged over the catches, if there were any.
  warning: Duration?,

  // The alarms and reminders that had nothing to do with any incident.
  false_alarms: Size,
  false_alarms_per_day: F64,

  // The alarms for a real incident that earned no catch, because they were repeats or too late,
  // and the reminders for one.
  extra_alarms: Size,

  // The package always sets the rest. They have defaults for callers that build a Score without
  // them.

  // The time that had data.
  observed: Duration = 0s,

  // The false alarms and the extra ones.
  needless_alarms_per_day: F64 = 0.0,

  // The observed time during which an alarm rang, credited or not, and its share of all of that
  // time.
  ringing: Duration = 0s,
  ringing_share: F64 = 0.0,
}

// The figures that a score is worked out from. Those of adjoining periods add up.
pub data Totals {
  incidents: Size,
  catches: Size,

  // The time from each catch to its incident, added up.
  total_warning_micros: i128,
  false_alarms: Size,
  extra_alarms: Size,
  observed: Duration,
  ringing: Duration,
}

// The alarms and the incidents are those of the whole history, and `ringing`, `reminded` and
// `observed` are the period's.
pub fn score_of(
  setting: Setting,
  alarms: [Alarm],
  ringing: Duration,
  reminded: Tally,
  incidents: [Incident],
  window: Window,
  period: Period?,
  observed: Duration,
) -> Score {
  proved require in_order(incidents) and start_in_order(alarms)
  proved require window.is_valid() and observed > 0s and ringing >= 0s
  proved require reminded.false_alarms + reminded.extra_alarms <= most_reminders
  claim identical(result.setting, setting)
  claim result.observed == observed and result.ringing == ringing

  // reports.stet restates this in terms of a report's outcomes and verdicts.
  spec chosen = catchers_of(incidents, alarms, window)
  claim follows_from(result, chosen, incidents, alarms, reminded, window, period)
  claim 0s <= result.lateness <= window.max_lead - window.min_lead
  claim rates_agree(result) and has_usual_rounding(result)

  totals = totals_of(alarms, ringing, reminded, incidents, window, period, observed)
  proof totals_make_a_score(totals, setting, chosen, incidents, alarms, reminded, window, period)
  totals.score(setting, window)
}

// Adds up one period, or the whole history, straight from the alarms. `Ledger.totals_in` gives the
// same, and is much quicker for many periods. But it needs a ledger and the stretches to be made
// first, which a single score, or a sweep for one period, would never earn back.
fn totals_of(
  alarms: [Alarm],
  ringing: Duration,
  reminded: Tally,
  incidents: [Incident],
  window: Window,
  period: Period?,
  observed: Duration,
) -> Totals {
  proved require in_order(incidents) and start_in_order(alarms)
  proved require reminded.false_alarms + reminded.extra_alarms <= most_reminders
  claim are_totals_of(
    result,
    catchers_of(incidents, alarms, window),
    incidents,
    alarms,
    reminded.false_alarms,
    reminded.extra_alarms,
    window,
    period,
  )
  claim result.observed == observed and result.ringing == ringing

  catchers = catchers_of(incidents, alarms, window)
  (incident_count, catches, total_warning_micros) =
    catches_within(catchers, incidents, alarms, window, period)

  // A catch and its alarm may be in different periods, so a period counts them separately.
  credited = if period is none { catches } else { credited_within(catchers, alarms, period) }
  started = started_within(alarms, period)
  uncredited = started.size - credited
  false_starts = causes_of(incidents, started, window).count(cause => cause is none)
  prove false_starts == alarms.count(
    alarm => is_in(alarm.start, period) and is_false(alarm.start, incidents, window)
  ) by {
    prove false_starts == started.count(alarm => is_false(alarm.start, incidents, window))
  }

  proof each_catch_is_credited(catchers, incidents, alarms, window)
  proof catches_leave_false_alarms(catchers, incidents, alarms, window, period)
  Totals {
    incidents: incident_count,
    catches,
    total_warning_micros,
    false_alarms: false_starts + reminded.false_alarms,
    extra_alarms: uncredited - false_starts + reminded.extra_alarms,
    observed,
    ringing,
  }
}

// How many incidents belong to the period, how many of those were caught, and their total warning
// in microseconds. It's inline because a sweep calls it for each candidate.
pub inline fn catches_within(
  catchers: [Size?],
  incidents: [Incident],
  alarms: [Alarm],
  window: Window,
  period: Period?,
) -> (Size, Size, i128) {
  proved require in_order(incidents) and is_assignment(catchers, incidents, alarms, window)

  spec positions = range_list(0, incidents.size)
  claim result.0 == incidents.count(incident => is_counted(incident, period, window))
  claim result.1 == positions.count(
    i => counts_at(i, incidents, period, window) and catch_at(i, catchers, alarms) is not none
  )
  claim result.2 == positions.sum(i => warning_at(i, catchers, incidents, alarms, window, period))

  (first, end) = closing_within(incidents, period, window)
  var catches: Size = 0, total_warning_micros: i128 = 0
  for i in first..end {
    invariant catches <= i
      and catches == range_list(0, i).count(
        j => counts_at(j, incidents, period, window) and catch_at(j, catchers, alarms) is not none
      )
    invariant total_warning_micros
      == range_list(0, i).sum(j => warning_at(j, catchers, incidents, alarms, window, period))

    a = catchers[i] else continue
    catches += 1
    total_warning_micros += (incidents[i].start - alarms[a].start).micros()
  }

  proof others_add_nothing(first, end, catchers, incidents, alarms, window, period)
  (end - first, catches, total_warning_micros)
}

// How many of the alarms that start in the period were credited.
fn credited_within(catchers: [Size?], alarms: [Alarm], period: Period?) -> Size {
  proved require none_is_shared(catchers) and every catcher in catchers {
    if catcher is some(a) { a < alarms.size }
  }

  claim result == credited_count(catchers, alarms, period)

  var credited: Size = 0
  for i, catcher in catchers {
    proof credit_one_more(catchers, i, alarms, period)
    if catcher is some(a) and is_within(alarms[a].start, period) { credited += 1 }
  }

  credited
}

pub fn Totals.plus(self, next: Totals) -> Totals {
  proved require @can_add(next)

  Totals {
    incidents: @incidents + next.incidents,
    catches: @catches + next.catches,
    total_warning_micros: @total_warning_micros + next.total_warning_micros,
    false_alarms: @false_alarms + next.false_alarms,
    extra_alarms: @extra_alarms + next.extra_alarms,
    observed: @observed + next.observed,
    ringing: @ringing + next.ringing,
  }
}

// This is inline because a sweep calls it for each candidate, and a trial for each cut too.
pub inline fn Totals.score(self, setting: Setting, window: Window) -> Score {
  proved require @are_possible(window)
  claim identical(result.setting, setting)
  claim result.observed == @observed and result.ringing == @ringing
  claim 0s <= result.lateness <= window.max_lead - window.min_lead
  claim rates_agree(result) and has_usual_rounding(result)

  misses = @incidents - @catches
  total_lateness = i128(@incidents) * window.max_lead.micros()
    - @total_warning_micros
    - i128(misses) * window.min_lead.micros()

  Score {
    setting,
    catches: @catches,
    misses,
    lateness: mean(total_lateness, @incidents) else 0s,
    warning: mean(@total_warning_micros, @catches),
    false_alarms: @false_alarms,
    false_alarms_per_day: per_day(@false_alarms, @observed),
    extra_alarms: @extra_alarms,
    observed: @observed,
    needless_alarms_per_day: per_day(@false_alarms + @extra_alarms, @observed),
    ringing: @ringing,
    ringing_share: share_of(@ringing, @observed),
  }
}

fn started_within(alarms: [Alarm], period: Period?) -> [Alarm] {
  proved require start_in_order(alarms)
  claim start_in_order(result)
  claim result == alarms.filter(alarm => is_in(alarm.start, period))

  bounds = period else return alarms
  (first, end) = starting_within(alarms, bounds)
  alarms[first..end]
}

pub fn per_day(count: Int, observed: Duration) -> F64 {
  proved require count >= 0 and observed > 0s
  claim is_daily_rate(result, count, observed)

  F64(count) * F64(24h.micros()) / F64(observed.micros())
}

fn share_of(ringing: Duration, observed: Duration) -> F64 {
  proved require ringing >= 0s and observed > 0s
  claim is_share(result, ringing, observed)

  F64(ringing.micros()) / F64(observed.micros())
}

// Rounds toward 0, to a whole microsecond.
fn mean(total_micros: i128, count: Size) -> Duration? {
  proved require -(count << 60) <= total_micros <= count << 60
  claim is_mean(result, total_micros, count)

  if count == 0 { return none }
  Duration.checked_from_micros(Int(total_micros / count)) else panic("a mean of Durations is one")
}

// The claims above are written in terms of these definitions.

pub spec fn Totals.can_add(self, next: Totals) -> Bool {
  @incidents + next.incidents <= Size.largest()
    and @catches + next.catches <= Size.largest()
    and -(1 << 120) <= @total_warning_micros + next.total_warning_micros <= 1 << 120
    and @false_alarms + next.false_alarms <= Size.largest()
    and @extra_alarms + next.extra_alarms <= Size.largest()
}

pub spec fn Totals.are_possible(self, window: Window) -> Bool {
  window.is_valid()
    and @catches <= @incidents
    and @catches * window.min_lead.micros()
      <= @total_warning_micros
      <= @catches * window.max_lead.micros()
    and @observed > 0s
    and @ringing >= 0s
}

// Whether the counts and the warning are those of the period, given who caught each incident.
pub spec fn are_totals_of(
  totals: Totals,
  catchers: [Size?],
  incidents: [Incident],
  alarms: [Alarm],
  false_reminders: Int,
  extra_reminders: Int,
  window: Window,
  period: Period?,
) -> Bool {
  positions = range_list(0, incidents.size)
  totals.incidents == incidents.count(incident => is_counted(incident, period, window))
    and totals.catches == positions.count(
      i => counts_at(i, incidents, period, window) and catch_at(i, catchers, alarms) is not none
    )
    and totals.total_warning_micros
      == positions.sum(i => warning_at(i, catchers, incidents, alarms, window, period))
    and totals.false_alarms
      == false_reminders + alarms.count(
        alarm => is_in(alarm.start, period) and is_false(alarm.start, incidents, window)
      )
    and credited_count(catchers, alarms, period) + totals.false_alarms + totals.extra_alarms
      == alarms.count(alarm => is_in(alarm.start, period)) + false_reminders + extra_reminders
}

pub spec fn is_mean(average: Duration?, total_micros: Int, count: Int) -> Bool {
  if average is some(time) {
    count > 0 and time.micros() == total_micros / count
  } else {
    count == 0
  }
}

// Whether that many a day, kept up for the observed time, comes to the count, apart from rounding.
pub spec fn is_daily_rate(rate: F64, count: Int, observed: Duration) -> Bool {
  (rate * (F64(observed.micros()) / 86_400e6) - F64(count)).abs() <= F64(count) * 1e-14
}

// Whether that share of the observed time comes to the ringing time, apart from rounding.
pub spec fn is_share(share: F64, ringing: Duration, observed: Duration) -> Bool {
  (share * F64(observed.micros()) - F64(ringing.micros())).abs() <= F64(ringing.micros()) * 1e-14
}

// Whether the score's rates and its share follow from its own counts and times.
pub spec fn rates_agree(score: Score) -> Bool {
  is_daily_rate(score.false_alarms_per_day, score.false_alarms, score.observed)
    and is_daily_rate(
      score.needless_alarms_per_day,
      score.false_alarms + score.extra_alarms,
      score.observed,
    )
    and is_share(score.ringing_share, score.ringing, score.observed)
}

// Whether those are rounded as `Totals.score` does it, so that the same counts give the same rates.
pub spec fn has_usual_rounding(score: Score) -> Bool {
  score.observed > 0s
    and score.ringing >= 0s
    and identical(score.false_alarms_per_day, per_day(score.false_alarms, score.observed))
    and identical(
      score.needless_alarms_per_day,
      per_day(score.false_alarms + score.extra_alarms, score.observed),
    )
    and identical(score.ringing_share, share_of(score.ringing, score.observed))
}

// Whether the score's counts and averages are those of the period, given who caught each incident.
pub spec fn follows_from(
  score: Score,
  catchers: [Size?],
  incidents: [Incident],
  alarms: [Alarm],
  reminded: Tally,
  window: Window,
  period: Period?,
) -> Bool {
  opaque

  positions = range_list(0, incidents.size)
  score.catches == positions.count(
    i => counts_at(i, incidents, period, window) and catch_at(i, catchers, alarms) is not none
  )
    and score.catches + score.misses
      == incidents.count(incident => is_counted(incident, period, window))
    and score.false_alarms
      == reminded.false_alarms + alarms.count(
        alarm => is_in(alarm.start, period) and is_false(alarm.start, incidents, window)
      )
    and credited_count(catchers, alarms, period) + score.false_alarms + score.extra_alarms
      == alarms.count(alarm => is_in(alarm.start, period))
        + reminded.false_alarms
        + reminded.extra_alarms
    and is_mean(
      score.warning,
      positions.sum(i => warning_at(i, catchers, incidents, alarms, window, period)),
      score.catches,
    )
    and is_mean(
      score.lateness,
      positions.sum(i => lateness_at(i, catchers, incidents, alarms, window, period)),
      max(score.catches + score.misses, 1),
    )
}

// The alarm that caught incident i.
pub spec fn catch_at(i: Int, catchers: [Size?], alarms: [Alarm]) -> Alarm? {
  if 0 <= i < catchers.size and catchers[i] is some(a) { alarms.get(a) } else { none }
}

// Whether incident i belongs to the period.
pub spec fn counts_at(i: Int, incidents: [Incident], period: Period?, window: Window) -> Bool {
  0 <= i < incidents.size and is_counted(incidents[i], period, window)
}

// The microseconds from incident i's catch to its start, or 0 for a miss or another period's
// incident.
pub spec fn warning_at(
  i: Int,
  catchers: [Size?],
  incidents: [Incident],
  alarms: [Alarm],
  window: Window,
  period: Period?,
) -> Int {
  if counts_at(i, incidents, period, window) and catch_at(i, catchers, alarms) is some(alarm) {
    (incidents[i].start - alarm.start).micros()
  } else {
    0
  }
}

// How many microseconds late incident i was caught, where a miss counts as the whole window, and
// another period's incident as 0.
pub spec fn lateness_at(
  i: Int,
  catchers: [Size?],
  incidents: [Incident],
  alarms: [Alarm],
  window: Window,
  period: Period?,
) -> Int {
  if not counts_at(i, incidents, period, window) { return 0 }

  window.max_lead.micros()
    - if catch_at(i, catchers, alarms) is none {
      window.min_lead.micros()
    } else {
      warning_at(i, catchers, incidents, alarms, window, period)
    }
}
