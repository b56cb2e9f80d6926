// Decides which alarm caught each incident, and which alarms had nothing to do with any.

part proofs/incidents

import ./alarms { Alarm }
import ./periods { Period, is_in }
import ./problem { Problem }

// An incident includes both its start and its end, so it may be a single moment.
pub data Incident { id: Text, start: Moment, end: Moment }

// A warning is useful if it starts at most `max_lead` before an incident does, and at least
// `min_lead` before. A negative lead is a time after the incident's start.
pub data Window { max_lead: Duration, min_lead: Duration }

pub fn Window.check(self) fails Problem {
  claim succeeds == @is_valid()

  if @min_lead > @max_lead { fail Problem.backward_window }

  // The subtraction is clamped if the window is longer than a Duration can hold.
  if @min_lead + (@max_lead - @min_lead) != @max_lead { fail Problem.endless_window }
}

// Checks the incidents, and sorts them by their start.
pub fn in_time_order(incidents: [Incident]) -> List<Incident> fails Problem {
  claim if succeeds { is_permutation(result, incidents) and in_order(result) }
  claim if succeeds { ids_differ(result) }
  claim succeeds == are_valid(incidents)

  sorted = incidents.sorted_by(incident => incident.start)
  var ids = Set<Text>()
  for done, incident in sorted {
    invariant every id in ids {
      any i in 0..done { sorted[i].id == id }
    }

    if incident.end < incident.start { fail Problem.backward_incident(incident.id) }

    // An incident that was listed twice could be credited twice.
    if ids.has(incident.id) { fail Problem.repeated_incident(incident.id) }
    ids.add(incident.id)
  }

  sorted
}

// Returns, for each incident, the position of the alarm that caught it. The incidents choose in
// order, and each takes the first alarm in its window that's still free. All the windows have the
// same length, so no other assignment catches more.
pub fn catchers_of(incidents: [Incident], alarms: [Alarm], window: Window) -> List<Size?> {
  proved require in_order(incidents) and start_in_order(alarms)
  claim is_assignment(result, incidents, alarms, window)
  claim every i, _ in result { takes_first_free(result, i, incidents, alarms, window) }
  claim none_catches_more(catch_count(result), incidents, alarms, window)

  var catchers = List<Size?>(), next: Size = 0
  catchers.reserve(incidents.size)
  for done, incident in incidents {
    invariant catchers.size == done and next <= alarms.size
    invariant every i, catcher in catchers {
      if catcher is some(a) { a < next and is_useful(alarms[a], incidents[i], window) }
    }

    invariant every a in 0..next {
      catchers.has(some(a)) or done > 0 and lead(alarms[a], incidents[done - 1]) > window.max_lead
    }

    while next < alarms.size and incident.start - alarms[next].start > window.max_lead { next += 1 }
    if next < alarms.size and incident.start - alarms[next].start >= window.min_lead {
      catchers.push(next)
      next += 1
    } else {
      catchers.push(none)
    }
  }

  prove every other: List<Size?> {
    if is_assignment(other, incidents, alarms, window) {
      catch_count(other) <= catch_count(catchers)
    }
  } by {
    stays_ahead(catchers, other, 0, 0, incidents, alarms, window)
  }

  catchers
}

// Returns, for each alarm, the position of the first incident that explains it. An alarm that has
// none is a false alarm.
pub fn causes_of(incidents: [Incident], alarms: [Alarm], window: Window) -> List<Size?> {
  proved require in_order(incidents) and start_in_order(alarms)
  claim result.size == alarms.size
  claim every a, cause in result { is_cause(cause, alarms[a].start, incidents, window) }

  var causes = List<Size?>(), next: Size = 0
  for done, alarm in alarms {
    invariant every i in 0..next {
      done > 0 and incidents[i].is_over(alarms[done - 1].start, window)
    }

    while next < incidents.size and incidents[next].is_over(alarm.start, window) { next += 1 }
    is_open = next < incidents.size and incidents[next].start - alarm.start <= window.max_lead
    causes.push(if is_open { next } else { none })
  }

  causes
}

// An incident belongs to the period in which its window closes. That time isn't worked out, since
// it may be outside the range of a Moment.
pub fn closes_within(incident: Incident, period: Period?, window: Window) -> Bool {
  claim result == is_counted(incident, period, window)

  bounds = period else return true
  incident.start - bounds.end < window.min_lead <= incident.start - bounds.start
}

// The incidents that belong to the period are those from the first position until just before the
// second.
pub fn closing_within(incidents: [Incident], period: Period?, window: Window) -> (Size, Size) {
  proved require in_order(incidents)
  claim result.0 <= result.1 <= incidents.size
  claim every i, incident in incidents {
    is_counted(incident, period, window) == (result.0 <= i < result.1)
  }

  bounds = period else return (0, incidents.size)
  end = incidents.partition_point(incident => incident.start - bounds.end < window.min_lead)
  first =
    incidents[..end].partition_point(incident => incident.start - bounds.start < window.min_lead)
  (first, end)
}

// Whether the incident has ended, and its window has closed.
pub fn Incident.is_over(self, at: Moment, window: Window) -> Bool {
  at > @end and @start - at < window.min_lead
}

// The claims above are written in terms of these definitions.

pub spec fn Window.is_valid(self) -> Bool {
  0 <= @max_lead.micros() - @min_lead.micros() <= 1 << 60
}

pub spec fn in_order(incidents: [Incident]) -> Bool {
  every j in 0..incidents.size {
    every i in 0..j { incidents[i].start <= incidents[j].start }
  }
}

pub spec fn ids_differ(incidents: [Incident]) -> Bool {
  incidents.all_distinct(incident => incident.id)
}

pub spec fn are_valid(incidents: [Incident]) -> Bool {
  ids_differ(incidents) and every incident in incidents { incident.start <= incident.end }
}

pub spec fn start_in_order(alarms: [Alarm]) -> Bool {
  every j in 0..alarms.size {
    every i in 0..j { alarms[i].start < alarms[j].start }
  }
}

// Whether the incident's window closes in the period.
pub spec fn is_counted(incident: Incident, period: Period?, window: Window) -> Bool {
  closes = incident.start.micros() - window.min_lead.micros()
  if period is some(bounds) { bounds.start.micros() <= closes < bounds.end.micros() }
}

pub spec fn lead(alarm: Alarm, incident: Incident) -> Duration { incident.start - alarm.start }

pub spec fn is_useful(alarm: Alarm, incident: Incident, window: Window) -> Bool {
  window.min_lead <= lead(alarm, incident) <= window.max_lead
}

// Whether the moment is in the incident's window, or after that but by the incident's end.
pub spec fn explains(incident: Incident, at: Moment, window: Window) -> Bool {
  window.min_lead <= incident.start - at <= window.max_lead
    or (incident.start - at <= window.max_lead and at <= incident.end)
}

// Whether an interruption at that moment has nothing to do with any incident.
pub spec fn is_false(at: Moment, incidents: [Incident], window: Window) -> Bool {
  every incident in incidents { not explains(incident, at, window) }
}

pub spec fn is_cause(cause: Size?, at: Moment, incidents: [Incident], window: Window) -> Bool {
  if cause is some(i) {
    i < incidents.size
      and explains(incidents[i], at, window)
      and every earlier in 0..i { not explains(incidents[earlier], at, window) }
  } else {
    every incident in incidents { not explains(incident, at, window) }
  }
}

// Whether each incident has either no alarm, or one of its own that started in its window.
pub spec fn is_assignment(
  catchers: [Size?],
  incidents: [Incident],
  alarms: [Alarm],
  window: Window,
) -> Bool {
  catchers.size == incidents.size and none_is_shared(catchers) and every i, catcher in catchers {
    if catcher is some(a) {
      a < alarms.size and is_useful(alarms[a], incidents[i], window)
    }
  }
}

pub spec fn is_taken(a: Int, catchers: [Size?]) -> Bool {
  any catcher in catchers { catcher is some(taken) and taken == a }
}

// Whether there's an alarm at that position, which started in the period.
pub spec fn starts_in(a: Int, alarms: [Alarm], period: Period?) -> Bool {
  alarms.get(a) is some(alarm) and is_in(alarm.start, period)
}

// How many of the alarms that started in the period were credited.
pub spec fn credited_count(catchers: [Size?], alarms: [Alarm], period: Period?) -> Int {
  range_list(0, alarms.size).count(a => starts_in(a, alarms, period) and is_taken(a, catchers))
}

pub spec fn catch_count(catchers: [Size?]) -> Int { catchers.count(catcher => catcher is not none) }

// Whether no way of giving the alarms to the incidents makes more catches than this.
pub spec fn none_catches_more(
  catches: Int,
  incidents: [Incident],
  alarms: [Alarm],
  window: Window,
) -> Bool {
  every other: List<Size?> {
    if is_assignment(other, incidents, alarms, window) { catch_count(other) <= catches }
  }
}

pub spec fn none_is_shared(catchers: [Size?]) -> Bool {
  every j in 0..catchers.size {
    every i in 0..j { catchers[j] is none or catchers[i] != catchers[j] }
  }
}

// Whether each useful alarm that incident i passed over had gone to an earlier incident.
pub spec fn takes_first_free(
  catchers: [Size?],
  i: Int,
  incidents: [Incident],
  alarms: [Alarm],
  window: Window,
) -> Bool {
  0 <= i < min(catchers.size, incidents.size) and every a, alarm in alarms {
    if is_useful(alarm, incidents[i], window) and a < (catchers[i] else alarms.size) {
      any earlier in 0..i { catchers[earlier] == some(a) }
    }
  }
}
