// Lemmas about assigning alarms to incidents.

part of incidents

// Each catch takes an alarm of its own, and that alarm isn't a false one.
pub proof fn catches_leave_false_alarms(
  catchers: [Size?],
  incidents: [Incident],
  alarms: [Alarm],
  window: Window,
) {
  require is_assignment(catchers, incidents, alarms, window)
  claim catch_count(catchers) + alarms.count(alarm => is_false(alarm, incidents, window))
    <= alarms.size

  count_by_alarm(catchers, alarms.size)
  prove alarms.count(alarm => is_false(alarm, incidents, window))
    == range_list(0, alarms.size)
      .count(a => 0 <= a < alarms.size and is_false(alarms[a], incidents, window))
  counts_overlap(
    range_list(0, alarms.size),
    a => is_taken(a, catchers),
    a => 0 <= a < alarms.size and is_false(alarms[a], incidents, window),
  )
}

spec fn is_taken(a: Int, catchers: [Size?]) -> Bool {
  any catcher in catchers { catcher is some(taken) and taken == a }
}

// The catches can be counted by the alarms that they took.
proof fn count_by_alarm(catchers: [Size?], alarm_count: Int) {
  require alarm_count >= 0, none_is_shared(catchers)
  require every catcher in catchers {
    if catcher is some(a) { a < alarm_count }
  }

  claim catch_count(catchers) == range_list(0, alarm_count).count(a => is_taken(a, catchers))

  if catchers.size > 0 {
    earlier = catchers[..catchers.size - 1]
    count_by_alarm(earlier, alarm_count)
    if catchers[catchers.size - 1] is some(last) {
      count_differs_at(
        range_list(0, alarm_count),
        last,
        a => is_taken(a, catchers),
        a => is_taken(a, earlier),
      )
    } else {
      count_same(range_list(0, alarm_count), a => is_taken(a, catchers), a => is_taken(a, earlier))
    }
  }
}
