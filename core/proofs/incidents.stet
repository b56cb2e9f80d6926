// Lemmas about assigning alarms to incidents.

part of incidents

// Each catch takes an alarm of its own, and that alarm isn't a false one.
pub proof fn catches_leave_false_alarms(
  catchers: [Size?],
  incidents: [Incident],
  alarms: [Alarm],
  window: Window,
  period: Period?,
) {
  require is_assignment(catchers, incidents, alarms, window)
  claim credited_count(catchers, alarms, period) + alarms.count(
    alarm => is_in(alarm.start, period) and is_false(alarm.start, incidents, window)
  ) <= alarms.count(alarm => is_in(alarm.start, period))
}

// The next catch adds its alarm to the credited ones, if that started in the period.
pub proof fn credit_one_more(catchers: [Size?], i: Int, alarms: [Alarm], period: Period?) {
  require none_is_shared(catchers), 0 <= i < catchers.size
  claim credited_count(catchers[..i + 1], alarms, period)
    == credited_count(catchers[..i], alarms, period)
      + Int(catchers[i] is some(a) and starts_in(a, alarms, period))

  (earlier, so_far) = (catchers[..i], catchers[..i + 1])
  if catchers[i] is some(last) and last < alarms.size {
    count_differs_at(
      range_list(0, alarms.size),
      last,
      a => starts_in(a, alarms, period) and is_taken(a, so_far),
      a => starts_in(a, alarms, period) and is_taken(a, earlier),
    )
  }
}

// How many of the first alarms were taken.
spec fn taken_count(catchers: [Size?], alarm_count: Int) -> Int {
  range_list(0, alarm_count).count(a => is_taken(a, catchers))
}

// The catches can be counted by the alarms that they took.
pub proof fn count_by_alarm(catchers: [Size?], alarm_count: Int) {
  require alarm_count >= 0, none_is_shared(catchers)
  require every catcher in catchers {
    if catcher is some(a) { a < alarm_count }
  }

  claim catch_count(catchers) == taken_count(catchers, alarm_count)

  if catchers.size > 0 {
    earlier = catchers[..catchers.size - 1]
    count_by_alarm(earlier, alarm_count)
    if catchers[catchers.size - 1] is some(last) {
      count_differs_at(
        range_list(0, alarm_count),
        last,
        a => is_taken(a, catchers),
        a => is_taken(a, earlier),
      )
    }
  }
}

// Follows the incidents' choices from incident `done` and alarm `next` on. The other assignment
// never gets ahead, either on the incidents that are done or on the alarms that have been passed.
proof fn stays_ahead(
  catchers: [Size?],
  other: [Size?],
  done: Int,
  next: Int,
  incidents: [Incident],
  alarms: [Alarm],
  window: Window,
) {
  require in_order(incidents), start_in_order(alarms)
  require is_assignment(catchers, incidents, alarms, window),
    is_assignment(other, incidents, alarms, window)
  require every i, _ in catchers { takes_first_free(catchers, i, incidents, alarms, window) }
  require 0 <= done <= incidents.size, 0 <= next <= alarms.size
  require every i in 0..done {
    if catchers[i] is some(a) { a < next }
  }

  require every a in 0..next {
    done == incidents.size
      or is_taken(a, catchers[..done])
      or lead(alarms[a], incidents[done]) > window.max_lead
  }

  require catch_count(other[..done]) <= catch_count(catchers[..done])
  require taken_count(other, next) <= catch_count(catchers[..done])
  decreases incidents.size - done + alarms.size - next
  claim catch_count(other) <= catch_count(catchers)

  if done < incidents.size {
    if next < alarms.size and lead(alarms[next], incidents[done]) > window.max_lead {
      // The alarms so far are too early for the incidents that are left.
      count_by_alarm(other[..done], alarms.size)
      prove every a in 0..next + 1 { is_taken(a, other) == is_taken(a, other[..done]) }
      prove taken_count(other[..done], next + 1) <= taken_count(other[..done], alarms.size)
      stays_ahead(catchers, other, done, next + 1, incidents, alarms, window)
    } else if next < alarms.size and is_useful(alarms[next], incidents[done], window) {
      // This is a catch, and the other assignment gains at most one by either count.
      prove takes_first_free(catchers, done, incidents, alarms, window)
      stays_ahead(catchers, other, done + 1, next + 1, incidents, alarms, window)
    } else {
      // This is a miss, so the alarms that are left are too late for the incidents so far.
      prove catchers[done] is none
      count_by_alarm(other[..done + 1], next)
      prove taken_count(other[..done + 1], next) <= taken_count(other, next)
      stays_ahead(catchers, other, done + 1, next, incidents, alarms, window)
    }
  }
}
