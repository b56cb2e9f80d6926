// Lemmas that show that a period's part of a ledger is all that counts for it.

part of ledgers

proof fn one_more_alarm_rings(
  ringing: [Alarm],
  done: Int,
  stretches: [Stretch],
  period: Period,
  rung: Period,
) {
  require are_apart(ringing, 0s), 0 <= done < ringing.size
  require rung.start == max(ringing[done].start, period.start),
    rung.end == min(ringing[done].end else period.end, period.end)
  claim rung_within(ringing[..done + 1], stretches, period)
    == rung_within(ringing[..done], stretches, period) + covered_micros(stretches, rung)

  (earlier, so_far) = (ringing[..done], ringing[..done + 1])
  count_gains(
    period,
    rung,
    at => is_covered(stretches, at) and any_rings(earlier, at),
    at => is_covered(stretches, at) and any_rings(so_far, at),
    at => is_covered(stretches, at),
  )
}

proof fn stretches_stand_in(
  alarms: [Alarm],
  stretches: [Stretch],
  readings: [Reading],
  incidents: [Incident],
  window: Window,
  period: Period,
) {
  require are_stretches_of(stretches, readings, incidents, window)
  require every alarm in alarms { is_observed(readings, alarm.start) }
  claim rung_within(alarms, stretches, period) == ringing_micros(alarms, readings, period)
  claim alarms.count(alarm => is_in(alarm.start, period) and is_unexplained(stretches, alarm.start))
    == alarms.count(
      alarm => is_in(alarm.start, period) and is_false(alarm.start, incidents, window)
    )

  count_same(
    alarms,
    alarm => is_in(alarm.start, period) and is_unexplained(stretches, alarm.start),
    alarm => is_in(alarm.start, period) and is_false(alarm.start, incidents, window),
  )
}

proof fn uncredited_are_the_rest(
  ledger: Ledger,
  first: Int,
  end: Int,
  incidents: [Incident],
  window: Window,
  period: Period,
) {
  spec alarms = ledger.alarms

  require ledger.is_valid(incidents, window), 0 <= first <= end <= alarms.size
  require every a, alarm in alarms { is_in(alarm.start, period) == (first <= a < end) }

  claim credited_count(ledger.catchers, alarms, period)
      + ledger.credited[first..end].count(is_credited => not is_credited)
    == alarms.count(alarm => is_in(alarm.start, period))

  prove alarms == alarms[..first] + alarms[first..end] + alarms[end..]
  prove alarms.count(alarm => is_in(alarm.start, period)) == end - first
  prove range_list(0, alarms.size)
    == range_list(0, first) + range_list(first, end) + range_list(end, alarms.size)
  prove credited_count(ledger.catchers, alarms, period) == range_list(first, end)
    .count(a => starts_in(a, alarms, period) and is_taken(a, ledger.catchers))
}
