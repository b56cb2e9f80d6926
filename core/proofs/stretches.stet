// Lemmas about stretches.

part of stretches

proof fn cover_one_more(stretches: [Stretch], i: Int, period: Period) {
  require follow_in_turn(stretches), 0 <= i < stretches.size
  claim covered_micros(stretches[..i + 1], period)
    == covered_micros(stretches[..i], period)
      + time_within(stretches[i].start, stretches[i].end, period).micros()

  (earlier, so_far) = (stretches[..i], stretches[..i + 1])
  count_grows(
    period,
    stretches[i].start,
    stretches[i].end,
    at => is_covered(earlier, at),
    at => is_covered(so_far, at),
  )
}

pub proof fn covered_is_observed(
  stretches: [Stretch],
  readings: [Reading],
  incidents: [Incident],
  window: Window,
  period: Period,
) {
  require are_stretches_of(stretches, readings, incidents, window)
  claim covered_micros(stretches, period) == observed_micros(readings, period)

  count_same(moments_of(period), at => is_covered(stretches, at), at => is_observed(readings, at))
}
