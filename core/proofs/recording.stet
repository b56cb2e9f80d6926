// Lemmas about observed time.

part of recording

proof fn observe_one_more(readings: [Reading], i: Int, period: Period?) {
  require in_order(readings), 0 <= i < readings.size
  claim observed_micros(readings[..i + 1], period)
    == observed_micros(readings[..i], period)
      + time_within(readings[i].start, readings[i].end, period).micros()

  (earlier, so_far) = (readings[..i], readings[..i + 1])
  count_grows(
    period,
    readings[i].start,
    readings[i].end,
    at => is_observed(earlier, at),
    at => is_observed(so_far, at),
  )
}
