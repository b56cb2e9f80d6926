// Lemmas about stretches.

part of stretches

proof fn cover_one_more(stretches: [Stretch], i: Int, period: Period) {
  require follow_in_turn(stretches), 0 <= i < stretches.size
  claim covered_micros(stretches[..i + 1], period)
    == covered_micros(stretches[..i], period)
      + time_within(stretches[i].start, stretches[i].end, period).micros()

  (earlier, so_far) = (stretches[..i], stretches[..i + 1])
  count_grows(
    period,
    stretches[i].start,
    stretches[i].end,
    at => is_covered(earlier, at),
    at => is_covered(so_far, at),
  )
}
