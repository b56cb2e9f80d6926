import ./alarms { Setting }

const usual = Score {
  setting: Setting { threshold: 1.0 },
  catches: 5,
  misses: 5,
  lateness: 5m,
  warning: 5m,
  false_alarms: 5,
  false_alarms_per_day: 5.0,
  extra_alarms: 5,
  observed: 24h,
  needless_alarms_per_day: 10.0,
  ringing: 6h,
  ringing_share: 0.25,
}

test "a small gain on one measure outweighs any loss on those after it" {
  better = each(
    Score { ..usual, catches: 6, lateness: 9h, false_alarms: 99, extra_alarms: 99, ringing: 9h },
    Score { ..usual, lateness: 5m - 1us, false_alarms: 99, extra_alarms: 99, ringing: 9h },
    Score { ..usual, false_alarms: 4, extra_alarms: 99, ringing: 9h },
    Score { ..usual, extra_alarms: 4, ringing: 9h },
    Score { ..usual, ringing: 6h - 1us },
  )

  expect choice_among([usual, better, usual], Budget {}) == better
}

test "the first of the scores that tie is chosen" {
  twin = Score { ..usual, setting: Setting { threshold: 0.5 } }
  expect choice_among([usual, twin], Budget {}) == usual
  expect choice_among([twin, usual], Budget {}) == twin
}

test "a score fits up to and including each limit" {
  expect fits(usual, Budget { needless_alarms_per_day: 10.0, ringing_share: 0.25 })
  expect not fits(usual, Budget { needless_alarms_per_day: 9.999_999_999, ringing_share: 0.25 })
  expect not fits(usual, Budget { needless_alarms_per_day: 10.0, ringing_share: 0.249_999_999 })
}

test "only a limit that's negative or not a number is refused" {
  bad = each(-1.0, -1e-300, -F64.infinity(), 0.0 / 0.0)
  expect Budget { needless_alarms_per_day: bad }.check() fails TuningProblem.bad_needless_limit
  expect Budget { ringing_share: bad }.check() fails TuningProblem.bad_ringing_limit

  good = each(0.0, -0.0, 2.0, F64.infinity())
  Budget { needless_alarms_per_day: good, ringing_share: good }.check()
}
