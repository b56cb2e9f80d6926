// Lemmas about counting a period's microseconds.

part of periods

// A test that passes on one more stretch of time gains the part of it that's in the period.
pub proof fn count_grows(
  period: Period?,
  start: Moment,
  end: Moment,
  before: fn(Moment) -> Bool,
  after: fn(Moment) -> Bool,
) {
  require every at: Moment {
    if start <= at < end { after(at) and not before(at) } else { after(at) == before(at) }
  }

  claim moments_of(period).count(after)
    == moments_of(period).count(before) + time_within(start, end, period).micros()

  bounds = period else all_time
  count_stretch(bounds.start, bounds.end, start, end)
}

proof fn count_stretch(from: Moment, to: Moment, start: Moment, end: Moment) {
  decreases to.micros() - from.micros()
  claim moments_between(from, to).count(at => start <= at < end)
    == max(min(end, to).micros() - max(start, from).micros(), 0)

  if from < to { count_stretch(from, to - 1us, start, end) }
}

pub proof fn moments_join(first: Period, second: Period) {
  require first.start <= first.end, first.end == second.start, second.start <= second.end
  claim moments_of(Period { start: first.start, end: second.end })
    == moments_of(first) + moments_of(second)
}

// A period's moments are all there, once each and in order, but for the last that a Moment can
// hold.
pub proof fn moments_rise(period: Period?) {
  spec moments = moments_of(period)
  claim every j in 0..moments.size {
    every i in 0..j { moments[i] < moments[j] }
  }

  claim every at: Moment {
    if is_in(at, period) and at < all_time.end { moments.has(at) }
  }

  bounds = period else all_time
  prove every at: Moment {
    if is_in(at, period) and at < all_time.end { moments.has(at) }
  } by {
    prove moments[at.micros() - bounds.start.micros()] == at
  }
}

// A test that passes on more moments in one part of the period gains just those.
pub proof fn count_gains(
  period: Period,
  part: Period,
  before: fn(Moment) -> Bool,
  after: fn(Moment) -> Bool,
  gained: fn(Moment) -> Bool,
) {
  require part.start >= part.end or period.start <= part.start and part.end <= period.end
  require every at: Moment {
    if is_in(at, part) {
      not before(at) and after(at) == gained(at)
    } else {
      not is_in(at, period) or after(at) == before(at)
    }
  }

  claim moments_of(period).count(after)
    == moments_of(period).count(before) + moments_of(part).count(gained)

  if part.start >= part.end {
    count_same(moments_of(period), before, after)
    return
  }

  (head, tail) = (Period { ..period, end: part.start }, Period { ..period, start: part.end })
  moments_join(head, part)
  moments_join(Period { ..period, end: part.end }, tail)
  count_same(moments_of(head), before, after)
  count_same(moments_of(part), gained, after)
  count_same(moments_of(tail), before, after)
  count_range(moments_of(part), before)
}
