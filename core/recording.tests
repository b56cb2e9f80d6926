import ./helpers { gap, minute, sample }

fn reading(start: Int, end: Int, score: F64) -> Reading {
  Reading { start: minute(start), end: minute(end), score }
}

test "a score stands until the next one, or until it goes stale" {
  recording = Recording([sample(0, 1.0), sample(2, 2.0), sample(60, 3.0)], [], 5m)
  expect recording.readings == [reading(0, 2, 1.0), reading(2, 7, 2.0), reading(60, 65, 3.0)]
  expect recording.observed() == 12m
}

test "a score from before a gap doesn't come back after it" {
  recording = Recording([sample(0, 1.0), sample(8, 2.0)], [gap(2, 4)], 10m)
  expect recording.readings == [reading(0, 2, 1.0), reading(8, 18, 2.0)]
}

test "a sample at a gap's start is ignored, and one at its end is kept" {
  recording = Recording([sample(2, 1.0), sample(3, 2.0), sample(4, 3.0)], [gap(2, 4)], 5m)
  expect recording.readings == [reading(4, 9, 3.0)]
}

test "a sample inside a gap is ignored, even if it's NaN or its moment has another score" {
  inside: List<Sample> = each([sample(2, 0.0 / 0.0)], [sample(3, 7.0), sample(3, 8.0)])
  recording = Recording([sample(0, 1.0)] + inside + [sample(4, 2.0)], [gap(2, 4)], 5m)
  expect recording.readings == [reading(0, 2, 1.0), reading(4, 9, 2.0)]
}

type Answer = accepted(List<Reading>) | refused(Problem)

fn answer_for(samples: [Sample], gaps: [Gap]) -> Answer {
  recording = Recording(samples, gaps, 3m) catch problem { return :refused(problem) }
  :accepted(recording.readings)
}

// There are few minutes, so samples often share one, or lie at the edge of a gap.
type Minute = Int where 0 <= it < 12
type Mark = low | high | infinite | nan

table value_of(mark: Mark) -> F64 {
  :low      => 0.0
  :high     => 1.0
  :infinite => F64.infinity()
  :nan      => 0.0 / 0.0
}

test "the samples inside gaps change neither the readings nor a refusal" (
  points: List<(Minute, Mark)>,
  outages: List<(Minute, Minute)>,
) {
  samples = points.map(((at, mark)) => sample(at, value_of(mark)))
  gaps = outages.map(((a, b)) => gap(min(a, b), max(a, b)))
  outside = samples.filter(kept => not gaps.any(outage => outage.start <= kept.at < outage.end))
  expect answer_for(samples, gaps) == answer_for(outside, gaps)
}

// Searching all the gaps for each of these would run far past a test's time limit.
test "many NaN scores, each in a gap of its own, are passed over quickly" {
  samples = List.filled_by(400_000, n => sample(n, if n % 2 == 0 { 1.0 } else { 0.0 / 0.0 }))
  gaps = List.filled_by(200_000, n => gap(2 * n + 1, 2 * n + 2))
  expect Recording(samples, gaps, 5m).observed() == 200_000 * 1m
}

test "input may be unsorted and repeated, and gaps may be nested or empty" {
  samples = [sample(30, 3.0), sample(0, 1.0), sample(15, 2.0), sample(0, 1.0)]
  recording = Recording(samples, [gap(11, 12), gap(32, 32), gap(10, 20)], 5m)
  expect recording.readings == [reading(0, 5, 1.0), reading(30, 35, 3.0)]
}

test "input with no clear meaning is refused" {
  one = [sample(0, 1.0)]
  expect Recording([sample(3, 0.0 / 0.0)], [], 1m) fails Problem.nan_score(minute(3))
  expect Recording(
    [sample(3, 1.0), sample(0, 1.0), sample(3, 2.0)],
    [],
    1m,
  ) fails Problem.conflicting_scores(minute(3))
  expect Recording(one, [gap(5, 4)], 1m) fails Problem.backward_gap(minute(5))
  expect Recording(one, [], each(0s, -1m)) fails Problem.stale_at_once
}

test "a NaN just outside a gap is still refused" {
  at = each(minute(2) - 1us, minute(4))
  samples = [sample(0, 1.0), sample(3, 0.0 / 0.0), Sample { at, score: 0.0 / 0.0 }]
  expect Recording(samples, [gap(2, 4)], 1m) fails Problem.nan_score(at)
}

test "a recording with no data is refused, and not taken for a quiet one" {
  expect Recording([], [], 1m) fails Problem.no_data
  expect Recording([sample(1, 0.0)], [gap(0, 9)], 1m) fails Problem.no_data
}
