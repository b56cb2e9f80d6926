// Compares the package with a slow model that steps through a short history a tick at a time.
// The model is written from SPEC.md, README.md and NOTES.md, and calls nothing of the package's.

import alarmscore {
  Alarm, Budget, Candidates, Gap, Incident, JudgedAlarm, JudgedIncident, JudgedReminder, Miss,
  Outcome, Period, Problem, Recording, Report, Round, Sample, Score, Scorer, Setting, Trial,
  TuningProblem, Verdict, Window,
}
import random

// Samples, gaps and incidents start before this tick.
const length = 40

// Nothing has data from this tick on.
const horizon = 50

// Every time in a history is a whole number of ticks from its origin.
data Scale { origin: Moment, tick: Duration }

// A microsecond is the least that a time can be off by, so the second of these shows any slip at an
// edge. The last lines up with no round unit, and both run across the epoch.
const scales = [
  Scale { origin: Moment.epoch(), tick: 1m },
  Scale { origin: Moment.epoch() - 17us, tick: 1us },
  Scale { origin: Moment.epoch() - 50h - 1us, tick: 2h + 7s + 13us },
]

fn Scale.moment(self, ticks: Int) -> Moment { @origin + ticks * @tick }

data History {
  scale: Scale,
  samples: List<Sample>,
  gaps: List<Gap>,
  stale_after: Duration,
  incidents: List<Incident>,
  window: Window,
  reminder_interval: Duration? = none,
}

fn candidates_of(tick: Duration) -> Candidates {
  Candidates {
    thresholds: [1.0, 2.0, 3.0],
    holds: [0s, tick, 3 * tick],
    snoozes: [0s, 3 * tick, 8 * tick],
  }
}

fn settings_of(candidates: Candidates) -> List<Setting> {
  candidates.thresholds.flat_map(threshold => {
    candidates.holds.flat_map(hold => candidates.snoozes.map(snooze => Setting {
      threshold,
      hold,
      snooze,
    }))
  })
}

// Everything is in a random order, and packed closely enough that ties and overlaps are common.
fn history_of(seed: u32, scale: Scale) -> History {
  tick = scale.tick
  var rng = random.new(seed), samples = List<Sample>(), gaps = List<Gap>()
  var incidents = List<Incident>(), score = 0.0
  density = rng.below(11)
  for at in 0..length {
    if rng.below(2) == 0 { score = F64(rng.below(4)) }
    if rng.below(10) < density { samples.push(Sample { at: scale.moment(at), score }) }
  }

  rng.shuffle(edit samples)
  for _ in 0..rng.below(4) {
    start = scale.moment(rng.below(length))
    gaps.push(Gap { start, end: start + rng.below(9) * tick })
  }

  for n in 0..rng.below(6) {
    start = scale.moment(rng.below(length))
    incidents.push(Incident { id: "{n}", start, end: start + rng.below(9) * tick })
  }

  min_lead = (rng.below(9) - 4) * tick
  window = Window { max_lead: min_lead + rng.below(10) * tick, min_lead }
  History { scale, samples, gaps, stale_after: (1 + rng.below(4)) * tick, incidents, window }
}

// Each history is tried with no interval, and with one of up to five ticks.
fn each_history(seed: u32) -> History {
  history = history_of(seed, each(scales))
  interval = (1 + Int(seed % 5)) * history.scale.tick
  History { ..history, reminder_interval: each(none, some(interval)) }
}

fn History.scorer(self) -> Scorer {
  scorer = Scorer(Recording(@samples, @gaps, @stale_after), @incidents, @window)
  if @reminder_interval is some(interval) { scorer.with_reminders(interval) } else { scorer }
}

// The latest score, unless it's stale, or there's been a tick of gap since it was taken.
fn History.score_at(self, now: Moment) -> F64? {
  var at = now
  while now - at < @stale_after {
    if @gaps.any(gap => gap.start <= at < gap.end) { return none }
    if @samples.first_where(sample => sample.at == at) is some(sample) { return sample.score }
    at -= @scale.tick
  }

  none
}

fn History.observed_ticks(self) -> List<Moment> {
  List.filled_by(horizon, n => @scale.moment(n)).filter(at => @score_at(at) is not none)
}

fn History.ticks_in(self, period: Period) -> List<Moment> {
  @observed_ticks().filter(at => period.start <= at < period.end)
}

// This is long enough to hold every alarm, and the close of every window.
fn History.all_time(self) -> Period { Period { start: @scale.moment(-99), end: @scale.moment(99) } }

fn History.observed(self) -> Duration { @observed_ticks().size * @scale.tick }

fn History.alarms(self, setting: Setting) -> List<Alarm> {
  var alarms = List<Alarm>(), is_ringing = false, high_for = 0s, snoozed_until = @scale.origin
  for n in 0..horizon {
    now = @scale.moment(n)
    score = @score_at(now) else {
      high_for = 0s
      continue
    }

    if score < setting.threshold {
      if is_ringing { alarms[alarms.size - 1].end = now }
      is_ringing = false
      high_for = 0s
      continue
    }

    if not is_ringing and high_for >= setting.hold and now >= snoozed_until {
      alarms.push(Alarm { start: now, end: none })
      is_ringing = true
      snoozed_until = now + setting.snooze
    }

    high_for += @scale.tick
  }

  alarms
}

// The pager's timer runs on through a snooze and a loss of data, but nobody hears it then.
fn History.reminders(self, alarm: Alarm, snooze: Duration) -> List<Moment> {
  interval = @reminder_interval else return []
  var times = List<Moment>(), due = alarm.start + interval
  while due < (alarm.end else @scale.moment(horizon)) {
    if due >= alarm.start + snooze and @score_at(due) is not none { times.push(due) }
    due += interval
  }

  times
}

fn History.opens(self, incident: Incident) -> Moment { incident.start - @window.max_lead }
fn History.closes(self, incident: Incident) -> Moment { incident.start - @window.min_lead }

fn History.in_window(self, at: Moment, incident: Incident) -> Bool {
  @opens(incident) <= at <= @closes(incident)
}

fn History.is_related(self, at: Moment, incident: Incident) -> Bool {
  @opens(incident) <= at <= max(@closes(incident), incident.end)
}

fn History.why_missed(self, incident: Incident, alarms: [Alarm]) -> Miss {
  opens = @opens(incident)
  if not @observed_ticks().any(at => @in_window(at, incident)) {
    :no_data
  } else if alarms.any(alarm => @in_window(alarm.start, incident)) {
    :alarm_taken
  } else if alarms.any(alarm => alarm.start < opens < (alarm.end else @scale.moment(999))) {
    :already_ringing
  } else if alarms.any(alarm => @closes(incident) < alarm.start <= incident.end) {
    :too_late
  } else {
    :no_alarm
  }
}

fn daily(count: Int, observed: Duration) -> F64 {
  F64(count * 24h.micros()) / F64(observed.micros())
}

// The package lets each incident choose an alarm. Here each alarm chooses an incident.
fn History.report(self, setting: Setting, period: Period) -> Report {
  raised = @alarms(setting)
  in_order = @incidents.sorted_by(incident => incident.start)
  var catchers = Map<Text, Alarm>(), alarms = List<JudgedAlarm>()
  for alarm in raised {
    related = in_order.filter(incident => @is_related(alarm.start, incident))
    waiting = related.filter(incident => {
      @in_window(alarm.start, incident) and not catchers.has(incident.id)
    })

    verdict: Verdict = if waiting.first() is some(incident) {
      catchers[incident.id] = alarm
      :credited(incident.id)
    } else if related.first() is some(incident) {
      :extra(incident.id)
    } else {
      :false_alarm
    }

    if period.start <= alarm.start < period.end { alarms.push(JudgedAlarm { alarm, verdict }) }
  }

  var reminders = List<JudgedReminder>()
  for at in raised.flat_map(alarm => @reminders(alarm, setting.snooze)) {
    related = in_order.filter(incident => @is_related(at, incident))
    verdict: Verdict = if related.is_empty() { :false_alarm } else { :extra(related[0].id) }
    if period.start <= at < period.end { reminders.push(JudgedReminder { at, verdict }) }
  }

  var incidents = List<JudgedIncident>(), lateness = 0s, warning = 0s
  for incident in in_order.filter(listed => period.start <= @closes(listed) < period.end) {
    outcome: Outcome = if catchers.get(incident.id) is some(alarm) {
      lateness += alarm.start - @opens(incident)
      warning += incident.start - alarm.start
      :caught(alarm)
    } else {
      lateness += @closes(incident) - @opens(incident)
      :missed(@why_missed(incident, raised))
    }

    incidents.push(JudgedIncident { incident, outcome })
  }

  catches = incidents.count(judged => judged.outcome is :caught(_))
  verdicts = alarms.map(judged => judged.verdict) + reminders.map(judged => judged.verdict)
  false_alarms = verdicts.count(verdict => verdict is :false_alarm)
  extra_alarms = verdicts.count(verdict => verdict is :extra(_))
  ticks = @ticks_in(period)
  observed = ticks.size * @scale.tick
  ringing_ticks = ticks.count(at => {
    raised.any(alarm => alarm.start <= at < (alarm.end else @scale.moment(999)))
  })

  ringing = ringing_ticks * @scale.tick
  score = Score {
    setting,
    catches,
    misses: incidents.count(judged => judged.outcome is :missed(_)),
    lateness: if incidents.is_empty() { 0s } else { lateness / incidents.size },
    warning: if catches == 0 { none } else { warning / catches },
    false_alarms,
    false_alarms_per_day: daily(false_alarms, observed),
    extra_alarms,
    observed,
    needless_alarms_per_day: daily(false_alarms + extra_alarms, observed),
    ringing,
    ringing_share: F64(ringing_ticks) / F64(ticks.size),
  }

  Report { score, incidents, alarms, reminders }
}

test "replays, sweeps and the best settings agree with the model" (seed: u32) {
  history = each_history(seed)
  if history.observed_ticks().is_empty() {
    expect history.scorer() fails Problem.no_data
    return
  }

  scorer = history.scorer()
  expect scorer.observed == history.observed()

  candidates = candidates_of(history.scale.tick)
  var scores = List<Score>()
  for setting in settings_of(candidates) {
    report = history.report(setting, history.all_time())
    expect scorer.replay(setting) == report
    scores.push(report.score)
  }

  expect scorer.sweep(candidates) == scores

  expect_best_of(scores, scorer.best(candidates))
}

// A tick from a little before a history to a little after it.
type Tick = Int where -6 <= it <= horizon + 6

fn Scale.period(self, start: Int, end: Int) -> Period {
  Period { start: @moment(start), end: @moment(end) }
}

test "periods agree with the model" (seed: u32, a: Tick, b: Tick) {
  history = each_history(seed)
  scorer = history.scorer() catch :no_data { return }
  candidates = candidates_of(history.scale.tick)
  period = history.scale.period(min(a, b), max(a, b) + 1)
  if history.ticks_in(period).is_empty() {
    expect scorer.sweep_in(period, candidates) fails TuningProblem.unobserved_period
    return
  }

  var scores = List<Score>()
  for setting in settings_of(candidates) {
    report = history.report(setting, period)
    expect scorer.replay_in(period, setting) == report
    scores.push(report.score)
  }

  expect scorer.sweep_in(period, candidates) == scores
  expect_best_of(scores, scorer.best_in(period, candidates))
}

// The periods overlap, come in any order, and may be refused.
test "a timeline's periods agree with the model" (seed: u32, plan_seed: u32) {
  history = each_history(seed)
  scorer = history.scorer() catch :no_data { return }
  var rng = random.new(plan_seed)
  for setting in settings_of(candidates_of(history.scale.tick)) {
    timeline = scorer.timeline(setting)
    for _ in 0..3 {
      start = rng.below(horizon + 6) - 6
      period = history.scale.period(start, start + 1 + rng.below(horizon))
      if history.ticks_in(period).is_empty() {
        expect timeline.replay_in(period) fails TuningProblem.unobserved_period
        continue
      }

      report = history.report(setting, period)
      expect timeline.replay_in(period) == report and timeline.score_in(period) == report.score
    }
  }
}

test "adjoining periods add up, wherever they meet" (seed: u32) {
  history = each_history(seed)
  scorer = history.scorer() catch :no_data { return }
  candidates = candidates_of(history.scale.tick)
  whole = scorer.sweep(candidates)
  for cut in 0..horizon {
    before = scorer.sweep_in(history.scale.period(-99, cut), candidates) catch :unobserved_period {
      continue
    }

    after = scorer.sweep_in(history.scale.period(cut, 99), candidates) catch :unobserved_period {
      continue
    }

    for i, joined in whole {
      (a, b) = (before[i], after[i])
      expect a.catches + b.catches == joined.catches and a.misses + b.misses == joined.misses
      expect a.false_alarms + b.false_alarms == joined.false_alarms
      expect a.extra_alarms + b.extra_alarms == joined.extra_alarms
      expect a.observed + b.observed == joined.observed and a.ringing + b.ringing == joined.ringing
    }
  }
}

// The limits are in the range of a history's figures, and are sometimes exactly one of them.
fn budget_of(seed: u32, tick: Duration) -> Budget {
  var rng = random.new(seed)
  Budget {
    needless_alarms_per_day: if rng.below(4) == 0 { none } else { daily(rng.below(4), 12 * tick) },
    ringing_share: if rng.below(4) == 0 { none } else { F64(rng.below(9)) / 8.0 },
  }
}

fn is_kept(budget: Budget, score: Score) -> Bool {
  score.needless_alarms_per_day <= (budget.needless_alarms_per_day else F64.infinity())
    and score.ringing_share <= (budget.ringing_share else 1.0)
}

fn least_of(scores: [Score], measure: fn(Score) -> Int) -> List<Score> {
  scores.filter(score => scores.all(other => measure(score) <= measure(other)))
}

// Narrows the field one measure at a time.
fn History.choice(self, period: Period, budget: Budget) -> Score? {
  var left = settings_of(candidates_of(@scale.tick))
    .map(setting => @report(setting, period).score)
    .filter(score => is_kept(budget, score))

  left = least_of(left, score => score.misses)
  left = least_of(left, score => score.lateness.micros())
  left = least_of(left, score => score.false_alarms)
  left = least_of(left, score => score.extra_alarms)
  left = least_of(left, score => score.ringing.micros())
  left.first()
}

test "choices agree with the model" (seed: u32, budget_seed: u32, start: Tick) {
  history = each_history(seed)
  scorer = history.scorer() catch :no_data { return }
  candidates = candidates_of(history.scale.tick)
  budget = budget_of(budget_seed, history.scale.tick)
  expect scorer.choose(candidates, budget) == history.choice(history.all_time(), budget)

  period = history.scale.period(start, start + 20)
  if history.ticks_in(period).is_empty() { return }
  expect scorer.choose_in(period, candidates, budget) == history.choice(period, budget)
}

fn History.trial(self, period: Period, cuts: [Moment], budget: Budget) -> Trial
    fails TuningProblem {
  var rounds = List<Round>()
  for cut in cuts {
    before = Period { ..period, end: cut }
    after = Period { start: cut, end: cuts.first_where(next => next > cut) else period.end }
    if @ticks_in(before).is_empty() { fail TuningProblem.unobserved_before(cut) }
    if @ticks_in(after).is_empty() { fail TuningProblem.unobserved_after(cut) }

    chosen = @choice(before, budget) else fail TuningProblem.nothing_fits(cut)
    later = @report(chosen.setting, after).score
    rounds.push(Round { cut, chosen, later, kept_budget: is_kept(budget, later) })
  }

  needless_alarms = rounds.sum(round => round.later.false_alarms + round.later.extra_alarms)
  observed = @ticks_in(Period { ..period, start: cuts[0] }).size * @scale.tick
  Trial {
    rounds,
    catches: rounds.sum(round => round.later.catches),
    misses: rounds.sum(round => round.later.misses),
    needless_alarms,
    observed,
    needless_alarms_per_day: daily(needless_alarms, observed),
  }
}

test "trials agree with the model" (seed: u32, plan_seed: u32) {
  history = each_history(seed)
  scorer = history.scorer() catch :no_data { return }
  candidates = candidates_of(history.scale.tick)
  budget = budget_of(plan_seed, history.scale.tick)

  var rng = random.new(plan_seed ^ 1)
  period = history.scale.period(rng.below(9) - 4, 35 + rng.below(20))

  // The cuts are either a few or many.
  step = each(10, 3)
  cuts = List.filled_by(1 + rng.below(30 / step), n => {
    history.scale.moment(5 + step * n + rng.below(step))
  })

  expected = history.trial(period, cuts, budget) catch problem {
    _ = scorer.trial(period, cuts, candidates, budget) catch TuningProblem(given) {
      expect given == problem
      return
    }

    panic("the trial should have been refused: {problem}")
  }

  expect scorer.trial(period, cuts, candidates, budget) == expected
}

test "no score at or after a cut changes the choice there" (seed: u32, other_seed: u32, at: Tick) {
  history = each_history(seed)
  before = history.scale.period(-9, at)
  if history.ticks_in(before).is_empty() { return }

  // The later samples are replaced by others, at other times.
  others = history_of(other_seed, history.scale).samples.filter(sample => sample.at >= before.end)
  samples = history.samples.filter(sample => sample.at < before.end) + others
  changed = History { ..history, samples }
  candidates = candidates_of(history.scale.tick)
  budget = budget_of(other_seed, history.scale.tick)
  expect changed.scorer().sweep_in(before, candidates)
    == history.scorer().sweep_in(before, candidates)
  expect changed.scorer().choose_in(before, candidates, budget)
    == history.scorer().choose_in(before, candidates, budget)
}

fn expect_best_of(scores: [Score], best: [Score]) {
  expect not best.is_empty()
  for score in scores {
    no_worse = scores.filter(other => is_no_worse(other, score))
    is_best = no_worse.all(other => is_no_worse(score, other))
    expect best.count(listed => listed == score) == Int(is_best)
  }
}

fn is_no_worse(a: Score, b: Score) -> Bool {
  a.misses <= b.misses
    and a.lateness <= b.lateness
    and a.false_alarms_per_day <= b.false_alarms_per_day
}

// Tries every way of giving the alarms to the incidents.
fn History.most_catches(self, incidents: [Incident], alarms: [Alarm]) -> Int {
  incident = incidents.first() else return 0
  var most = @most_catches(incidents[1..], alarms)
  for alarm in alarms {
    if @in_window(alarm.start, incident) {
      most = max(most, 1 + @most_catches(incidents[1..], alarms.filter(other => other != alarm)))
    }
  }

  most
}

test "no other way of assigning the alarms catches more" (seed: u32) {
  history = each_history(seed)
  if history.observed_ticks().is_empty() { return }

  setting = Setting { threshold: 2.0 }
  most = history.most_catches(history.incidents, history.alarms(setting))
  expect history.scorer().score(setting).catches == most
}
