// Tunes an alarm on a pump's vibration, from a made-up month of scores. Vibration builds up before
// each breakdown, but it also spikes for no reason, and the sensor was offline for two days.

import alarmscore {
  Budget, Candidates, Gap, Incident, Period, Recording, Report, Sample, Score, Scorer, Trial,
  Window,
}
import random

const day = 24h
const month_start = Moment.from_seconds(1_796_083_200)  // 1 December 2026

fn breakdowns() -> List<Incident> {
  List.filled_by(8, n => {
    start = month_start + 2 * day + n * 83h
    Incident { id: "breakdown {n + 1}", start, end: start + 1h }
  })
}

// Each breakdown gives a fainter sign than the one before.
fn buildup(at: Moment, incidents: [Incident]) -> F64 {
  for n, incident in incidents {
    if incident.start - 1h <= at <= incident.end {
      progress = min((at - (incident.start - 1h)).float_seconds() / 3600.0, 1.0)
      return progress * (0.9 - 0.07 * F64(n))
    }
  }

  0.0
}

fn vibration(incidents: [Incident]) -> List<Sample> {
  var rng = random.new(7), samples = List<Sample>(), spike = 0.0
  for minute in 0..30 * 24 * 60 {
    at = month_start + minute * 1m
    spike = if rng.below(400) == 0 { rng.float() * 0.7 } else { spike * 0.85 }
    samples.push(Sample { at, score: 0.1 + rng.float() * 0.1 + spike + buildup(at, incidents) })
  }

  samples
}

fn minutes(time: Duration) -> Text { "{time / 1m}m" }

fn caught(score: Score) -> Text { "{score.catches} of {score.catches + score.misses}" }

fn print_row(cells: [Text]) {
  Console.print(cells.map(cell => cell.pad_start(10)).join(""))
}

fn print_scores(scores: [Score]) {
  print_row(["threshold", "hold", "snooze", "caught", "lateness", "false/day", "extra"])
  for score in scores {
    print_row([
      score.setting.threshold.to_fixed(1),
      minutes(score.setting.hold),
      minutes(score.setting.snooze),
      caught(score),
      minutes(score.lateness),
      score.false_alarms_per_day.to_fixed(2),
      "{score.extra_alarms}",
    ])
  }
}

fn print_incidents(report: Report) {
  for judged in report.incidents {
    incident = judged.incident
    Console.print(match judged.outcome {
      :caught(alarm) => "  {incident.id}: warned {minutes(incident.start - alarm.start)} ahead"
      :missed(reason) => "  {incident.id}: missed, {reason.name.replace("_", " ")}"
    })
  }
}

fn print_trial(trial: Trial) {
  for round in trial.rounds {
    setting = round.chosen.setting
    waits = "hold {minutes(setting.hold)}, snooze {minutes(setting.snooze)}"
    verdict = if round.kept_budget { "within budget" } else { "over budget" }
    Console.print("  day {(round.cut - month_start) / day}: threshold {setting.threshold}, {waits}")
    Console.print("    until then: {summary(round.chosen)}")
    Console.print("    afterward:  {summary(round.later)}, {verdict}")
  }

  rate = trial.needless_alarms_per_day.to_fixed(2)
  Console.print(
    "On later data: caught {trial.catches} of {trial.catches + trial.misses}, {rate} needless a day"
  )
}

fn summary(score: Score) -> Text {
  "caught {caught(score)}, {score.needless_alarms_per_day.to_fixed(2)} needless a day"
}

fn main() {
  incidents = breakdowns()
  outage = Gap { start: month_start + 11 * day, end: month_start + 13 * day }
  recording = Recording(vibration(incidents), [outage], stale_after: 2m)

  // It takes 15 minutes to switch to the spare pump.
  scorer = Scorer(recording, incidents, Window { max_lead: 1h, min_lead: 15m })
  candidates = Candidates {
    thresholds: [0.3, 0.4, 0.5, 0.6],
    holds: [0s, 3m, 10m],
    snoozes: [0s, 30m],
  }

  best = scorer.best(candidates)
  Console.print("The best tradeoffs over {scorer.observed / day} observed days:")
  print_scores(best)

  if best.first_where(score => score.false_alarms_per_day <= 0.5) is some(choice) {
    Console.print("\nWith the first of those that has at most one false alarm in two days:")
    print_incidents(scorer.replay(choice.setting))
  }

  // The period leaves out the warm-up, and the time after the last sample.
  period = Period { start: scorer.warm_up_end(candidates.holds), end: month_start + 30 * day - 1m }
  cuts = [7, 14, 21].map(days => month_start + days * day)
  budget = Budget { needless_alarms_per_day: 0.5, ringing_share: 0.05 }
  Console.print("\nChoosing each week, with at most one needless alarm in two days:")
  print_trial(scorer.trial(period, cuts, candidates, budget))
}
