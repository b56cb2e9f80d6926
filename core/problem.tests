const noon = Moment.from_seconds(1_796_126_400)

test "a refusal says what's wrong, and where" {
  (problem, message) = each(
    (Problem.nan_score(noon), "the score at 2026-12-01T12:00:00.000Z isn't a number"),
    (
      Problem.conflicting_scores(noon),
      "there are two different scores at 2026-12-01T12:00:00.000Z",
    ),
    (Problem.backward_gap(noon), "the gap at 2026-12-01T12:00:00.000Z ends before it starts"),
    (Problem.stale_at_once, "stale_after has to be more than 0"),
    (Problem.no_data, "there are no scores outside the gaps"),
    (Problem.nan_threshold, "a threshold isn't a number"),
    (Problem.negative_hold(-2s), "the hold of -2s is negative"),
    (Problem.negative_snooze(-2s), "the snooze of -2s is negative"),
    (Problem.no_candidates, "there has to be at least one threshold, one hold and one snooze"),
    (Problem.backward_window, "min_lead is more than max_lead"),
    (Problem.endless_window, "the window is longer than a Duration can hold"),
    (Problem.backward_incident("a"), "incident a ends before it starts"),
    (Problem.repeated_incident("a"), "incident a is listed twice"),
  )

  expect "{problem}" == message
}

test "so does a refusal while tuning" {
  (problem, message) = each(
    (TuningProblem.backward_period, "the period ends before it starts"),
    (TuningProblem.empty_period, "the period ends when it starts"),
    (TuningProblem.unobserved_period, "the period has no observed time"),
    (
      TuningProblem.bad_needless_limit,
      "the limit on needless alarms is negative or isn't a number",
    ),
    (
      TuningProblem.bad_ringing_limit,
      "the limit on the ringing share is negative or isn't a number",
    ),
  )

  expect "{problem}" == message
}

test "a trial's refusal names the cut" {
  (problem, message) = each(
    (TuningProblem.no_cuts, "a trial needs at least one cut"),
    (TuningProblem.cut_outside_period(noon), "the cut at {noon} isn't strictly inside the period"),
    (TuningProblem.cut_out_of_order(noon), "the cut at {noon} isn't later than the one before it"),
    (
      TuningProblem.unobserved_before(noon),
      "the round at {noon} has no observed time before its cut",
    ),
    (
      TuningProblem.unobserved_after(noon),
      "the round at {noon} has no observed time after its cut",
    ),
    (TuningProblem.nothing_fits(noon), "no candidate fits the budget at the cut at {noon}"),
  )

  expect "{problem}" == message
}

test "a reminder interval's refusal says why" {
  expect "{ReminderProblem.interval_not_positive(-2s)}"
    == "the reminder interval of -2s isn't more than 0"
  expect "{ReminderProblem.too_many_to_count}"
    == "the recording has room for more reminders than a score can count"
}
