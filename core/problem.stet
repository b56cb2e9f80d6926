// The ways in which input can be refused.

pub type Problem =
  | nan_score(Moment)
  | conflicting_scores(Moment)
  | backward_gap(Moment)
  | stale_at_once
  | no_data
  | nan_threshold
  | negative_hold(Duration)
  | negative_snooze(Duration)
  | no_candidates
  | backward_window
  | endless_window
  | backward_incident(Text)
  | repeated_incident(Text)

pub Problem is Shown {
  fn text(self) -> Text {
    match self {
      :nan_score(at) => "the score at {at} isn't a number"
      :conflicting_scores(at) => "there are two different scores at {at}"
      :backward_gap(start) => "the gap at {start} ends before it starts"
      :stale_at_once => "stale_after has to be more than 0"
      :no_data => "there are no scores outside the gaps"
      :nan_threshold => "a threshold isn't a number"
      :negative_hold(hold) => "the hold of {hold} is negative"
      :negative_snooze(snooze) => "the snooze of {snooze} is negative"
      :no_candidates => "there has to be at least one threshold, one hold and one snooze"
      :backward_window => "min_lead is more than max_lead"
      :endless_window => "the window is longer than a Duration can hold"
      :backward_incident(id) => "incident {id} ends before it starts"
      :repeated_incident(id) => "incident {id} is listed twice"
    }
  }
}

// The ways in which a period, a budget or a trial can be refused. These aren't cases of Problem,
// since a caller may match every one of those.
pub type TuningProblem =
  | backward_period
  | empty_period
  | unobserved_period
  | bad_needless_limit
  | bad_ringing_limit
  | no_cuts
  | cut_outside_period(Moment)
  | cut_out_of_order(Moment)
  | unobserved_before(Moment)
  | unobserved_after(Moment)
  | nothing_fits(Moment)

pub TuningProblem is Shown {
  fn text(self) -> Text {
    match self {
      :backward_period => "the period ends before it starts"
      :empty_period => "the period ends when it starts"
      :unobserved_period => "the period has no observed time"
      :bad_needless_limit => "the limit on needless alarms is negative or isn't a number"
      :bad_ringing_limit => "the limit on the ringing share is negative or isn't a number"
      :no_cuts => "a trial needs at least one cut"
      :cut_outside_period(cut) => "the cut at {cut} isn't strictly inside the period"
      :cut_out_of_order(cut) => "the cut at {cut} isn't later than the one before it"
      :unobserved_before(cut) => "the round at {cut} has no observed time before its cut"
      :unobserved_after(cut) => "the round at {cut} has no observed time after its cut"
      :nothing_fits(cut) => "no candidate fits the budget at the cut at {cut}"
    }
  }
}

// The ways in which a reminder interval can be refused. A caller may match every case of the types
// above, so these have their own.
pub type ReminderProblem = interval_not_positive(Duration) | too_many_to_count

pub ReminderProblem is Shown {
  fn text(self) -> Text {
    match self {
      :interval_not_positive(interval) => "the reminder interval of {interval} isn't more than 0"
      :too_many_to_count => "the recording has room for more reminders than a score can count"
    }
  }
}
