// Puts a timeline's refusals into words.
import calls { CallError }
import time { Date }
import ../share/days
import ./timeline { Refusal }
import ./trial { Trial }

// A note is refused in these words too.
pub const not_started = "That trial hasn't been started."
pub const not_begun = "This trial hasn't begun yet."

pub fn explain(refusal: Refusal, today: Date) -> CallError {
  message: Text = match refusal {
    :retired => "This rule has been retired."
    :day_has_passed => "That day has passed. A trial can begin today at the earliest."
    :overlap(other) => "Another trial of this rule covers {days.span(other.first_day, other.last_day(), today)}, and two can't share a day."
    :unknown_trial => not_started
    :cannot_decide(trial) | :cannot_extend(trial) => why_not_now(trial, today)
    :not_later(trial) =>
      "Its last day is now {days.name(trial.last_day(), today)}. Pick a later one."
    :too_long(trial) => "A trial lasts {days.max_length} days at most, so this one can't go past {days.name(days.last_of(trial.first_day, days.max_length), today)}."
    :still_on_trial => "This rule has a trial today or later. It can be retired once that's over."
  }

  calls.invalid(message)
}

fn why_not_now(trial: Trial, today: Date) -> Text {
  if trial.decision is not none { return "This trial has already been decided." }
  if today < trial.first_day { return not_begun }
  if trial.last_day() < today {
    return "This trial lapsed after {days.name(trial.last_day(), today)}. To bring its wording back, propose it again."
  }

  if trial.last_day() == today { return "Today is already this trial's last day." }
  "This trial has already begun. You can end it early instead."
}
