// The words that the screens use for a card.
import time { Date }
import ../../share/days
import ../../share/stages { Stage }
import ../../src/cards { Card, Run }

pub table stage_name(stage: Stage) -> Str {
  :waiting        => "Proposed"
  :withdrawn      => "Withdrawn"
  :declined       => "Declined"
  :booked         => "Booked"
  :called_off     => "Called off"
  :running        => "On trial"
  :about_to_lapse => "About to lapse"
  :ending_early   => "Ending early"
  :lapsed         => "Lapsed"
  :ended_early    => "Ended early"
  :kept           => "Made permanent"
}

// What happens next, or what happened in the end. A screen that shows some other day turns off
// `is_relative`, since "tomorrow" would mislead there.
pub fn outlook(card: Card, today: Date, is_relative: Bool = true) -> Text {
  if card.closing is some(closing) {
    if card.stage is :ending_early and is_relative { return "Ends early, tonight" }
    return "{stage_name(card.stage)} on {days.name(closing.day, today)}"
  }

  run = card.run else return "Waiting since {days.name(card.made_on, today)}"
  if card.stage is :booked { return "Begins {days.name(run.first_day, today)}" }
  if card.stage is :lapsed { return "Lapsed after {days.name(run.last_day, today)}" }
  match time.days_between(today, run.last_day) {
    0 if is_relative => "Lapses tonight"
    1 if is_relative => "Lapses tomorrow night"
    else => "Lapses after {days.name(run.last_day, today)}"
  }
}

pub fn day_of(run: Run, day: Date) -> Text {
  "Day {time.days_between(run.first_day, day) + 1} of {time.days_between(run.first_day, run.last_day) + 1}"
}

// What will happen if nobody makes this trial permanent.
pub fn fallback(card: Card, run: Run, today: Date) -> Text {
  next_day = days.name(days.plus(run.last_day, 1), today)
  if run.is_followed {
    return "Another trial of this rule takes over on {next_day}."
  }

  match (card.stage, card.previous) {
    (:ending_early, none) => "This rule leaves the book on {next_day}."
    (:ending_early, some(_)) => "The previous wording returns on {next_day}."
    (_, none) => "Unless it's made permanent, this rule leaves the book on {next_day}."
    (_, some(_)) => "Unless it's made permanent, the previous wording returns on {next_day}."
  }
}
