// What a news item tells, and the words in which both the page and the mail tell it.
import time { Date }
import ./days
import ./words

// What the book says on the day after a trial's last. It has no wording if there's no such rule.
pub data Aftermath { wording: Text?, is_another_trial: Bool }

pub type Event =
  | proposed(author: Text, wording: Text)
  | declined(author: Text, remark: Text)
  | written_in(wording: Text)
  | retired
  | begun(wording: Text, planned_last_day: Date)
  | extended(wording: Text, new_last_day: Date)
  | kept(wording: Text)
  | lapsed(Aftermath)
  | ended_early(Aftermath)

// `title` is the rule's name.
pub fn Event.tell(self, title: Str, today: Date) -> Text {
  match self {
    :proposed(author, wording) => "{author} proposed “{wording}”"
    :declined(author, remark) if words.is_blank(remark) => "{author}'s proposal was declined."
    :declined(author, remark) => "{author}'s proposal was declined: “{remark}”"
    :written_in(wording) => "The rule was written in as “{wording}”"
    :retired => "The rule was retired."
    :begun(wording, last_day) =>
      "A trial began, planned to run until {days.name(last_day, today)}: “{wording}”"
    :extended(wording, last_day) =>
      "The trial was given more days, to run until {days.name(last_day, today)}: “{wording}”"
    :kept(wording) => "The trial was made permanent. {title} reads “{wording}”"
    :lapsed(aftermath) => "The trial lapsed. {aftermath.tell(title)}"
    :ended_early(aftermath) => "The trial was ended early. {aftermath.tell(title)}"
  }
}

fn Aftermath.tell(self, title: Str) -> Text {
  wording = @wording else return "There's no such rule in the book."
  if @is_another_trial {
    "Another trial has begun, so {title} reads “{wording}”"
  } else {
    "{title} reads “{wording}”"
  }
}
