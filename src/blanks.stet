// Refuses text that nobody can see, just as its type in share/words.stet refuses spaces. The types
// let it through, since a house may have saved some, which has to be read, shown and edited.
import calls
import ../share/words

pub table Kind | message: Str {
  user_name    | "Enter a name of up to 100 characters."
  house_name   | "Name the house, in up to 30 characters."
  title        | "Name the rule, in up to 60 characters."
  wording      | "Word the rule in up to 600 characters."
  note         | "Write a note of up to 1,000 characters."
}

// A form shows the message at `field`.
pub fn refuse(text: Str, kind: Kind, field: Str) {
  if words.is_blank(text) { fail calls.invalid(kind.message, field: field) }
}

// For a person's or a rule's name that's new or changed, which could otherwise be written backward
// to read as another. Call `refuse` first, so that a blank name has its own message.
pub fn refuse_direction_controls(name: Str, field: Str) {
  if words.has_direction_control(name) {
    fail calls.invalid("Remove the hidden characters from this name.", field: field)
  }
}
