// Refuses text that nobody can see, just as its type in share/words.stet refuses spaces. The types
// let it through, since a house may have saved some, which has to be read, shown and edited.
import calls
import ../share/words

pub table Kind | message: Str {
  user_name    | "Enter a name of up to 100 characters."
  house_name   | "Name the house, in up to 30 characters."
  title        | "Name the rule, in up to 60 characters."
  wording      | "Word the rule in up to 600 characters."
  note         | "Write a note of up to 1,000 characters."
}

// A form shows the message at `field`.
pub fn refuse(text: Str, kind: Kind, field: Str) {
  if words.is_blank(text) { fail calls.invalid(kind.message, field: field) }
}
