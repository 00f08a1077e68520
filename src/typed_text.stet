// Checks the names, wordings and notes that people type. Their types in share/words.stet let
// invisible text and direction controls through, since a house may have saved some, which has to be
// read, shown and edited. A form shows each refusal at `field`.
import calls
import json { Json }
import ../share/words { HouseName, NoteText, Title, UserName, Wording }

// `saved` is the name that they have now, if any.
pub fn check_user_name(name: Str, saved: Str? = none) {
  check_name(name, saved, user_name_message, "name")
}

// For a caller that can't yet tell whose name this is. It isn't a whole check.
pub fn refuse_blank_user_name(name: Str) { refuse_blank(name, user_name_message, "name") }

// `saved` is the name that the rule has now, if it's being edited.
pub fn check_title(title: Str, field: Str, saved: Str? = none) {
  check_name(title, saved, title_message, field)
}

pub fn check_house_name(name: Str, field: Str) { refuse_blank(name, house_name_message, field) }
pub fn check_wording(wording: Str, field: Str) { refuse_blank(wording, wording_message, field) }
pub fn check_note(text: Str, field: Str) { refuse_blank(text, note_message, field) }

// A direction control could make a name read backward, as another. One that an earlier build saved
// may stay until the name is changed.
fn check_name(name: Str, saved: Str?, if_blank: Str, field: Str) {
  refuse_blank(name, if_blank, field)
  if saved != name and words.has_direction_control(name) {
    fail calls.invalid("Remove the hidden characters from this name.", field: field)
  }
}

fn refuse_blank(text: Str, message: Str, field: Str) {
  if words.is_blank(text) { fail calls.invalid(message, field: field) }
}

// ## Messages
// Invisible text is refused in the words that its type has for empty text.

const user_name_message = message_of<UserName>()
const house_name_message = message_of<HouseName>()
const title_message = message_of<Title>()
const wording_message = message_of<Wording>()
const note_message = message_of<NoteText>()

// Code can't name the message after a `where`, so this gets it by having the type refuse some text.
// It runs only as the program is built.
fn message_of<T: Json + Owned>() -> Text {
  _ = json.decode<T>(`""`) catch refusal { return "{refusal.reason}" }
  panic("each of these types refuses empty text")
}
