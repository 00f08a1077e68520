// The things that people type. A form shows the message that follows each `where`. A mutation
// also has to check what was typed, by src/typed_text.stet.
import unicode

pub type UserName = Text where is_within(it, 100), "Enter a name of up to 100 characters."
pub type HouseName = Text where is_within(it, 30), "Name the house, in up to 30 characters."
pub type Title = Text where is_within(it, 60), "Name the rule, in up to 60 characters."
pub type Wording = Text where is_within(it, 600), "Word the rule in up to 600 characters."
pub type NoteText = Text where is_within(it, 1_000), "Write a note of up to 1,000 characters."
pub type Remark = Text where it.char_count() <= 1_000, "Keep it to 1,000 characters."

pub fn is_within(text: Str, max_chars: Int) -> Bool {
  not unicode.trim(text).is_empty() and text.char_count() <= max_chars
}

// ## Characters that nobody can see
// README.md lists them. Unicode doesn't call the blank braille pattern a space, nor the marks for
// annotations and embedded objects ignorable, but that's how they show.

const blank_braille = '\u{2800}'

fn is_invisible(char: Char) -> Bool {
  unicode.is_default_ignorable(char) or char is '\u{fff9}'..='\u{fffc}'
}

// Whether there's nothing to see in it.
pub fn is_blank(text: Str) -> Bool {
  text.chars.all(char => char.is_space() or char == blank_braille or is_invisible(char))
}

// These are invisible too, and can make the letters after them show in another order.
fn is_direction_control(char: Char) -> Bool {
  char is '\u{202a}'..='\u{202e}' | '\u{2066}'..='\u{2069}'
}

pub fn has_direction_control(text: Str) -> Bool { text.chars.any(is_direction_control) }

pub fn without_direction_controls(text: Str) -> Text {
  claim not has_direction_control(result)

  var kept = ""
  for char in text.chars {
    if not is_direction_control(char) { kept.push_char(char) }
  }

  kept
}

fn as_seen(text: Str) -> Text {
  unicode.split_where(text, is_invisible).join("").replace("{blank_braille}", " ")
}

// Names that read the same have the same key, whatever their case, spacing and unseen characters.
pub fn name_key(name: Str) -> Text { unicode.name_key(unicode.words(as_seen(name)).join(" ")) }

// Case counts in a wording, and so does the spacing inside it.
pub fn wording_key(wording: Str) -> Text { unicode.trim(as_seen(wording)) }

pub fn is_same_wording(one: Str, other: Str) -> Bool { wording_key(one) == wording_key(other) }

test "each limit counts characters, and allows its last" {
  (extra, fits) = each((0, true), (1, false))
  expect (UserName.of("é".repeat(100 + extra)) is not none) == fits
  expect (HouseName.of("é".repeat(30 + extra)) is not none) == fits
  expect (Title.of("é".repeat(60 + extra)) is not none) == fits
  expect (Wording.of("é".repeat(600 + extra)) is not none) == fits
  expect (NoteText.of("é".repeat(1_000 + extra)) is not none) == fits
  expect (Remark.of("é".repeat(1_000 + extra)) is not none) == fits
}

test "a character is blank just if comparing names ignores it" {
  set_time_limit(2m)
  for code in 0..=0x10ffff {
    char = Char.of(code) else continue
    expect is_blank(" {char} ") == name_key("{char}").is_empty()
  }
}
