// README.md lists the characters that nobody can see. These are written out from that list, and
// not taken from Unicode's tables, so that the two can't drift apart.
const spaces: [(Int, Int)] = [
  (0x9, 0xd), (0x20, 0x20), (0x85, 0x85), (0xa0, 0xa0), (0x1680, 0x1680), (0x2000, 0x200a),
  (0x2028, 0x2029), (0x202f, 0x202f), (0x205f, 0x205f), (0x2800, 0x2800), (0x3000, 0x3000),
]

const invisibles: [(Int, Int)] = [
  (0xad, 0xad), (0x34f, 0x34f), (0x61c, 0x61c), (0x115f, 0x1160), (0x17b4, 0x17b5),
  (0x180b, 0x180f), (0x200b, 0x200f), (0x202a, 0x202e), (0x2060, 0x206f), (0x3164, 0x3164),
  (0xfe00, 0xfe0f), (0xfeff, 0xfeff), (0xffa0, 0xffa0), (0xfff0, 0xfffc), (0x1bca0, 0x1bca3),
  (0x1d173, 0x1d17a), (0xe0000, 0xe0fff),
]

const direction_controls: [(Int, Int)] = [(0x202a, 0x202e), (0x2066, 0x2069)]

fn is_in(ranges: [(Int, Int)], code: Int) -> Bool {
  ranges.any(((first, last)) => first <= code <= last)
}

fn chars_in(ranges: [(Int, Int)]) -> List<Char> {
  ranges
    .flat_map(((first, last)) => List.filled_by(last - first + 1, i => first + i))
    .filter_map(code => Char.of(code))
}

test "a character is blank, or a direction control, just if it's listed" {
  set_time_limit(2m)
  for code in 0..=0x10ffff {
    char = Char.of(code) else continue
    expect (code, is_blank("{char}")) == (code, is_in(spaces, code) or is_in(invisibles, code))
    expect (code, has_direction_control("a{char}")) == (code, is_in(direction_controls, code))
  }
}

test "in a name, each listed space is a space, and each invisible character is nothing" {
  for it in chars_in(spaces) {
    expect name_key("{it}Mary{it}{it}Ann{it}") == name_key("Mary Ann")
    expect name_key("Mary{it}Ann") != name_key("MaryAnn")
  }

  for it in chars_in(invisibles) {
    expect name_key("{it}Ma{it}ry {it} Zoe{it}\u{308}{it}") == name_key("Mary Zoë")
  }
}

test "wordings are the same if they differ only by invisible characters, or spaces at their ends" {
  for it in chars_in(spaces) {
    expect is_same_wording("{it}\u{200b}{it}Before bed.{it}\u{fffc}", "Before bed.")
    expect not is_same_wording("Before {it}bed.", "Before bed.")
  }

  for it in chars_in(invisibles) {
    expect is_same_wording("Before bed.", "{it} Be{it}fore {it}bed. {it}")
  }

  expect is_same_wording("Before\u{2800}bed.", "Before bed.")
  expect not is_same_wording(each("before bed.", "Before bed", "Beforebed.", ""), "Before bed.")
}
