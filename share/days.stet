// Counting days, and naming them in sentences.
import time { Date }

// How many days a trial lasts, counting its first and its last.
pub type Length = Int where 1 <= it <= 90, "A trial lasts from 1 to 90 days."

pub const max_length: Length = 90

// How far ahead a trial may begin.
pub const max_notice = 365

// This stays put at the calendar's ends, since anyone can type the year 9999.
pub fn plus(day: Date, count: Int) -> Date { day.plus_days(count) else day }

pub fn last_of(first: Date, length: Length) -> Date {
  claim if first.year < 9999 { time.days_between(first, result) + 1 == length }

  plus(first, length - 1)
}

const weekdays: [Str; 7] = ["Mon", "Tue", "Wed", "Thu", "Fri", "Sat", "Sun"]

// "Mon 1 Mar", with the year unless it's this one. The server's refusals and the page share this,
// so that a day is always written the same way.
pub fn name(day: Date, today: Date) -> Text {
  text = "{weekdays[day.weekday() - 1]} {short_name(day)}"
  if day.year == today.year { text } else { "{text} {day.year}" }
}

pub fn short_name(day: Date) -> Text {
  "{day.day} {time.month_names[day.month - 1].first_bytes(3)}"
}

pub fn span(first: Date, last: Date, today: Date) -> Text {
  if first == last { name(first, today) } else { "{name(first, today)} to {name(last, today)}" }
}

test "a day has its year only if that isn't this one" {
  (eve, new_year) = (Date { year: 2026, month: 12, day: 31 }, Date { year: 2027, month: 1, day: 3 })
  expect span(eve, new_year, new_year) == "Thu 31 Dec 2026 to Sun 3 Jan"
  expect span(eve, eve, eve) == "Thu 31 Dec"
}
