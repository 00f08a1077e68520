// How a housemate says that a trial is going, and the words in which both the page and the mail
// count that.
pub type Mood = working | mixed | not_working

pub table Mood.label(self) -> Str {
  :working     => "Working"
  :mixed       => "Mixed"
  :not_working => "Not working"
}

// Each mood that anyone has, with words such as "2 working".
pub fn tally(moods: [Mood]) -> List<(Mood, Text)> {
  felt = Mood.all.filter(mood => moods.has(mood))
  felt.map(mood => (mood, "{moods.count(it => it == mood)} {mood.label().lower_ascii()}"))
}

// What's said in place of a tally that's empty.
pub const no_notes = "No notes"

expect tally([:not_working, :working, :not_working]).map(it => it.1)
  == ["1 working", "2 not working"]

expect tally([]).is_empty()
