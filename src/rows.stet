// The rows that the server saves. state.stet has their tables.
import time { Date }
import tzdata
import zone { LocalTime }
import server/private_rows { Private }
import server/store
import ../share/days { Length }
import ../share/moods { Mood }
import ../share/topics { Topic }
import ../share/words { HouseName, NoteText, Remark, Title, Wording, name_key }
import ./timeline { Timeline }

pub data House { name: HouseName = "Our house", time_zone: Text = "UTC" }

// Everyone goes by the date at the house, wherever they are.
pub fn House.date_at(self, moment: Moment) -> Date { @clock_at(moment).date }

pub fn House.clock_at(self, moment: Moment) -> LocalTime {
  local = tzdata.load(@time_zone) else panic("a time zone is tested before it's saved")
  local.to_local(moment)
}

pub data Heading { title: Title, topic: Topic }
pub data Rule { heading: Heading, timeline: Timeline }

// Retiring a rule frees its name.
pub fn Rule.holds_title(self, title: Str) -> Bool {
  @timeline.retired_on is none and name_key(@heading.title) == name_key(title)
}

// What a housemate asks to try.
pub data Terms {
  wording: Wording,
  reason: Remark = "",
  length: Length = 14,
  wished_day: Date? = none,
}

pub data Answer { day: Date, steward_id: Text, remark: Remark }

// Once a proposal is started, its rule's timeline has a trial with the same id.
pub type Status = waiting | withdrawn(Date) | declined(Answer) | started

pub data Proposal {
  rule_id: Text,
  author_id: Text,
  made_on: Date,
  terms: Terms,
  backer_ids: List<Text> = [],
  status: Status = :waiting,
}

pub data ProposalIndexes { rule: store.Index<Text>, author_and_day: store.Index<(Text, Date)> }

pub ProposalIndexes is store.Indexes<Text, Proposal> {
  fn add_keys(edit self, _id: Text, proposal: Proposal) {
    @rule.add(proposal.rule_id)
    @author_and_day.add((proposal.author_id, proposal.made_on))
  }
}

// A note is saved as a private row, whose owner is its author.
pub data Note { day: Date, mood: Mood, text: NoteText }

pub data NoteIndexes { trial_and_author: store.Index<(Text, Text)> }

pub NoteIndexes is store.Indexes<(Text, Text), Private<Note>> {
  fn add_keys(edit self, key: (Text, Text), note: Private<Note>) {
    @trial_and_author.add((key.0, note.owner))
  }
}

// How far an item of news has got with one person. Until it's mailed or read, it has no mark.
pub type Mark = mailed | read

// How many copies of one morning mail the relay has taken, or may have.
pub type Copies = Int where 0 <= it <= 2
