// Rows that are built by hand, for the tests that need no server.
import server/private_rows { Private }
import ../../share/words { Wording }
import ../rows { Heading, Note, Proposal, Rule, Terms }
import ../state { State }
import ../timeline { Original, Timeline }
import ../trial { Decision, Trial, Verdict }
import ./dates { march }

pub fn tried(wording: Wording, first: Int, last: Int) -> Trial {
  Trial { id: wording, wording, first_day: march(first), planned_last_day: march(last) }
}

pub fn decided(verdict: Verdict, day: Int) -> Decision {
  Decision { verdict, day: march(day), steward_id: "sam", remark: "" }
}

// The rule has said "o" since the 2nd, and tries "a" from the 4th to the 6th.
pub fn sample_timeline() -> Timeline {
  Timeline { original: Original { wording: "o", since: march(2) }, trials: [tried("a", 4, 6)] }
}

// It's March 5, and the rule "quiet" is trying "a" from the 4th to the 6th. Ann's proposal
// "b" is waiting, and Cy backs it. Ann has left a note.
pub fn sample_state() -> State {
  var db = State {}
  db.book.insert("quiet", rule_with(sample_timeline()))
  db.proposals.insert("a", Proposal { ..by_ann("a"), status: :started })
  db.proposals.insert("b", Proposal { ..by_ann("b"), backer_ids: ["cy"] })
  db.notes.insert(("a", "1"), note_by("ann"))
  db
}

pub fn note_by(author_id: Str) -> Private<Note> {
  Private(author_id, Note { day: march(5), mood: :mixed, text: "Hm." })
}

pub fn by_ann(wording: Str) -> Proposal {
  Proposal {
    rule_id: "quiet",
    author_id: "ann",
    made_on: march(3),
    terms: Terms { wording, length: 3 },
  }
}

pub fn rule_with(timeline: Timeline, title: Str = "Quiet hours") -> Rule {
  Rule { heading: Heading { title, topic: :noise }, timeline }
}
