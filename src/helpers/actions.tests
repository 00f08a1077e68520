// What people do in a scene. `Server.FILE.NAME(…)` makes the call that the page would. A client's
// `send` sends it and returns the result, or fails as it would on the page.
import calls { Edit, Seen }
import time { Date }
import server/scenarios { TestClient }
import ../../share/topics { Topic }
import ../../share/words { Wording }
import ../book
import ../house { Details }
import ../proposals { Offer }
import ../rows { Heading, Terms }
import ../rules
import ../trials
import ./dates { march }

// Returns the rule's id.
pub fn write_in(steward: TestClient, title: Str, wording: Str, topic: Topic = :kitchen) -> Text {
  steward.send(Server.rules.add(Heading { title, topic }, wording))
}

// For a scene in which any rule will do.
pub fn add_quiet_hours(steward: TestClient) -> Text {
  write_in(steward, "Quiet hours", "Quiet after 11.", :noise)
}

pub fn proposed(
  author: TestClient,
  rule_id: Str,
  wording: Wording,
  length: Int = 7,
  reason: Str = "",
) -> Seen<Offer> {
  terms = Terms { wording, reason, length }
  Seen.of(Offer { id: author.send(Server.proposals.propose(rule_id, terms)), terms })
}

pub fn proposed_rule(
  author: TestClient,
  title: Str,
  wording: Wording,
  length: Int = 2,
) -> Seen<Offer> {
  terms = Terms { wording, length }
  id = author.send(Server.proposals.propose_rule(terms, Heading { title, topic: :guests }))
  Seen.of(Offer { id, terms })
}

pub fn reworded(author: TestClient, seen: Seen<Offer>, wording: Wording) -> Seen<Offer> {
  Offer { id, terms } = seen.value
  change = Edit.of(terms, Terms { ..terms, wording })
  Seen.of(Offer { id, terms: author.send(Server.proposals.reword(id, change)) })
}

// Starts the trial on this day of March, and returns its id.
pub fn started(steward: TestClient, offer: Seen<Offer>, day: Int) -> Text {
  steward.send(Server.trials.start(offer, march(day)))
  offer.value.id
}

pub fn move_to(steward: TestClient, time_zone: Str) {
  was = steward.send(Server.house.details())
  _ = steward.send(Server.house.set_up(Edit.of(was, Details { ..was, time_zone })))
}

// What the book says on that day, or else today.
pub fn wordings(reader: TestClient, day: Date? = none) -> List<Text> {
  reader.send(Server.book.on_day(day)).entries.map(entry => entry.wording)
}
