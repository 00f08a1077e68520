// Asking for the name of a rule that was proposed, and isn't in the book.
import server/scenarios { TestClient }
import ./account { signed_in }
import ./book
import ./cards
import ./main { play, skip_days }
import ./people { moved_in }
import ./proposals { proposed_rule }
import ./rows { Heading }
import ./rules
import ./timeline { march }
import ./trials { started }

const pets = Heading { title: "Pets", topic: :other }
const is_proposed = "“Pets” has already been proposed. You'll find it under Trials."

const is_in_book =
  "There's already a rule called “Pets”. Propose new wording for it, or choose another name."

fn wordings_on(reader: TestClient, day: Int) -> List<Text> {
  reader.send(Server.book.on_day(march(day))).entries.map(entry => entry.wording)
}

test "a proposal for a new rule joins one of that name that was withdrawn" with scenarios {
  play(() => {
    (sam, ann, bo) = (signed_in("steward"), moved_in("Ann"), moved_in("Bo"))
    ann.send(Server.proposals.withdraw(proposed_rule(ann, "Pets", "One cat.").value.id))
    _ = proposed_rule(bo, "pets", "One dog.")
    absent = bo.send(Server.book.on_day(none)).absent
    expect absent.map(it => it.title) == ["Pets"]
    expect bo.send(Server.cards.for_rule(absent[0].id)).map(it => it.author) == ["Bo", "Ann"]
    expect sam.send(Server.rules.add(pets, "No pets.")) fails e and e.message == is_proposed
  })
}

test "a rule whose trial lapsed can be written in, and its past stays as it was" with scenarios {
  play(() => {
    sam = signed_in("steward")
    _ = started(sam, proposed_rule(moved_in("Ann"), "Pets", "One cat.", length: 3), 1)
    skip_days(5)
    id = sam.send(Server.rules.add(pets, "No pets."))
    expect [3, 4, 5, 6, 7].map(day => wordings_on(sam, day).join(" "))
      == ["One cat.", "", "", "No pets.", "No pets."]
    expect sam.send(Server.cards.for_rule(id)) is [card]
      and card.stage is :lapsed
      and card.previous is none
    expect sam.send(Server.rules.add(pets, "Any pets.")) fails e and e.message == is_in_book
  })
}
