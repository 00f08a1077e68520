// Asking for the name of a rule that was proposed, and isn't in the book.
import test_tabs { css }
import server/scenarios { TestClient }
import ./book
import ./cards
import ./helpers/accounts { invited, moved_in, signed_in }
import ./helpers/actions { proposed, proposed_rule, started, wordings }
import ./helpers/dates { march, skip_days }
import ./helpers/races { first_wins }
import ./main { play }
import ./proposals
import ./rows { Heading, Terms }
import ./rules
import ./trial { Verdict }
import ./trials

const pets = Heading { title: "Pets", topic: :other }
const is_proposed = "“Pets” has already been proposed. You'll find it under Trials."

const is_in_book =
  "There's already a rule called “Pets”. Propose new wording for it, or choose another name."

test "a proposal for a new rule joins one of that name that was withdrawn" with scenarios {
  play(() => {
    (sam, ann, bo) = (signed_in("steward"), moved_in("Ann"), moved_in("Bo"))
    ann.send(Server.proposals.withdraw(proposed_rule(ann, "Pets", "One cat.").value.id))
    _ = proposed_rule(bo, "pets", "One dog.")
    absent = bo.send(Server.book.on_day(none)).absent
    expect absent.map(it => it.title) == ["Pets"]
    expect bo.send(Server.cards.for_rule(absent[0].id)).map(it => it.author) == ["Bo", "Ann"]
    expect sam.send(Server.rules.add(pets, "No pets.")) fails e and e.message == is_proposed
  })
}

test "a rule whose trial lapsed can be written in, and its past stays as it was" with scenarios {
  play(() => {
    sam = signed_in("steward")
    _ = started(sam, proposed_rule(moved_in("Ann"), "Pets", "One cat.", length: 3), 1)
    skip_days(5)
    id = sam.send(Server.rules.add(pets, "No pets."))
    expect [3, 4, 5, 6, 7].map(day => wordings(sam, march(day)).join(" "))
      == ["One cat.", "", "", "No pets.", "No pets."]
    expect sam.send(Server.cards.for_rule(id)) is [card]
      and card.stage is :lapsed
      and card.previous is none
    expect sam.send(Server.rules.add(pets, "Any pets.")) fails e and e.message == is_in_book
  })
}

test "a name is in use while its trial is booked or running, and for good once it's kept"
    with scenarios {
  play(() => {
    sam = signed_in("steward")
    id = started(sam, proposed_rule(sam, "Pets", "One cat."), 2)
    expect_both_refused(sam, is_proposed)
    skip_days(1)
    waiting = proposed(sam, sam.send(Server.cards.one(id)).card.rule_id, "One dog.")
    expect_both_refused(sam, is_in_book)
    sam.send(Server.proposals.decline(waiting, ""))
    verdict = each(Verdict.kept, Verdict.ended_early)
    sam.send(Server.trials.decide(id, verdict, ""))
    expect_both_refused(sam, is_in_book)
    skip_days(1)
    if verdict is :kept {
      expect_both_refused(sam, is_in_book)
    } else {
      _ = sam.send(Server.rules.add(pets, "No pets."))
    }
  })
}

fn expect_both_refused(steward: TestClient, refusal: Str) {
  expect proposed_rule(steward, "PETS", "No pets.") fails e and e.message == refusal
  expect steward.send(Server.rules.add(pets, "No pets.")) fails e and e.message == refusal
}

test "a proposal keeps the rule's name and topic, and writing it in sets them"
    with scenarios, test_tabs {
  play(() => {
    sam = signed_in("steward")
    _ = started(sam, proposed_rule(sam, "pets", "One cat.", length: 3), 1)
    skip_days(4)
    again = sam.send(Server.proposals.propose_rule(Terms { wording: "One dog." }, pets))
    expect sam.send(Server.cards.one(again)).card.heading
      == Heading { title: "pets", topic: :guests }
    sam.send(Server.proposals.withdraw(again))
    skip_days(1)

    tab = sam.open_tab("/rules/new")
    tab.type("Name", "Pets")
    tab.type("Topic", "Noise")
    tab.type("Wording", "No pets.")
    for step in ["Add to the book", "Pets"] { tab.click(step) }
    expect tab.texts(css("hgroup > *")) == ["Pets", "Noise"]
    expect tab.texts(css(".stretches strong"))
      == ["From Sat 6 Mar", "Thu 4 Mar to Fri 5 Mar", "Mon 1 Mar to Wed 3 Mar"]
    expect tab.texts(css(".stretches .wording")) == ["No pets.", "Not in the book.", "One cat."]
    expect tab.texts(css("aside .badge")) == ["Withdrawn", "Lapsed"]
    tab.click("Pets: One cat.")
    expect tab.texts(css(".eyebrow")) == ["A new rule"]
  })
}

test "a try that's dropped on the day of the writing in is in place of no rule, if it came first"
    with scenarios {
  play(() => {
    sam = signed_in("steward")
    sam.send(Server.proposals.withdraw(proposed_rule(sam, "Pets", "One cat.").value.id))
    booked = started(sam, proposed_rule(sam, "Pets", "One dog."), 2)
    sam.send(Server.trials.decide(booked, :called_off, ""))
    id = sam.send(Server.rules.add(pets, "No pets."))
    sam.send(Server.proposals.decline(proposed(sam, id, "One fish."), ""))
    expect sam.send(Server.cards.for_rule(id)).map(it => "{it.stage.name}: {it.previous else "-"}")
      == ["declined: No pets.", "called_off: -", "withdrawn: -"]
  })
}

// ## At once

test "of two stewards who write in a declined rule at once, exactly one succeeds" with scenarios {
  play(() => {
    (sam, (kim, _)) = (signed_in("steward"), invited("kim", :steward))
    sam.send(Server.proposals.decline(proposed_rule(moved_in("Ann"), "Pets", "One cat."), ""))
    skip_days(1)
    is_sams = first_wins(
      sam.new_call(Server.rules.add(pets, "No pets.")),
      kim.new_call(Server.rules.add(pets, "Any pets.")),
    )
    expect wordings(sam, march(2)) == [if is_sams { "No pets." } else { "Any pets." }]
    expect sam.send(Server.book.on_day(none)).absent.is_empty()
  })
}

test "if a proposal races another request for its name, exactly one succeeds" with scenarios {
  play(() => {
    (sam, ann) = (signed_in("steward"), moved_in("Ann"))
    if each(false, true) {
      sam.send(Server.proposals.decline(proposed_rule(ann, "Pets", "One cat."), ""))
    }

    proposing = Server.proposals.propose_rule(Terms { wording: "One dog." }, pets)
    _ = first_wins(
      ann.new_call(proposing),
      sam.new_call(each(proposing, Server.rules.add(pets, "No pets."))),
    )
    today = sam.send(Server.book.on_day(none))
    expect today.entries.size + today.absent.size == 1
  })
}
