import server/scenarios { TestClient }
import ../share/words { Wording }
import ./account { signed_in }
import ./main { play }
import ./people { moved_in }
import ./rules { add_quiet_hours }
import ./timeline { march }

pub fn proposed(
  author: TestClient,
  rule_id: Str,
  wording: Wording,
  length: Int = 7,
) -> Seen<Offer> {
  terms = Terms { wording, length }
  Seen.of(Offer { id: author.send(Server.proposals.propose(rule_id, terms)), terms })
}

pub fn proposed_rule(author: TestClient, title: Str, wording: Wording) -> Seen<Offer> {
  terms = Terms { wording, length: 2 }
  id = author.send(Server.proposals.propose_rule(Heading { title, topic: :guests }, terms))
  Seen.of(Offer { id, terms })
}

pub fn reworded(author: TestClient, seen: Seen<Offer>, wording: Wording) -> Seen<Offer> {
  Offer { id, terms } = seen.value
  change = Edit.of(terms, Terms { ..terms, wording })
  Seen.of(Offer { id, terms: author.send(Server.proposals.reword(id, change)) })
}

test "a proposal has to change something, on a day to come, in a rule that isn't retired"
    with scenarios {
  play(() => {
    sam = signed_in("steward")
    quiet = add_quiet_hours(sam)
    expect proposed(sam, quiet, "Quiet after 11. ") fails e and e.message.contains("already says")
    expect proposed(sam, "no-such-rule", "Hush.") fails e and e.kind is :not_found
    for (notice, reason) in [(-1, "That day has passed."), (366, "within a year")] {
      terms = Terms { wording: "Hush.", wished_day: march(1).plus_days(notice) }
      expect sam.send(Server.proposals.propose(quiet, terms)) fails e and e.message.contains(reason)
    }

    sam.send(Server.rules.retire(quiet))
    expect proposed(sam, quiet, "Hush.") fails e and e.message == "This rule has been retired."
  })
}

test "not even a steward can reword or withdraw someone else's proposal" with scenarios {
  play(() => {
    (sam, ann) = (signed_in("steward"), moved_in("ann"))
    offer = proposed(ann, add_quiet_hours(sam), "Hush.")
    expect reworded(sam, offer, "Party.") fails e and e.message == "That isn't your proposal."
    expect sam.send(Server.proposals.withdraw(offer.value.id)) fails e and e.kind is :forbidden
    ann.send(Server.proposals.withdraw(offer.value.id))
    expect reworded(ann, offer, "Party.") fails e and e.message.contains("has been withdrawn")
  })
}

test "nobody backs or declines wording that they haven't seen" with scenarios {
  play(() => {
    (sam, ann) = (signed_in("steward"), moved_in("ann"))
    stale = proposed(ann, add_quiet_hours(sam), "Hush.")
    fresh = reworded(ann, stale, "Party.")
    expect sam.send(Server.proposals.set_backing(stale, true)) fails e
      and e.code == "changed_elsewhere"
    expect sam.send(Server.proposals.decline(stale, "")) fails e and e.code == "changed_elsewhere"
    expect ann.send(Server.proposals.set_backing(fresh, true)) fails e
      and e.message.contains("your own")
    expect ann.send(Server.proposals.decline(fresh, "")) fails e and e.kind is :forbidden
  })
}

test "a rule isn't retired from under a waiting proposal" with scenarios {
  play(() => {
    sam = signed_in("steward")
    quiet = add_quiet_hours(sam)
    offer = proposed(moved_in("ann"), quiet, "Hush.")
    expect sam.send(Server.rules.retire(quiet)) fails e and e.message.contains("Answer that first.")
    sam.send(Server.proposals.decline(offer, "No."))
    sam.send(Server.rules.retire(quiet))
  })
}
