import test_tabs { BrowserTab, css }
import server/scenarios { wait }
import ../share/words { Title }
import ./cards
import ./helpers/accounts { moved_in, signed_in }
import ./helpers/actions { add_quiet_hours, proposed, proposed_rule, reworded, started, write_in }
import ./helpers/dates { march, skip_days }
import ./helpers/houses { Kitchen, dishes_on_trial, lived_in, open_dishes_trial }
import ./main { play }
import ./rules
import ./trials

test "a proposal has to change something, on a day to come, in a rule that isn't retired"
    with scenarios {
  play(() => {
    sam = signed_in("steward")
    quiet = add_quiet_hours(sam)
    expect proposed(sam, quiet, "Quiet after 11. ") fails e and e.message.contains("already says")
    expect proposed(sam, "no-such-rule", "Hush.") fails e and e.kind is :not_found
    for (notice, reason) in [(-1, "That day has passed."), (366, "within a year")] {
      terms = Terms { wording: "Hush.", wished_day: march(1).plus_days(notice) }
      expect sam.send(Server.proposals.propose(quiet, terms)) fails e and e.message.contains(reason)
    }

    sam.send(Server.rules.retire(quiet))
    expect proposed(sam, quiet, "Hush.") fails e and e.message == "This rule has been retired."
  })
}

test "a proposal or a rewording has to differ from the wording that was last kept" with scenarios {
  play(() => {
    sam = signed_in("steward")
    quiet = add_quiet_hours(sam)
    sam.send(Server.trials.decide(started(sam, proposed(sam, quiet, "Hush."), 1), :kept, ""))
    expect proposed(sam, quiet, "Hush.") fails e and e.message.contains("already says")
    going_back = proposed(sam, quiet, "Quiet after 11.")
    expect reworded(sam, going_back, "Hush.") fails e and e.message.contains("already says")
  })
}

test "an unseen character doesn't make the standing wording a change, though a small letter does"
    with scenarios {
  play(() => {
    (sam, unchanged) = (signed_in("steward"), "Within a day.{each("\u{200b}", "\u{2800}")}")
    dishes = write_in(sam, "Dishes", "Within a day.")
    no_change = "That's what the rule already says. Change the wording first."
    expect proposed(sam, dishes, unchanged) fails e and e.message == no_change
    offer = proposed(sam, dishes, "within a day.")
    expect reworded(sam, offer, unchanged) fails e and e.message == no_change
  })
}

test "a change to any of a proposal's terms is saved, and clears its backers" with scenarios {
  play(() => {
    (sam, ann) = (signed_in("steward"), moved_in("ann"))
    offer = proposed(ann, add_quiet_hours(sam), "Hush.")
    sam.send(Server.proposals.set_backing(offer, true))
    Offer { id, terms } = offer.value
    changed = each(
      Terms { ..terms, length: 90 },
      Terms { ..terms, reason: "Exams." },
      Terms { ..terms, wished_day: march(9) },
    )
    _ = ann.send(Server.proposals.reword(id, Edit.of(terms, changed)))
    card = sam.send(Server.cards.one(id)).card
    expect card.terms == changed and card.backers.is_empty()
  })
}

test "a form that was opened before a rewording can't undo it" with scenarios {
  play(() => {
    sam = signed_in("steward")
    stale = proposed(sam, add_quiet_hours(sam), "Hush.")
    _ = reworded(sam, stale, "Party.")
    expect reworded(sam, stale, "Hum.") fails e and e.code == "changed_elsewhere"
  })
}

test "a new rule whose terms are refused doesn't take up its name" with scenarios {
  play(() => {
    sam = signed_in("steward")
    terms = Terms { wording: "No snakes.", wished_day: march(1).plus_days(-1) }
    expect sam.send(Server.proposals.propose_rule(terms, Heading {
      title: "Pets",
      topic: :other,
    })) fails e and e.message.contains("has passed")

    _ = proposed_rule(sam, "Pets", "No snakes.")
  })
}

test "not even a steward can reword or withdraw someone else's proposal" with scenarios {
  play(() => {
    (sam, ann) = (signed_in("steward"), moved_in("ann"))
    offer = proposed(ann, add_quiet_hours(sam), "Hush.")
    expect reworded(sam, offer, "Party.") fails e and e.message == "That isn't your proposal."
    expect sam.send(Server.proposals.withdraw(offer.value.id)) fails e and e.kind is :forbidden
    ann.send(Server.proposals.withdraw(offer.value.id))
    expect reworded(ann, offer, "Party.") fails e and e.message.contains("has been withdrawn")
  })
}

test "nobody backs or declines wording that they haven't seen" with scenarios {
  play(() => {
    (sam, ann) = (signed_in("steward"), moved_in("ann"))
    stale = proposed(ann, add_quiet_hours(sam), "Hush.")
    fresh = reworded(ann, stale, "Party.")
    expect sam.send(Server.proposals.set_backing(stale, true)) fails e
      and e.code == "changed_elsewhere"
    expect sam.send(Server.proposals.decline(stale, "")) fails e and e.code == "changed_elsewhere"
    expect ann.send(Server.proposals.set_backing(fresh, true)) fails e
      and e.message.contains("your own")
    expect ann.send(Server.proposals.decline(fresh, "")) fails e and e.kind is :forbidden
  })
}

test "a rule isn't retired from under a waiting proposal" with scenarios {
  play(() => {
    sam = signed_in("steward")
    quiet = add_quiet_hours(sam)
    offer = proposed(moved_in("ann"), quiet, "Hush.")
    expect sam.send(Server.rules.retire(quiet)) fails e and e.message.contains("Answer that first.")
    sam.send(Server.proposals.decline(offer, "No."))
    sam.send(Server.rules.retire(quiet))
  })
}

// ## Through the page

test "a housemate proposes a change to the standing wording, and then edits it"
    with scenarios, test_tabs {
  play(() => {
    tab = lived_in().bo.open_tab("/")
    tab.click("Propose a change to Dishes")
    expect tab.value("Wording to try") == "Wash your dishes within a day."
    tab.type("Wording to try", "Wash your dishes within a week.")
    expect tab.has_text(css(".changes del"), "day") and tab.has_text(css(".changes ins"), "week")
    tab.type("Days on trial", each("0", "91"))
    tab.click("Propose it")
    expect tab.is_visible("A trial lasts from 1 to 90 days.")
    tab.type("Days on trial", "10")
    tab.click("Propose it")
    expect tab.is_visible("Bo asked for 10 days.")

    tab.click("Edit")
    tab.type("First day (optional)", "2027-04-01")
    tab.click("Save")
    expect tab.is_visible("Bo asked for 10 days from Thu 1 Apr.")
  })
}

test "proposing a lapsed wording again says what became of it last time" with scenarios, test_tabs {
  play(() => {
    bo = lived_in().bo
    skip_days(2)
    tab = open_dishes_trial(bo)
    tab.click("Propose it again")
    expect tab.is_visible("Ann has proposed these very words. Lapsed after Thu 11 Mar.")
    tab.click("Propose it")
    expect tab.is_visible("Waiting since Fri 12 Mar")
      and tab.has_text(css(".proposed"), "Pans may soak")
  })
}

test "a proposed rule is in the book only while it's on trial" with scenarios, test_tabs {
  play(() => {
    tab = signed_in("steward").open_tab("/")
    tab.click("Propose a new rule")
    tab.type("Name", "Shoes")
    tab.type("Wording to try", "Shoes off at the door.")
    for step in ["Propose it", "Start the trial…", "Start it today"] { tab.click(step) }
    expect tab.has_text(css("aside"), "this rule leaves the book on Mon 15 Mar.")
    tab.visit("/?day=2027-03-14")
    expect tab.is_visible("Shoes off at the door.")
    tab.click("Day after")
    expect tab.is_visible("No rule applies on this day.")
  })
}

test "someone who is editing when the trial starts is refused, and keeps their typing"
    with scenarios, test_tabs {
  play(() => {
    (sam, ann) = (signed_in("steward"), moved_in("ann"))
    offer = proposed(ann, add_quiet_hours(sam), "Hush.")
    tab = ann.open_tab("/trials/{offer.value.id}/edit")
    tab.type("Wording to try", "Party.")
    _ = started(sam, offer, 1)
    wait(5s)
    tab.click("Save")
    expect tab.has_text(css("form"), "already been started")
      and tab.value("Wording to try") == "Party."
  })
}

test "Edit warns of losing backers, until the proposal is declined while it's open"
    with scenarios, test_tabs {
  play(() => {
    Kitchen { sam, ann, bo, dishes, .. } = dishes_on_trial()
    offer = proposed(bo, dishes, "At once.")
    ann.send(Server.proposals.set_backing(offer, true))
    tab = bo.open_tab("/trials/{offer.value.id}/edit")
    expect tab.texts(css("form .alert"))
      == ["If you change this, its backers will have to back it again."]
    sam.send(Server.proposals.decline(offer, ""))
    wait(5s)
    expect tab.texts(css("form .alert"))
      == ["This proposal is no longer waiting, so it can't be changed."]
    tab.type("Wording to try", "Soon.")
    tab.click("Save")
    expect tab.is_visible("This proposal has been declined.")
  })
}

// ## Wording that has been proposed before

fn remarks_on(tab: BrowserTab, wording: Str) -> List<Text> {
  tab.type("Wording to try", wording)
  tab.texts(css("form .alert", showing: "these very words"))
}

test "Edit says that a wording was proposed before, and still saves it" with scenarios, test_tabs {
  play(() => {
    (sam, ann, bo) = (signed_in("steward"), moved_in("Ann"), moved_in("Bo"))
    dishes = write_in(sam, "Dishes", "Within a day.")
    sam.send(Server.proposals.decline(proposed(bo, dishes, "Before bed."), ""))
    tab = ann.open_tab("/trials/{proposed(ann, dishes, "Before supper.").value.id}")
    tab.click("Edit")
    expect not tab.has_text(css("form"), "these very words")
    expect remarks_on(tab, "Before bed.")
      == ["Bo has proposed these very words. Declined on Mon 1 Mar."]
    tab.click("Save")
    expect tab.has_text(css(".proposed"), "Before bed.")

    // Hers is now the latest with these words, and is left out.
    tab.click("Edit")
    expect tab.is_visible("Bo has proposed these very words. Declined on Mon 1 Mar.")
  })
}

test "a new rule's form says so too, of the rule that its name would carry on"
    with scenarios, test_tabs {
  play(() => {
    (sam, ann, bo) = (signed_in("steward"), moved_in("Ann"), moved_in("Bo"))
    sam.send(Server.proposals.decline(proposed_rule(bo, "Pets", "No pets."), ""))
    (tab, said) =
      (ann.open_tab("/rules/propose"), "Bo has proposed these very words. Declined on Mon 1 Mar.")
    expect remarks_on(tab, "No pets.").is_empty()
    for (name, is_said) in [("pets", true), ("Animals", false), (" PETS\u{2800}", true)] {
      tab.type("Name", name)
      expect tab.is_visible(said) == is_said
    }

    tab.reload()  // What was typed comes back.
    expect tab.value("Wording to try") == "No pets." and tab.is_visible(said)
    tab.click("Propose it")
    expect tab.is_visible("Waiting since Mon 1 Mar")
  })
}

test "a new rule's form is sent no earlier tries under a name that would be refused"
    with scenarios {
  play(() => {
    Kitchen { sam, bo, .. } = dishes_on_trial()
    sam.send(Server.proposals.decline(proposed_rule(bo, "Pets", "No pets."), ""))
    for (name, count) in [("Pets", 1), ("\u{202e}Pets", 0), ("\u{200b}", 0), ("Dishes", 0)] {
      expect bo.send(Server.cards.for_new_rule(Title.of(name))).size == count
    }
  })
}

test "whatever became of a wording, every form that could repeat it says the same"
    with scenarios, test_tabs {
  set_time_limit(2m)
  play(() => {
    (sam, ann, bo) = (signed_in("steward"), moved_in("Ann"), moved_in("Bo"))
    offer = proposed_rule(bo, "Pets", "No\u{ad} pets. ")
    id = offer.value.id
    (fate, can_carry_on) = each(
      ("Withdrawn on Mon 1 Mar", true),
      ("Declined on Mon 1 Mar", true),
      ("Called off on Mon 1 Mar", true),
      ("Ended early on Mon 1 Mar", true),
      ("Lapsed after Tue 2 Mar", true),
      ("Waiting since Mon 1 Mar", false),
      ("Begins Tue 9 Mar", false),
      ("Lapses tonight", false),
    )
    match fate.cut(' ').0 {
      "Withdrawn" => bo.send(Server.proposals.withdraw(id))
      "Declined" => sam.send(Server.proposals.decline(offer, ""))
      "Called" => sam.send(Server.trials.decide(started(sam, offer, 9), :called_off, ""))
      "Ended" => sam.send(Server.trials.decide(started(sam, offer, 1), :ended_early, ""))
      "Lapsed" => _ = started(sam, offer, 1)
      "Begins" => _ = started(sam, offer, 9)
      "Lapses" => _ = started(sam, offer, 2)
      else => {}
    }

    skip_days(2)
    said: List<Text> = ["Bo has proposed these very words. {fate}."]
    tab = ann.open_tab("/rules/propose")
    tab.type("Name", "Pets")
    expect_remarks(tab, if can_carry_on { said } else { [] })

    rule_id = ann.send(Server.cards.one(id)).card.rule_id
    tab.visit("/rules/{rule_id}/propose")
    expect_remarks(tab, said)
    tab.visit("/trials/{proposed(ann, rule_id, "No snakes.").value.id}/edit")
    expect_remarks(tab, said)
  })
}

fn expect_remarks(tab: BrowserTab, expected: [Text]) {
  for same in ["No pets.", "\u{2800}No\u{200b} pets.\u{fffc}"] {
    expect remarks_on(tab, same) == expected
  }

  for other in ["no pets.", "No snakes.", ""] { expect remarks_on(tab, other).is_empty() }
}
