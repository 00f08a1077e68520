import test_tabs { css }
import server/scenarios { wait }
import ./helpers/accounts { moved_in, signed_in }
import ./helpers/actions { proposed_rule, started }
import ./helpers/dates { skip_days }
import ./helpers/houses { Kitchen, dishes_on_trial, lived_in, open_dishes_trial }
import ./main { play }

test "notes are left and deleted only on a trial's days, and only by their authors" with scenarios {
  play(() => {
    (sam, ann) = (signed_in("steward"), moved_in("ann"))
    offer = proposed_rule(ann, "Pets", "No snakes.")
    noting = Server.notes.add(offer.value.id, :working, "Fine.")
    expect ann.send(noting) fails e and e.message == "That trial hasn't been started."
    id = started(sam, offer, 2)
    expect ann.send(noting) fails e and e.message == "This trial hasn't begun yet."

    skip_days(2)  // It's the last day.
    ann.send(noting)
    deleting = Server.notes.delete(id, sam.send(Server.notes.on_trial(id))[0].id)
    expect sam.send(deleting) fails e and e.message == "That isn't your note."

    skip_days(1)
    expect ann.send(noting) fails e and e.message.contains("its notes are closed")
    expect ann.send(deleting) fails e and e.message.contains("its notes are closed")
  })
}

test "a note can't be deleted twice" with scenarios {
  play(() => {
    Kitchen { bo, trial, .. } = dishes_on_trial()
    bo.send(Server.notes.add(trial, :working, "Fine."))
    deleting = Server.notes.delete(trial, bo.send(Server.notes.on_trial(trial))[0].id)
    bo.send(deleting)
    expect bo.send(deleting) fails e and e.message == "That note has been deleted."
  })
}

test "the tally counts each housemate once, by their latest note" with scenarios, test_tabs {
  play(() => {
    tab = open_dishes_trial(lived_in().ann)
    expect tab.texts(css(".notes strong")) == ["Sam", "Bo", "Ann", "Bo"]
    expect tab.texts(css(".notes .status")) == ["Working", "Mixed", "Working", "Not working"]
    expect tab.texts(css(".tally span")) == ["2 working", "1 mixed"]
    expect tab.count(css(".notes button")) == 1

    tab.type("Your note", "Pans again.")
    tab.click("Not working")
    tab.click("Leave a note")
    expect tab.texts(css(".tally span")) == ["1 working", "1 mixed", "1 not working"]

    tab.click("Delete the note “Pans again.”")
    tab.click("Delete")
    expect tab.texts(css(".tally span")) == ["2 working", "1 mixed"]
  })
}

test "a note is left once, whatever the network does" with scenarios, test_tabs {
  play(() => {
    tab = open_dishes_trial(lived_in().ann)
    tab.type("Your note", "Pans again.")
    tab.click("Mixed")
    tab.set_network(each(:lost_request(1), :lost_reply(1), :repeat(5s)))
    tab.click("Leave a note")
    wait(45s)
    expect tab.count(css(".notes li")) == 5 and tab.value("Your note") == ""
  })
}

test "a trial's page says when the old wording returns, and keeps its notes afterward"
    with scenarios, test_tabs {
  play(() => {
    tab = open_dishes_trial(lived_in().ann)
    expect tab.texts(css(".progress-report p")) == [
      "Fri 5 Mar to Thu 11 Mar",
      "Day 6 of 7. Unless it's made permanent, the previous wording returns on Fri 12 Mar.",
    ]
    skip_days(1)
    tab.reload()
    expect tab.is_visible("Lapses tonight") and tab.is_visible("Leave a note")
    skip_days(1)
    tab.reload()
    expect tab.is_visible("Lapsed after Thu 11 Mar") and not tab.is_visible("Leave a note")
    expect tab.count(css(".notes li")) == 4 and tab.count(css(".notes button")) == 0
  })
}
