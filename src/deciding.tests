// Backing, starting and deciding, through the page.
import test_tabs { BrowserTab, css }
import server/scenarios { TestClient, becomes_true, wait }
import ./cards
import ./helpers/accounts { moved_in, signed_in }
import ./helpers/actions { add_quiet_hours, proposed, reworded }
import ./helpers/dates { skip_days }
import ./helpers/houses { lived_in, open_dishes_trial }
import ./main { play }

fn open_waiting_proposal(person: TestClient) -> BrowserTab {
  waiting = person.send(Server.cards.open()).cards.filter(card => card.stage is :waiting)
  person.open_tab("/trials/{waiting[0].id}")
}

fn buttons(tab: BrowserTab) -> List<Text> { tab.texts(css("aside button")) }

test "each person is offered only what they may do" with scenarios, test_tabs {
  play(() => {
    house = lived_in()
    expect buttons(open_waiting_proposal(house.ann)) == ["I'd try this"]
    expect buttons(open_waiting_proposal(house.bo)) == ["Withdraw…"]
    expect buttons(open_waiting_proposal(house.sam))
      == ["I'd try this", "Start the trial…", "Decline…"]
    expect buttons(open_dishes_trial(house.ann)).is_empty()
    expect buttons(open_dishes_trial(house.sam))
      == ["Make it permanent…", "Give it more days…", "End it early…"]
    skip_days(1)
    expect buttons(open_dishes_trial(house.sam)) == ["Make it permanent…", "Give it more days…"]
    skip_days(1)
    expect buttons(open_dishes_trial(house.sam)).is_empty()
  })
}

test "the steward is offered the first free day, and told why an earlier one won't do"
    with scenarios, test_tabs {
  play(() => {
    tab = open_waiting_proposal(lived_in().sam)
    tab.click("Start the trial…")
    expect tab.value("First day") == "2027-03-20"
    expect tab.has_text(css("dialog"), "It will cover Sat 20 Mar to Fri 9 Apr.")
    tab.type("First day", "2027-03-19")
    tab.click("Book it")
    expect tab.has_text(css("dialog"), "Another trial of this rule covers Sat 6 Mar to Fri 19 Mar")
    tab.type("First day", "2027-03-22")
    tab.click("Book it")
    expect tab.is_visible("Begins Mon 22 Mar") and tab.is_visible("Mon 22 Mar to Sun 11 Apr")
    tab.click("Call it off…")
    tab.click("Call it off")
    expect tab.is_visible("Called off on Wed 10 Mar")
  })
}

test "a trial is decided once even if the reply is lost, and tomorrow's book follows"
    with scenarios, test_tabs {
  play(() => {
    (button, outlook, tomorrow) = each(
      ("Make it permanent", "Made permanent on Wed 10 Mar", "before you go to bed"),
      ("End it early", "Ends early, tonight", "within a day"),
    )
    tab = open_dishes_trial(lived_in().sam)
    tab.click("{button}…")
    tab.type("Your reason, if you'd like to give one", "We talked.")
    tab.set_network(:lost_reply(1))
    tab.click(button)
    wait(45s)
    expect tab.is_visible(outlook) and tab.is_visible("Sam: “We talked.”")
    expect not tab.has_text(css("body"), "already been decided")
    tab.visit("/?day=2027-03-11")
    expect tab.texts(css(".rule .wording"))[2].contains(tomorrow) and tab.count(css(".slip")) == 1
  })
}

test "a steward who is about to start a proposal is stopped if it has been reworded"
    with scenarios, test_tabs {
  play(() => {
    (sam, ann) = (signed_in("steward"), moved_in("ann"))
    offer = proposed(ann, add_quiet_hours(sam), "Hush.")
    tab = sam.open_tab("/trials/{offer.value.id}")
    tab.click("Start the trial…")
    _ = reworded(ann, offer, "Party.")
    expect becomes_true(5s, () => tab.has_text(css("dialog"), "Party."))
    wait(1s)
    tab.click("Start it today")
    expect tab.has_text(css("dialog"), "has changed since")
    expect sam.send(Server.cards.one(offer.value.id)).card.stage is :waiting
    tab.click("Start it today")
    expect tab.is_visible("Lapses after Sun 7 Mar")
  })
}

test "a housemate backs a proposal and thinks again, and its author withdraws it"
    with scenarios, test_tabs {
  play(() => {
    house = lived_in()
    (ann, bo) = (open_waiting_proposal(house.ann), open_waiting_proposal(house.bo))
    ann.click("I'd try this")
    expect becomes_true(5s, () => bo.is_visible("Ann would try this."))
    ann.click("I'd try this")
    expect not ann.is_visible("Ann would try this.")
    wait(5s)
    bo.click("Withdraw…")
    bo.click("Withdraw")
    expect becomes_true(5s, () => ann.is_visible("Withdrawn on Wed 10 Mar"))
  })
}

test "the steward declines a proposal" with scenarios, test_tabs {
  play(() => {
    tab = open_waiting_proposal(lived_in().sam)
    tab.click("Decline…")
    tab.click("Decline")
    expect tab.is_visible("Declined on Wed 10 Mar") and tab.is_visible("Sam decided this.")
  })
}
