import test_tabs { BrowserTab, css, in_row }
import server/scenarios
import ./helpers/accounts { moved_in, signed_in }
import ./helpers/actions { add_quiet_hours, proposed, reworded, started, write_in }
import ./helpers/dates { jump_to, march, skip_days }
import ./helpers/houses { dishes_on_trial, lived_in }
import ./helpers/samples { tried }
import ./main { play }
import ./proposals
import ./trials

test "a trial is about to lapse on its last three days" {
  stages = [1, 2, 3, 4, 5, 6, 7].map(day => trial_stage(tried("a", 2, 6), march(day)).name)
  expect stages.join(" ")
    == "booked running running about_to_lapse about_to_lapse about_to_lapse lapsed"
}

test "each card is compared with the wording that stood in its own time" with scenarios {
  play(() => {
    sam = signed_in("steward")
    quiet = add_quiet_hours(sam)
    _ = started(sam, proposed(sam, quiet, "Lapses.", length: 1), 1)
    kept = started(sam, proposed(sam, quiet, "Stays."), 2)
    _ = started(sam, proposed(sam, quiet, "Later."), 20)
    _ = proposed(sam, quiet, "Waits.")
    skip_days(2)
    sam.send(Server.trials.decide(kept, :kept, "Good."))

    shown = sam.send(Server.cards.for_rule(quiet))
    expect shown.map(it => "{it.stage.name}: {it.previous else ""}")
      == ["waiting: Stays.", "booked: Stays.", "kept: Quiet after 11.", "lapsed: Quiet after 11."]
    expect shown[2].closing == Closing { day: march(3), name: "Steward", remark: "Good." }
    expect shown[2].run == Run { first_day: march(2), last_day: march(3), is_followed: false }
    expect shown[3].run?.is_followed == true
  })
}

test "a settled card keeps its comparison when a trial that was running then is kept later"
    with scenarios {
  play(() => {
    sam = signed_in("steward")
    quiet = add_quiet_hours(sam)
    running = started(sam, proposed(sam, quiet, "Hush."), 1)
    repeated = proposed(sam, quiet, "Hush.")
    sam.send(Server.proposals.decline(repeated, "We're trying that already."))
    reading = Server.cards.one(repeated.value.id)
    expect sam.send(reading).card.previous == "Quiet after 11."
    skip_days(1)
    sam.send(Server.trials.decide(running, :kept, ""))
    expect sam.send(reading).card.previous == "Quiet after 11."
  })
}

test "backing counts once, and is cleared by a rewording" with scenarios {
  play(() => {
    (sam, ann) = (signed_in("steward"), moved_in("ann"))
    offer = proposed(sam, add_quiet_hours(sam), "Hush.")
    for _ in 0..2 { ann.send(Server.proposals.set_backing(offer, true)) }
    _ = reworded(sam, offer, "Hush.")
    expect sam.send(Server.cards.one(offer.value.id)).card.backers == ["ann"]
    _ = reworded(sam, offer, "Party.")
    expect sam.send(Server.cards.one(offer.value.id)).card.backers.is_empty()
  })
}

test "taking back your backing leaves everyone else's" with scenarios {
  play(() => {
    (sam, ann, bo) = (signed_in("steward"), moved_in("ann"), moved_in("bo"))
    offer = proposed(sam, add_quiet_hours(sam), "Hush.")
    for backer in [ann, bo] { backer.send(Server.proposals.set_backing(offer, true)) }
    ann.send(Server.proposals.set_backing(offer, false))
    reading = Server.cards.one(offer.value.id)
    expect sam.send(reading).card.backers == ["bo"]
    expect bo.send(reading).is_backed_by_me and not ann.send(reading).is_backed_by_me
  })
}

// ## Through the page

test "the trials that are about to lapse stand out, until they have" with scenarios, test_tabs {
  play(() => {
    tab = lived_in().ann.open_tab(each("/", "/trials"))
    lapsing = css("[aria-label='About to lapse'] h3")
    expect tab.texts(lapsing) == ["Dishes"]
    expect tab.texts(css("nav .badge")) == ["1 about to lapse", "15 unread"]
    skip_days(6)
    tab.reload()
    expect tab.count(lapsing) == 0 and tab.texts(css("nav .badge")) == ["17 unread"]
    skip_days(1)
    tab.reload()
    expect tab.texts(lapsing) == ["Quiet hours"]
  })
}

test "the board and its calendar have what's running, booked and waiting"
    with scenarios, test_tabs {
  play(() => {
    expect signed_in("steward").open_tab("/trials").is_visible("Nothing is on trial")
    tab = lived_in().ann.open_tab("/trials")
    expect tab.texts(css(".outlook")) == [
      "Lapses tomorrow night",
      "Lapses after Fri 19 Mar",
      "Begins Mon 15 Mar",
      "Waiting since Wed 10 Mar",
    ]

    // The calendar starts on March 1, so a bar goes from its first day to the one after its last.
    expect tab.texts(css(".weeks span")) == ["1 Mar", "8 Mar", "15 Mar", "22 Mar", "29 Mar"]
    expect tab.attribute(css(".about_to_lapse"), "style") == "grid-column: 5 / 12;"
    expect tab.attribute(css(".running"), "style") == "grid-column: 6 / 20;"
    expect tab.attribute(css(".booked"), "style") == "grid-column: 15 / 29;"
    expect tab.attribute(css(".today-label"), "style") == "grid-column-start: 10;"
  })
}

test "the history has what's settled, latest first, and can be searched" with scenarios, test_tabs {
  play(() => {
    expect signed_in("steward").open_tab("/history").is_visible("No trial has ended yet.")
    ann = lived_in().ann
    skip_days(2)
    tab = ann.open_tab("/history")
    expect tab.texts(css(".row-link"))
      == ["Dishes", "Overnight guests", "Quiet hours", "Fridge shelves"]
    expect tab.texts(css("td .badge")) == ["Lapsed", "Lapsed", "Made permanent", "Declined"]
    expect tab.texts(css(".when")) == [
      "Fri 5 Mar to Thu 11 Mar",
      "Mon 1 Mar to Fri 5 Mar",
      "Mon 1 Mar to Fri 5 Mar",
      "Fri 5 Mar",
    ]
    expect tab.is_visible("Sam: “Not after the cheesecake.”")
    tab.type(css("input[type=search]"), "four nights")
    scenarios.wait(1s)
    expect tab.texts(css(".row-link")) == ["Overnight guests"]
  })
}

fn found_by(tab: BrowserTab, search: Str) -> List<Text> {
  tab.type(css("input[type=search]"), search)
  scenarios.wait(1s)
  tab.texts(css(".row-link"))
}

test "the history's search finds the steward's reason, and either date as it's written"
    with scenarios, test_tabs {
  play(() => {
    home = dishes_on_trial()
    offer = proposed(home.bo, write_in(home.sam, "Fridge", "One shelf each."), "All shared.")
    jump_to(10, 10h)
    home.sam.send(Server.proposals.decline(offer, "Not after the cheesecake."))
    tab = home.ann.open_tab("/history")
    for search in ["cheesecake", "CHEESECAKE", "Wed 10 Mar"] {
      expect found_by(tab, search) == ["Fridge"]
    }

    for search in ["Mon 1 Mar", "Sun 7 Mar"] { expect found_by(tab, search) == ["Dishes"] }
    expect found_by(tab, "") == ["Fridge", "Dishes"]
  })
}

test "whatever became of a proposal, its row is found by what it shows" with scenarios, test_tabs {
  play(() => {
    (sam, ann) = (signed_in("steward"), moved_in("Ann"))
    outcomes = Stage.all.filter(stage => not stage.is_open())
    offers = outcomes.map(it => proposed(ann, write_in(sam, it.name, "Hush."), "Try {it.name}."))
    for i, outcome in outcomes {
      if outcome is :withdrawn | :declined { continue }
      _ = started(sam, offers[i], if outcome is :called_off { 20 } else { 2 })
    }

    skip_days(3)
    for i, outcome in outcomes {
      (id, reason) = (offers[i].value.id, "Because of the {i}th crème brûlée.")
      if outcome is :withdrawn { ann.send(Server.proposals.withdraw(id)) }
      if outcome is :declined { sam.send(Server.proposals.decline(offers[i], reason)) }
      if trial.Verdict.from_name(outcome.name) is some(verdict) {
        sam.send(Server.trials.decide(id, verdict, reason))
      }
    }

    skip_days(each(10, 365))  // In another year, each date has its own.
    tab = signed_in("Ann").open_tab("/history")
    titles = tab.texts(css(".row-link"))
    expect titles.size == outcomes.size and tab.count(css(".tried small")) == 4
    for title in titles {
      _ = found_by(tab, "")
      cells = tab.texts(in_row(title, css(".row-link, .wording, .when, .badge")))
      dates = tab.texts(in_row(title, css(".when")))[0].split_text(" to ").list()
      reasons = tab.texts(in_row(title, css("small")))
        .map(it => it.replace("Steward: “", "").replace("”", ""))
      for shown in cells + dates.map(it => Text(it)) + reasons {
        expect (shown, found_by(tab, shown).has(title)) == (shown, true)
      }

      for reason in reasons { expect found_by(tab, reason) == [title] }
    }
  })
}
