// What the screens show on the days when one thing gives way to another.
import test_tabs { css }
import server/scenarios
import ./helpers/accounts { signed_in }
import ./helpers/actions { add_quiet_hours, proposed, proposed_rule, started }
import ./helpers/dates { jump_to, march, skip_days }
import ./helpers/houses { Kitchen, dishes_on_trial, lived_in }
import ./main { play }
import ./proposals
import ./rows { Terms }
import ./rules
import ./trial { Verdict }
import ./trials

test "a trial that another follows doesn't promise the old wording back" with scenarios, test_tabs {
  play(() => {
    sam = signed_in("steward")
    quiet = add_quiet_hours(sam)
    first = started(sam, proposed(sam, quiet, "Hush."), 1)
    _ = started(sam, proposed(sam, quiet, "Party."), 8)
    skip_days(6)
    tab = sam.open_tab("/trials/{first}")
    expect tab.is_visible("Day 7 of 7. Another trial of this rule takes over on Mon 8 Mar.")
    tab.click("This rule's history")
    expect tab.texts(css(".current .wording")) == ["Hush."]
    skip_days(1)
    tab.reload()
    expect tab.texts(css(".current .wording")) == ["Party."]
  })
}

test "the steward is offered the day that was asked for, unless it has passed"
    with scenarios, test_tabs {
  play(() => {
    sam = signed_in("steward")
    terms = Terms { wording: "Hush.", wished_day: march(4) }
    id = sam.send(Server.proposals.propose(add_quiet_hours(sam), terms))
    (delay, offered) = each((1, "2027-03-04"), (5, "2027-03-06"))
    skip_days(delay)
    tab = sam.open_tab("/trials/{id}")
    tab.click("Start the trial…")
    expect tab.value("First day") == offered
  })
}

test "the book says that a wording is permanent from the day that was decided"
    with scenarios, test_tabs {
  play(() => {
    tab = lived_in().ann.open_tab("/?day=2027-03-04")
    expect tab.texts(css(".rule .badge")) == ["On trial", "On trial"]
    tab.click("Day after")
    expect tab.texts(css(".rule .badge")) == ["On trial", "Made permanent", "On trial"]
  })
}

test "a long trial fills the calendar, and is listed after one that lapses sooner"
    with scenarios, test_tabs {
  play(() => {
    sam = signed_in("steward")
    _ = started(sam, proposed(sam, add_quiet_hours(sam), "Hush.", length: 90), 1)
    _ = started(sam, proposed_rule(sam, "Pets", "No snakes.", length: 10), 15)
    skip_days(14)
    tab = sam.open_tab("/trials")
    expect tab.texts(css("[aria-label=Running] h3")) == ["Pets", "Quiet hours"]
    expect tab.attribute("Quiet hours, Mon 1 Mar to Sat 29 May", "style") == "grid-column: 1 / 36;"
  })
}

test "a retired rule's wording isn't offered again" with scenarios, test_tabs {
  play(() => {
    sam = signed_in("steward")
    quiet = add_quiet_hours(sam)
    offer = proposed(sam, quiet, "Hush.")
    sam.send(Server.proposals.decline(offer, ""))
    sam.send(Server.rules.retire(quiet))
    tab = sam.open_tab("/trials/{offer.value.id}")
    expect tab.is_visible("Declined on Mon 1 Mar") and not tab.is_visible("Propose it again")
  })
}

test "a trial that's ended early is on the board until midnight, and then in the history"
    with scenarios, test_tabs {
  play(() => {
    sam = signed_in("steward")
    id = started(sam, proposed(sam, add_quiet_hours(sam), "Hush."), 1)
    sam.send(Server.trials.decide(id, :ended_early, ""))
    tab = sam.open_tab("/trials")
    expect tab.texts(css("[aria-label=Running] .outlook")) == ["Ends early, tonight"]
    tab.visit("/trials/{id}")
    expect tab.is_visible("Day 1 of 1. The previous wording returns on Tue 2 Mar.")
    expect tab.count(css("aside button")) == 0
    skip_days(1)
    expect sam.open_tab("/trials").is_visible("Nothing is on trial")
    expect sam.open_tab("/history").texts(css("td .badge")) == ["Ended early"]
  })
}

test "a new rule has never applied until its trial starts, and leaves when that's ended early"
    with scenarios, test_tabs {
  play(() => {
    Kitchen { sam, bo, .. } = dishes_on_trial()
    offer = proposed_rule(bo, "Pets", "No snakes.", length: 7)
    tab = bo.open_tab("/trials/{offer.value.id}")
    tab.click("This rule's history")
    expect tab.is_visible("This rule has only been proposed. It has never applied.")
    id = started(sam, offer, 1)
    expect bo.open_tab("/").is_visible("This is a new rule.")
    jump_to(3, 10h)
    sam.send(Server.trials.decide(id, :ended_early, ""))
    expect bo.open_tab("/trials/{id}")
      .is_visible("Day 3 of 3. This rule leaves the book on Thu 4 Mar.")
  })
}

test "an earlier day's book doesn't say that a trial ends that night" with scenarios, test_tabs {
  play(() => {
    sam = signed_in("steward")
    id = started(sam, proposed(sam, add_quiet_hours(sam), "Hush."), 1)
    skip_days(3)
    sam.send(Server.trials.decide(id, :ended_early, ""))
    expect sam.open_tab("/?day=2027-03-02").texts(css(".slip strong"))
      == ["Day 2 of 4 · Ending early on Thu 4 Mar"]
  })
}

test "only today's book speaks of tonight or tomorrow, whatever becomes of a trial"
    with scenarios, test_tabs {
  play(() => {
    sam = signed_in("steward")
    id = started(sam, proposed(sam, add_quiet_hours(sam), "Hush.", length: 3), 2)
    endings: [(Int, Verdict?)] = [
      (1, none), (3, none), (4, none), (5, none), (3, :kept), (3, :ended_early),
    ]
    (today, ending) = endings[each(0..endings.size)]
    skip_days(today - 1)
    if ending is some(verdict) { sam.send(Server.trials.decide(id, verdict, "")) }
    slips = sam.open_tab("/?day=2027-03-02").texts(css(".slip strong"))
    expect slips is [slip] and not ["today", "tonight", "tomorrow"].any(word => slip.contains(word))
  })
}
