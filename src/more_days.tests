// Giving a running trial more days.
import test_tabs { BrowserTab, css }
import time { Date }
import server/scenarios { TestClient, wait }
import ../share/stages { Stage }
import ./cards
import ./helpers/accounts { invited }
import ./helpers/actions { move_to, proposed, proposed_rule, started, wordings }
import ./helpers/dates { jump_to, march }
import ./helpers/houses { Kitchen, dishes_on_trial, first_three }
import ./helpers/inboxes { headlines, morning, outline, shown_ids }
import ./helpers/races { first_wins, race }
import ./main { play }
import ./news
import ./notes
import ./trials

fn second_steward() -> TestClient { invited("Tess", :steward).0 }

fn may(day: Int) -> Date { Date.of(2027, 5, day) else panic("there's no such day") }

fn Kitchen.pick(self, last_day: Date) { @sam.send(Server.trials.extend(@trial, last_day)) }

fn Kitchen.last_day(self) -> Date? { @bo.send(Server.cards.one(@trial)).card.run?.last_day }

fn Kitchen.stage(self) -> Stage { @bo.send(Server.cards.one(@trial)).card.stage }

test "the book, the notes and 'about to lapse' go by the new last day" with scenarios {
  play(() => {
    kitchen = dishes_on_trial()
    Kitchen { ann, bo, trial, .. } = kitchen
    jump_to(3, 10h)
    bo.send(Server.notes.add(trial, :working, "Clean sink."))
    jump_to(6, 10h)
    expect kitchen.stage() is :about_to_lapse
    kitchen.pick(march(14))
    expect [8, 14, 15].flat_map(day => wordings(kitchen.bo, march(day)))
      == ["Before bed.", "Before bed.", "Within a day."]

    for day in 6..=14 {
      jump_to(day, 11h)
      expect kitchen.stage() == (if day < 12 { :running } else { :about_to_lapse })
      if day == 10 { ann.send(Server.notes.add(trial, :mixed, "Back home.")) }
    }

    jump_to(15, 0s)
    expect kitchen.stage() is :lapsed
    expect ann.send(Server.notes.add(trial, :mixed, "Late.")) fails e and e.message.contains("over")
    expect bo.send(Server.notes.on_trial(trial)).map(it => "{it.day} {it.author}: {it.text}")
      == ["2027-03-10 Ann: Back home.", "2027-03-03 Bo: Clean sink."]
  })
}

test "the new last day has to be later, and leave 90 days or fewer" with scenarios {
  play(() => {
    kitchen = dishes_on_trial()
    jump_to(6, 10h)
    for day in [Date { year: 1, month: 1, day: 1 }, march(6), march(7)] {
      expect kitchen.pick(day) fails e
        and e.message == "Its last day is now Sun 7 Mar. Pick a later one."
    }

    for day in [may(30), Date { year: 9999, month: 12, day: 31 }] {
      expect kitchen.pick(day) fails e
        and e.message == "A trial lasts 90 days at most, so this one can't go past Sat 29 May."
    }

    expect kitchen.last_day() == march(7) and kitchen.unread() == [3, 2, 3]
    kitchen.pick(may(29))
    expect kitchen.last_day() == may(29)
    expect kitchen.pick(may(30)) fails e and e.message.contains("90 days at most")
  })
}

test "more days can be given until the trial's last midnight" with scenarios {
  play(() => {
    kitchen = dishes_on_trial()
    if each(true, false) {
      jump_to(7, 23h + 59m)
      kitchen.pick(march(8))
      expect kitchen.stage() is :about_to_lapse
        and wordings(kitchen.bo, march(8)) == ["Before bed."]
    } else {
      jump_to(8, 0s)
      expect kitchen.pick(march(8)) fails e and e.message.contains("lapsed after Sun 7 Mar")
      expect wordings(kitchen.bo, march(8)) == ["Within a day."]
    }
  })
}

test "only a steward gives more days, and only to a trial that's running with no decision"
    with scenarios {
  play(() => {
    kitchen = dishes_on_trial()
    Kitchen { sam, ann, trial, .. } = kitchen
    jump_to(6, 9h)
    expect ann.send(Server.trials.extend(trial, march(14))) fails e and e.kind is :forbidden

    pets = proposed_rule(ann, "Pets", "No snakes.")
    asking = Server.trials.extend(pets.value.id, march(20))
    expect sam.send(asking) fails e and e.message == "That trial hasn't been started."
    _ = started(sam, pets, 10)
    expect sam.send(asking) fails e and e.message == "This trial hasn't begun yet."

    sam.send(Server.trials.decide(trial, each(:kept, :ended_early), ""))
    jump_to(6, 10h)
    expect kitchen.pick(march(14)) fails e and e.message == "This trial has already been decided."
    expect kitchen.last_day() == march(6)
  })
}

test "a trial can be ended early on what used to be its last day" with scenarios {
  play(() => {
    kitchen = dishes_on_trial()
    jump_to(6, 10h)
    kitchen.pick(march(14))
    jump_to(7, 10h)
    kitchen.sam.send(Server.trials.decide(kitchen.trial, :ended_early, ""))
    expect [7, 8].flat_map(day => wordings(kitchen.bo, march(day)))
      == ["Before bed.", "Within a day."]
  })
}

test "a new time zone is held up by the new last day, and not by the old" with scenarios {
  play(() => {
    kitchen = dishes_on_trial()
    kitchen.pick(march(8))
    day = each(7, 8)
    jump_to(day, 16h)  // It's the next day in Tokyo.
    expect (move_to(kitchen.sam, "Asia/Tokyo") fails e and e.message.contains("lapse"))
      == (day == 8)
    expect kitchen.stage() is :about_to_lapse
  })
}

// ## News and mail

fn given_until(last_day: Str) -> Text {
  "The trial was given more days, to run until {last_day}: “Before bed.”"
}

// Each of the four gets a mail with this many warnings and items.
fn all_four(warnings: Int, items: Int) -> List<(Text, Int, Int)> {
  ["ann", "bo", "steward", "tess"].map(name => (Text(name), warnings, items))
}

test "more days are mailed, and the warnings and the lapse move with them" with scenarios {
  play(() => {
    (_, kitchen) = (second_steward(), dishes_on_trial())
    _ = morning(6)
    jump_to(6, 10h)
    kitchen.pick(march(14))
    told = morning(7)
    expect outline(told) == all_four(0, 1)
    expect told.all(it => it.text.starts_with("Sat 6 Mar: Dishes\n{given_until("Sun 14 Mar")}\n"))
    for day in 8..=11 { expect morning(day).is_empty() }
    for day in 12..=14 {
      warned = morning(day)
      expect outline(warned) == all_four(1, 0)
      expect warned.all(it => it.text.contains("Its last day is Sun 14 Mar."))
    }

    expect outline(morning(15)) == all_four(0, 1)
    newer: List<Text> = [
      "15 Mar, Dishes: The trial lapsed. Dishes reads “Within a day.”",
      "6 Mar, Dishes: {given_until("Sun 14 Mar")}",
    ]
    expect headlines(kitchen.bo) == newer + first_three
  })
}

test "each giving of more days is an item of its own, even on one day" with scenarios {
  play(() => {
    (tess, kitchen) = (second_steward(), dishes_on_trial())
    jump_to(6, 10h)
    kitchen.pick(march(10))
    kitchen.bo.send(Server.news.mark_read(shown_ids(kitchen.bo)))
    tess.send(Server.trials.extend(kitchen.trial, march(14)))
    expect kitchen.pick(march(12)) fails e and e.message.contains("is now Sun 14 Mar")
    expect kitchen.last_day() == march(14) and kitchen.unread() == [5, 4, 1]
    newer: List<Text> = [
      "6 Mar, Dishes: {given_until("Sun 14 Mar")}",
      "6 Mar, Dishes: {given_until("Wed 10 Mar")}",
    ]
    expect headlines(kitchen.bo) == newer + first_three
  })
}

test "a trial that's made permanent on one of its new days is told with its wording"
    with scenarios {
  play(() => {
    (_, kitchen) = (second_steward(), dishes_on_trial())
    _ = morning(6)
    jump_to(6, 10h)
    kitchen.pick(march(14))
    _ = morning(10)
    jump_to(10, 10h)
    kitchen.sam.send(Server.trials.decide(kitchen.trial, :kept, ""))
    kept = "The trial was made permanent. Dishes reads “Before bed.”"
    expect headlines(kitchen.bo)[0] == "10 Mar, Dishes: {kept}"
    mails = morning(11)
    expect outline(mails) == all_four(0, 1) and mails.all(it => it.text.contains(kept))
  })
}

test "a trial that's begun, given more days and kept in one day is told in that order"
    with scenarios {
  play(() => {
    kitchen = dishes_on_trial()
    kitchen.pick(march(14))
    kitchen.sam.send(Server.trials.decide(kitchen.trial, :kept, ""))
    newer: List<Text> = [
      "1 Mar, Dishes: The trial was made permanent. Dishes reads “Before bed.”",
      "1 Mar, Dishes: {given_until("Sun 14 Mar")}",
    ]
    expect headlines(kitchen.bo) == newer + first_three
  })
}

// ## Other trials, and other stewards

test "more days never take a booked trial's, and no trial is booked on them" with scenarios {
  play(() => {
    kitchen = dishes_on_trial()
    Kitchen { sam, bo, dishes, .. } = kitchen
    _ = started(sam, proposed(bo, dishes, "At once.", 3), 12)
    for day in [12, 20] {
      expect kitchen.pick(march(day)) fails e
        and e.message.starts_with("Another trial of this rule covers Fri 12 Mar to Sun 14 Mar")
    }

    kitchen.pick(march(11))
    expect started(sam, proposed(bo, dishes, "Never.", 1), 11) fails e
      and e.message.starts_with("Another trial of this rule covers Mon 1 Mar to Thu 11 Mar")
    expect [11, 12].flat_map(day => wordings(kitchen.bo, march(day))) == ["Before bed.", "At once."]
  })
}

test "if one steward gives more days as another books them, only one succeeds" with scenarios {
  play(() => {
    (tess, kitchen) = (second_steward(), dishes_on_trial())
    is_extended = first_wins(
      kitchen.sam.new_call(Server.trials.extend(kitchen.trial, march(14))),
      tess.new_call(Server.trials.start(proposed(tess, kitchen.dishes, "At once."), march(14))),
    )
    expect wordings(kitchen.bo, march(14)) == [if is_extended { "Before bed." } else { "At once." }]
  })
}

test "if two stewards give more days at once, the later day stands" with scenarios {
  play(() => {
    (tess, kitchen) = (second_steward(), dishes_on_trial())
    replies = race(
      kitchen.sam.new_call(Server.trials.extend(kitchen.trial, march(14))),
      tess.new_call(Server.trials.extend(kitchen.trial, march(10))),
    )
    expect replies[0].status() == 200 and kitchen.last_day() == march(14)
  })
}

// ## The page

fn Kitchen.open(self, person: TestClient) -> BrowserTab { person.open_tab("/trials/{@trial}") }

fn fill_in(tab: BrowserTab, last_day: Date) {
  tab.click("Give it more days…")
  tab.type("New last day", "{last_day}")
}

fn listed(tab: BrowserTab) -> List<Text> { tab.texts(css(".more-days li")) }

test "a steward is told why a day won't do, and gives more days once though the reply is lost"
    with scenarios, test_tabs {
  play(() => {
    kitchen = dishes_on_trial()
    jump_to(6, 10h)
    tab = kitchen.open(kitchen.sam)
    expect not tab.is_visible("Given more days")
    fill_in(tab, may(30))
    expect tab.has_text(css("dialog"), "Its last day is now Sun 7 Mar.")
    tab.click("Give it more days")
    expect tab.has_text(css("dialog"), "this one can't go past Sat 29 May.")

    tab.type("New last day", "2027-03-14")
    tab.set_network(:lost_reply(1))
    tab.click("Give it more days")
    wait(45s)
    expect tab.count(css("dialog")) == 0
    for reader in [tab, kitchen.open(kitchen.ann)] {
      expect listed(reader)
        == ["On Sat 6 Mar, Sam moved its last day from Sun 7 Mar to Sun 14 Mar."]
      expect reader.is_visible("Lapses after Sun 14 Mar")
      expect reader.has_text(css("aside"), "Day 6 of 14.")
    }

    tab.visit("/trials")
    expect tab.attribute(css(".calendar .bar"), "aria-label") == "Dishes, Mon 1 Mar to Sun 14 Mar"
    tab.visit("/news")
    expect tab.texts(css(".unread p"))[0] == given_until("Sun 14 Mar")
    expect tab.attribute(css(".news li:first-child a"), "href") == "/trials/{kitchen.trial}"
  })
}

test "a page that's out of date can't shorten a trial, and each time stays listed once it's over"
    with scenarios, test_tabs {
  play(() => {
    (tess, kitchen) = (second_steward(), dishes_on_trial())
    jump_to(6, 10h)
    kitchen.pick(march(10))
    tab = kitchen.open(kitchen.sam)
    fill_in(tab, march(12))
    expect tab.has_text(css("dialog"), "Its last day is now Wed 10 Mar.")
    tab.set_network(:late_request(5s))
    tab.click("Give it more days")
    tess.send(Server.trials.extend(kitchen.trial, march(14)))
    tab.set_network(:ok)
    wait(1m)
    expect tab.has_text(css("dialog"), "Its last day is now Sun 14 Mar. Pick a later one.")

    jump_to(15, 10h)
    later = kitchen.open(kitchen.bo)
    expect later.is_visible("Lapsed after Sun 14 Mar")
      and listed(later) == [
        "On Sat 6 Mar, Sam moved its last day from Sun 7 Mar to Wed 10 Mar.",
        "On Sat 6 Mar, Tess moved its last day from Wed 10 Mar to Sun 14 Mar.",
      ]
  })
}

test "a steward whose page was opened before midnight is told that the trial has lapsed"
    with scenarios, test_tabs {
  play(() => {
    kitchen = dishes_on_trial()
    jump_to(7, 23h + 58m)
    wait(1m)
    tab = kitchen.open(kitchen.sam)
    fill_in(tab, march(8))
    jump_to(8, 0s)
    tab.click("Give it more days")
    wait(2s)
    expect tab.has_text(css("body"), "This trial lapsed after Sun 7 Mar.")
    expect wordings(kitchen.bo, march(8)) == ["Within a day."]
  })
}

test "there's no button for a housemate, or on a trial that's booked or decided"
    with scenarios, test_tabs {
  play(() => {
    kitchen = dishes_on_trial()
    Kitchen { sam, ann, trial, .. } = kitchen
    jump_to(6, 10h)
    pets = started(sam, proposed_rule(ann, "Pets", "No snakes."), 10)
    expect not kitchen.open(ann).is_visible("Give it more days…")
    expect not sam.open_tab("/trials/{pets}").is_visible("Give it more days…")
    sam.send(Server.trials.decide(trial, each(:kept, :ended_early), ""))
    expect not kitchen.open(sam).is_visible("Give it more days…")
  })
}
