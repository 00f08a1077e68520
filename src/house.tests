import test_tabs { css }
import server/scenarios { TestClient, wait }
import ./book
import ./cards
import ./helpers/accounts { signed_in }
import ./helpers/actions { add_quiet_hours, move_to, proposed, started, write_in }
import ./helpers/dates { march, skip_days }
import ./main { play }
import ./notes
import ./trials

// A scene starts at 09:00 UTC, which is 23:00 the day before in Honolulu.
test "a time zone can't take the book back a day, unless it's empty" with scenarios {
  play(() => {
    sam = signed_in("steward")
    expect move_to(sam, "Mars/Olympus") fails e and e.message == "Choose a time zone from the list."
    move_to(sam, "Pacific/Honolulu")
    move_to(sam, "UTC")
    _ = add_quiet_hours(sam)
    expect move_to(sam, "Pacific/Honolulu") fails e and e.message.contains("still yesterday")
    wait(1h)
    move_to(sam, "Pacific/Honolulu")
  })
}

const would_lapse =
  "That would make the trial of “Dishes” lapse. Decide it first, or change the time zone later."

fn dishes_trial(steward: TestClient, first_day: Int, length: Int) -> Text {
  dishes = write_in(steward, "Dishes", "Wash up.")
  started(steward, proposed(steward, dishes, "Dry up too.", length: length), first_day)
}

test "nothing is saved if the new zone would make a running trial lapse" with scenarios {
  play(() => {
    sam = signed_in("steward")
    (id, was) = (dishes_trial(sam, 1, 1), sam.send(Server.house.details()))
    scenarios.move_clock(7h)
    wanted = Details { name: "12 Alder Road", time_zone: "Asia/Tokyo" }
    moving = Server.house.set_up(Edit.of(was, wanted))
    expect sam.send(moving) fails e and e.message == would_lapse
    expect sam.send(Server.house.details()) == was
    sam.send(Server.trials.decide(id, :kept, ""))
    _ = sam.send(moving)
    expect sam.send(Server.house.details()) == wanted
  })
}

test "moving to where it's already tomorrow ends today at once" with scenarios {
  play(() => {
    sam = signed_in("steward")
    id = dishes_trial(sam, 1, 2)
    scenarios.move_clock(7h)
    move_to(sam, "Asia/Tokyo")
    expect sam.send(Server.house.today()) == march(2)
    expect sam.send(Server.cards.one(id)).card.stage is :about_to_lapse
    expect move_to(sam, "UTC") fails e and e.message.contains("still yesterday")
  })
}

test "a move across the date line can't skip a booked trial" with scenarios {
  play(() => {
    sam = signed_in("steward")
    move_to(sam, "Pacific/Pago_Pago")
    scenarios.move_clock(25h + 30m)  // It's 23:30 on March 1 there.
    id = dishes_trial(sam, 2, 1)
    expect move_to(sam, "Pacific/Kiritimati") fails e and e.message == would_lapse
    sam.send(Server.trials.decide(id, :called_off, ""))
    move_to(sam, "Pacific/Kiritimati")
    expect sam.send(Server.house.today()) == march(3)
  })
}

test "a trial that has lapsed or been ended early doesn't hold up a new zone" with scenarios {
  play(() => {
    sam = signed_in("steward")
    _ = dishes_trial(sam, 1, 1)
    id = started(sam, proposed(sam, add_quiet_hours(sam), "Hush."), 1)
    scenarios.move_clock(31h)
    sam.send(Server.trials.decide(id, :ended_early, ""))
    move_to(sam, "Asia/Tokyo")
    expect sam.send(Server.house.today()) == march(3)
  })
}

// New York's clocks go forward on March 14, so that day runs from 05:00 to 04:00 UTC.
test "a day ends at the house's midnight when the clocks change" with scenarios {
  play(() => {
    sam = signed_in("steward")
    move_to(sam, "America/New_York")
    skip_days(12)
    (delay, day) = each((19h + 55m, 13), (20h, 14), (42h + 55m, 14), (43h, 15))
    scenarios.move_clock(delay)
    expect sam.send(Server.house.today()) == march(day)
  })
}

test "everything goes by the house's date while UTC has another" with scenarios {
  play(() => {
    sam = signed_in("steward")
    move_to(sam, "Asia/Tokyo")
    scenarios.move_clock(7h)
    quiet = add_quiet_hours(sam)
    id = started(sam, proposed(sam, quiet, "Hush."), 2)
    sam.send(Server.notes.add(id, :working, "Fine."))
    dates = [
      sam.send(Server.notes.on_trial(id))[0].day,
      sam.send(Server.book.on_day(none)).today,
      sam.send(Server.book.story(quiet)).today,
      sam.send(Server.cards.open()).today,
      sam.send(Server.cards.settled()).today,
      sam.send(Server.cards.one(id)).today,
    ]
    expect dates.all(date => date == march(2))
    expect sam.send(Server.cards.for_rule(quiet))[0].stage is :running
  })
}

test "the steward names the house, and the book goes by its date" with scenarios, test_tabs {
  play(() => {
    tab = signed_in("steward").open_tab("/house")
    tab.type("House name", "12 Alder Road")
    tab.type("Time zone", "pago")
    tab.click("Pacific/Pago Pago")
    tab.click("Save")
    tab.click("Rule book")
    expect tab.texts(css(".brand")) == ["12 Alder Road"]
    expect tab.is_visible("Sunday, February 28, 2027")
  })
}
