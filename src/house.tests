import test_tabs { css }
import server/scenarios { TestClient, wait }
import ./account { signed_in }
import ./main { play }
import ./rules { add_quiet_hours }

pub fn move_to(steward: TestClient, time_zone: Str) {
  was = steward.send(Server.house.details())
  _ = steward.send(Server.house.set_up(Edit.of(was, Details { ..was, time_zone })))
}

// A scene starts at 09:00 UTC, which is 23:00 the day before in Honolulu.
test "a time zone can't take the book back a day, unless it's empty" with scenarios {
  play(() => {
    sam = signed_in("steward")
    expect move_to(sam, "Mars/Olympus") fails e and e.message == "Choose a time zone from the list."
    move_to(sam, "Pacific/Honolulu")
    move_to(sam, "UTC")
    _ = add_quiet_hours(sam)
    expect move_to(sam, "Pacific/Honolulu") fails e and e.message.contains("still yesterday")
    wait(1h)
    move_to(sam, "Pacific/Honolulu")
  })
}

test "the steward names the house, and the book goes by its date" with scenarios, test_tabs {
  play(() => {
    tab = signed_in("steward").open_tab("/house")
    tab.type("House name", "12 Alder Road")
    tab.type("Time zone", "pago")
    tab.click("Pacific/Pago Pago")
    tab.click("Save")
    tab.click("Rule book")
    expect tab.texts(css(".brand")) == ["12 Alder Road"]
    expect tab.is_visible("Sunday, February 28, 2027")
  })
}
