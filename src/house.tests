import server/scenarios { TestClient, wait }
import ./account { signed_in }
import ./main { play }
import ./rules { add_quiet_hours }

pub fn move_to(steward: TestClient, time_zone: Str) {
  was = steward.send(Server.house.details())
  _ = steward.send(Server.house.set_up(Edit.of(was, Details { ..was, time_zone })))
}

// A scene starts at 09:00 UTC, which is 23:00 the day before in Honolulu.
test "a time zone can't take the book back a day, unless it's empty" with scenarios {
  play(() => {
    sam = signed_in("steward")
    expect move_to(sam, "Mars/Olympus") fails e and e.message == "Choose a time zone from the list."
    move_to(sam, "Pacific/Honolulu")
    move_to(sam, "UTC")
    _ = add_quiet_hours(sam)
    expect move_to(sam, "Pacific/Honolulu") fails e and e.message.contains("still yesterday")
    wait(1h)
    move_to(sam, "Pacific/Honolulu")
  })
}
