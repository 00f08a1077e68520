// The morning mail, when the relay or the server fails.
import server/scenarios { checkpoint, kill, set_peer, start, wait }
import ./account
import ./helpers/accounts { id_of }
import ./helpers/actions { move_to, proposed }
import ./helpers/dates { jump_to, march }
import ./helpers/houses { Kitchen, dishes_on_trial }
import ./helpers/inboxes { Received, morning, outline, received, shown_ids }
import ./main { play }
import ./news
import ./people
import ./trials

// Holds this day's round while the relay is down, and leaves it down.
fn outage_from(day: Int) {
  set_peer("smtp", :down)
  expect morning(day).is_empty()
}

fn after_outage() -> List<Received> {
  since = checkpoint()
  set_peer("smtp", :ok)
  wait(5m)
  received(since)
}

test "a late mail says what's true when it's sent, and doesn't go to a closed account"
    with scenarios {
  play(() => {
    Kitchen { sam, trial, .. } = dishes_on_trial()
    _ = morning(2)
    outage_from(5)
    wait(2h)
    sam.send(Server.trials.decide(trial, :kept, ""))
    sam.send(Server.people.set_disabled(id_of(sam, "Bo"), true))
    wait(2h)
    mails = after_outage()
    expect outline(mails) == [("ann", 0, 1), ("steward", 0, 1)]
    expect mails.all(
      it => it.text.contains("The trial was made permanent. Dishes reads “Before bed.”")
    )
    expect morning(6).is_empty()
  })
}

test "a late mail doesn't warn of a trial that has since been given more days" with scenarios {
  play(() => {
    Kitchen { sam, trial, .. } = dishes_on_trial()
    _ = morning(2)
    outage_from(6)
    sam.send(Server.trials.extend(trial, march(14)))
    expect outline(after_outage()) == [("ann", 0, 1), ("bo", 0, 1), ("steward", 0, 1)]
    expect morning(7).is_empty()
  })
}

fn stop_mail_to_bo(kitchen: Kitchen) {
  Kitchen { sam, bo, .. } = kitchen
  match each(0..4) {
    0 => bo.send(Server.news.mark_read(shown_ids(bo)))
    1 => bo.send(Server.account.set_morning_mail(false))
    2 => sam.send(Server.people.set_role(id_of(sam, "Bo"), :newcomer))
    else => sam.send(Server.people.set_disabled(id_of(sam, "Bo"), true))
  }
}

test "a late mail is dropped if nothing is left, or its person may no longer have it"
    with scenarios {
  play(() => {
    kitchen = dishes_on_trial()
    outage_from(2)
    stop_mail_to_bo(kitchen)
    expect outline(after_outage()) == [("ann", 0, 2), ("steward", 0, 3)]
  })
}

// Only Bo has the mail on, and the test plays the relay by hand. It's March 2, and the round is
// due.
fn with_relay_by_hand() -> Kitchen {
  kitchen = dishes_on_trial()
  for other in [kitchen.sam, kitchen.ann] { other.send(Server.account.set_morning_mail(false)) }
  start(["SMTP=127.0.0.1:2525"])
  jump_to(2, 8h)
  kitchen
}

fn answer_until_data() {
  scenarios.listen_at("relay", 2525)
  expect say_as_relay("220 hello").starts_with("EHLO")
  expect say_as_relay("250 ok").starts_with("MAIL FROM")
  expect say_as_relay("250 ok").starts_with("RCPT TO:<bo@example.com>")
  expect say_as_relay("250 ok").starts_with("DATA")
}

fn is_whole_mail_sent() -> Bool { say_as_relay("354 go on").ends_with("\r\n.\r\n") }

test "a mail isn't let go if its person stopped being due it while the relay was slow"
    with scenarios {
  play(() => {
    kitchen = with_relay_by_hand()
    answer_until_data()
    is_stopped = each(false, true)
    if is_stopped { stop_mail_to_bo(kitchen) }
    expect is_whole_mail_sent() == not is_stopped
  })
}

test "a mail is sent again after one crash before the relay's reply, but not after two"
    with scenarios {
  play(() => {
    _ = with_relay_by_hand()
    for _ in 0..2 {
      answer_until_data()
      expect is_whole_mail_sent()
      kill()
      start([])
    }

    scenarios.listen_at("relay", 2525)
    expect say_as_relay("220 hello").is_empty()
  })
}

test "a copy that the relay reads and then puts off isn't one of the two" with scenarios {
  play(() => {
    _ = with_relay_by_hand()
    for _ in 0..4 {
      answer_until_data()
      expect is_whole_mail_sent()
      _ = say_as_relay("451 try later")
      scenarios.close("relay")
    }
  })
}

fn say_as_relay(line: Str) -> Text {
  scenarios.write("relay", "{line}\r\n", 10m).map(reply => reply.body).join("")
}

test "whoever had nothing due at the round waits for the next, though the others' mail is late"
    with scenarios {
  play(() => {
    Kitchen { ann, bo, dishes, .. } = dishes_on_trial()
    bo.send(Server.news.mark_read(shown_ids(bo)))
    outage_from(2)
    _ = proposed(ann, dishes, "At once.")
    expect outline(after_outage()) == [("ann", 0, 2), ("steward", 0, 4)]
    expect outline(morning(3)) == [("bo", 0, 1)]
  })
}

test "a mail is tried until midnight, and then its items go in the next" with scenarios {
  play(() => {
    _ = dishes_on_trial()
    outage_from(2)
    wait(15h + 54m)
    all_three: List<(Text, Int, Int)> = [("ann", 0, 2), ("bo", 0, 3), ("steward", 0, 3)]
    if each(false, true) {
      expect outline(after_outage()) == all_three and morning(3).is_empty()
    } else {
      wait(6m)
      expect after_outage().is_empty() and outline(morning(3)) == all_three
    }
  })
}

test "a new time zone or a restart during an outage still leaves one mail each" with scenarios {
  play(() => {
    sam = dishes_on_trial().sam
    outage_from(5)
    move_to(sam, "America/New_York")
    kill()
    start([])
    expect outline(after_outage()) == [("ann", 1, 2), ("bo", 1, 3), ("steward", 1, 3)]
    expect morning(5, hour: 13).is_empty()
  })
}

test "a server that was stopped for days sends one mail each, and a restart sends no more"
    with scenarios {
  play(() => {
    _ = dishes_on_trial()
    _ = morning(4)
    scenarios.send_sigterm()
    jump_to(9, 14h)
    since = checkpoint()
    start([])
    wait(1m)
    mails = received(since)
    expect outline(mails) == [("ann", 0, 1), ("bo", 0, 1), ("steward", 0, 1)]
    expect mails.all(it => it.text.starts_with("Mon 8 Mar: Dishes\nThe trial lapsed."))
    jump_to(9, 15h)
    start([])
    wait(5m)
    expect received(since) == mails
  })
}

test "setting the clock back repeats no date's round, and holds up no other" with scenarios {
  play(() => {
    _ = dishes_on_trial()
    expect morning(5).size == 3 and morning(7).size == 3
    expect morning(5).is_empty()
    expect outline(morning(6)) == [("ann", 1, 0), ("bo", 1, 0), ("steward", 1, 0)]
    expect morning(7).is_empty()
  })
}

test "a relay that never says that it took a mail gets it only twice" with scenarios {
  play(() => {
    (_, since) = (dishes_on_trial(), checkpoint())
    set_peer("smtp", each(scenarios.PeerResponse.drop, :stall))
    _ = morning(2)
    wait(1h)
    expect received(since).map(it => it.name) == ["ann", "ann", "bo", "bo", "steward", "steward"]
    expect after_outage().is_empty()
    expect outline(morning(3)) == [("ann", 0, 2), ("bo", 0, 3), ("steward", 0, 3)]
  })
}

test "a mail that the relay refuses covers nothing" with scenarios {
  play(() => {
    _ = dishes_on_trial()
    set_peer("smtp", :status(550))
    expect morning(2).is_empty() and after_outage().is_empty()
    expect outline(morning(3)) == [("ann", 0, 2), ("bo", 0, 3), ("steward", 0, 3)]
  })
}

test "an item that's read while its mail is on the way stays read" with scenarios {
  play(() => {
    kitchen = dishes_on_trial()
    set_peer("smtp", :slow(3m))
    _ = morning(2)
    kitchen.bo.send(Server.news.mark_read(shown_ids(kitchen.bo)[..2]))
    _ = proposed(kitchen.ann, kitchen.dishes, "At once.")
    _ = after_outage()
    expect kitchen.unread() == [4, 2, 2]
    expect outline(morning(3)) == [("bo", 0, 1), ("steward", 0, 1)]
  })
}

test "whatever fails during a round, everyone gets their mail, and at most twice" with scenarios {
  set_time_limit(5m)
  play(() => {
    (kitchen, since) = (dishes_on_trial(), checkpoint())
    simulate(() => {
      jump_to(2, 8h)
      wait(12s)
    })

    wait(30m)
    (mails, counted) = (outline(received(since)), scenarios.stored_rows("copies"))
    next_mails = outline(morning(3))
    for (name, expected) in [
      ("Ann", ("ann", 0, 2)), ("Bo", ("bo", 0, 3)), ("Sam", ("steward", 0, 3)),
    ] {
      got = mails.filter(it => it.0 == expected.0)
      expect got.size <= 2 and got.all(it => it == expected)

      // Two tries that are cut off at their last line look just like two that arrived.
      if got.is_empty() {
        id = id_of(kitchen.sam, name)
        expect counted.any(row => row.key.contains(id) and row.value == "2")
        expect next_mails.has(expected)
      }
    }

    expect kitchen.unread() == [3, 2, 3]
  })
}

test "news works with no mail set up, and the mail catches up once it is" with scenarios {
  play(() => {
    kitchen = dishes_on_trial()
    start(["MAIL_FROM="])
    expect morning(2).is_empty() and kitchen.unread() == [3, 2, 3]
    jump_to(3, 7h)
    start(["MAIL_FROM=app@example.com"])
    expect outline(morning(3)) == [("ann", 0, 2), ("bo", 0, 3), ("steward", 0, 3)]
  })
}

test "odd text in a wording can't stop a mail, or end it early" with scenarios {
  play(() => {
    Kitchen { ann, dishes, .. } = dishes_on_trial()
    _ = proposed(
      ann,
      dishes,
      each("a\u{0}b\u{1b}", "a\r\n.\r\nQUIT\r\n", "a\rb\n.\n", "🍽".repeat(600)),
    )
    mails = morning(2)
    expect outline(mails) == [("ann", 0, 2), ("bo", 0, 4), ("steward", 0, 4)]
    expect mails.all(it => it.text.ends_with("https://app.example/account\n"))
  })
}
