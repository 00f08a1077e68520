import server/scenarios { kill, move_clock }
import ./cards
import ./helpers/accounts { invited, moved_in, signed_in }
import ./helpers/actions {
  add_quiet_hours, move_to, proposed, reworded, started, wordings, write_in,
}
import ./helpers/dates { jump_to, march, skip_days }
import ./helpers/houses { Kitchen, dishes_on_trial }
import ./helpers/races { first_wins, race }
import ./main { play }
import ./proposals

test "the old wording returns at the house's midnight, even if the server was down then"
    with scenarios {
  play(() => {
    sam = signed_in("steward")
    move_to(sam, "Asia/Tokyo")  // It's 18:00 there.
    id = started(sam, proposed(sam, add_quiet_hours(sam), "Hush.", length: 2), 1)
    move_clock(29h + 50m)
    expect wordings(sam) == ["Hush."]
    kill()
    move_clock(20m)
    scenarios.start([])
    expect wordings(sam) == ["Quiet after 11."] and wordings(sam, march(2)) == ["Hush."]
    expect sam.send(Server.trials.decide(id, :kept, "")) fails e
      and e.message.starts_with("This trial lapsed after Tue 2 Mar.")
  })
}

test "a trial that's made permanent on its last day stays" with scenarios {
  play(() => {
    sam = signed_in("steward")
    id = started(sam, proposed(sam, add_quiet_hours(sam), "Hush."), 1)
    skip_days(6)
    expect sam.send(Server.trials.decide(id, :ended_early, "")) fails e
      and e.message == "Today is already this trial's last day."
    sam.send(Server.trials.decide(id, :kept, ""))
    skip_days(1)
    expect wordings(sam) == ["Hush."] and wordings(sam, Date.of(9999, 12, 31)) == ["Hush."]
  })
}

test "a trial can be asked for and booked 365 days ahead, and no further" with scenarios {
  play(() => {
    sam = signed_in("steward")
    (furthest, too_far) =
      (Date { year: 2028, month: 2, day: 29 }, Date { year: 2028, month: 3, day: 1 })
    terms = rows.Terms { wording: "Hush.", length: 90, wished_day: furthest }
    id = sam.send(Server.proposals.propose(add_quiet_hours(sam), terms))
    offer = Seen.of(Offer { id, terms })
    expect sam.send(Server.trials.start(offer, too_far)) fails e
      and e.message.contains("within a year")
    sam.send(Server.trials.start(offer, furthest))
    edges = [(2, 28), (2, 29), (5, 28), (5, 29)]
    expect edges.flat_map(((month, day)) => wordings(sam, Date.of(2028, month, day)))
      == ["Quiet after 11.", "Hush.", "Hush.", "Quiet after 11."]
  })
}

test "of two stewards who start overlapping trials at once, exactly one succeeds" with scenarios {
  play(() => {
    (sam, (kim, _)) = (signed_in("steward"), invited("kim", :steward))
    quiet = add_quiet_hours(sam)
    replies = race(
      sam.new_call(Server.trials.start(proposed(sam, quiet, "Hush."), march(1))),
      kim.new_call(Server.trials.start(proposed(kim, quiet, "Party."), march(7))),
    )
    expect replies.count(reply => reply.status() == 200) == 1
    expect replies.count(reply => reply.contains("two can't share a day")) == 1
    expect wordings(sam, march(7)) == [if replies[0].status() == 200 { "Hush." } else { "Party." }]
  })
}

test "if a rewording races the start, only one of them happens" with scenarios {
  play(() => {
    (sam, ann) = (signed_in("steward"), moved_in("ann"))
    offer = proposed(ann, add_quiet_hours(sam), "Hush.")
    change = calls.Edit.of(offer.value.terms, rows.Terms { wording: "Party." })
    is_started = first_wins(
      sam.new_call(Server.trials.start(offer, march(1))),
      ann.new_call(Server.proposals.reword(offer.value.id, change)),
    )
    expect wordings(sam) == [if is_started { "Hush." } else { "Quiet after 11." }]
  })
}

test "if one steward keeps a trial as another ends it, only one of them decides" with scenarios {
  play(() => {
    (sam, (kim, _)) = (signed_in("steward"), invited("kim", :steward))
    id = started(sam, proposed(sam, add_quiet_hours(sam), "Hush."), 1)
    is_kept = first_wins(
      sam.new_call(Server.trials.decide(id, :kept, "")),
      kim.new_call(Server.trials.decide(id, :ended_early, "")),
    )
    expect wordings(sam, march(2)) == [if is_kept { "Hush." } else { "Quiet after 11." }]
  })
}

test "a trial that's running or booked can't be reworded, withdrawn or started again"
    with scenarios {
  play(() => {
    sam = signed_in("steward")
    offer = proposed(sam, add_quiet_hours(sam), "Hush.")
    id = started(sam, offer, each(1, 9))
    locked = "This trial has already been started, so its proposal is locked."
    expect reworded(sam, offer, "Party.") fails e and e.message == locked
    expect sam.send(Server.proposals.withdraw(id)) fails e and e.message == locked
    expect started(sam, offer, 20) fails e and e.message == locked
  })
}

test "only a steward starts or decides a trial, and not on a day that has passed" with scenarios {
  play(() => {
    (sam, ann) = (signed_in("steward"), moved_in("ann"))
    offer = proposed(ann, add_quiet_hours(sam), "Hush.")
    skip_days(1)
    expect started(ann, offer, 2) fails e and e.kind is :forbidden
    expect started(sam, offer, 1) fails e and e.message.starts_with("That day has passed.")
    id = started(sam, offer, 2)
    for verdict in Verdict.all {
      expect ann.send(Server.trials.decide(id, verdict, "")) fails e and e.kind is :forbidden
    }
  })
}

test "a proposal can't be started while its wording stands, but one that's booked is left alone"
    with scenarios {
  play(() => {
    (sam, (tess, _)) = (signed_in("steward"), invited("Tess", :steward))
    dishes = write_in(sam, "Dishes", "Within a day.")
    anns = started(sam, proposed(moved_in("Ann"), dishes, "Before bed."), 1)
    bos = proposed(moved_in("Bo"), dishes, each("Before bed.", "Before\u{200b} bed.\u{2800}"))
    booked = started(sam, proposed(tess, dishes, "Before bed."), 15)
    if each(true, false) {
      skip_days(1)
      sam.send(Server.trials.decide(anns, :kept, ""))
      for day in [2, 3, 22] {
        expect started(sam, bos, day) fails e and e.message == "That's what the rule already says."
      }

      expect sam.send(Server.cards.one(bos.value.id)).card.stage == :waiting
    } else {
      skip_days(7)
      expect sam.send(Server.cards.one(started(sam, bos, 8))).card.stage == :running
    }

    expect sam.send(Server.cards.one(booked)).card.stage == :booked
  })
}

test "a trial that has begun can't be called off" with scenarios {
  play(() => {
    Kitchen { sam, trial: id, .. } = dishes_on_trial()
    expect sam.send(Server.trials.decide(id, :called_off, "")) fails e
      and e.message == "This trial has already begun. You can end it early instead."
  })
}

test "a start is refused for its standing wording, even if its day has passed too" with scenarios {
  play(() => {
    Kitchen { sam, bo, dishes, trial: anns, .. } = dishes_on_trial()
    bos = proposed(bo, dishes, "Before bed.")
    jump_to(2, 10h)
    sam.send(Server.trials.decide(anns, :kept, ""))
    expect started(sam, bos, 1) fails e and e.message == "That's what the rule already says."
  })
}

test "if one steward keeps a wording as another books it for tomorrow, it isn't booked"
    with scenarios {
  play(() => {
    (sam, (kim, _)) = (signed_in("steward"), invited("kim", :steward))
    quiet = add_quiet_hours(sam)
    (id, again) = (started(sam, proposed(sam, quiet, "Hush."), 1), proposed(kim, quiet, "Hush."))

    // Until the first is kept, it's in the way. After that, its wording stands.
    replies = race(
      sam.new_call(Server.trials.decide(id, :kept, "")),
      kim.new_call(Server.trials.start(again, march(2))),
    )
    expect (replies[0].status(), replies[1].status()) == (200, 400)
    expect sam.send(Server.cards.one(again.value.id)).card.stage == :waiting
  })
}

test "a start is saved whole and once, even if the server crashes or its disk fails"
    with scenarios {
  play(() => {
    sam = signed_in("steward")
    offer = proposed(sam, add_quiet_hours(sam), "Hush.")
    same_call = sam.with_header("idempotency-key", "the-start")
    _ = simulate(() => same_call.post_call(Server.trials.start(offer, march(1))))
    _ = started(same_call, offer, 1)
    expect wordings(sam) == ["Hush."]
    expect reworded(sam, offer, "Party.") fails e and e.message.contains("locked")
  })
}
