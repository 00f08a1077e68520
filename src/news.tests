import tasks
import test_tabs { css }
import server/scenarios { wait }
import ./helpers/accounts { joined, moved_in, signed_in }
import ./helpers/actions { proposed, proposed_rule, reworded, started, write_in }
import ./helpers/dates { jump_to }
import ./helpers/houses { Kitchen, dishes_on_trial, first_three }
import ./helpers/inboxes { headlines, shown_ids }
import ./main { play }
import ./proposals
import ./rules
import ./trial { Verdict }
import ./trials

const lapse = "8 Mar, Dishes: The trial lapsed. Dishes reads “Within a day.”"

test "a lapse is news from the day after the trial's last, and an item is news for 30 days"
    with scenarios {
  play(() => {
    bo = dishes_on_trial().bo
    expect headlines(bo) == first_three
    jump_to(7, 23h + 59m)
    expect headlines(bo) == first_three
    for day in [8, 30] {
      jump_to(day, 0s)
      expect headlines(bo) == [Text(lapse)] + first_three
    }

    jump_to(31, 0s)
    expect headlines(bo) == [lapse]
  })
}

test "a lapse says so if another trial begins that day, but not if that was called off"
    with scenarios {
  play(() => {
    Kitchen { sam, bo, dishes, .. } = dishes_on_trial()
    next = started(sam, proposed(bo, dishes, "At once.", 3), 8)
    older = [Text("1 Mar, Dishes: Bo proposed “At once.”")] + first_three
    jump_to(6, 10h)
    expect headlines(bo) == older

    is_called_off = each(false, true)
    if is_called_off { sam.send(Server.trials.decide(next, :called_off, "")) }
    jump_to(8, 10h)
    newer: List<Text> = if is_called_off {
      [lapse]
    } else {
      [
        "8 Mar, Dishes: A trial began, planned to run until Wed 10 Mar: “At once.”",
        "8 Mar, Dishes: The trial lapsed. Another trial has begun, so Dishes reads “At once.”",
      ]
    }

    expect headlines(bo) == newer + older
  })
}

test "a lapse gives the book's wording for its own day, whatever is done then or later"
    with scenarios {
  play(() => {
    sam = signed_in("steward")
    _ = started(sam, proposed_rule(sam, "Pets", "No snakes."), 1)
    no_rule = "3 Mar, Pets: The trial lapsed. There's no such rule in the book."
    jump_to(3, 10h)
    expect headlines(sam)[0] == no_rule

    (day, told) = each((3, "3 Mar, Pets: The trial lapsed. Pets reads “Cats only.”"), (4, no_rule))
    jump_to(day, 11h)
    _ = write_in(sam, "Pets", "Cats only.")
    expect headlines(sam)[..2] == ["{day} Mar, Pets: The rule was written in as “Cats only.”", told]
  })
}

test "a trial that's kept is news at once, and one that's ended early is news at midnight"
    with scenarios {
  play(() => {
    Kitchen { sam, trial, .. } = dishes_on_trial()
    jump_to(3, 10h)
    (verdict, added_today, told) = each(
      (Verdict.kept, 1, "3 Mar, Dishes: The trial was made permanent. Dishes reads “Before bed.”"),
      (
        Verdict.ended_early,
        0,
        "4 Mar, Dishes: The trial was ended early. Dishes reads “Within a day.”",
      ),
    )
    sam.send(Server.trials.decide(trial, verdict, "We talked."))
    jump_to(3, 23h + 59m)
    expect headlines(sam).size == 3 + added_today
    for day in [4, 9] {
      jump_to(day, 0s)
      expect headlines(sam) == [Text(told)] + first_three
    }
  })
}

test "declining and retiring are news, and rewording and withdrawing aren't" with scenarios {
  play(() => {
    (sam, bo) = (signed_in("steward"), moved_in("Bo"))
    bins = write_in(sam, "Bins", "Sundays.")
    sam.send(Server.proposals.decline(proposed(bo, bins, "Never."), "They smell."))
    sam.send(Server.proposals.decline(proposed(bo, bins, "Later."), "\u{200b}"))
    offer = reworded(bo, proposed(bo, bins, "Mondays."), "Fridays.")
    bo.send(Server.proposals.withdraw(offer.value.id))
    sam.send(Server.rules.retire(bins))
    _ = write_in(sam, "Bins", "Daily.")
    expect headlines(bo).reversed() == [
      "1 Mar, Bins: The rule was written in as “Sundays.”",
      "1 Mar, Bins: Bo proposed “Never.”",
      "1 Mar, Bins: Bo's proposal was declined: “They smell.”",
      "1 Mar, Bins: Bo proposed “Later.”",
      "1 Mar, Bins: Bo's proposal was declined.",
      "1 Mar, Bins: Bo proposed “Fridays.”",
      "1 Mar, Bins: The rule was retired.",
      "1 Mar, Bins: The rule was written in as “Daily.”",
    ]
  })
}

test "the News page has each item's rule, date and link" with scenarios, test_tabs {
  play(() => {
    tab = signed_in("steward").open_tab("/")
    tab.click("News")
    expect tab.is_visible("There's no news")

    Kitchen { dishes, trial, .. } = dishes_on_trial()
    jump_to(8, 10h)
    tab.reload()
    expect tab.texts(css(".news h2")) == ["Dishes", "Dishes", "Dishes", "Dishes"]
    expect tab.texts(css(".news small")) == ["Mon 8 Mar", "Mon 1 Mar", "Mon 1 Mar", "Mon 1 Mar"]
    expect tab.texts(css(".news p")) == [
      "The trial lapsed. Dishes reads “Within a day.”",
      "A trial began, planned to run until Sun 7 Mar: “Before bed.”",
      "Ann proposed “Before bed.”",
      "The rule was written in as “Within a day.”",
    ]
    expect tab.attribute(css(".news li:first-child a"), "href") == "/trials/{trial}"
    expect tab.attribute(css(".news li:last-child a"), "href") == "/rules/{dishes}"
  })
}

// ## Unread items

test "every item is unread but the making of one's own proposal, even for someone new"
    with scenarios {
  play(() => {
    kitchen = dishes_on_trial()
    expect kitchen.unread() == [3, 2, 3]
    kitchen.sam.send(Server.proposals.decline(proposed(kitchen.bo, kitchen.dishes, "Never."), ""))
    expect kitchen.unread() == [5, 4, 4]
    jump_to(30, 10h)
    expect moved_in("Cy").send(Server.news.unread_count()) == 6
    jump_to(31, 10h)
    for name in ["steward", "ann", "bo"] {  // Their sessions have run out by now.
      expect signed_in(name).send(Server.news.unread_count()) == 1
    }
  })
}

test "marking all as read leaves an item that came while the press was on its way"
    with scenarios, test_tabs {
  play(() => {
    kitchen = dishes_on_trial()
    tab = kitchen.bo.open_tab("/news")
    expect tab.count(css(".unread")) == 3 and tab.texts(css("nav .badge")) == ["3 unread"]
    tab.set_network(:late_request(5s))
    tab.click("Mark all as read")
    _ = proposed(kitchen.ann, kitchen.dishes, "At once.")
    tab.set_network(:ok)
    wait(1m)
    expect kitchen.unread() == [4, 2, 1]
    expect tab.texts(css(".unread p")) == ["Ann proposed “At once.”"]
    expect tab.texts(css("nav .badge")) == ["1 unread"]

    tab.click("Mark all as read")
    expect tab.count(css(".unread, nav .badge")) == 0 and tab.count(css(".news li")) == 4
    expect tab.is_disabled("Mark all as read")
  })
}

test "people who mark their news at once each keep their own marks, through a restart"
    with scenarios {
  play(() => {
    kitchen = dishes_on_trial()
    ids = shown_ids(kitchen.bo)
    _ = tasks.all(
      () => kitchen.bo.send(Server.news.mark_read(ids[..1])),
      () => kitchen.bo.send(Server.news.mark_read(ids[1..2])),
      () => kitchen.ann.send(Server.news.mark_read(ids)),
    )
    scenarios.start([])
    expect kitchen.unread() == [3, 0, 1]
  })
}

test "an item can't be marked before it's news, or by someone who hasn't been let in"
    with scenarios {
  play(() => {
    (kitchen, mal) = (dishes_on_trial(), joined("mal"))
    kitchen.bo.send(Server.news.mark_read(["lapsed-{kitchen.trial}", "nonsense"]))
    expect scenarios.stored_rows("marks").is_empty()
    expect mal.send(Server.news.latest()) fails e and e.code == "not_let_in"
    expect mal.send(Server.news.unread_count()) fails e and e.code == "not_let_in"
    expect mal.send(Server.news.mark_read(shown_ids(kitchen.bo))) fails e and e.code == "not_let_in"
  })
}
