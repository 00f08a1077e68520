// The morning mail, while nothing goes wrong. late_mail.tests has the faults.
import server/scenarios { checkpoint }
import ../share/moods { Mood }
import ./account
import ./helpers/accounts { joined, mailed_code }
import ./helpers/actions { move_to, proposed, started }
import ./helpers/dates { jump_to }
import ./helpers/houses { Kitchen, dishes_on_trial }
import ./helpers/inboxes { Received, morning, outline, shown_ids }
import ./main { play }
import ./news
import ./notes
import ./people
import ./trials

const closing =
  "You can turn this morning mail off or on under Your account.\nhttps://app.example/account\n"

test "the house is told of a trial, warned on its last three days, and told that it lapsed"
    with scenarios {
  play(() => {
    kitchen = dishes_on_trial()
    link: Text = "https://app.example/trials/{kitchen.trial}"
    first = morning(2)
    expect outline(first) == [("ann", 0, 2), ("bo", 0, 3), ("steward", 0, 3)]
    expect kitchen.unread() == [3, 2, 3]
    expect first[1].text == """
      Mon 1 Mar: Dishes
      The rule was written in as “Within a day.”
      https://app.example/rules/{kitchen.dishes}

      Mon 1 Mar: Dishes
      Ann proposed “Before bed.”
      {link}

      Mon 1 Mar: Dishes
      A trial began, planned to run until Sun 7 Mar: “Before bed.”
      {link}

      {closing}
      """

    expect morning(3).is_empty()
    since = checkpoint()
    kitchen.bo.send(Server.notes.add(kitchen.trial, :working, "Clean sink"))
    expect morning(4).is_empty()
    for day in 5..=7 {
      warned = morning(day)
      expect outline(warned) == [("ann", 1, 0), ("steward", 1, 0)]
      expect warned[0].text == warned[1].text and warned[0].text == """
        About to lapse: Dishes
        “Before bed.”
        Its last day is Sun 7 Mar. How it's going: 1 working.
        {link}

        {closing}
        """
    }

    told = morning(8)
    expect outline(told) == [("ann", 0, 1), ("bo", 0, 1), ("steward", 0, 1)]
    expect told.all(
      it => it.text.starts_with(
        "Mon 8 Mar: Dishes\nThe trial lapsed. Dishes reads “Within a day.”\n"
      )
    )
    expect morning(9).is_empty()
    expect since.places_reached("Clean sink").is_empty()
  })
}

test "a steward is warned whatever their notes, and a housemate again once theirs is deleted"
    with scenarios {
  play(() => {
    Kitchen { sam, ann, bo, trial, .. } = dishes_on_trial()
    for (author, mood) in [
      (sam, Mood.mixed),
      (ann, Mood.working),
      (bo, Mood.working),
      (bo, Mood.not_working),
    ] {
      author.send(Server.notes.add(trial, mood, "Hm."))
    }

    warned = morning(5)
    expect outline(warned) == [("ann", 0, 2), ("bo", 0, 3), ("steward", 1, 3)]
    expect warned[2].text.starts_with("About to lapse")
    expect warned[2].text.contains("How it's going: 1 working, 1 mixed, 1 not working.")
    ann.send(Server.notes.delete(trial, ann.send(Server.notes.on_trial(trial))[2].id))
    expect outline(morning(6)) == [("ann", 1, 0), ("steward", 1, 0)]
  })
}

test "what someone has marked as read isn't mailed to them" with scenarios {
  play(() => {
    Kitchen { ann, bo, dishes, .. } = dishes_on_trial()
    shown = shown_ids(bo)
    _ = proposed(ann, dishes, "At once.")
    bo.send(Server.news.mark_read(shown))
    mails = morning(2)
    expect outline(mails) == [("ann", 0, 2), ("bo", 0, 1), ("steward", 0, 4)]
    expect mails[1].text.contains("Ann proposed “At once.”")
  })
}

test "a mail gives the newest 20 items, and the rest are counted and covered" with scenarios {
  play(() => {
    kitchen = dishes_on_trial()
    (added, more) = each((17, 0), (18, 1), (25, 8))
    for i in 1..=added { _ = proposed(kitchen.ann, kitchen.dishes, "Idea {i}.") }
    mails = morning(2)
    expect outline(mails) == [("ann", 0, 2), ("bo", 0, 20), ("steward", 0, 20)]
    lines = mails[1].text.lines()
    ideas = List.filled_by(added, i => Text("Ann proposed “Idea {i + 1}.”"))
    expect lines.filter(it => it.contains("“Idea")).join("|")
      == ideas[max(0, added - 20)..].join("|")
    expect lines.has("The News page has {more} more, from before these.") == (more > 0)
    expect morning(3).is_empty() and kitchen.unread() == [3 + added, 2, 3 + added]
  })
}

test "a short trial that follows another is warned of on its first day" with scenarios {
  play(() => {
    Kitchen { sam, bo, dishes, .. } = dishes_on_trial()
    _ = started(sam, proposed(bo, dishes, "At once.", 3), 8)
    _ = morning(2)
    mails = morning(8)
    expect outline(mails) == [("ann", 1, 2), ("bo", 1, 2), ("steward", 1, 2)]
    for Received { text, .. } in mails {
      expect text.starts_with(
        "About to lapse: Dishes\n“At once.”\nIts last day is Wed 10 Mar. How it's going: no notes."
      )
      expect text.contains("Another trial has begun") and not text.contains("Within a day.")
    }
  })
}

test "a trial that's made permanent is told once, and warned of no more" with scenarios {
  play(() => {
    Kitchen { sam, trial, .. } = dishes_on_trial()
    _ = morning(5)
    sam.send(Server.trials.decide(trial, :kept, ""))
    mails = morning(6)
    expect outline(mails) == [("ann", 0, 1), ("bo", 0, 1), ("steward", 0, 1)]
    expect mails.all(
      it => it.text.contains("The trial was made permanent. Dishes reads “Before bed.”")
    )
    expect morning(7).is_empty() and morning(8).is_empty()
  })
}

test "a trial that's ended early is told the next day, and never warned of" with scenarios {
  play(() => {
    Kitchen { sam, trial, .. } = dishes_on_trial()
    _ = morning(3)
    sam.send(Server.trials.decide(trial, :ended_early, ""))
    mails = morning(4)
    expect outline(mails) == [("ann", 0, 1), ("bo", 0, 1), ("steward", 0, 1)]
    expect mails.all(
      it => it.text.contains("The trial was ended early. Dishes reads “Within a day.”")
    )
    for day in 5..=8 { expect morning(day).is_empty() }
  })
}

test "the mail follows the house's clock, and a new time zone brings no second round"
    with scenarios {
  play(() => {
    Kitchen { sam, ann, dishes, .. } = dishes_on_trial()
    expect morning(5).size == 3
    jump_to(5, 12h)
    move_to(sam, "America/New_York")
    expect morning(5, hour: 13).is_empty() and morning(6, hour: 8).is_empty()
    expect outline(morning(6, hour: 13)) == [("ann", 1, 0), ("bo", 1, 0), ("steward", 1, 0)]
    _ = morning(13, hour: 13)
    jump_to(13, 20h)
    _ = proposed(ann, dishes, "At once.")
    expect outline(morning(14, hour: 12)) == [("bo", 0, 1), ("steward", 0, 1)]
  })
}

test "only housemates who have moved in and have the mail on are mailed" with scenarios {
  play(() => {
    Kitchen { sam, bo, .. } = dishes_on_trial()
    (_, since) = (joined("mal"), checkpoint())
    sam.send(Server.people.invite("Uma", "uma@example.com"))
    _ = mailed_code("uma", since)
    bo.send(Server.account.set_morning_mail(false))
    expect outline(morning(2)) == [("ann", 0, 2), ("steward", 0, 3)]
    expect bo.send(Server.news.unread_count()) == 3
    expect morning(3).is_empty()
    jump_to(3, 15h)
    bo.send(Server.account.set_morning_mail(true))
    expect outline(morning(4)) == [("bo", 0, 3)]
  })
}
