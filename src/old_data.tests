// Today's server, on houses that an earlier build saved.
import calls { Edit }
import test_tabs { css }
import server/private_rows { Private }
import server/scenarios
import ./account
import ./helpers/accounts { id_of, mailed_code, signed_in }
import ./helpers/actions { proposed, started }
import ./helpers/dates { jump_to, march }
import ./helpers/inboxes { outline, received }
import ./helpers/old_builds {
  BeforeMoreDays, BeforeNews, OldNote, OldTerms, play_unstarted, save_as,
}
import ./main { scene_settings }
import ./news
import ./people
import ./reset
import ./roles { Role }
import ./rows { Heading }
import ./rules
import ./trials

// ## Before news, and before more days

// Dishes was written in on March 1, and tries Ann's proposal from then until the 7th.
fn save_dishes_trial() {
  save_as<BeforeNews>((db, tx, password) => {
    _ = db.add_person(edit tx, "sam", "sam", :steward, password)
    ann_id = db.add_person(edit tx, "ann", "ann", :housemate, password)
    _ = db.add_person(edit tx, "bo", "bo", :housemate, password)
    db.add_rule("1", "Dishes", "Within a day.")
    db.add_proposal("2", "1", ann_id, OldTerms { wording: "Before bed.", length: 7 })
    db.start_trial("2")
  })
}

test "a house from before there was news is mailed its last 30 days" with scenarios {
  play_unstarted(() => {
    save_dishes_trial()
    jump_to(9, 14h)
    since = scenarios.checkpoint()
    scenarios.start([])
    scenarios.wait(1m)
    mails = received(since)
    expect outline(mails) == [("ann", 0, 3), ("bo", 0, 4), ("sam", 0, 4)]
    expect mails.all(it => it.text.contains("Mon 8 Mar: Dishes\nThe trial lapsed."))
  })
}

test "a trial that an earlier build started is given more days, which outlast a restart"
    with scenarios, test_tabs {
  play_unstarted(() => {
    save_dishes_trial()
    save_as<BeforeMoreDays>((db, tx, _) => {  // Bo has since read the three items about it.
      bo = tx.members.list().items.first_where(it => it.name == "bo@example.com")
        else panic("no Bo")
      for item_id in ["written-1", "proposed-2", "begun-2"] {
        db.marks.insert((bo.id, item_id), :read)
      }
    })

    scenarios.start([])
    jump_to(6, 10h)
    (sam, bo) = (signed_in("sam"), signed_in("bo"))
    expect bo.send(Server.news.unread_count()) == 0
    sam.send(Server.trials.extend("2", march(14)))
    scenarios.kill()
    scenarios.start([])
    tab = bo.open_tab("/trials/2")
    expect tab.is_visible("Lapses after Sun 14 Mar")
    expect tab.texts(css(".more-days li"))
      == ["On Sat 6 Mar, sam moved its last day from Sun 7 Mar to Sun 14 Mar."]
    expect bo.send(Server.news.unread_count()) == 1
  })
}

// ## Text that today's rules would refuse

const unseen = "\u{200b}"

// Bo has been invited. His proposal "tried" is on trial, and has his note, and "waiting" waits.
fn save_invisible_text() {
  save_as<BeforeNews>((db, tx, _) => {
    db.house.name = unseen
    bo_id = db.add_person(edit tx, "bo", unseen, :housemate, none)
    db.add_rule("rule", unseen, unseen)
    for id in ["tried", "waiting"] {
      db.add_proposal(id, "rule", bo_id, OldTerms { wording: unseen })
    }

    db.start_trial("tried")
    note = OldNote { day: march(1), mood: :mixed, text: unseen }
    db.notes.insert(("tried", "1"), Private(bo_id, note))
  })
}

test "every page opens on invisible text, and people can put it right" with scenarios, test_tabs {
  play_unstarted(() => {
    save_invisible_text()
    scenarios.start(scene_settings())
    code = mailed_code("bo", scenarios.Checkpoint {})
    scenarios.anonymous().send(Server.reset.set_password(code, "a-password"))
    (sam, bo) = (signed_in("steward"), signed_in("bo"))
    tab = sam.open_tab("/")
    pages: List<(Text, Text)> = [
      ("/", "Rule book"),
      ("/trials", "Trials"),
      ("/news", "News"),
      ("/history", "History"),
      ("/house", "The house"),
      ("/account", "Your account"),
      ("/rules/new", "Write in an agreed rule"),
      ("/rules/propose", "Propose a new rule"),
      ("/rules/rule/propose", "Propose new wording"),
      ("/trials/waiting/edit", "Edit your proposal"),
      ("/trials/tried", "How it's going"),
      ("/trials/waiting", "Waiting since Mon 1 Mar"),
    ]
    for (address, heading) in pages {
      tab.visit(address)
      expect tab.texts(css("h1, h2")).has(heading)
    }

    for step in ["Decline…", "Decline", "This rule's history", "More for this rule", "Rename…"] {
      tab.click(step)
    }

    expect tab.value("Name") == unseen
    tab.type("Name", "Noise")
    tab.click("Save")
    expect tab.texts(css("h1")) == ["Noise"]

    sam.send(Server.people.set_role(id_of(sam, unseen), :steward))
    his_tab = bo.open_tab("/account")
    expect his_tab.value("Your name") == unseen
    his_tab.type("Your name", "Bo")
    his_tab.click("Change name")
    expect bo.send(Server.account.me()).name == "Bo"
  })
}

// ## Names that today's rules would refuse

const old_people: [(Str, Str, Role)] = [
  ("sam", "Sam", :steward),
  ("tess", "\u{202e}maS", :steward),
  ("ann", "Ann", :housemate),
  ("bo", "Ann\u{2800}", :housemate),
  ("cy", "Cy", :housemate),
  ("di", "Cy", :housemate),
]

// Each waits to be let in, and is then called by the last of these.
const old_newcomers: [(Str, Str, Str)] = [
  ("ed", "\u{202e}dE", "\u{202e}dE"),
  ("flo", "\u{202d}Ann", "Ann (2)"),
  ("gus", "Sam\u{fffc}", "Sam\u{fffc} (2)"),
]

// Each has its id, its name and its wording.
const old_rules: [(Str, Str, Str)] = [
  ("1", "Dishes", "Within a day."),
  ("2", "Dishes\u{2800}", "Within a week."),
  ("3", "\u{2800}", "\u{2800}"),
  ("4", "\u{202e}sniB", "On Mondays."),
  ("5", "Pets", "No pets."),
  ("6", "Pets", "No snakes."),
]

fn play_on_odd_names(scene: fn()) {
  play_unstarted(() => {
    save_as<BeforeNews>((db, tx, password) => {
      for (login, name, role) in old_people {
        _ = db.add_person(edit tx, login, name, role, password)
      }

      for (login, name, _) in old_newcomers {
        _ = db.add_person(edit tx, login, name, :newcomer, password)
      }

      _ = db.add_person(edit tx, "hal", "\u{202e}Ann", :housemate, none)
      for (id, title, wording) in old_rules { db.add_rule(id, title, wording) }
    })

    scenarios.start([])
    scene()
  })
}

test "a saved name stays through a new role or topic, or being saved again" with scenarios {
  play_on_odd_names(() => {
    sam = signed_in("sam")
    before = sam.send(Server.people.list())
    for person in before.filter(it => it.may_change and it.role is not :newcomer) {
      for role in [Role.steward, Role.housemate] {
        sam.send(Server.people.set_role(person.id, role))
      }

      for is_closed in [true, false] { sam.send(Server.people.set_disabled(person.id, is_closed)) }
    }

    sam.send(Server.people.invite("\u{202e}Ann", "hal@example.com"))
    for (login, name, _) in old_people {
      expect signed_in(login).send(Server.account.rename(Edit.of(name, name))) == name
    }

    expect sam.send(Server.people.list()).map(it => it.name) == before.map(it => it.name)

    for (id, title, _) in old_rules {
      if id == "3" { continue }  // Its name is blank, so a form has to fill that in.
      (was, now) = (Heading { title, topic: :kitchen }, Heading { title, topic: :other })
      expect sam.send(Server.rules.rename(id, Edit.of(was, now))) == now
    }
  })
}

test "a newcomer with such a name can be let in, but nobody can change to one" with scenarios {
  play_on_odd_names(() => {
    sam = signed_in("sam")
    for (login, name, name_inside) in old_newcomers {
      sam.send(Server.people.set_role(id_of(sam, name), :housemate))
      expect signed_in(login).send(Server.account.me()).name == name_inside
    }

    renaming = Server.account.rename(Edit.of("\u{202e}maS", "\u{202e}nnA"))
    expect signed_in("tess").send(renaming) fails e and e.message.contains("hidden characters")
  })
}

test "every page opens on such names, and their rules are tried and renamed"
    with scenarios, test_tabs {
  play_on_odd_names(() => {
    (sam, tess, bo) = (signed_in("sam"), signed_in("tess"), signed_in("bo"))
    tab = tess.open_tab("/")
    expect tab.texts(css(".rule h3")).sorted() == old_rules.map(it => Text(it.1)).sorted()
    for (id, title, _) in old_rules {
      trial_id = started(tess, proposed(bo, id, "Before bed."), 1)
      for address in ["/rules/{id}", "/trials/{trial_id}"] {
        tab.visit(address)
        expect tab.texts(css("h1")) == [title]
      }

      expect tab.has_text(css("main"), "Ann\u{2800} proposed this")
    }

    for heading in ["Trials", "News", "History"] {
      tab.visit("/{heading.lower_ascii()}")
      expect tab.texts(css("h1")) == [heading]
    }

    tab.visit("/house")
    expect old_people.all(((_, name, _)) => tab.has_text(css(".list"), name))
    tab.visit("/account")
    expect tab.value("Your name") == "\u{202e}maS"

    expect tess.send(Server.account.rename(Edit.of("\u{202e}maS", "Tess"))) == "Tess"
    expect bo.send(Server.account.rename(Edit.of("Ann\u{2800}", "Bo"))) == "Bo"
    for (id, title, _) in old_rules {
      (was, now) = (Heading { title, topic: :kitchen }, Heading { title: id, topic: :kitchen })
      expect sam.send(Server.rules.rename(id, Edit.of(was, now))) == now
    }
  })
}
