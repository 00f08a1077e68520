// Houses whose rows an earlier build saved.
import calls { Edit }
import test_tabs { css }
import time { Date }
import server/members
import server/password_reset
import server/private_rows { Private }
import server/rules as store_rules
import server/saved_state
import server/scenarios
import server/store
import ../share/words { UserName, Wording }
import ./account
import ./helpers/accounts { id_of, mailed_code, signed_in }
import ./helpers/actions { proposed, started }
import ./helpers/dates { jump_to, march }
import ./helpers/inboxes { outline, received }
import ./helpers/samples { tried }
import ./main { scene_settings }
import ./news
import ./people
import ./reset
import ./roles { Role }
import ./rows { Heading, House, Mark, Note, NoteIndexes, Proposal, ProposalIndexes, Rule, Terms }
import ./rules
import ./state
import ./timeline { Original, Timeline }
import ./trial { Decision, Trial }
import ./trials

const unseen = "\u{200b}"

// The tables that State had before there was news, with none of its rules.
type LaxState {
  house: House = House {},
  names: store.Table<Text, UserName> = store.Table(),
  book: store.Table<Text, Rule> = store.Table(),
  proposals: store.Table<Text, Proposal, store.InMemory, ProposalIndexes> = store.Table(),
  notes: store.Table<(Text, Text), Private<Note>, store.InMemory, NoteIndexes> = store.Table(),
}

LaxState is store.Tables

LaxState is saved_state.Stored {
  keeps_members = true
  keeps_jobs = true
  fn rules(_before: LaxState, _after: LaxState, edit _tx: saved_state.Tx) {}
}

const lax_database = saved_state.Database<LaxState>.new()

// Bo has been invited. His proposal "tried" is on trial, and has his note, and "waiting" waits.
fn add_old_rows(edit db: LaxState, edit tx: saved_state.Tx) {
  bo_id =
    password_reset.invite(edit tx, "bo@example.com", members.allowed_by_app(), lax_database).id
  members.set_role(edit tx, bo_id, Role.housemate.rank(), members.allowed_by_app(), lax_database)
  db.house.name = unseen
  db.names.insert(bo_id, unseen)

  timeline = Timeline {
    original: Original { wording: unseen, since: march(1) },
    trials: [Trial { ..tried(unseen, 1, 14), id: "tried" }],
  }

  db.book.insert("rule", Rule { heading: Heading { title: unseen, topic: :noise }, timeline })

  proposal = Proposal {
    rule_id: "rule",
    author_id: bo_id,
    made_on: march(1),
    terms: Terms { wording: unseen },
  }

  db.proposals.insert("tried", Proposal { ..proposal, status: :started })
  db.proposals.insert("waiting", proposal)
  db.notes.insert(("tried", "1"), Private(bo_id, Note {
    day: march(1),
    mood: :mixed,
    text: unseen,
  }))
}

fn save_old_rows() {
  with saved_state.Store = lax_database.open(state.store_options) {
    lax_database.change(store_rules.no_caller(), (db, tx) => add_old_rows(edit db, edit tx))
    lax_database.close()
  }
}

fn main_on_old_data() -> u8 {
  save_old_rows() catch e { panic("{e}") }
  main.main()
}

test "every page opens on invisible text, and people can put it right" with scenarios, test_tabs {
  scenarios.run(main_on_old_data, settings: scene_settings(), () => {
    code = mailed_code("bo", scenarios.Checkpoint {})
    scenarios.anonymous().send(Server.reset.set_password(code, "a-password"))
    (sam, bo) = (signed_in("steward"), signed_in("bo"))
    tab = sam.open_tab("/")
    pages: List<(Text, Text)> = [
      ("/", "Rule book"),
      ("/trials", "Trials"),
      ("/news", "News"),
      ("/history", "History"),
      ("/house", "The house"),
      ("/account", "Your account"),
      ("/rules/new", "Write in an agreed rule"),
      ("/rules/propose", "Propose a new rule"),
      ("/rules/rule/propose", "Propose new wording"),
      ("/trials/waiting/edit", "Edit your proposal"),
      ("/trials/tried", "How it's going"),
      ("/trials/waiting", "Waiting since Mon 1 Mar"),
    ]
    for (address, heading) in pages {
      tab.visit(address)
      expect tab.texts(css("h1, h2")).has(heading)
    }

    for step in ["Decline…", "Decline", "This rule's history", "More for this rule", "Rename…"] {
      tab.click(step)
    }

    expect tab.value("Name") == unseen
    tab.type("Name", "Noise")
    tab.click("Save")
    expect tab.texts(css("h1")) == ["Noise"]

    sam.send(Server.people.set_role(id_of(sam, unseen), :steward))
    his_tab = bo.open_tab("/account")
    expect his_tab.value("Your name") == unseen
    his_tab.type("Your name", "Bo")
    his_tab.click("Change name")
    expect bo.send(Server.account.me()).name == "Bo"
  })
}

// Dishes was written in on March 1, and tried Ann's proposal from then until the 7th.
fn add_dishes_trial(edit db: LaxState, edit tx: saved_state.Tx, password: members.PasswordHash) {
  for (name, role) in [("sam", Role.steward), ("ann", Role.housemate), ("bo", Role.housemate)] {
    id = members.add_account(edit tx, "{name}@example.com", password, lax_database).id
    members.set_role(edit tx, id, role.rank(), members.allowed_by_app(), lax_database)
    db.names.insert(id, name)
    if name == "ann" {
      terms = Terms { wording: "Before bed.", length: 7 }
      proposal = Proposal {
        rule_id: "1",
        author_id: id,
        made_on: march(1),
        terms,
        status: :started,
      }

      db.proposals.insert("2", proposal)
    }
  }

  timeline = Timeline {
    original: Original { wording: "Within a day.", since: march(1) },
    trials: [Trial { ..tried("Before bed.", 1, 7), id: "2" }],
  }

  db.book.insert("1", Rule { heading: Heading { title: "Dishes", topic: :kitchen }, timeline })
}

fn save_house_without_news() {
  with saved_state.Store = lax_database.open(state.store_options) {
    password = members.hash_password("a-password", lax_database)
    lax_database.change(
      store_rules.no_caller(),
      (db, tx) => add_dishes_trial(edit db, edit tx, password),
    )
    lax_database.close()
  }
}

fn main_on_house_without_news() -> u8 {
  save_house_without_news() catch e { panic("{e}") }
  main.main()
}

test "a house from before there was news is mailed its last 30 days" with scenarios {
  settings = scene_settings().filter(it => not it.starts_with("ADMIN_"))
  scenarios.run(main_on_house_without_news, autostart: false, settings: settings, () => {
    jump_to(9, 14h)
    since = scenarios.checkpoint()
    scenarios.start([])
    scenarios.wait(1m)
    mails = received(since)
    expect outline(mails) == [("ann", 0, 3), ("bo", 0, 4), ("sam", 0, 4)]
    expect mails.all(it => it.text.contains("Mon 8 Mar: Dishes\nThe trial lapsed."))
  })
}

// ## Names that today's rules would refuse

const old_people: [(Str, Str, Role)] = [
  ("sam", "Sam", :steward),
  ("tess", "\u{202e}maS", :steward),
  ("ann", "Ann", :housemate),
  ("bo", "Ann\u{2800}", :housemate),
  ("cy", "Cy", :housemate),
  ("di", "Cy", :housemate),
]

// Each waits to be let in, and is then called by the last of these.
const old_newcomers: [(Str, Str, Str)] = [
  ("ed", "\u{202e}dE", "\u{202e}dE"),
  ("flo", "\u{202d}Ann", "Ann (2)"),
  ("gus", "Sam\u{fffc}", "Sam\u{fffc} (2)"),
]

// Each has its id, its name and its wording.
const old_rules: [(Str, Str, Str)] = [
  ("1", "Dishes", "Within a day."),
  ("2", "Dishes\u{2800}", "Within a week."),
  ("3", "\u{2800}", "\u{2800}"),
  ("4", "\u{202e}sniB", "On Mondays."),
  ("5", "Pets", "No pets."),
  ("6", "Pets", "No snakes."),
]

fn add_odd_names(edit db: LaxState, edit tx: saved_state.Tx, password: members.PasswordHash) {
  for (login, name, role) in old_people {
    id = members.add_account(edit tx, "{login}@example.com", password, lax_database).id
    members.set_role(edit tx, id, role.rank(), members.allowed_by_app(), lax_database)
    db.names.insert(id, name)
  }

  for (login, name, _) in old_newcomers {
    id = members.add_account(edit tx, "{login}@example.com", password, lax_database).id
    db.names.insert(id, name)
  }

  invited =
    password_reset.invite(edit tx, "hal@example.com", members.allowed_by_app(), lax_database)
  members.set_role(
    edit tx,
    invited.id,
    Role.housemate.rank(),
    members.allowed_by_app(),
    lax_database,
  )
  db.names.insert(invited.id, "\u{202e}Ann")

  for (id, title, wording) in old_rules {
    timeline = Timeline { original: Original { wording, since: march(1) } }
    db.book.insert(id, Rule { heading: Heading { title, topic: :kitchen }, timeline })
  }
}

fn save_odd_names() {
  with saved_state.Store = lax_database.open(state.store_options) {
    password = members.hash_password("a-password", lax_database)
    lax_database.change(
      store_rules.no_caller(),
      (db, tx) => add_odd_names(edit db, edit tx, password),
    )
    lax_database.close()
  }
}

fn main_on_odd_names() -> u8 {
  save_odd_names() catch e { panic("{e}") }
  main.main()
}

fn play_on_odd_names(scene: fn()) {
  settings = scene_settings().filter(it => not it.starts_with("ADMIN_"))
  scenarios.run(main_on_odd_names, settings: settings, scene)
}

test "a saved name stays through a new role or topic, or being saved again" with scenarios {
  play_on_odd_names(() => {
    sam = signed_in("sam")
    before = sam.send(Server.people.list())
    for person in before.filter(it => it.may_change and it.role is not :newcomer) {
      for role in [Role.steward, Role.housemate] {
        sam.send(Server.people.set_role(person.id, role))
      }

      for is_closed in [true, false] { sam.send(Server.people.set_disabled(person.id, is_closed)) }
    }

    sam.send(Server.people.invite("\u{202e}Ann", "hal@example.com"))
    for (login, name, _) in old_people {
      expect signed_in(login).send(Server.account.rename(Edit.of(name, name))) == name
    }

    expect sam.send(Server.people.list()).map(it => it.name) == before.map(it => it.name)

    for (id, title, _) in old_rules {
      if id == "3" { continue }  // Its name is blank, so a form has to fill that in.
      (was, now) = (Heading { title, topic: :kitchen }, Heading { title, topic: :other })
      expect sam.send(Server.rules.rename(id, Edit.of(was, now))) == now
    }
  })
}

test "a newcomer with such a name can be let in, but nobody can change to one" with scenarios {
  play_on_odd_names(() => {
    sam = signed_in("sam")
    for (login, name, name_inside) in old_newcomers {
      sam.send(Server.people.set_role(id_of(sam, name), :housemate))
      expect signed_in(login).send(Server.account.me()).name == name_inside
    }

    renaming = Server.account.rename(Edit.of("\u{202e}maS", "\u{202e}nnA"))
    expect signed_in("tess").send(renaming) fails e and e.message.contains("hidden characters")
  })
}

test "every page opens on such names, and their rules are tried and renamed"
    with scenarios, test_tabs {
  play_on_odd_names(() => {
    (sam, tess, bo) = (signed_in("sam"), signed_in("tess"), signed_in("bo"))
    tab = tess.open_tab("/")
    expect tab.texts(css(".rule h3")).sorted() == old_rules.map(it => Text(it.1)).sorted()
    for (id, title, _) in old_rules {
      trial_id = started(tess, proposed(bo, id, "Before bed."), 1)
      for address in ["/rules/{id}", "/trials/{trial_id}"] {
        tab.visit(address)
        expect tab.texts(css("h1")) == [title]
      }

      expect tab.has_text(css("main"), "Ann\u{2800} proposed this")
    }

    for heading in ["Trials", "News", "History"] {
      tab.visit("/{heading.lower_ascii()}")
      expect tab.texts(css("h1")) == [heading]
    }

    tab.visit("/house")
    expect old_people.all(((_, name, _)) => tab.has_text(css(".list"), name))
    tab.visit("/account")
    expect tab.value("Your name") == "\u{202e}maS"

    expect tess.send(Server.account.rename(Edit.of("\u{202e}maS", "Tess"))) == "Tess"
    expect bo.send(Server.account.rename(Edit.of("Ann\u{2800}", "Bo"))) == "Bo"
    for (id, title, _) in old_rules {
      (was, now) = (Heading { title, topic: :kitchen }, Heading { title: id, topic: :kitchen })
      expect sam.send(Server.rules.rename(id, Edit.of(was, now))) == now
    }
  })
}

// ## Before a trial could be given more days

data FixedTrial {
  id: Text,
  wording: Wording,
  first_day: Date,
  planned_last_day: Date,
  decision: Decision? = none,
}

data FixedTimeline {
  original: Original? = none,
  trials: List<FixedTrial> = [],
  retired_on: Date? = none,
}

data FixedRule { heading: Heading, timeline: FixedTimeline }

type FixedState {
  house: House = House {},
  names: store.Table<Text, UserName> = store.Table(),
  book: store.Table<Text, FixedRule> = store.Table(),
  proposals: store.Table<Text, Proposal, store.InMemory, ProposalIndexes> = store.Table(),
  marks: store.Table<(Text, Text), Mark> = store.Table(),
}

FixedState is store.Tables

FixedState is saved_state.Stored {
  keeps_members = true
  keeps_jobs = true
  fn rules(_before: FixedState, _after: FixedState, edit _tx: saved_state.Tx) {}
}

const fixed_database = saved_state.Database<FixedState>.new()

// Dishes tries Ann's proposal from March 1 to 7, and Bo has read the three items about it.
fn add_fixed_trial(edit db: FixedState, edit tx: saved_state.Tx, password: members.PasswordHash) {
  for (name, role) in [("sam", Role.steward), ("ann", Role.housemate), ("bo", Role.housemate)] {
    id = members.add_account(edit tx, "{name}@example.com", password, fixed_database).id
    members.set_role(edit tx, id, role.rank(), members.allowed_by_app(), fixed_database)
    db.names.insert(id, name)
    if name == "ann" {
      terms = Terms { wording: "Before bed.", length: 7 }
      db.proposals.insert("2", Proposal {
        rule_id: "1",
        author_id: id,
        made_on: march(1),
        terms,
        status: :started,
      })
    } else if name == "bo" {
      for item_id in ["written-1", "proposed-2", "begun-2"] {
        db.marks.insert((id, item_id), :read)
      }
    }
  }

  timeline = FixedTimeline {
    original: Original { wording: "Within a day.", since: march(1) },
    trials: [
      FixedTrial {
        id: "2",
        wording: "Before bed.",
        first_day: march(1),
        planned_last_day: march(7),
      },
    ],
  }

  db.book.insert("1", FixedRule { heading: Heading { title: "Dishes", topic: :kitchen }, timeline })
}

fn save_fixed_trial() {
  with saved_state.Store = fixed_database.open(state.store_options) {
    password = members.hash_password("a-password", fixed_database)
    fixed_database.change(
      store_rules.no_caller(),
      (db, tx) => add_fixed_trial(edit db, edit tx, password),
    )
    fixed_database.close()
  }
}

// The old rows are saved only before the first start, while the clock is still at March 1.
fn main_on_fixed_trial() -> u8 {
  if time.date(Clock.now()) == march(1) {
    save_fixed_trial() catch e { panic("{e}") }
  }

  main.main()
}

test "a trial that an earlier build started is given more days, which outlast a restart"
    with scenarios, test_tabs {
  settings = scene_settings().filter(it => not it.starts_with("ADMIN_"))
  scenarios.run(main_on_fixed_trial, settings: settings, () => {
    jump_to(6, 10h)
    (sam, bo) = (signed_in("sam"), signed_in("bo"))
    expect bo.send(Server.news.unread_count()) == 0
    sam.send(Server.trials.extend("2", march(14)))
    scenarios.kill()
    scenarios.start([])
    tab = bo.open_tab("/trials/2")
    expect tab.is_visible("Lapses after Sun 14 Mar")
    expect tab.texts(css(".more-days li"))
      == ["On Sat 6 Mar, sam moved its last day from Sun 7 Mar to Sun 14 Mar."]
    expect bo.send(Server.news.unread_count()) == 1
  })
}
