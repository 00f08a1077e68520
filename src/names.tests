// A name is all that housemates have to tell each other by.
import calls { Edit }
import server/scenarios { TestClient }
import ./account
import ./helpers/accounts { id_of, invited, joined, moved_in, signed_in }
import ./helpers/actions { proposed_rule, started }
import ./helpers/houses { dishes_on_trial }
import ./helpers/races { race }
import ./main { play }
import ./notes
import ./people

test "nobody can sign a note with another housemate's name" with scenarios {
  play(() => {
    (sam, ann, bo) = (signed_in("steward"), moved_in("Ann"), moved_in("Bo"))
    id = started(sam, proposed_rule(bo, "Pets", "Snakes are welcome."), 1)
    ann.send(Server.notes.add(id, :not_working, "It got out."))
    _ = bo.send(Server.account.rename(Edit.of("Bo", "Ann")))
    bo.send(Server.notes.add(id, :working, "I've changed my mind."))
    expect sam.send(Server.notes.on_trial(id)).map(it => it.author) == ["Ann (2)", "Ann"]
  })
}

test "an unseen character doesn't hide that a name is taken" with scenarios {
  play(() => {
    (hers, his) = each(
      ("Ann", "Ann\u{2800}"),
      ("Ann", "Ann\u{fffc}"),
      ("Ann", "A\u{fff9}nn"),
      ("Mary Ann", "Mary\u{2800}Ann"),
    )
    _ = moved_in("Ann").send(Server.account.rename(Edit.of("Ann", hers)))
    expect moved_in("Bo").send(Server.account.rename(Edit.of("Bo", his))) == "{his} (2)"
  })
}

test "a name in Hebrew or Arabic is saved as it's typed" with scenarios {
  play(() => {
    name = each("דנה", "ليلى")
    expect moved_in("Bo").send(Server.account.rename(Edit.of("Bo", name))) == name
  })
}

test "a direction mark or a Hangul filler counts as nothing, and a name may have one"
    with scenarios {
  play(() => {
    bo = dishes_on_trial().bo
    expect bo.send(Server.account.rename(Edit.of("Bo", "\u{3164}"))) fails e
      and e.message == "Enter a name of up to 100 characters."
    (typed, saved) = each(
      ("Ann\u{200f}", "Ann\u{200f} (2)"),
      ("Ann\u{3164}", "Ann\u{3164} (2)"),
      ("דנה\u{200f}", "דנה\u{200f}"),
    )
    expect bo.send(Server.account.rename(Edit.of("Bo", typed))) == saved
  })
}

fn everyone(steward: TestClient) -> List<Text> {
  steward.send(Server.people.list()).map(person => person.name)
}

test "a namesake who is invited gets a number, even if the first has left" with scenarios {
  play(() => {
    (sam, (_, ann_id)) = (signed_in("steward"), invited("Ann"))
    sam.send(Server.people.set_disabled(ann_id, true))
    longest = "é".repeat(100)
    for (name, address) in [
      ("Ann", "a"),
      ("Ann", "a"),
      ("ANN", "b"),
      (longest, "c"),
      (longest, "d"),
    ] {
      sam.send(Server.people.invite(name, "{address}@example.com"))
    }

    expect everyone(sam)
      == ["Steward", "Ann", "Ann (2)", "ANN (3)", longest, "{"é".repeat(96)} (2)"]
  })
}

test "a newcomer can't hold a name or find one out, and gets a number when they're let in"
    with scenarios {
  play(() => {
    (sam, mal) = (signed_in("steward"), joined("ann"))
    mal_id = id_of(sam, "ann")
    expect sam.send(Server.account.rename(Edit.of("Steward", "Ann"))) == "Ann"
    expect mal.send(Server.account.rename(Edit.of("ann", "Ann"))) == "Ann"
    sam.send(Server.people.set_role(mal_id, :housemate))
    expect everyone(sam) == ["Ann", "Ann (2)"]
  })
}

test "a second steward from the settings gets a number" with scenarios {
  play(() => {
    scenarios.start(["ADMIN_EMAIL=kim@example.com", "ADMIN_PASSWORD=a-password"])
    expect everyone(signed_in("kim")) == ["Steward", "Steward (2)"]
  })
}

test "of two people who take a name at once, one gets a number" with scenarios {
  play(() => {
    _ = race(
      signed_in("steward").new_call(Server.account.rename(Edit.of("Steward", "Sam"))),
      moved_in("Bo").new_call(Server.account.rename(Edit.of("Bo", "Sam"))),
    )
    expect everyone(signed_in("steward")).sorted() == ["Sam", "Sam (2)"]
  })
}
