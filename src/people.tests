import calls
import test_tabs { BrowserTab, css, in_row, open_tab }
import server/scenarios { TestClient, anonymous, checkpoint }
import ./account
import ./cards
import ./helpers/accounts { id_of, invited, join_by_form, mailed_code, moved_in, signed_in }
import ./helpers/actions { proposed_rule, started }
import ./helpers/houses { dishes_on_trial }
import ./helpers/races { first_wins }
import ./main { play }
import ./notes
import ./people
import ./proposals
import ./reset
import ./roles { Role }

test "a newcomer waits at the door until the steward lets them in" with scenarios, test_tabs {
  play(() => {
    newcomer = open_tab("/")
    join_by_form(newcomer, "bo")
    expect newcomer.is_visible("You're at the door")
    office = signed_in("steward").open_tab("/house")
    expect office.texts(css("nav .badge")) == ["1 at the door"]
    office.click("Let in bo@example.com")
    expect office.count(css("nav .badge")) == 0
    newcomer.click("Check again")
    expect newcomer.is_visible("The book is empty")
  })
}

test "a steward invites someone, promotes and demotes them, and moves them out"
    with scenarios, test_tabs {
  play(() => {
    (office, since) = (signed_in("steward").open_tab("/house"), checkpoint())
    office.type("Their name", "ann")
    office.type("Their email", "ann@example.com")
    office.click("Invite")
    anonymous().send(Server.reset.set_password(mailed_code("ann", since), "a-password"))

    ann = signed_in("ann")
    choose_for_ann(office, "Make a steward")
    expect ann.send(Server.people.list()).size == 2
    choose_for_ann(office, "Make a housemate")
    expect ann.send(Server.people.list()) fails e and e.kind is :forbidden
    choose_for_ann(office, "Close their account")
    expect ann.send(Server.account.me()) fails e and e.kind is :signed_out
  })
}

fn choose_for_ann(office: BrowserTab, choice: Str) {
  office.click("Change ann@example.com")
  office.click(choice)
}

test "a second invitation sends a new link, and doesn't demote a steward" with scenarios {
  play(() => {
    sam = signed_in("steward")
    sam.send(Server.people.invite("Tess", "tess@example.com"))
    sam.send(Server.people.invite("Uma", "uma@example.com"))
    sam.send(Server.people.set_role(id_of(sam, "Tess"), :steward))
    scenarios.wait(1m)  // The first links are mailed.
    expect moved_in("Tess").send(Server.account.me()).is_steward
    expect not moved_in("Uma").send(Server.account.me()).is_steward
  })
}

test "withdrawing an invitation ends its link, and frees its name" with scenarios, test_tabs {
  play(() => {
    (sam, since) = (dishes_on_trial().sam, checkpoint())
    sam.send(Server.people.invite("Uma", "uma@example.com"))
    (link, office) = (mailed_code("uma", since), sam.open_tab("/house"))
    for step in ["Change uma@example.com", "Withdraw the invitation"] { office.click(step) }
    expect not office.has_text(css(".list"), "Uma")
    expect anonymous().send(Server.reset.set_password(link, "a-password")) fails _
    sam.send(Server.people.invite("Uma", "uma@example.org"))
    expect sam.send(Server.people.list()).map(it => it.name) == ["Sam", "Ann", "Bo", "Uma"]
  })
}

type AccountStep = invite | invite_in_capitals | close | reopen | set_password | give(Role)

fn take_step(steward: TestClient, id: Str, step: AccountStep, since: scenarios.Checkpoint) {
  match step {
    :invite => steward.send(Server.people.invite("Tess", "tess@example.com"))
    :invite_in_capitals => steward.send(Server.people.invite("TESS", "TESS@example.com"))
    :close => steward.send(Server.people.set_disabled(id, true))
    :reopen => steward.send(Server.people.set_disabled(id, false))
    :set_password =>
      anonymous().send(Server.reset.set_password(mailed_code("tess", since), "a-password"))
    :give(role) => steward.send(Server.people.set_role(id, role))
  }
}

test "whatever is done to an account, it has the role that it was last given" (
  steps: [AccountStep; 8],
) with scenarios {
  play(() => {
    (sam, since) = (signed_in("steward"), checkpoint())
    sam.send(Server.people.invite("Tess", "tess@example.com"))
    (id, _) = (id_of(sam, "Tess"), mailed_code("tess", since))
    var given = Role.all[each(0..Role.all.size)]
    sam.send(Server.people.set_role(id, given))
    for step in steps {
      _ = take_step(sam, id, step, since) fails _  // This has to hold even if the step is refused.
      if step is :give(role) { given = role }
      expect sam.send(Server.people.list()).map(it => it.role) == [Role.steward, given]
    }
  })
}

test "a housemate can't invite, give a role or close an account" with scenarios {
  play(() => {
    ((ann, ann_id), (_, bo_id)) = (invited("ann"), invited("bo"))
    expect ann.send(Server.people.invite("cy", "cy@example.com")) fails e and e.kind is :forbidden
    expect ann.send(Server.people.set_role(ann_id, :steward)) fails e and e.kind is :forbidden
    expect ann.send(Server.people.set_disabled(bo_id, true)) fails e and e.kind is :forbidden
  })
}

test "what someone wrote stays, under their latest name, once their account is closed"
    with scenarios {
  play(() => {
    (sam, (ann, ann_id)) = (signed_in("steward"), invited("ann"))
    hers = started(sam, proposed_rule(ann, "Pets", "No snakes."), 1)
    his = proposed_rule(sam, "Shoes", "Shoes off.")
    ann.send(Server.notes.add(hers, :working, "Fine."))
    ann.send(Server.proposals.set_backing(his, true))
    _ = ann.send(Server.account.rename(calls.Edit.of("ann", "Annie")))
    sam.send(Server.people.set_disabled(ann_id, true))
    expect sam.send(Server.cards.one(hers)).card.author == "Annie"
    expect sam.send(Server.cards.one(his.value.id)).card.backers == ["Annie"]
    expect sam.send(Server.notes.on_trial(hers)).map(it => "{it.author}: {it.text}")
      == ["Annie: Fine."]
  })
}

test "someone whose account was closed can't sign in until it's reopened" with scenarios {
  play(() => {
    (sam, (_, ann_id)) = (signed_in("steward"), invited("ann"))
    sam.send(Server.people.set_disabled(ann_id, true))
    signing_in = Server.account.sign_in("ann@example.com", "a-password")
    expect anonymous().send(signing_in) fails _
    sam.send(Server.people.set_disabled(ann_id, false))
    expect signed_in("ann").send(Server.account.me()).name == "ann"
  })
}

test "a steward can disable another, even the first, but not themselves" with scenarios {
  play(() => {
    ((ann, ann_id), first) = (invited("ann", :steward), signed_in("steward"))
    ann.send(Server.people.set_disabled(id_of(ann, "Steward"), true))
    expect first.send(Server.people.list()) fails e and e.kind is :signed_out
    expect ann.send(Server.people.set_disabled(ann_id, true)) fails e and e.kind is :forbidden
  })
}

test "if two stewards remove each other at once, one of them is left" with scenarios {
  play(() => {
    (sam, (kim, kim_id)) = (signed_in("steward"), invited("kim", :steward))
    is_sam_left = first_wins(
      sam.new_call(Server.people.set_disabled(kim_id, true)),
      kim.new_call(Server.people.set_role(id_of(sam, "Steward"), :housemate)),
    )
    everyone = (if is_sam_left { sam } else { kim }).send(Server.people.list())
    expect everyone.count(it => it.role is :steward and not it.is_disabled) == 1
  })
}

// ## How House marks each person

fn marks(office: BrowserTab, email: Str) -> List<Text> {
  office.texts(in_row(email, css(".badge")))
}

test "a steward who is removed can't come back by an invitation that House hides"
    with scenarios, test_tabs {
  play(() => {
    (sam, (tess, _), since) = (signed_in("steward"), invited("Tess", :steward), checkpoint())
    sam.send(Server.people.invite("Max", "max@example.com"))
    sam.send(Server.people.invite("Uma", "uma@example.com"))
    sam.send(Server.people.set_role(id_of(sam, "Max"), :steward))
    link = mailed_code("max", since)
    tess.send(Server.people.set_disabled(id_of(tess, "Steward"), true))

    office = tess.open_tab("/house")
    office.resize(each(320, 1280), 800)
    expect marks(office, "max@example.com") == ["Invited", "Steward"]
    expect marks(office, "uma@example.com") == ["Invited"]
    expect marks(office, "steward@example.com") == ["Closed", "Steward"]
    expect not office.overflows_horizontally(css("html"))
    for step in ["Change max@example.com", "Make a housemate"] { office.click(step) }
    expect marks(office, "max@example.com") == ["Invited"]

    anonymous().send(Server.reset.set_password(link, "a-password"))
    expect not signed_in("max").send(Server.account.me()).is_steward
  })
}

test "whatever an account's state, its row says Steward just if it has that role"
    with scenarios, test_tabs {
  play(() => {
    sam = signed_in("steward")
    (role, is_invited, is_closed) =
      (Role.all[each(0..Role.all.size)], each(false, true), each(false, true))
    if is_invited {
      sam.send(Server.people.invite("Max", "max@example.com"))
    } else {
      _ = moved_in("Max")
    }

    sam.send(Server.people.set_role(id_of(sam, "Max"), role))
    sam.send(Server.people.set_disabled(id_of(sam, "Max"), is_closed))
    office = sam.open_tab("/house")
    shown = marks(office, "max@example.com")
    expect shown.has("Steward") == (role is :steward)
    expect shown.has("Closed") == is_closed
    expect shown.has("Invited") == (is_invited and not is_closed)
    expect office.is_visible("Let in max@example.com") == (role is :newcomer and shown.is_empty())
  })
}
