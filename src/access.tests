import server/access_test { Customer }
import server/scenarios { anonymous }
import server/two_worlds
import ./helpers/accounts { id_of, invited, joined, moved_in, signed_in }
import ./helpers/actions { proposed, proposed_rule, started, write_in }
import ./helpers/dates { march }
import ./main { play }
import ./notes
import ./people
import ./proposals
import ./rules
import ./trials

// Housemates share one book, so this is a test of the roles. It finds each export by itself,
// including any that's added later.
test "each route refuses the people that it isn't for" with scenarios {
  set_time_limit(5m)
  access_test.run(play, set_up_people, [:shared("/*")])
}

// This plays a scene twice, changing only a secret, and fails if any route then sends an outsider
// something different.
test "only a steward can tell what a housemate's email address is" with scenarios {
  set_time_limit(5m)
  two_worlds.run(play, worlds => {
    (steward, bo) = (signed_in("steward"), moved_in("bo"))
    _ = worlds.secretly_either(
      owner: steward,
      outsiders: [bo, anonymous()],
      () => steward.post_call(Server.people.invite("Ann", "ann@example.com")),
      () => steward.post_call(Server.people.invite("Ann", "amy@example.com")),
    )

    // The test can't make up the arguments for these calls by itself.
    id = started(steward, proposed_rule(bo, "Pets", "No snakes."), 1)
    bo.send(Server.notes.add(id, :working, "Fine."))
    expect bo.send(Server.trials.extend(id, march(9))) fails e and e.kind is :forbidden
    offer = proposed_rule(steward, "Shoes", "Shoes off.")
    bo.send(Server.proposals.set_backing(offer, true))
    expect bo.send(Server.proposals.decline(offer, "")) fails e and e.kind is :forbidden
  })
}

test "nobody outside the house can tell what a note says" with scenarios {
  set_time_limit(5m)
  two_worlds.run(play, worlds => {
    (steward, newcomer) = (signed_in("steward"), joined("mal"))
    offer = proposed_rule(steward, "Pets", "No snakes.")
    id = started(steward, offer, 1)
    _ = worlds.secretly(
      owner: steward,
      outsiders: [newcomer, anonymous()],
      () => steward.post_call(Server.notes.add(id, :not_working, "Bo has a python.")),
    )
    _ = moved_in("ann")  // This has a visitor set a password.
    for outsider in [newcomer, anonymous()] {
      expect outsider.send(Server.proposals.set_backing(offer, true)) fails _
      expect outsider.send(Server.proposals.decline(offer, "")) fails _
    }
  })
}

test "nobody outside the house can tell what a rule or a proposal says" with scenarios {
  set_time_limit(5m)
  two_worlds.run(play, worlds => {
    (steward, newcomer) = (signed_in("steward"), joined("mal"))
    _ = moved_in("ann")  // This has a visitor set a password.
    offer = proposed_rule(steward, "Shoes", "Shoes off.")
    (heading, terms) =
      (rows.Heading { title: "Pets", topic: :other }, rows.Terms { wording: "No snakes." })
    _ = worlds.secretly(owner: steward, outsiders: [newcomer, anonymous()], () => {
      rule_id = steward.send(Server.rules.add(heading, "Bo's python stays upstairs."))
      steward.post_call(Server.proposals.propose(rule_id, terms))
    })

    for outsider in [newcomer, anonymous()] {
      expect outsider.send(Server.proposals.propose_rule(terms, heading)) fails _
      expect outsider.send(Server.proposals.set_backing(offer, true)) fails _
      expect outsider.send(Server.proposals.decline(offer, "")) fails _
      expect started(outsider, offer, 1) fails _
      expect outsider.send(Server.notes.add(offer.value.id, :working, "Fine.")) fails _
    }
  })
}

// These list what a role may use, so that a route that's added later has to refuse it.
const not_for_newcomers = """
  /_calls/* except /_calls/account/* /_calls/reset/* /_calls/session /_calls/sign_out
  """

const not_for_housemates = """
  /_calls/* except /_calls/account/* /_calls/reset/* /_calls/session /_calls/sign_out
  /_calls/book/* /_calls/house/details /_calls/proposals/propose /_calls/proposals/propose_rule
  /_calls/proposals/reword /_calls/proposals/withdraw /_calls/proposals/set_backing /_calls/notes/*
  /_calls/cards/* /_calls/house/today /_calls/news/*
  """

// This is called twice on each server, with different names.
fn set_up_people(name: Str) -> Customer {
  (steward, resident, newcomer) = (signed_in("steward"), moved_in(name), joined("new-{name}"))
  (signed_out, (leaver, leaver_id)) = (moved_in("old-{name}"), invited("left-{name}"))
  expect signed_out.post("/_calls/sign_out", "").status() == 204
  steward.send(Server.people.set_disabled(leaver_id, true))
  steward.send(Server.people.invite("asked-{name}", "asked-{name}@example.com"))
  steward.send(Server.people.withdraw(id_of(steward, "asked-{name}")))
  rule_id = write_in(steward, name, "Quiet.", :noise)
  running = started(steward, proposed(resident, rule_id, "Hush, {name}."), 1)
  resident.send(Server.notes.add(running, :working, "{name} sleeps well."))
  steward.send(Server.trials.extend(running, march(9)))
  booked = started(steward, proposed(resident, rule_id, "Hum, {name}."), 20)
  steward.send(Server.trials.decide(booked, :called_off, ""))
  _ = proposed(resident, rule_id, "Sing, {name}.")
  Customer {
    people: [copy resident],
    staff: [steward],
    staff_only: ["/_calls/people/*"],
    refused: [
      (signed_out, not_for_newcomers),
      (leaver, not_for_newcomers),
      (newcomer, not_for_newcomers),
      (resident, not_for_housemates),
    ],
  }
}
