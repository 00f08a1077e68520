// How much one housemate can add.
import server/scenarios
import ./helpers/accounts { moved_in, signed_in }
import ./helpers/actions { add_quiet_hours, proposed, proposed_rule, started }
import ./helpers/dates { skip_days }
import ./main { play }
import ./notes
import ./proposals

test "someone can make 50 proposals in a day, and withdrawing one doesn't allow more"
    with scenarios {
  play(() => {
    (sam, bo) = (signed_in("steward"), moved_in("bo"))
    quiet = add_quiet_hours(sam)
    for i in 0..49 { _ = proposed_rule(bo, "Rule {i}", "Be good.") }
    bo.send(Server.proposals.withdraw(proposed(bo, quiet, "Hush.").value.id))
    refusal = "You've made 50 proposals today. You can make more tomorrow."
    expect proposed(bo, quiet, "Hush.") fails e and e.message == refusal
    expect proposed_rule(bo, "Pets", "No snakes.") fails e and e.message == refusal
    _ = proposed_rule(sam, "Pets", "No snakes.")
    skip_days(1)
    _ = proposed(bo, quiet, "Hush.")
  })
}

// That's over three a day, through the longest trial.
test "someone can have 300 notes on a trial" with scenarios {
  set_time_limit(2m)
  play(() => {
    (sam, bo) = (signed_in("steward"), moved_in("bo"))
    pets = started(sam, proposed_rule(sam, "Pets", "No snakes."), 1)
    shoes = started(sam, proposed_rule(sam, "Shoes", "Shoes off."), 1)
    noting = Server.notes.add(pets, :mixed, "Hm.")
    for _ in 0..300 { bo.send(noting) }
    expect bo.send(noting) fails e
      and e.message == "You have 300 notes on this trial. Delete one to leave another."
    bo.send(Server.notes.add(shoes, :mixed, "Hm."))
    his_latest = bo.send(Server.notes.on_trial(pets))[0].id
    sam.send(noting)
    bo.send(Server.notes.delete(pets, his_latest))
    bo.send(noting)
  })
}
