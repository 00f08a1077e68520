import server/scenarios
import ./account { signed_in }
import ./main { play, skip_days }
import ./people { moved_in }
import ./proposals { proposed_rule }
import ./trials { started }

test "notes are left and deleted only on a trial's days, and only by their authors" with scenarios {
  play(() => {
    (sam, ann) = (signed_in("steward"), moved_in("ann"))
    offer = proposed_rule(ann, "Pets", "No snakes.")
    noting = Server.notes.add(offer.value.id, :working, "Fine.")
    expect ann.send(noting) fails e and e.message == "That trial hasn't been started."
    id = started(sam, offer, 2)
    expect ann.send(noting) fails e and e.message == "This trial hasn't begun yet."

    skip_days(2)  // It's the last day.
    ann.send(noting)
    deleting = Server.notes.delete(id, sam.send(Server.notes.on_trial(id))[0].id)
    expect sam.send(deleting) fails e and e.message == "That isn't your note."

    skip_days(1)
    expect ann.send(noting) fails e and e.message.contains("its notes are closed")
    expect ann.send(deleting) fails e and e.message.contains("its notes are closed")
  })
}
