// A name is all that housemates have to tell each other by.
import calls { Edit }
import server/scenarios
import ./account { signed_in }
import ./main { play }
import ./notes
import ./people { moved_in }
import ./proposals { proposed_rule }
import ./trials { started }

test "nobody can sign a note with another housemate's name" with scenarios {
  play(() => {
    (sam, ann, bo) = (signed_in("steward"), moved_in("Ann"), moved_in("Bo"))
    id = started(sam, proposed_rule(bo, "Pets", "Snakes are welcome."), 1)
    ann.send(Server.notes.add(id, :not_working, "It got out."))
    _ = bo.send(Server.account.rename(Edit.of("Bo", "Ann")))
    bo.send(Server.notes.add(id, :working, "I've changed my mind."))
    expect sam.send(Server.notes.on_trial(id)).map(it => it.author) == ["Ann (2)", "Ann"]
  })
}
