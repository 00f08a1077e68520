import server/scenarios { TestClient }
import ./account { signed_in }
import ./main { play }
import ./people { moved_in }

const quiet_hours = Heading { title: "Quiet hours", topic: :noise }

// Writes the rule that most scenes use, and returns its id.
pub fn add_quiet_hours(steward: TestClient) -> Text {
  steward.send(Server.rules.add(quiet_hours, "Quiet after 11."))
}

test "two rules can't have the same name until one is retired" with scenarios {
  play(() => {
    sam = signed_in("steward")
    (quiet, shouted) = (add_quiet_hours(sam), Heading { title: " QUIET hours", topic: :other })
    expect sam.send(Server.rules.add(shouted, "Hush.")) fails e
      and e.message.starts_with("There's already a rule called “Quiet hours”.")

    dishes = Heading { title: "Dishes", topic: :kitchen }
    renaming =
      Server.rules.rename(sam.send(Server.rules.add(dishes, "Wash up.")), Edit.of(dishes, shouted))
    expect sam.send(renaming) fails e and e.kind is :invalid
    sam.send(Server.rules.retire(quiet))
    expect sam.send(renaming) == shouted
    expect sam.send(Server.rules.retire(quiet)) fails e
      and e.message == "This rule has been retired."
  })
}

test "a housemate can't add, rename or retire a rule" with scenarios {
  play(() => {
    (quiet, ann) = (add_quiet_hours(signed_in("steward")), moved_in("ann"))
    expect add_quiet_hours(ann) fails e and e.message == "Only the house's steward can do that."
    expect ann.send(Server.rules.rename(quiet, Edit.of(quiet_hours, quiet_hours))) fails e
      and e.kind is :forbidden
    expect ann.send(Server.rules.retire(quiet)) fails e and e.kind is :forbidden
  })
}
