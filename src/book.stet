// The rule book.
import server/backend { User }
import ./access
import ./rows { Heading }
import ./state { State }

pub data Entry { key id: Text, heading: Heading, wording: Text }

export query entries(user: User, db: State) -> List<Entry> {
  access.rules(db, access.housemate(user))
    .map(((id, rule)) => Entry { id, heading: rule.heading, wording: rule.wording })
}
