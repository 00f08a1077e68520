// The rule book.
import time
import server/backend { Now, User }
import ./access
import ./rows { Heading }
import ./state { State }

pub data Entry { key id: Text, heading: Heading, wording: Text }

export query entries(user: User, db: State, now: Now, day: time.Date? = none) -> List<Entry> {
  access.rules(db, access.housemate(user)).filter_map(((id, rule)) => {
    some(Entry {
      id,
      heading: rule.heading,
      wording: try rule.timeline.wording_on(day else db.today(now)),
    })
  })
}
