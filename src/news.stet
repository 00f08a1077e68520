// What has changed in the house lately.
import time { Date }
import server/backend { Now, User }
import ./access
import ./items
import ./items { Item }
import ./state { State }

// The items are newest first.
pub data News { today: Date, items: List<Item> }

export query latest(user: User, db: State, now: Now) -> News {
  (me, today) = (access.housemate(user), db.today(now))
  News { today, items: items.recent(db, me, today).reversed() }
}
