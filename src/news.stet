// What has changed in the house lately.
import time { Date }
import server/backend { Now, User }
import ./access
import ./items
import ./items { Item }
import ./roles { Role }
import ./state { State }

// The items are newest first.
pub data News { today: Date, items: List<Item> }

export query latest(user: User, db: State, now: Now) -> News {
  claim succeeds == (user.role >= Role.housemate.rank())
  claim if succeeds {
    every item in result.items {
      items.is_faithful(item, db) and 0 <= db.today(now).day_number() - item.day.day_number() < 30
    }
  }

  (me, today) = (access.housemate(user), db.today(now))
  News { today, items: items.recent(db, me, today).reversed() }
}

export query unread_count(user: User, db: State, now: Now) -> Int {
  items.recent(db, access.housemate(user), db.today(now)).count(item => item.is_unread)
}

// The page names the items that it was showing, so one that has come since then stays unread. An id
// that isn't in the news is passed over, since its item may have dropped out overnight.
export mutation mark_read(user: User, edit db: State, now: Now, shown_ids: List<Text>) {
  claim every key: (Text, Text) {
    db.marks.row(key) == (old db).marks.row(key) or (key.0 == user.id and shown_ids.has(key.1))
  }

  (me, shown) = (access.housemate(user), Set.of(shown_ids))
  for item in items.recent(db, me, db.today(now)) {
    if item.is_unread and shown.has(item.id) { db.marks.put((me.id, item.id), :read) }
  }
}
