// The rule book as it reads on a chosen day.
import time { Date }
import server/backend { Now, User }
import ./access
import ./cards
import ./cards { Card }
import ./rows { Heading }
import ./state { State }

pub data Entry { key id: Text, heading: Heading, wording: Text, trial: Card? }

// A rule that has no wording that day.
pub data Absent { key id: Text, title: Text }

pub data Book { today: Date, day: Date, entries: List<Entry> = [], absent: List<Absent> = [] }

// With no day, this is today's.
export query on_day(user: User, db: State, now: Now, chosen_day: Date?) -> Book {
  (me, today) = (access.housemate(user), db.today(now))
  day = chosen_day else today
  var book = Book { today, day }
  for (id, rule) in access.rules(db, me) {
    if rule.timeline.wording_on(day) is some(wording) {
      trial = rule.timeline.trial_on(day).map(it => cards.card(db, me, it.id, today))
      book.entries.push(Entry { id, heading: rule.heading, wording, trial })
    } else {
      book.absent.push(Absent { id, title: rule.heading.title })
    }
  }

  book
}
