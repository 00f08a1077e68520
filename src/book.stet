// The rule book as it reads on a chosen day.
import time { Date }
import server/backend { Now, User }
import ./access
import ./cards
import ./cards { Card }
import ./rows { Heading, Rule }
import ./state { State }
import ./stretches
import ./stretches { Stretch }

pub data Entry { key id: Text, heading: Heading, wording: Text, trial: Card? }

// A rule that has no wording that day.
pub data Absent { key id: Text, title: Text }

pub data Book { today: Date, day: Date, entries: List<Entry> = [], absent: List<Absent> = [] }

// With no day, this is today's.
export query on_day(user: User, db: State, now: Now, chosen_day: Date?) -> Book {
  (me, today) = (access.housemate(user), db.today(now))
  day = chosen_day else today
  var book = Book { today, day }
  for (id, rule) in access.rules(db, me) {
    if rule.timeline.wording_on(day) is some(wording) {
      trial = rule.timeline.trial_on(day).map(it => cards.card(db, me, it.id, today))
      book.entries.push(Entry { id, heading: rule.heading, wording, trial })
    } else {
      book.absent.push(Absent { id, title: rule.heading.title })
    }
  }

  book
}

pub data Story {
  today: Date,
  heading: Heading,
  standing_wording: Text?,
  stretches: List<Stretch>,
  is_retired: Bool,
}

// One rule, from its first day onward.
export query story(user: User, db: State, now: Now, id: Text) -> Story {
  Rule { heading, timeline } = access.rule(db, access.housemate(user), id)
  today = db.today(now)
  Story {
    today,
    heading,
    standing_wording: timeline.standing_wording(today),
    stretches: stretches.of(timeline),
    is_retired: timeline.retired_on is not none,
  }
}
