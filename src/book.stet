// The rule book as it reads on a chosen day.
import time { Date }
import server/backend { Now, User }
import ./access
import ./cards
import ./cards { Card }
import ./links
import ./roles { Role }
import ./rows { Heading, Rule }
import ./state { State }
import ./stretches
import ./stretches { Stretch }

pub data Entry { key id: Text, heading: Heading, wording: Text, trial: Card? }

// A rule that has no wording that day.
pub data Absent { key id: Text, title: Text }

pub data Book { today: Date, day: Date, entries: List<Entry> = [], absent: List<Absent> = [] }

// With no day, this is today's.
export query on_day(user: User, db: State, now: Now, chosen_day: Date?) -> Book {
  claim if links.are_sound(db) { succeeds == (user.role >= Role.housemate.rank()) }
  claim if succeeds { result.day == (chosen_day else db.today(now)) }

  // It has each rule that applies that day, with that day's wording, and it has no others.
  claim if succeeds {
    every entry in result.entries { is_faithful(entry, db, result.day) }
  }

  claim if succeeds {
    every id: Text {
      if db.book.row(id) is some(rule) and rule.timeline.wording_on(result.day) is not none {
        result.entries.any(entry => entry.id == id)
      }
    }
  }

  (me, today) = (access.housemate(user), db.today(now))
  day = chosen_day else today
  rules = access.rules(db, me)
  var book = Book { today, day }
  for done, (id, rule) in rules {
    invariant every entry in book.entries { is_faithful(entry, db, day) }
    invariant every i in 0..done {
      rules[i].1.timeline.wording_on(day) is none or book.entries.any(it => it.id == rules[i].0)
    }

    if rule.timeline.wording_on(day) is some(wording) {
      // Each trial has a proposal, so it has a card.
      prove if links.are_sound(db) {
        every it in rule.timeline.trials { db.proposals.has(it.id) }
      }

      trial = rule.timeline.trial_on(day).map(it => cards.card(db, me, it.id, today))
      book.entries.push(Entry { id, heading: rule.heading, wording, trial })
    } else {
      book.absent.push(Absent { id, title: rule.heading.title })
    }
  }

  book
}

spec fn is_faithful(entry: Entry, db: State, day: Date) -> Bool {
  rule = db.book.row(entry.id) else return false
  entry.heading == rule.heading
    and rule.timeline.wording_on(day) == entry.wording
    and if entry.trial is some(card) {
      rule.timeline.trials.any(trial => trial.covers(day) and trial.id == card.id)
    } else {
      not rule.timeline.trials.any(trial => trial.covers(day))
    }
}

// A trial may replace this wording on its first day, and then no stretch has it.
pub data WrittenIn { day: Date, wording: Text }

pub data Story {
  today: Date,
  heading: Heading,
  written_in: WrittenIn?,
  standing_wording: Text?,
  stretches: List<Stretch>,
  is_retired: Bool,
}

// One rule, from its first day onward.
export query story(user: User, db: State, now: Now, id: Text) -> Story {
  Rule { heading, timeline } = access.rule(db, access.housemate(user), id)
  today = db.today(now)
  Story {
    today,
    heading,
    written_in: timeline.original.map(it => WrittenIn { day: it.since, wording: it.wording }),
    standing_wording: timeline.standing_wording(today),
    stretches: stretches.of(timeline),
    is_retired: timeline.retired_on is not none,
  }
}
