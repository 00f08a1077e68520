// What a steward does to the book outside a trial. None of it rewords a rule.
import calls { Edit }
import time { Date }
import server/backend { Now, Tx, User }
import ../share/words { Wording }
import ./access
import ./access { Housemate }
import ./refusals
import ./roles { Role }
import ./rows { Heading, Rule }
import ./state { State }
import ./timeline { Original, Timeline }

// Writes down a rule that the house has already agreed on, and returns its id.
export mutation add(
  user: User,
  edit db: State,
  edit tx: Tx,
  heading: Heading,
  wording: Wording,
) -> Text {
  spec day = (old db).today(old tx.now)
  claim succeeds == (user.role >= Role.steward.rank() and is_available(old db, heading.title, day))
  claim if succeeds {
    db.book.row(result) is some(saved)
      and saved.heading == heading
      and saved.timeline.wording_on(day) == wording
  }

  id = tx.new_id()
  check_title_is_free(db, access.steward(user), id, heading.title)
  original = Original { wording, since: db.today(tx.now) }
  db.book.insert(id, Rule { heading, timeline: Timeline { original } })
  id
}

export mutation rename(user: User, edit db: State, id: Text, change: Edit<Heading>) -> Heading {
  me = access.steward(user)
  rule = access.rule(db, me, id)
  heading = change.over(rule.heading)
  check_title_is_free(db, me, id, heading.title)
  db.book.put(id, Rule { ..rule, heading })
  heading
}

export mutation retire(user: User, edit db: State, now: Now, id: Text) {
  (me, today) = (access.steward(user), db.today(now))
  if access.proposals_for(db, me, id).any(((_, proposal)) => proposal.status is :waiting) {
    fail calls.invalid("A proposal for this rule is waiting. Answer that first.")
  }

  var rule = access.rule(db, me, id)
  rule.timeline.retire(today) catch refusal { fail refusals.explain(refusal, today) }
  db.book.put(id, rule)
}

pub fn check_title_is_free(db: State, me: Housemate, id: Str, title: Str) {
  claim fails
    == db.book.entries().any(((other_id, other)) => other_id != id and other.holds_title(title))

  for (other_id, other) in access.rules(db, me) {
    if other_id != id and other.holds_title(title) {
      fail calls.invalid(
        "There's already a rule called “{other.heading.title}”. Propose new wording for it, or choose another name."
      )
    }
  }
}

// Whether a new rule may be called this. Any rule that has the name is the only one, and is in use
// neither today nor later.
pub spec fn is_available(db: State, title: Str, today: Date) -> Bool {
  every id: Text {
    if db.book.row(id) is some(rule) and rule.holds_title(title) {
      (every day: Date { day < today or rule.timeline.wording_on(day) is none })
        and (every key: Text {
          if db.proposals.row(key) is some(it) { it.rule_id != id or it.status is not :waiting }
        })
        and every key: Text {
          if db.book.row(key) is some(other) { key == id or not other.holds_title(title) }
        }
    }
  }
}
