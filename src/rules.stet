// What a steward does to the book outside a trial. None of it rewords a rule.
import calls { CallError, Edit }
import time { Date }
import server/backend { Now, Tx, User }
import ../share/words { Wording }
import ./access
import ./access { Housemate }
import ./changes
import ./refusals
import ./roles { Role }
import ./rows { Heading, Rule }
import ./state { State }
import ./timeline { Original, Timeline }
import ./typed_text

// Writes down a rule that the house has already agreed on, and returns its id.
export mutation add(
  user: User,
  edit db: State,
  edit tx: Tx,
  heading: Heading,
  wording: Wording,
) -> Text {
  spec day = (old db).today(old tx.now)
  claim succeeds
    == (user.role >= Role.steward.rank()
      and not (words.is_blank(heading.title) or words.is_blank(wording))
      and not words.has_direction_control(heading.title)
      and is_available(old db, heading.title, day))
  claim if succeeds {
    db.book.row(result) is some(saved)
      and saved.heading == heading
      and saved.timeline.wording_on(day) == wording
  }

  (me, today) = (access.steward(user), db.today(tx.now))
  typed_text.check_title(heading.title, "heading.title")
  typed_text.check_wording(wording, "wording")
  var original = Original { wording, since: today }
  if id_to_reuse(db, me, heading.title, today) is some(id) {
    original.last_try_id = access.proposals_for(db, me, id).last().map(((key, _)) => key)
    timeline = Timeline { ..access.rule(db, me, id).timeline, original }

    // That rule has no wording from today on, so this replaces none.
    prove db.book.row(id) is some(was) and changes.only_goes_forward(was.timeline, timeline, today)
    db.book.put(id, Rule { heading, timeline })
    return id
  }

  id = tx.new_id()
  db.book.insert(id, Rule { heading, timeline: Timeline { original } })
  id
}

export mutation rename(user: User, edit db: State, id: Text, change: Edit<Heading>) -> Heading {
  me = access.steward(user)
  rule = access.rule(db, me, id)
  heading = change.over(rule.heading)
  typed_text.check_title(heading.title, "change.title", saved: rule.heading.title)
  if heading.title != rule.heading.title { check_title_is_free(db, me, id, heading.title) }
  db.book.put(id, Rule { ..rule, heading })
  heading
}

export mutation retire(user: User, edit db: State, now: Now, id: Text) {
  (me, today) = (access.steward(user), db.today(now))
  if has_waiting_proposal(db, me, id) {
    fail calls.invalid("A proposal for this rule is waiting. Answer that first.")
  }

  var rule = access.rule(db, me, id)
  rule.timeline.retire(today) catch refusal { fail refusals.explain(refusal, today) }
  db.book.put(id, rule)
}

fn has_waiting_proposal(db: State, me: Housemate, id: Str) -> Bool {
  claim result == is_waiting(db, id)

  access.proposals_for(db, me, id).any(((_, proposal)) => proposal.status is :waiting)
}

// ## Names

// A new rule carries on from one of its name that was proposed and came to nothing. This returns
// that one's id, or none if no rule has the name. It fails if the name is in use.
pub fn id_to_reuse(db: State, me: Housemate, title: Str, today: Date) -> Text? {
  claim succeeds == is_available(db, title, today)
  claim if succeeds {
    every id: Text { (result == id) == has_title(db, id, title) }
  }

  (id, rule) = try access.rules(db, me).first_where(((_, it)) => it.holds_title(title))
  check_title_is_free(db, me, id, title)  // An earlier build may have given it to two rules.
  is_booked = rule.timeline.trials.any(it => it.decision is none and today < it.first_day)
  if rule.timeline.wording_on(today) is none and (is_booked or has_waiting_proposal(db, me, id)) {
    fail calls.invalid(
      "“{rule.heading.title}” has already been proposed. You'll find it under Trials."
    )
  }

  if rule.timeline.applies_from(today) { fail name_taken_by(rule) }
  id
}

fn check_title_is_free(db: State, me: Housemate, id: Str, title: Str) {
  claim fails
    == db.book.entries().any(((other_id, other)) => other_id != id and other.holds_title(title))

  for (other_id, other) in access.rules(db, me) {
    if other_id != id and other.holds_title(title) { fail name_taken_by(other) }
  }
}

fn name_taken_by(rule: Rule) -> CallError {
  calls.invalid(
    "There's already a rule called “{rule.heading.title}”. Propose new wording for it, or choose another name."
  )
}

// Whether a new rule may be called this.
pub spec fn is_available(db: State, title: Str, today: Date) -> Bool {
  every id: Text {
    if has_title(db, id, title) {
      db.book.row(id)?.timeline.applies_from(today) == false
        and not is_waiting(db, id)
        and every other_id: Text { other_id == id or not has_title(db, other_id, title) }
    }
  }
}

spec fn has_title(db: State, id: Str, title: Str) -> Bool {
  db.book.row(id) is some(rule) and rule.holds_title(title)
}

spec fn is_waiting(db: State, rule_id: Str) -> Bool {
  any id: Text {
    db.proposals.row(id) is some(it) and it.rule_id == rule_id and it.status is :waiting
  }
}
