// Proposing new wording, and what can happen to a proposal while it waits.
import calls { Edit, Seen }
import time { Date }
import server/backend { Now, Tx, User }
import ../share/days
import ../share/words { Remark }
import ./access
import ./refusals
import ./roles { Role }
import ./rows { Answer, Heading, Proposal, Rule, Terms }
import ./rules
import ./state { State }
import ./timeline { Timeline }
import ./typed_text

// A proposal as someone saw it when they chose to act on it. Its author may have reworded it since.
pub data Offer { id: Text, terms: Terms }

pub fn check_unchanged(seen: Seen<Offer>, proposal: Proposal) {
  seen.check_unchanged(
    Offer { id: seen.value.id, terms: proposal.terms },
    message: "This proposal has just been changed. Read it again first.",
  )
}

spec fn is_waiting_as_seen(db: State, offer: Offer) -> Bool {
  db.proposals.row(offer.id) is some(saved)
    and saved.status is :waiting
    and saved.terms == offer.terms
}

// Every screen reads the proposals, so one person mustn't be able to flood them.
const max_daily_proposals = 50

// Returns the proposal's id.
export mutation propose(
  user: User,
  edit db: State,
  edit tx: Tx,
  rule_id: Text,
  terms: Terms,
) -> Text {
  (me, today) = (access.housemate(user), db.today(tx.now))
  typed_text.check_wording(terms.wording, "terms.wording")
  check_terms(terms, access.rule(db, me, rule_id).timeline, today)
  if db.proposals.count_by(it => it.author_and_day, (me.id, today)) >= max_daily_proposals {
    fail calls.invalid(
      "You've made {max_daily_proposals} proposals today. You can make more tomorrow."
    )
  }

  id = tx.new_id()
  db.proposals.insert(id, Proposal { rule_id, author_id: me.id, made_on: today, terms })
  id
}

// The new rule has no wording, and so isn't in the book, until its trial begins. One that has been
// proposed before keeps its heading.
export mutation propose_rule(
  user: User,
  edit db: State,
  edit tx: Tx,
  terms: Terms,
  heading: Heading,
) -> Text {
  spec today = (old db).today(old tx.now)
  claim succeeds
    == (user.role >= Role.housemate.rank()
      and not (words.is_blank(heading.title) or words.is_blank(terms.wording))
      and not words.has_direction_control(heading.title)
      and rules.is_available(old db, heading.title, today)
      and 0 <= (terms.wished_day else today).day_number() - today.day_number() <= 365
      and (old db).proposals.count_by(it => it.author_and_day, (user.id, today)) < 50)

  me = access.housemate(user)
  typed_text.check_title(heading.title, "heading.title")
  if rules.id_to_reuse(db, me, heading.title, db.today(tx.now)) is some(rule_id) {
    // That rule has no wording, so any is a change.
    prove db.book.row(rule_id) is some(rule)
      and rule.timeline.retired_on is none
      and rule.timeline.standing_wording(today) is none
    return propose(user, edit db, edit tx, rule_id, terms)
  }

  rule_id = tx.new_id()
  db.book.insert(rule_id, Rule { heading, timeline: Timeline {} })
  propose(user, edit db, edit tx, rule_id, terms)
}

export mutation reword(
  user: User,
  edit db: State,
  now: Now,
  id: Text,
  change: Edit<Terms>,
) -> Terms {
  me = access.housemate(user)
  proposal = access.own_waiting_proposal(db, me, id)
  terms = change.over(proposal.terms)
  typed_text.check_wording(terms.wording, "change.wording")
  if terms != proposal.terms {
    check_terms(terms, access.rule(db, me, proposal.rule_id).timeline, db.today(now))
    db.proposals.put(id, Proposal { ..proposal, terms, backer_ids: [] })
  }

  terms
}

fn check_terms(terms: Terms, timeline: Timeline, today: Date) {
  if timeline.retired_on is not none { fail refusals.explain(:retired, today) }
  if timeline.already_says(terms.wording, today) {
    fail calls.invalid("That's what the rule already says. Change the wording first.")
  }

  if terms.wished_day is some(day) { check_first_day(day, today) }
}

pub fn check_first_day(day: Date, today: Date) {
  // The limit is written out, so that a slip in `max_notice` can't move it.
  claim succeeds == (today <= day and day.day_number() - today.day_number() <= 365)

  if day < today { fail refusals.explain(:day_has_passed, today) }
  if time.days_between(today, day) > days.max_notice {
    fail calls.invalid("A trial has to begin within a year.")
  }
}

export mutation withdraw(user: User, edit db: State, now: Now, id: Text) {
  claim succeeds
    == (user.role >= Role.housemate.rank()
      and (old db).proposals.row(id) is some(saved)
      and saved.status is :waiting
      and saved.author_id == user.id)
  claim if succeeds {
    db.proposals.row(id)?.status == :withdrawn((old db).today(now))
  }

  proposal = access.own_waiting_proposal(db, access.housemate(user), id)
  db.proposals.put(id, Proposal { ..proposal, status: :withdrawn(db.today(now)) })
}

// Backing says "I'd try this". It's advice for the steward, and not a vote.
export mutation set_backing(user: User, edit db: State, seen: Seen<Offer>, is_backing: Bool) {
  claim succeeds
    == (user.role >= Role.housemate.rank()
      and is_waiting_as_seen(old db, seen.value)
      and (old db).proposals.row(seen.value.id)?.author_id != user.id)
  claim if succeeds {
    db.proposals.row(seen.value.id)?.backer_ids.has(user.id) == is_backing
  }

  me = access.housemate(user)
  var proposal = access.waiting_proposal(db, me, seen.value.id)
  check_unchanged(seen, proposal)
  if proposal.author_id == me.id { fail calls.invalid("You can't back your own proposal.") }
  proposal.backer_ids.retain(id => id != me.id)
  if is_backing { proposal.backer_ids.push(me.id) }
  db.proposals.put(seen.value.id, proposal)
}

export mutation decline(user: User, edit db: State, now: Now, seen: Seen<Offer>, remark: Remark) {
  claim succeeds == (user.role >= Role.steward.rank() and is_waiting_as_seen(old db, seen.value))
  claim if succeeds {
    db.proposals.row(seen.value.id)?.status is some(:declined(_))
  }

  me = access.steward(user)
  proposal = access.waiting_proposal(db, me, seen.value.id)
  check_unchanged(seen, proposal)
  answer = Answer { day: db.today(now), steward_id: me.id, remark }
  db.proposals.put(seen.value.id, Proposal { ..proposal, status: :declined(answer) })
}
