// Starting a trial, giving it more days, and deciding it. Changes are saved one at a time, so of
// two stewards who act at once, the second meets what the first has done.
import calls { Seen }
import time { Date }
import server/backend { Now, User }
import ../share/days
import ../share/words { Remark }
import ./access
import ./links
import ./proposals
import ./proposals { Offer }
import ./refusals
import ./roles { Role }
import ./rows { Proposal }
import ./state { State }
import ./trial { Decision, Trial, Verdict }

export mutation start(user: User, edit db: State, now: Now, seen: Seen<Offer>, first_day: Date) {
  claim if links.are_sound(old db) { links.are_sound(db) }
  claim if links.are_sound(old db) {
    succeeds
      == (user.role >= Role.steward.rank()
        and can_start(old db, seen.value, first_day, (old db).today(now)))
  }

  // The trial is the one that the steward saw, from the day that they chose.
  claim if succeeds and links.are_sound(old db) {
    db.trial(seen.value.id) is some(saved)
      and saved.wording == seen.value.terms.wording
      and saved.first_day == first_day
      and saved.planned_last_day.day_number()
        == first_day.day_number() + seen.value.terms.length - 1
  }

  (me, today, id) = (access.steward(user), db.today(now), seen.value.id)
  proposal = access.waiting_proposal(db, me, id)
  proposals.check_unchanged(seen, proposal)
  var rule = access.rule(db, me, proposal.rule_id)
  if rule.timeline.already_says(proposal.terms.wording, today) {
    fail calls.invalid("That's what the rule already says.")
  }

  proposals.check_first_day(first_day, today)

  // The calendar ends with this year, and a trial that ran past its end would get a single day.
  // Only a server whose clock is that far wrong gets here, but the claims cover every date.
  if first_day.year == 9999 {
    fail calls.invalid("That's too near the end of the calendar.")
  }

  planned_last_day = days.last_of(first_day, proposal.terms.length)
  trial = Trial { id, wording: proposal.terms.wording, first_day, planned_last_day }
  rule.timeline.start(trial, today) catch refusal { fail refusals.explain(refusal, today) }

  // The proposal was waiting, so no other trial has its id.
  prove if links.are_sound(db) { links.has_distinct_ids(rule.timeline) }
  db.book.put(proposal.rule_id, rule)
  db.proposals.put(id, Proposal { ..proposal, status: :started })
}

spec fn can_start(db: State, offer: Offer, first_day: Date, today: Date) -> Bool {
  proposal = db.proposals.row(offer.id) else return false
  rule = db.book.row(proposal.rule_id) else return false
  first = first_day.day_number()
  proposal.status is :waiting
    and proposal.terms == offer.terms
    and not (rule.timeline.standing_wording(today) is some(standing)
      and words.is_same_wording(offer.terms.wording, standing))
    and 0 <= first - today.day_number() <= 365
    and first_day.year < 9999
    and every other in rule.timeline.trials {
      other.decision?.verdict == :called_off
        or other.last_day().day_number() < first
        or first + offer.terms.length <= other.first_day.day_number()
    }
}

// This needs no `Seen`. A trial's wording can't have changed, and each verdict is only accepted on
// the days that it suits.
export mutation decide(
  user: User,
  edit db: State,
  now: Now,
  id: Text,
  verdict: Verdict,
  remark: Remark,
) {
  claim if links.are_sound(old db) { links.are_sound(db) }
  claim succeeds
    == (user.role >= Role.steward.rank()
      and (old db).trial(id) is some(tried)
      and tried.can_be(verdict, (old db).today(now)))
  claim if succeeds { db.trial(id)?.decision?.verdict == verdict }

  (me, today) = (access.steward(user), db.today(now))
  rule_id = access.proposal(db, me, id).rule_id
  decision = Decision { verdict, day: today, steward_id: me.id, remark }
  var rule = access.rule(db, me, rule_id)
  spec was = rule.timeline
  rule.timeline.decide(id, decision) catch refusal { fail refusals.explain(refusal, today) }

  // A decision changes no ids, so it breaks no links.
  prove every i in 0..was.trials.size { rule.timeline.trials[i].id == was.trials[i].id }
  prove if links.has_distinct_ids(was) { links.has_distinct_ids(rule.timeline) }
  db.book.put(rule_id, rule)
}

// This needs no `Seen` either. The steward names a day and not a count, and it has to be later than
// the saved one, so a page that's out of date can't shorten the trial or add its days twice.
export mutation extend(user: User, edit db: State, now: Now, id: Text, last_day: Date) {
  claim if links.are_sound(old db) { links.are_sound(db) }
  claim succeeds
    == (user.role >= Role.steward.rank() and can_extend(old db, id, last_day, (old db).today(now)))
  claim if succeeds { db.trial(id)?.last_day() == last_day }
  claim every key: (Text, Text) { db.notes.row(key) == (old db).notes.row(key) }

  (me, today) = (access.steward(user), db.today(now))
  rule_id = access.proposal(db, me, id).rule_id
  var rule = access.rule(db, me, rule_id)
  spec was = rule.timeline
  rule.timeline.extend(id, last_day, today, me.id) catch refusal {
    fail refusals.explain(refusal, today)
  }

  // More days change no ids, so they break no links.
  prove every i in 0..was.trials.size { rule.timeline.trials[i].id == was.trials[i].id }
  prove if links.has_distinct_ids(was) { links.has_distinct_ids(rule.timeline) }
  db.book.put(rule_id, rule)
}

spec fn can_extend(db: State, id: Str, last_day: Date, today: Date) -> Bool {
  proposal = db.proposals.row(id) else return false
  rule = db.book.row(proposal.rule_id) else return false
  tried = rule.timeline.find(id) else return false
  tried.decision is none
    and rule.timeline.retired_on is none
    and tried.first_day <= today <= tried.planned_last_day < last_day
    and last_day.day_number() - tried.first_day.day_number() + 1 <= 90
    and every other in rule.timeline.trials {
      other.decision?.verdict == :called_off
        or other.first_day <= tried.planned_last_day
        or last_day < other.first_day
    }
}
