// The tests behind `State.rules`, which names each of them, in the same groups. They compare the
// State before and after a change, and look only at the rows that it touched.
import time
import server/saved_state { Tx }
import ../share/words { has_direction_control, is_blank, is_same_wording, name_key }
import ./changes
import ./roles { Role, was_let_in }
import ./rows { Proposal }
import ./state { State }
import ./timeline { Timeline }
import ./trial { Trial }

fn is_housemate(tx: Tx) -> Bool { tx.role >= Role.housemate.rank() }
fn is_steward(tx: Tx) -> Bool { tx.role >= Role.steward.rank() }

// ## People's names

pub fn own_name(before: State, after: State, tx: Tx) -> Bool {
  is_steward(tx) or after.names.all_changes(before.names, (id, _, _) => id == tx.user_id)
}

// Namesakes that an earlier build saved may stay. `names.set_role` has a claim about letting in.
pub fn names_differ(before: State, after: State, tx: Tx) -> Bool {
  after.names.all_changes(before.names, (id, _, _) => not has_namesake(after, tx, id))
}

fn has_namesake(db: State, tx: Tx, id: Str) -> Bool {
  name = db.names.get(id) else return false
  was_let_in(tx, id) and db.names.all().to_list().any(((other_id, other)) => {
    other_id != id and was_let_in(tx, other_id) and name_key(other) == name_key(name)
  })
}

// ## The book

pub fn by_steward(before: State, after: State, tx: Tx) -> Bool {
  if is_steward(tx) { return true }

  // To propose a new rule, a housemate adds one that has no wording on any day.
  only_proposes = after.book.all_changes(before.book, (_, old_rule, new_rule) => {
    is_housemate(tx) and old_rule is none and new_rule?.timeline == Timeline {}
  })

  only_proposes and after.house == before.house
}

pub fn trials_fixed(before: State, after: State) -> Bool {
  after.book.all_changes(before.book, (_, old_rule, new_rule) => {
    was = old_rule else return true
    new_rule is some(now) and changes.keeps_trials(was.timeline, now.timeline)
  })
}

pub fn past_fixed(before: State, after: State, tx: Tx) -> Bool {
  today = before.today(tx.now)

  // A new time zone could otherwise bring back a trial that has lapsed.
  if before.book.size() > 0 and after.today(tx.now) < today { return false }

  after.book.all_changes(before.book, (_, old_rule, new_rule) => {
    now = new_rule else return false
    was = old_rule else return changes.is_fresh(now.timeline, today)
    changes.only_goes_forward(was.timeline, now.timeline, today)
  })
}

pub fn more_days_fair(before: State, after: State, tx: Tx) -> Bool {
  today = before.today(tx.now)
  after.book.all_changes(before.book, (_, old_rule, new_rule) => {
    was = old_rule else return true
    now = new_rule else return true
    changes.extends_fairly(was.timeline, now.timeline, today, tx.user_id)
  })
}

// A new time zone moves the date for every rule, so this looks at rows that weren't touched too.
pub fn nothing_lapses(before: State, after: State, tx: Tx) -> Bool {
  (old_today, new_today) = (before.today(tx.now), after.today(tx.now))
  new_today == old_today or after.book.all().to_list().all(((_, rule)) => {
    rule.timeline.trials.all(
      trial => has_lapsed(trial, old_today) or not has_lapsed(trial, new_today)
    )
  })
}

fn has_lapsed(trial: Trial, today: time.Date) -> Bool {
  trial.decision is none and trial.planned_last_day < today
}

// A retired rule never comes back, so only a new name can clash.
pub fn titles_differ(before: State, after: State) -> Bool {
  after.book.all_changes(before.book, (id, old_rule, new_rule) => {
    title = new_rule?.heading.title else return true
    old_rule?.heading.title == title or not is_title_taken(after, id, title)
  })
}

fn is_title_taken(db: State, id: Str, title: Str) -> Bool {
  claim if result {
    any other_id: Text {
      other_id != id and db.book.row(other_id) is some(other) and other.holds_title(title)
    }
  }

  db.book.all()
    .keys()
    .any(
      other_id => other_id != id
        and db.book.get(other_id) is some(other)
        and other.holds_title(title)
    )
}

// ## Proposals

pub fn own_proposal(before: State, after: State, tx: Tx) -> Bool {
  after.proposals.all_changes(before.proposals, (_, old_proposal, new_proposal) => {
    now = new_proposal else return false
    is_author = is_housemate(tx) and now.author_id == tx.user_id
    was = old_proposal else return is_author
    is_untouched = now.terms == was.terms and now.status is not :withdrawn(_)
    now.author_id == was.author_id and now.rule_id == was.rule_id and (is_author or is_untouched)
  })
}

pub fn answered_once(before: State, after: State, tx: Tx) -> Bool {
  after.proposals.all_old_rows(before.proposals, proposal => proposal.status is :waiting)
    and after.proposals.all_new_values(
      before.proposals,
      proposal => proposal.status,
      status => is_steward(tx) or status is :waiting | :withdrawn(_),
    )
}

pub fn own_backing(before: State, after: State, tx: Tx) -> Bool {
  after.proposals.all_changes(before.proposals, (_, old_proposal, new_proposal) => {
    now = new_proposal else return true

    // Backing doesn't carry over to terms that the backer hasn't seen.
    now.backer_ids.all(id => {
      (id == tx.user_id and is_housemate(tx))
        or (old_proposal is some(was) and was.terms == now.terms and was.backer_ids.has(id))
    })
  })
}

pub fn backing_stays(before: State, after: State, tx: Tx) -> Bool {
  after.proposals.all_changes(before.proposals, (_, old_proposal, new_proposal) => {
    was = old_proposal else return true
    now = new_proposal else return false
    was.terms != now.terms or was.backer_ids.all(id => id == tx.user_id or now.backer_ids.has(id))
  })
}

pub fn no_self_backing(before: State, after: State) -> Bool {
  after.proposals.all_new_values(
    before.proposals,
    proposal => proposal.backer_ids.has(proposal.author_id),
    is_backed_by_author => not is_backed_by_author,
  )
}

// One that's waiting or booked may come to have the standing wording, when another is kept.
pub fn proposes_change(before: State, after: State, tx: Tx) -> Bool {
  today = before.today(tx.now)
  after.proposals.all_changes(before.proposals, (_, old_proposal, new_proposal) => {
    now = new_proposal else return true
    if old_proposal?.terms == now.terms and now.status is not :started { return true }
    rule = before.book.get(now.rule_id) else return true
    standing = rule.timeline.standing_wording(today) else return true
    not is_same_wording(now.terms.wording, standing)
  })
}

pub fn as_proposed(before: State, after: State) -> Bool {
  after.book.all_changes(before.book, (rule_id, old_rule, new_rule) => {
    now = new_rule else return true
    old_count = old_rule?.timeline.trials.size else 0
    if now.timeline.trials.size <= old_count { return true }
    now.timeline.trials[old_count..].all(trial => {
      before.proposals.get(trial.id) is some(proposal)
        and proposal.rule_id == rule_id
        and is_trial_of(trial, proposal)
        and after.proposals.get(trial.id)?.status == :started
        and after.proposals.get(trial.id)?.terms == proposal.terms
    })
  })
}

fn is_trial_of(trial: Trial, proposal: Proposal) -> Bool {
  proposal.status is :waiting
    and trial.wording == proposal.terms.wording
    and trial.extensions.is_empty()
    and time.days_between(trial.first_day, trial.planned_last_day) + 1 == proposal.terms.length
}

// ## When things happened, and who did them

// `past_fixed` has the dates in a rule's timeline.
pub fn dated_today(before: State, after: State, tx: Tx) -> Bool {
  today = before.today(tx.now)
  after.proposals.all_changes(before.proposals, (_, old_proposal, new_proposal) => {
    now = new_proposal else return true
    now.made_on == (old_proposal?.made_on else today) and match now.status {
      :withdrawn(day) => day == today
      :declined(answer) => answer.day == today
      :waiting | :started => true
    }
  })
}

pub fn own_decision(before: State, after: State, tx: Tx) -> Bool {
  answers_are_own = after.proposals.all_new_values(
    before.proposals,
    proposal => proposal.status,
    status => if status is :declined(answer) { answer.steward_id == tx.user_id } else { true },
  )

  answers_are_own and after.book.all_changes(before.book, (_, old_rule, new_rule) => {
    was = old_rule else return true
    now = new_rule else return true
    changes.is_decided_by(was.timeline, now.timeline, tx.user_id)
  })
}

// ## Notes

pub fn own_note(before: State, after: State, tx: Tx) -> Bool {
  after.notes.all_changes(before.notes, (_, was, now) => {
    is_housemate(tx)
      and (was is none or was?.owner == tx.user_id)
      and (now is none or now?.owner == tx.user_id)
  })
}

pub fn notes_in_time(before: State, after: State, tx: Tx) -> Bool {
  today = before.today(tx.now)
  after.notes.all_changes(before.notes, ((trial_id, _), _, _) => {
    before.trial(trial_id) is some(trial) and trial.covers(today)
  })
}

// ## What people type

// Notes are private, so `notes.add` has a claim.
pub fn nothing_blank(before: State, after: State) -> Bool {
  not is_newly(before.house.name, after.house.name, is_blank)
    and after.names.all_changes(before.names, (_, was, now) => not is_newly(was, now, is_blank))
    and after.book.all_changes(before.book, (_, was, now) => {
      not is_newly(was?.heading.title, now?.heading.title, is_blank)
        and not is_newly(was?.timeline.original?.wording, now?.timeline.original?.wording, is_blank)
    })
    and after.proposals.all_changes(before.proposals, (_, was, now) => {
      not is_newly(was?.terms.wording, now?.terms.wording, is_blank)
    })
}

pub fn names_read_as_typed(before: State, after: State) -> Bool {
  after.names.all_changes(
    before.names,
    (_, was, now) => not is_newly(was, now, has_direction_control),
  )
    and after.book.all_changes(before.book, (_, was, now) => {
      not is_newly(was?.heading.title, now?.heading.title, has_direction_control)
    })
}

// Whether the text has just been given this fault. What an earlier build saved may keep it.
fn is_newly(old_text: Str?, new_text: Str?, has_fault: fn(Str) -> Bool) -> Bool {
  text = new_text else return false
  old_text != text and has_fault(text)
}

// ## How much one person adds

// The limits are written out, so that a slip in a mutation's constant can't move them.
pub fn no_flood(before: State, after: State) -> Bool {
  has_few_proposals = after.proposals.all_new_values(
    before.proposals,
    proposal => (proposal.author_id, proposal.made_on),
    key => after.proposals.count_by(it => it.author_and_day, key) <= 50,
  )

  has_few_proposals and after.notes.all_changes(before.notes, ((trial_id, _), _, new_note) => {
    note = new_note else return true
    after.notes.count_by(it => it.trial_and_author, (trial_id, note.owner)) <= 300
  })
}

// ## News and mail

pub fn own_reading(before: State, after: State, tx: Tx) -> Bool {
  after.marks.all_changes(before.marks, ((user_id, _), was, now) => {
    now != :read or was == :read or (is_housemate(tx) and user_id == tx.user_id)
  })
}

pub fn marks_stay(before: State, after: State) -> Bool {
  after.marks.all_changes(before.marks, (_, was, now) => was is none or now == was or now == :read)
}

pub fn own_mail_choice(before: State, after: State, tx: Tx) -> Bool {
  after.mail_choices.all_changes(before.mail_choices, (id, _, _) => id == tx.user_id)
}

pub fn one_round(before: State, after: State) -> Bool {
  after.rounds.all_changes(before.rounds, (_, was, now) => was is none or now == was)
}
