// What the server saves. Rows are held in memory, and each change is synced to a log on disk before
// the reply is sent.
import time { Date }
import server/members
import server/private_rows { Private }
import server/saved_state
import server/store
import ../share/words { UserName }
import ./guards
import ./links
import ./roles { Role }
import ./rows { Copies, House, Mark, Note, NoteIndexes, Proposal, ProposalIndexes, Rule }
import ./trial { Trial }

// These rows are for housemates only, so an export first gets a Housemate from access.stet.
pub type State {
  pub house: House = House {},

  // By user id. Show these to others, and not email addresses.
  pub names: store.Table<Text, UserName> = store.Table(),
  pub book: store.Table<Text, Rule> = store.Table(),  // by id
  pub proposals: store.Table<Text, Proposal, store.InMemory, ProposalIndexes> = store.Table(),

  // By trial and id. They're what housemates say about each other, so they'd hurt most to leak.
  pub notes: store.Table<(Text, Text), Private<Note>, store.InMemory, NoteIndexes> = store.Table(),

  // By user id and item id.
  pub marks: store.Table<(Text, Text), Mark> = store.Table(),

  // By user id. Someone who has never chosen has no row.
  pub mail_choices: store.Table<Text, Bool> = store.Table(),

  // When each date's round of morning mail was held.
  pub rounds: store.Table<Date, Moment> = store.Table(),
  pub copies: store.Table<(Date, Text), Copies> = store.Table(),  // by date and user id
}

pub State is store.Tables

pub fn State.today(self, now: Moment) -> Date { @house.date_at(now) }

pub fn State.has_mail_on(self, user_id: Str) -> Bool { @mail_choices.get(user_id) else true }

pub fn State.trial(self, id: Str) -> Trial? {
  // The rule about notes and the code that saves them both call this.
  claim if result is some(found) { found.id == id }

  proposal = try @proposals.get(id)
  rule = try @book.get(proposal.rule_id)
  rule.timeline.find(id)
}

pub const database = saved_state.Database<State>.new()

// Users sign in with an email address that they've shown is theirs. Their session is in a cookie.
pub const store_options: saved_state.Options = saved_state.Options {
  members: members.Options {
    token_transport: :cookie,
    names: :confirmed_emails,
    // So that a steward who moves out can be removed by another.
    top_role: Role.steward.rank(),
  },
}

pub State is saved_state.Stored {
  keeps_members = true
  keeps_jobs = true
  staff_role = Role.steward.rank()  // The lowest rank for an export that takes `Staff`.

  // This runs after every change, and nothing is saved if a rule is broken. The rules are below, by
  // subject. For each `keeps_rule`, `stet prove` shows that no mutation breaks it, including any
  // that's added later. state.tests breaks each rule on purpose.
  fn rules(before: State, after: State, edit tx: saved_state.Tx) {
    // A new table won't compile until it's listed here, as a reminder to give it a rule.
    State {
      house: _,
      names: _,
      book: _,
      proposals: _,
      notes: _,
      marks: _,
      mail_choices: _,
      rounds: _,
      copies: _,
    } = after

    rules_for_names(before, after, edit tx)
    rules_for_book(before, after, edit tx)
    rules_for_proposals(before, after, edit tx)
    rules_for_record(before, after, edit tx)
    rules_for_notes(before, after, edit tx)
    rules_for_typing(before, after, edit tx)
    rules_for_amounts(before, after, edit tx)
    rules_for_news(before, after, edit tx)

    // No mutation breaks a link, even without the guards in `invariants`.
    if not tx.skips_proof {
      proved require if links.are_sound(before) { links.are_sound(after) }
    }
  }

  // This runs after every change too, and on all the rows that a new build finds when it starts.
  fn invariants(before: State, after: State, edit checks: saved_state.Checks) {
    proposals_fit = links.proposals_fit_rules(before, after)
    checks.guard_rule(
      "a proposal has a trial just if it's started, and never waits on a retired rule",
      proposals_fit,
    )

    trials_proposed = links.trials_have_proposals(before, after)
    checks.guard_rule("each trial has a proposal of its own", trials_proposed)

    proved require if links.are_sound(before) and checks.have_passed() { links.are_sound(after) }
  }
}

// ## People's names

fn rules_for_names(before: State, after: State, edit tx: saved_state.Tx) {
  own_name =
    tx.keeps_rule("only a steward can set someone else's name", guards.own_name(before, after, tx))
  proved require own_name

  // This one is only checked as it runs.
  tx.guard_rule("no housemate's name is set to another's", guards.names_differ(before, after, tx))
}

// ## The book

fn rules_for_book(before: State, after: State, edit tx: saved_state.Tx) {
  by_steward = tx.keeps_rule(
    "only a steward changes a rule or the house, or writes a rule in",
    guards.by_steward(before, after, tx),
  )
  proved require by_steward

  trials_fixed = tx.keeps_rule(
    "a trial is never reworded, moved or erased, and any more days are on record",
    guards.trials_fixed(before, after),
  )
  proved require trials_fixed

  past_fixed = tx.keeps_rule("the past is never rewritten", guards.past_fixed(before, after, tx))
  proved require past_fixed

  more_days_fair = tx.keeps_rule(
    "more days go only to an undecided, running trial, up to 90, dated and signed",
    guards.more_days_fair(before, after, tx),
  )
  proved require more_days_fair

  nothing_lapses =
    tx.keeps_rule("no change makes a trial lapse", guards.nothing_lapses(before, after, tx))
  proved require nothing_lapses

  titles_differ = tx.keeps_rule(
    "no rule is given another's name, unless that one is retired",
    guards.titles_differ(before, after),
  )
  proved require titles_differ
}

// ## Proposals

fn rules_for_proposals(before: State, after: State, edit tx: saved_state.Tx) {
  own_proposal = tx.keeps_rule(
    "only its author makes, changes or withdraws a proposal",
    guards.own_proposal(before, after, tx),
  )
  proved require own_proposal

  answered_once = tx.keeps_rule(
    "only a steward answers a proposal, and then it's fixed",
    guards.answered_once(before, after, tx),
  )
  proved require answered_once

  own_backing = tx.keeps_rule(
    "nobody backs a proposal in someone else's name",
    guards.own_backing(before, after, tx),
  )
  proved require own_backing

  backing_stays = tx.keeps_rule(
    "only a change of terms takes away someone else's backing",
    guards.backing_stays(before, after, tx),
  )
  proved require backing_stays

  no_self_backing =
    tx.keeps_rule("nobody backs their own proposal", guards.no_self_backing(before, after))
  proved require no_self_backing

  proposes_change = tx.keeps_rule(
    "no proposal is made, changed or started with the wording that stands",
    guards.proposes_change(before, after, tx),
  )
  proved require proposes_change

  as_proposed =
    tx.keeps_rule("a trial tries just what was proposed", guards.as_proposed(before, after))
  proved require as_proposed
}

// ## When things happened, and who did them

fn rules_for_record(before: State, after: State, edit tx: saved_state.Tx) {
  dated_today = tx.keeps_rule(
    "what happens to a proposal is dated that day",
    guards.dated_today(before, after, tx),
  )
  proved require dated_today

  own_decision = tx.keeps_rule(
    "nobody declines or decides in someone else's name",
    guards.own_decision(before, after, tx),
  )
  proved require own_decision
}

// ## Notes

fn rules_for_notes(before: State, after: State, edit tx: saved_state.Tx) {
  own_note =
    tx.keeps_rule("only its author leaves or deletes a note", guards.own_note(before, after, tx))
  proved require own_note

  notes_in_time = tx.keeps_rule(
    "notes change only on their trial's days",
    guards.notes_in_time(before, after, tx),
  )
  proved require notes_in_time
}

// ## What people type

fn rules_for_typing(before: State, after: State, edit tx: saved_state.Tx) {
  nothing_blank =
    tx.keeps_rule("no new name or wording is blank", guards.nothing_blank(before, after))
  proved require nothing_blank

  names_read_as_typed = tx.keeps_rule(
    "no new name of a person or a rule has a direction control",
    guards.names_read_as_typed(before, after),
  )
  proved require names_read_as_typed
}

// ## How much one person adds

fn rules_for_amounts(before: State, after: State, edit tx: saved_state.Tx) {
  no_flood =
    tx.keeps_rule("nobody floods the house with proposals or notes", guards.no_flood(before, after))
  proved require no_flood
}

// ## News and mail

fn rules_for_news(before: State, after: State, edit tx: saved_state.Tx) {
  own_reading = tx.keeps_rule(
    "nobody marks news as read for someone else",
    guards.own_reading(before, after, tx),
  )
  proved require own_reading

  marks_stay =
    tx.keeps_rule("what was read or mailed is never forgotten", guards.marks_stay(before, after))
  proved require marks_stay

  own_mail_choice = tx.keeps_rule(
    "nobody turns someone else's mail off or on",
    guards.own_mail_choice(before, after, tx),
  )
  proved require own_mail_choice

  one_round = tx.keeps_rule("a date has only one round of mail", guards.one_round(before, after))
  proved require one_round
}
