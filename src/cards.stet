// A card is all that the page shows about one proposal, from the day it's made to the end of its
// trial.
import time { Date }
import server/backend { Now, User }
import ../share/days
import ../share/moods { Mood }
import ../share/stages { Stage }
import ../share/words { Title }
import ./access
import ./access { Housemate }
import ./links
import ./notes
import ./rows { Heading, Proposal, Terms }
import ./rules
import ./state { State }
import ./timeline { Timeline }
import ./trial { Trial }
import ./typed_text

// A trial's days. `is_followed` says that another trial of its rule begins the very next day.
pub data Run { first_day: Date, last_day: Date, is_followed: Bool }

// Who settled a proposal or a trial. One that has lapsed has none, since nobody did.
pub data Closing { day: Date, name: Text, remark: Text }

pub data Card {
  key id: Text,
  rule_id: Text,
  heading: Heading,
  author: Text,
  made_on: Date,
  terms: Terms,
  previous: Text?,  // the wording that it replaces, unless it's a new rule
  stage: Stage,
  run: Run?,
  closing: Closing?,
  backers: List<Text>,
  moods: List<Mood>,
}

pub data Cards { today: Date, cards: List<Card> }

// One time that a trial was given more days, with the name of the steward who gave them.
pub data MoreDays { day: Date, name: Text, old_last_day: Date, new_last_day: Date }

// A card, with what's needed to act on it.
pub data Detail {
  today: Date,
  card: Card,
  more_days: List<MoreDays>,  // oldest first
  first_free_day: Date,
  is_retired: Bool,
  is_mine: Bool,
  is_backed_by_me: Bool,
}

// The proposals that are waiting, and the trials that are booked or running.
export query open(user: User, db: State, now: Now) -> Cards {
  today = db.today(now)
  Cards { today, cards: all(db, access.housemate(user), today).filter(it => it.stage.is_open()) }
}

export query settled(user: User, db: State, now: Now) -> Cards {
  today = db.today(now)
  Cards {
    today,
    cards: all(db, access.housemate(user), today).filter(it => not it.stage.is_open()),
  }
}

export query for_rule(user: User, db: State, now: Now, rule_id: Text) -> List<Card> {
  (me, today) = (access.housemate(user), db.today(now))
  newest_first = access.proposals_for(db, me, rule_id).reversed()
  newest_first.map(((id, _)) => card(db, me, id, today))
}

// The cards of the rule that a new one of this name would carry on. There are none if the name is
// new, or would be refused.
export query for_new_rule(user: User, db: State, now: Now, typed: Title?) -> List<Card> {
  me = access.housemate(user)
  title = typed else return []
  typed_text.check_title(title, "heading.title") catch _ { return [] }
  rule_id = rules.id_to_reuse(db, me, title, db.today(now)) catch _ { return [] }  // It's in use.
  for_rule(user, db, now, rule_id else return [])
}

export query one(user: User, db: State, now: Now, id: Text) -> Detail {
  (me, today) = (access.housemate(user), db.today(now))
  proposal = access.proposal(db, me, id)
  timeline = access.rule(db, me, proposal.rule_id).timeline
  earliest = max(today, proposal.terms.wished_day else today)
  extensions = timeline.find(id)?.extensions else []
  Detail {
    today,
    card: card(db, me, id, today),
    more_days: extensions.map(it => MoreDays {
      day: it.day,
      name: access.name_of(db, me, it.steward_id),
      old_last_day: it.old_last_day,
      new_last_day: it.new_last_day,
    }),
    first_free_day: timeline.first_free_day(earliest, proposal.terms.length),
    is_retired: timeline.retired_on is not none,
    is_mine: proposal.author_id == me.id,
    is_backed_by_me: proposal.backer_ids.has(me.id),
  }
}

fn all(db: State, me: Housemate, today: Date) -> List<Card> {
  access.proposals(db, me).map(((id, _)) => card(db, me, id, today))
}

pub fn card(db: State, me: Housemate, id: Str, today: Date) -> Card {
  claim if links.are_sound(db) { succeeds == db.proposals.has(id) }
  claim if succeeds {
    db.proposals.row(id) is some(saved)
      and result.id == id
      and result.rule_id == saved.rule_id
      and result.terms == saved.terms
  }

  // A trial's card has its days and its stage, and the wording that it replaces.
  claim if succeeds and db.trial(id) is some(tried) {
    result.run?.first_day == tried.first_day and result.run?.last_day == tried.last_day()
  }

  claim if succeeds and links.are_sound(db) and db.trial(id) is some(tried) {
    result.stage == trial_stage(tried, today)
      and if tried.covers(tried.first_day) {
        db.book.row(result.rule_id) is some(saved)
          and result.previous == saved.timeline.standing_wording(tried.first_day, without_id: id)
      }
  }

  proposal = access.proposal(db, me, id)
  rule = access.rule(db, me, proposal.rule_id)
  trial = rule.timeline.find(id)

  // So `stage_of` can't panic.
  prove if links.are_sound(db) and proposal.status is :started { trial is not none }
  closing = closing_of(db, me, proposal, trial)
  Card {
    id,
    rule_id: proposal.rule_id,
    heading: rule.heading,
    author: access.name_of(db, me, proposal.author_id),
    made_on: proposal.made_on,
    terms: proposal.terms,
    previous: replaced_wording(rule.timeline, id, trial, closing?.day else today),
    stage: stage_of(proposal, trial, today),
    run: trial.map(it => run_of(it, rule.timeline)),
    closing,
    backers: proposal.backer_ids.map(backer_id => access.name_of(db, me, backer_id)),
    moods: notes.moods(db, me, id),
  }
}

// A trial is compared with the wording of its own days, and anything else with that of `day`.
fn replaced_wording(timeline: Timeline, id: Str, trial: Trial?, day: Date) -> Text? {
  if trial is some(tried) and tried.covers(tried.first_day) {
    return timeline.standing_wording(tried.first_day, without_id: id)
  }

  // It may have been dropped on the very day that the rule was then written in.
  if timeline.original?.last_try_id is some(last_id) and id <= last_id { return none }
  timeline.standing_wording(day, without_id: id)
}

fn run_of(trial: Trial, timeline: Timeline) -> Run {
  is_followed = timeline.trial_on(days.plus(trial.last_day(), 1)) is not none
  Run { first_day: trial.first_day, last_day: trial.last_day(), is_followed }
}

fn closing_of(db: State, me: Housemate, proposal: Proposal, trial: Trial?) -> Closing? {
  (day, person_id, remark) = match proposal.status {
    :waiting => return none
    :withdrawn(withdrawn_on) => (withdrawn_on, proposal.author_id, "")
    :declined(answer) => (answer.day, answer.steward_id, answer.remark)
    :started => {
      decision = try trial?.decision
      (decision.day, decision.steward_id, decision.remark)
    }
  }

  Closing { day, name: access.name_of(db, me, person_id), remark }
}

fn stage_of(proposal: Proposal, trial: Trial?, today: Date) -> Stage {
  match proposal.status {
    :waiting => :waiting
    :withdrawn(_) => :withdrawn
    :declined(_) => :declined
    :started => trial_stage(trial else panic("starting a proposal saves its trial"), today)
  }
}

// A trial is about to lapse on this many of its last days.
const warning_days = 3

fn trial_stage(trial: Trial, today: Date) -> Stage {
  // A trial is running for just as long as people are held to a wording that isn't permanent.
  claim result.is_running() == (trial.covers(today) and trial.decision?.verdict != :kept)
  claim (result == :about_to_lapse)
    == (trial.decision is none
      and result.is_running()
      and trial.planned_last_day.day_number() - today.day_number() <= 2)

  // It's on the board until then, and the history says what became of it.
  claim result.is_open()
    == (result.is_running() or (trial.decision is none and today < trial.first_day))
  claim (result == :kept) == (trial.decision?.verdict == :kept)
  claim (result == :called_off) == (trial.decision?.verdict == :called_off)
  claim (result == :lapsed) == (trial.decision is none and trial.planned_last_day < today)

  match trial.decision?.verdict {
    some(:kept) => :kept
    some(:ended_early) if trial.covers(today) => :ending_early
    some(:ended_early) => :ended_early
    some(:called_off) => :called_off
    none if today < trial.first_day => :booked
    none if trial.planned_last_day < today => :lapsed
    none if time.days_between(today, trial.planned_last_day) < warning_days => :about_to_lapse
    none => :running
  }
}
