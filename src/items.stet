// The items of news. They're worked out from the book and the proposals, and never saved.
import time { Date }
import ../share/days
import ../share/events { Aftermath, Event }
import ./access
import ./access { Housemate }
import ./rows { Proposal, Rule }
import ./state { State }
import ./timeline { Timeline }
import ./trial { Trial }

// An item with no proposal is about the rule itself.
pub data Item {
  key id: Text,
  day: Date,
  rule_id: Text,
  title: Text,
  proposal_id: Text?,
  event: Event,
  is_unread: Bool,
}

// For how many days an item is news, counting its own.
const news_days = 30

// These are oldest first.
pub fn recent(db: State, me: Housemate, today: Date) -> List<Item> {
  all = access.rules(db, me).flat_map(((rule_id, rule)) => of_rule(db, me, rule_id, rule))
  all
    .filter(item => 0 <= time.days_between(item.day, today) < news_days)
    .sorted_by(item => (item.day, item.event.aftermath() is none, id_to_follow(db, me, item)))
}

// Times of day aren't saved, but ids sort by when they were made. So a day has the trials that
// ended overnight, and then the rest by this id.
fn id_to_follow(db: State, me: Housemate, item: Item) -> Text {
  if item.proposal_id is some(id) { return id }
  last_proposal_id = if item.event is :retired {
    access.proposals_for(db, me, item.rule_id).last().map(((id, _)) => id)
  } else {
    db.book.get(item.rule_id)?.timeline.original?.last_try_id
  }

  last_proposal_id else item.rule_id
}

// One thing that has happened to a rule, or will if nothing more is decided.
data Happening { day: Date, proposal_id: Text? = none, event: Event, is_my_proposal: Bool = false }

fn of_rule(db: State, me: Housemate, rule_id: Str, rule: Rule) -> List<Item> {
  proposals = access.proposals_for(db, me, rule_id)
  happenings = proposals.flat_map(((id, proposal)) => of_proposal(db, me, id, proposal))
    + rule.timeline.trials.flat_map(trial => of_trial(trial, rule.timeline))
    + outside_trials(rule.timeline)

  happenings.map(it => {
    Happening { day, proposal_id, event, is_my_proposal } = it
    id: Text = "{kind_of(event)}-{proposal_id else rule_id}"
    is_unread = not is_my_proposal and access.mark(db, me, id) != :read
    Item { id, day, rule_id, title: rule.heading.title, proposal_id, event, is_unread }
  })
}

// Marks are saved under an item's id, so these words can't change.
table kind_of(event: Event) -> Str {
  :proposed(_, _) => "proposed"
  :declined(_, _) => "declined"
  :written_in(_)  => "written"
  :retired        => "retired"
  :begun(_, _)    => "begun"
  :kept           => "kept"
  :lapsed(_)      => "lapsed"
  :ended_early(_) => "ended"
}

fn of_proposal(db: State, me: Housemate, proposal_id: Str, proposal: Proposal) -> List<Happening> {
  author = access.name_of(db, me, proposal.author_id)
  made = Happening {
    day: proposal.made_on,
    proposal_id,
    event: :proposed(author, proposal.terms.wording),
    is_my_proposal: proposal.author_id == me.id,
  }

  :declined(answer) = proposal.status else return [made]
  [made, Happening { day: answer.day, proposal_id, event: :declined(author, answer.remark) }]
}

fn of_trial(trial: Trial, timeline: Timeline) -> List<Happening> {
  next_day = days.plus(trial.last_day(), 1)
  (day, event) = match trial.decision?.verdict {
    some(:called_off) => return []
    some(:kept) => (trial.last_day(), Event.kept)
    some(:ended_early) => (next_day, Event.ended_early(aftermath_on(timeline, next_day)))
    none => (next_day, Event.lapsed(aftermath_on(timeline, next_day)))
  }

  begun = Event.begun(trial.wording, trial.planned_last_day)
  [
    Happening { day: trial.first_day, proposal_id: trial.id, event: begun },
    Happening { day, proposal_id: trial.id, event },
  ]
}

fn aftermath_on(timeline: Timeline, day: Date) -> Aftermath {
  Aftermath {
    wording: timeline.wording_on(day),
    is_another_trial: timeline.trial_on(day) is not none,
  }
}

fn outside_trials(timeline: Timeline) -> List<Happening> {
  var happenings = List<Happening>()
  if timeline.original is some(original) {
    happenings.push(Happening { day: original.since, event: :written_in(original.wording) })
  }

  if timeline.retired_on is some(day) { happenings.push(Happening { day, event: :retired }) }
  happenings
}
