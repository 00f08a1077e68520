// The items of news. They're worked out from the book and the proposals, and never saved.
import time { Date }
import ../share/days
import ../share/events { Aftermath, Event }
import ./access
import ./access { Housemate }
import ./rows { Proposal }
import ./state { State }
import ./timeline { Original, Timeline }
import ./trial { Trial }

// An item with no proposal is about the rule itself.
pub data Item {
  key id: Text,
  day: Date,
  rule_id: Text,
  title: Text,
  proposal_id: Text?,
  event: Event,
  is_unread: Bool,
}

// For how many days an item is news, counting its own.
const news_days = 30

fn is_news(day: Date, today: Date) -> Bool { 0 <= time.days_between(day, today) < news_days }

// These are oldest first. Times of day aren't saved, but ids sort by when they were made. So a day
// has the trials that ended overnight, and then the rest by `Subject.sort_id`.
pub fn recent(db: State, me: Housemate, today: Date) -> List<Item> {
  claim every item in result { is_faithful(item, db) }

  // The limit is written out, so that a slip in `news_days` can't move it.
  claim every item in result { 0 <= today.day_number() - item.day.day_number() < 30 }

  var placed = List<(Text, Item)>()
  for (rule_id, rule) in access.rules(db, me) {
    invariant every it in placed { is_faithful(it.1, db) and is_news(it.1.day, today) }

    for happening in happenings(db, me, rule_id, rule.timeline) {
      invariant every it in placed { is_faithful(it.1, db) and is_news(it.1.day, today) }

      if is_news(happening.day, today) {
        item = item_of(db, me, rule_id, rule.heading.title, happening)
        placed.push((happening.subject.sort_id(), item))
      }
    }
  }

  placed.sort_by(((id, item)) => (item.day, item.event is not :lapsed(_) | :ended_early(_), id[..]))
  placed.map(((_, item)) => item)
}

// What an item says after a trial is what the book has for that day.
pub spec fn is_faithful(item: Item, db: State) -> Bool {
  rule = db.book.row(item.rule_id) else return false
  agrees_with(rule.timeline, item.day, item.event)
}

spec fn agrees_with(timeline: Timeline, day: Date, event: Event) -> Bool {
  match event {
    :lapsed(aftermath) | :ended_early(aftermath) => aftermath.wording == timeline.wording_on(day)
      and aftermath.is_another_trial == timeline.trials.any(trial => trial.covers(day))
    :kept(wording) => timeline.wording_on(day) == wording
    else => true
  }
}

// One thing that has happened to a rule, or will if nothing more is decided.
data Happening { day: Date, subject: Subject, event: Event, is_my_proposal: Bool = false }

// What happens to the rule itself comes after its latest proposal until then. If it had none,
// `after_id` is the rule's own.
type Subject = proposal(id: Text) | rule(after_id: Text)

fn Subject.sort_id(self) -> Text {
  match self {
    :proposal(id) => id
    :rule(after_id) => after_id
  }
}

fn item_of(db: State, me: Housemate, rule_id: Str, title: Str, happening: Happening) -> Item {
  Happening { day, subject, event, is_my_proposal } = happening
  proposal_id: Text? = if subject is :proposal(its_id) { its_id } else { none }
  id: Text = "{kind_of(event)}-{proposal_id else rule_id}"
  is_unread = not is_my_proposal and access.mark(db, me, id) != :read
  Item { id, day, rule_id, title, proposal_id, event, is_unread }
}

fn happenings(db: State, me: Housemate, rule_id: Str, timeline: Timeline) -> List<Happening> {
  claim every it in result { agrees_with(timeline, it.day, it.event) }

  proposals = access.proposals_for(db, me, rule_id)
  var all = proposals.flat_map(((id, proposal)) => of_proposal(db, me, id, proposal))
  all.append(timeline.trials.flat_map(trial => of_trial(trial, timeline)))
  if timeline.original is some(Original { wording, since, last_try_id }) {
    all.push(Happening {
      day: since,
      subject: :rule(last_try_id else rule_id),
      event: :written_in(wording),
    })
  }

  if timeline.retired_on is some(day) {
    all.push(Happening {
      day,
      subject: :rule(proposals.last().map(((id, _)) => id) else rule_id),
      event: :retired,
    })
  }

  all
}

// Marks are saved under an item's id, so these words can't change. A trial may be given more days
// several times, but never to the same last day.
fn kind_of(event: Event) -> Text {
  match event {
    :proposed(_, _) => "proposed"
    :declined(_, _) => "declined"
    :written_in(_) => "written"
    :retired => "retired"
    :begun(_, _) => "begun"
    :extended(_, last_day) => "extended-{last_day}"
    :kept(_) => "kept"
    :lapsed(_) => "lapsed"
    :ended_early(_) => "ended"
  }
}

fn of_proposal(db: State, me: Housemate, id: Str, proposal: Proposal) -> List<Happening> {
  author = access.name_of(db, me, proposal.author_id)
  made = Happening {
    day: proposal.made_on,
    subject: :proposal(id),
    event: :proposed(author, proposal.terms.wording),
    is_my_proposal: proposal.author_id == me.id,
  }

  :declined(answer) = proposal.status else return [made]
  [
    made,
    Happening { day: answer.day, subject: :proposal(id), event: :declined(author, answer.remark) },
  ]
}

fn of_trial(trial: Trial, timeline: Timeline) -> List<Happening> {
  next_day = days.plus(trial.last_day(), 1)
  (day, event) = match trial.decision?.verdict {
    some(:called_off) => return []
    some(:kept) => (trial.last_day(), Event.kept(trial.wording))
    some(:ended_early) => (next_day, Event.ended_early(aftermath_on(timeline, next_day)))
    none => (next_day, Event.lapsed(aftermath_on(timeline, next_day)))
  }

  begun = Event.begun(trial.wording, trial.first_planned_last_day())
  var all: List<Happening> = [
    Happening { day: trial.first_day, subject: :proposal(trial.id), event: begun },
  ]
  all.append(trial.extensions.map(it => Happening {
    day: it.day,
    subject: :proposal(trial.id),
    event: :extended(trial.wording, it.new_last_day),
  }))

  all.push(Happening { day, subject: :proposal(trial.id), event })
  all
}

fn aftermath_on(timeline: Timeline, day: Date) -> Aftermath {
  Aftermath {
    wording: timeline.wording_on(day),
    is_another_trial: timeline.trial_on(day) is not none,
  }
}
