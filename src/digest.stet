// What someone's morning mail says.
import time { Date }
import ../share/days
import ../share/moods { Mood, no_notes, tally }
import ./access
import ./access { Housemate }
import ./cards
import ./cards { Card }
import ./items
import ./items { Item }
import ./state { State }

// A card has a trial's tally, and none of the words of its notes.
pub data Digest { today: Date, warnings: List<Card>, items: List<Item> }

// Returns none if they have nothing due.
pub fn due(db: State, me: Housemate, today: Date) -> Digest? {
  claim if result is some(found) {
    every item in found.items {
      items.is_faithful(item, db) and db.marks.row((me.id, item.id)) is none
    }
  }

  running = access.rules(db, me).filter_map(((_, rule)) => rule.timeline.trial_on(today))
  warnings = running
    .sorted_by(trial => trial.planned_last_day)
    .map(trial => cards.card(db, me, trial.id, today) catch _ { panic("each trial has a card") })
    .filter(
      card => card.stage is :about_to_lapse
        and (me.is_steward or not access.has_note_on(db, me, card.id))
    )

  fresh = items.recent(db, me, today)
    .filter(item => item.is_unread and access.mark(db, me, item.id) is none)
  if warnings.is_empty() and fresh.is_empty() {
    none
  } else {
    Digest { today, warnings, items: fresh }
  }
}

pub fn Digest.subject(self) -> Str {
  if @warnings.is_empty() {
    "News from your house's rule book"
  } else {
    "A trial is about to lapse"
  }
}

const max_items_given = 20

pub fn Digest.text(self, site_url: Href) -> Text {
  var paragraphs = @warnings.map(card => warning_text(card, @today, site_url))
  left_out = max(0, @items.size - max_items_given)
  paragraphs.extend(@items[left_out..].map(item => item_text(item, @today, site_url)))
  (news_link, account_link): (Href, Href) = ("{site_url}/news", "{site_url}/account")
  if left_out > 0 {
    paragraphs.push("The News page has {left_out} more, from before these.\n{news_link}")
  }

  paragraphs.push("You can turn this morning mail off or on under Your account.\n{account_link}\n")
  paragraphs.join("\n\n")
}

fn warning_text(card: Card, today: Date, site_url: Href) -> Text {
  run = card.run else panic("only a trial can be about to lapse")
  link: Href = "{site_url}/trials/{card.id}"
  """
    About to lapse: {card.heading.title}
    “{card.terms.wording}”
    Its last day is {days.name(run.last_day, today)}. How it's going: {tally_text(card.moods)}.
    {link}
    """
}

fn tally_text(moods: [Mood]) -> Text {
  if moods.is_empty() { return no_notes.lower_ascii() }
  tally(moods).map(((_, counted)) => counted).join(", ")
}

fn item_text(item: Item, today: Date, site_url: Href) -> Text {
  link: Href = if item.proposal_id is some(id) {
    "{site_url}/trials/{id}"
  } else {
    "{site_url}/rules/{item.rule_id}"
  }

  "{days.name(item.day, today)}: {item.title}\n{item.event.tell(item.title, today)}\n{link}"
}
