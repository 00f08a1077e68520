// Five weeks of trials, from last week on, with a row for each rule.
import time { Date }
import widgets/tooltips
import ../../share/days
import ../../src/cards { Card }

const week_count = 5

pub view Calendar(cards: [Card], today: Date) {
  live first = days.plus(today.monday(), -7)
  live last = days.plus(@first, week_count * 7 - 1)
  live shown = cards.filter(card => card.run is some(run) and run.first_day <= @last)
  live titles = Map.of(@shown, card => (card.rule_id, card.heading.title))

  if not @shown.is_empty() {
    <div class="card calendar" role="group" aria-label="Calendar of trials">
      <span></span>
      <div class="lane weeks">
        for week in 0..week_count {
          <span>{days.short_name(days.plus(@first, week * 7))}</span>
        }
      </div>
      for rule_id, title in @titles {
        <strong>{title}</strong>
        <div class="lane days">
          for card in @shown if card.rule_id == rule_id {
            <Bar card={card} first={@first} last={@last} today={today}/>
          }
          <span class="today" style.grid-column-start="{column(@first, today)}"></span>
        </div>
      }
      <span></span>
      <div class="lane">
        <span class="today-label" style.grid-column-start="{column(@first, today)}">"Today"</span>
      </div>
    </div>
    <tooltips.Tooltips/>
  }
}

fn column(first: Date, day: Date) -> Int { time.days_between(first, day) + 1 }

view Bar(card: Card, first: Date, last: Date, today: Date) {
  run = card.run else return
  dates = days.span(run.first_day, run.last_day, today)

  <a
    class="bar {card.stage.name}"
    href="/trials/{card.id}"
    aria-label="{card.heading.title}, {dates}"
    data-tip={dates}
    style.grid-column-start="{column(first, max(first, run.first_day))}"
    style.grid-column-end="{column(first, min(last, run.last_day)) + 1}"
  >
    <span class="wide-only">{card.terms.wording}</span>
  </a>
}
