// A proposal or a trial in a list.
import locale
import time { Date }
import ../../share/stages { Stage }
import ../../src/cards { Card, Cards }
import ./phrases
import ./pieces { DayMarks, MoodTally, StageBadge }

// A group's cards share a stage, so they name their rules. Other lists are about just one rule.
pub view CardLink(card: Card, today: Date, is_in_group: Bool = false) {
  <article class="card card-link" class.urgent={card.stage is :about_to_lapse}>
    <div class="row">
      <h3>
        <a href="/trials/{card.id}" aria-label="{card.heading.title}: {card.terms.wording}">
          if is_in_group { "{card.heading.title}" } else { "From {card.author}" }
        </a>
      </h3>
      if not is_in_group { <span class="end"><StageBadge stage={card.stage}/></span> }
    </div>
    <p class="wording">{card.terms.wording}</p>
    if card.run is some(run) and card.stage.is_running() { <DayMarks run={run} day={today}/> }
    <p class="outlook">{phrases.outlook(card, today)}</p>
    if card.stage is :waiting {
      <p class="muted">
        "{card.author} asks for {card.terms.length.with_noun("day", "days")}."
        if not card.backers.is_empty() { " {locale.list(card.backers)} would try it." }
      </p>
    } else if not card.moods.is_empty() {
      <MoodTally moods={card.moods}/>
    }
  </article>
}

// The cards at one stage, soonest first.
pub view CardGroup(open: Cards, stage: Stage, title: Str) {
  live cards = open.cards.filter(card => group_of(card) == stage).sorted_by(day_to_watch)

  <section class="stack" aria-label={title}>
    <h2>{title}</h2>
    if @cards.is_empty() { <p class="muted">"None just now."</p> }
    for card in @cards {
      <CardLink card={card} today={open.today} is_in_group={true}/>
    }
  </section>
}

fn group_of(card: Card) -> Stage {
  if card.stage is :ending_early { :running } else { card.stage }
}

fn day_to_watch(card: Card) -> Date {
  run = card.run else return card.made_on
  if card.stage is :booked { run.first_day } else { run.last_day }
}
