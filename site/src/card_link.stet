// A proposal or a trial in a list.
import locale
import time { Date }
import ../../src/cards { Card }
import ./phrases
import ./pieces { DayMarks, MoodTally, StageBadge }

pub view CardLink(card: Card, today: Date) {
  <article class="card card-link" class.urgent={card.stage is :about_to_lapse}>
    <div class="row">
      <h3>
        <a href="/trials/{card.id}" aria-label="{card.heading.title}: {card.terms.wording}">
          {card.heading.title}
        </a>
      </h3>
      <span class="end"><StageBadge stage={card.stage}/></span>
    </div>
    <p class="wording">{card.terms.wording}</p>
    if card.run is some(run) and card.stage.is_running() { <DayMarks run={run} day={today}/> }
    <p class="outlook">{phrases.outlook(card, today)}</p>
    if card.stage is :waiting {
      <p class="muted">
        "{card.author} asks for {card.terms.length.with_noun("day", "days")}."
        if not card.backers.is_empty() { " {locale.list(card.backers)} would try it." }
      </p>
    } else if not card.moods.is_empty() {
      <MoodTally moods={card.moods}/>
    }
  </article>
}
