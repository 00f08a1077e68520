// One proposal, from the day it's made to the end of its trial.
import time { Date }
import ../../share/days
import ../../share/words
import ../../src/account
import ../../src/cards { Card, MoreDays }
import ../../src/notes
import ./layout { Shell }
import ./phrases
import ./pieces { Changes, DayMarks, StageBadge }
import ./trial_actions { ProposalActions, TrialActions }
import ./trial_notes { TrialNotes }

view TrialScreen(id: Text) at "/trials/{id}" in Shell {
  live detail = await Server.cards.one(id)
  live written = await Server.notes.on_trial(id)
  live me = await Server.account.me()
  live card = @detail.card
  live today = @detail.today

  <title>"{@card.heading.title}: {phrases.stage_name(@card.stage)}"</title>
  <header>
    <hgroup>
      <h1>{@card.heading.title}</h1>
      <p>"{@card.author} proposed this on {days.name(@card.made_on, @today)}"</p>
    </hgroup>
    <a href="/rules/{@card.rule_id}">"This rule's history"</a>
  </header>
  <div class="with-aside trial">
    <Wordings card={@card}/>
    <aside class="card stack">
      <Progress card={@card} today={@today}/>
      if @card.stage is :waiting {
        <ProposalActions detail={@detail} is_steward={@me.is_steward}/>
      } else if @card.stage.is_open() and @card.closing is none and @me.is_steward {
        <TrialActions detail={@detail}/>
      } else if not (@card.stage.is_open() or @card.stage is :kept or @detail.is_retired) {
        <a class="button" href="/rules/{@card.rule_id}/propose?again={id}">"Propose it again"</a>
      }
      if not @detail.more_days.is_empty() {
        <MoreDaysList given={@detail.more_days} today={@today}/>
      }
    </aside>
    if @card.run is some(run) and run.first_day <= min(@today, run.last_day) {
      <TrialNotes card={@card} written={@written} today={@today} is_open={@today <= run.last_day}/>
    }
  </div>
}

view Wordings(card: Card) {
  <section class="card stack">
    <h2 class="eyebrow">
      if card.previous is none { "A new rule" } else { "The new wording" }
    </h2>
    <p class="wording proposed">{card.terms.wording}</p>
    if card.previous is some(previous) {
      <h2 class="eyebrow">"In place of"</h2>
      <p class="wording muted">{previous}</p>
      <details>
        <summary>"Compare word by word"</summary>
        <Changes previous={previous} proposed={card.terms.wording}/>
      </details>
    }
    if not words.is_blank(card.terms.reason) {
      <h2 class="eyebrow">"{card.author}'s reason"</h2>
      <p class="typed">{card.terms.reason}</p>
    }
  </section>
}

view Progress(card: Card, today: Date) {
  <div class="stack progress-report">
    <div><StageBadge stage={card.stage}/></div>
    <h2>{phrases.outlook(card, today)}</h2>
    if card.run is some(run) and card.stage is not :called_off {
      <p class="muted">{days.span(run.first_day, run.last_day, today)}</p>
      if card.stage.is_running() {
        <DayMarks run={run} day={today}/>
        <p>"{phrases.day_of(run, today)}. {phrases.fallback(card, run, today)}"</p>
      }
    } else {
      <p class="muted">
        "{card.author} asked for {card.terms.length.with_noun("day", "days")}"
        if card.terms.wished_day is some(day) { " from {days.name(day, today)}" }
        "."
      </p>
    }
    if card.closing is some(closing) {
      <p class="typed">
        if words.is_blank(closing.remark) {
          "{closing.name} decided this."
        } else {
          "{closing.name}: “{closing.remark}”"
        }
      </p>
    }
  </div>
}

view MoreDaysList(given: [MoreDays], today: Date) {
  <h2 class="eyebrow">"Given more days"</h2>
  <ol class="more-days muted">
    for i, it in given key i {
      <li>
        "On {days.name(it.day, today)}, {it.name} moved its last day from {days.name(it.old_last_day, today)} to {days.name(it.new_last_day, today)}."
      </li>
    }
  </ol>
}
