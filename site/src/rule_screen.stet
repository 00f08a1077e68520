// One rule: how it has read over time, and everything that has been tried for it.
import time { Date }
import ../../share/days
import ../../src/account
import ../../src/book
import ../../src/cards
import ../../src/stretches { Stretch }
import ./card_link { CardLink }
import ./layout { Shell }
import ./rule_forms { RuleMenu }

view RuleScreen(id: Text) at "/rules/{id}" in Shell {
  live story = await Server.book.story(id)
  live tried = await Server.cards.for_rule(id)
  live me = await Server.account.me()

  <title>{@story.heading.title}</title>
  <header>
    <hgroup>
      <h1>{@story.heading.title}</h1>
      <p>
        {@story.heading.topic.label()} if @story.is_retired { " · Retired" }
      </p>
    </hgroup>
    if not @story.is_retired {
      <a class="button primary" href="/rules/{id}/propose">"Propose new wording"</a>
      if @me.is_steward { <RuleMenu id={id} heading={@story.heading}/> }
    }
  </header>
  <div class="with-aside">
    <section class="stack">
      <h2>"Its wording over time"</h2>
      if @story.stretches.is_empty() {
        <p class="empty card">"This rule has only been proposed. It has never applied."</p>
      }
      <ol class="stretches">
        for i, stretch in @story.stretches.reversed() key i {
          <StretchRow stretch={stretch} today={@story.today}/>
        }
      </ol>
      if @story.written_in is some(written) {
        <p class="written-in typed muted">
          "Written in on {days.name(written.day, @story.today)} as “{written.wording}”"
        </p>
      }
    </section>
    <aside class="stack">
      <h2>"Proposed and tried"</h2>
      if @tried.is_empty() { <p class="muted">"Nobody has proposed a change yet."</p> }
      for card in @tried { <CardLink card={card} today={@story.today}/> }
    </aside>
  </div>
}

view StretchRow(stretch: Stretch, today: Date) {
  is_ahead = today < stretch.first_day
  is_current = not is_ahead and today <= (stretch.last_day else today)

  <li class.tried={stretch.is_trial} class.ahead={is_ahead} class.current={is_current}>
    <div class="row">
      <strong>
        if stretch.last_day is some(last_day) {
          {days.span(stretch.first_day, last_day, today)}
        } else {
          "From {days.name(stretch.first_day, today)}"
        }
      </strong>
      if stretch.is_trial { <span class="badge on-trial">"Trial"</span> }
      if is_current { <span class="badge primary">"Today"</span> }
      if is_ahead { <span class="muted">"if nothing more is decided"</span> }
    </div>
    <p class="wording">
      if stretch.wording is some(wording) { {wording} } else { <em>"Not in the book."</em> }
    </p>
  </li>
}
