// The rule book, as it reads today or on any other day.
import icons { Icon }
import locale
import time { Date }
import ../../share/days
import ../../share/topics { Topic }
import ../../src/account
import ../../src/book { Book, Entry }
import ../../src/cards { Card, Cards }
import ./card_link { CardGroup }
import ./layout { Shell }
import ./phrases
import ./pieces { DayMarks, StageBadge, TopicIcon }

view BookScreen(edit day: Date? = none) at "/" in Shell {
  live book = await Server.book.on_day(@day)
  live me = await Server.account.me()
  live open = await Server.cards.open()

  <title>"Rule book"</title>
  <header>
    <hgroup><h1>"Rule book"</h1><p>{locale.date(@book.day, :full)}</p></hgroup>
    <DayPicker
      day={@day else @book.today}
      today={@book.today}
      on.pick={@day = if value == @book.today { none } else { value }}
    />
  </header>
  <div class="with-aside">
    if @book.day == @book.today and @open.cards.any(card => card.stage is :about_to_lapse) {
      <aside class="lapsing">
        <CardGroup open={@open} stage={:about_to_lapse} title="About to lapse"/>
      </aside>
    }
    <div class="stack chapters">
      if @book.day > @book.today {
        <p class="alert primary">
          "You're looking ahead. This is what will apply if nothing more is decided."
        </p>
      } else if @book.day < @book.today {
        <p class="alert primary">"You're looking back. This is what applied that day."</p>
      }
      if @book.entries.is_empty() {
        <EmptyBook is_today={@book.day == @book.today} is_steward={@me.is_steward}/>
      }
      for topic in Topic.all { <Chapter topic={topic} book={@book}/> }
    </div>
    <Margin book={@book} open={@open} is_steward={@me.is_steward}/>
  </div>
}

view DayPicker(day: Date, today: Date, on.pick: Date) {
  <div class="row day-picker">
    <button class="icon" aria-label="Day before" on.click={on.pick(days.plus(day, -1))}>
      <Icon name={icons.chevron_left}/>
    </button>
    <input type="date" aria-label="Show the rules on" value={day} on.change={on.pick(value)}/>
    <button class="icon" aria-label="Day after" on.click={on.pick(days.plus(day, 1))}>
      <Icon name={icons.chevron_right}/>
    </button>
    <button disabled={day == today} on.click={on.pick(today)}>"Today"</button>
  </div>
}

view EmptyBook(is_today: Bool, is_steward: Bool) {
  <div class="empty card">
    <Icon name={icons.book_open}/>
    <h2>"The book is empty"</h2>
    if not is_today {
      <p>"No rule applies on this day."</p>
    } else if is_steward {
      <p>
        <a href="/house">"Set the house's time zone"</a>
        ", and then write in the rules that you already live by."
      </p>
    } else {
      <p>"The steward can write in the rules that you already live by, or you can propose one."</p>
    }
  </div>
}

view Chapter(topic: Topic, book: Book) {
  entries = book.entries.filter(entry => entry.heading.topic == topic)

  if entries.is_empty() { return }

  <section class="chapter">
    <h2><TopicIcon topic={topic}/>{topic.label()}</h2>
    <div class="card">
      for entry in entries {
        <Rule entry={entry} day={book.day} today={book.today}/>
      }
    </div>
  </section>
}

view Rule(entry: Entry, day: Date, today: Date) {
  <article class="rule" class.tried={entry.trial is not none}>
    <div class="row">
      <h3><a href="/rules/{entry.id}">{entry.heading.title}</a></h3>
      if entry.trial is some(card) {
        is_kept_by_then = card.stage is :kept and card.closing?.day == day
        <StageBadge stage={if is_kept_by_then { :kept } else { :running }}/>
      }
      if day == today {
        <a
          class="button ghost small end"
          href="/rules/{entry.id}/propose"
          aria-label="Propose a change to {entry.heading.title}"
        >
          <Icon name={icons.pencil}/><span class="wide-only">"Propose a change"</span>
        </a>
      }
    </div>
    <p class="wording">{entry.wording}</p>
    if entry.trial is some(card) { <TrialSlip card={card} day={day} today={today}/> }
  </article>
}

view TrialSlip(card: Card, day: Date, today: Date) {
  run = card.run else return

  <div class="slip">
    <div class="row">
      <strong>
        "{phrases.day_of(run, day)} · {phrases.outlook(card, today, is_relative: day == today)}"
      </strong>
      <a class="end" href="/trials/{card.id}" aria-label="See the trial of {card.heading.title}">
        "See the trial"
      </a>
    </div>
    <DayMarks run={run} day={day}/>
    <p class="previous">
      if card.previous is some(previous) {
        "In place of “{previous}”"
      } else {
        "This is a new rule."
      }
    </p>
  </div>
}

view Margin(book: Book, open: Cards, is_steward: Bool) {
  <aside class="stack margin">
    if book.day == book.today and open.cards.any(card => card.stage is :waiting) {
      <CardGroup open={open} stage={:waiting} title="Waiting to start"/>
    }
    <div class="stack">
      <a class="button primary" href="/rules/propose">
        <Icon name={icons.lightbulb}/>"Propose a new rule"
      </a>
      if is_steward {
        <a class="button" href="/rules/new"><Icon name={icons.plus}/>"Write in an agreed rule"</a>
      }
    </div>
    if not book.absent.is_empty() {
      <p class="absent muted">
        "Not in the book on this day:"
        for rule in book.absent { <a href="/rules/{rule.id}">{rule.title}</a> }
      </p>
    }
  </aside>
}
