// What the house has already tried or turned down.
import fields
import time { Date }
import extra/data_table
import ../../share/days
import ../../share/words
import ../../src/cards { Card }
import ./layout { Shell }
import ./phrases
import ./pieces { MoodTally, StageBadge }

// The values by which a card is sorted, searched and filtered. The cells draw these, so that the
// search finds them as they're written.
data Row {
  id: Text,
  rule: Text,
  wording: Text,
  reason: Text,  // the steward's
  author: Text,
  ended: Date,
  when: Text,
  outcome: Text,
}

Row is fields.Fields

fn row_of(card: Card, today: Date) -> Row {
  ended = card.closing?.day else (card.run?.last_day else card.made_on)
  when = if card.run is some(run) and card.stage is not :called_off {
    days.span(run.first_day, run.last_day, today)
  } else {
    days.name(ended, today)
  }

  Row {
    id: card.id,
    rule: card.heading.title,
    wording: card.terms.wording,
    reason: card.closing?.remark else "",
    author: card.author,
    ended,
    when,
    outcome: phrases.stage_name(card.stage),
  }
}

view HistoryScreen() at "/history" in Shell {
  live settled = await Server.cards.settled()
  live by_id = Map.of(@settled.cards, card => (card.id, card))
  live columns = [
    data_table.column("rule", "Rule", filter: true),
    data_table.column("wording", "Wording", sortable: false, also_shows: ["reason"]),
    data_table.column("author", "Proposed by"),
    data_table.column("ended", "When", also_shows: ["when"]),
    data_table.column("outcome", "Outcome", filter: true),
  ]
  live rows = @settled.cards.map(card => row_of(card, @settled.today))
  live table = data_table.table(@rows, row => row.id, @columns, default_sort: "-ended")

  <title>"History"</title>
  <hgroup>
    <h1>"History"</h1><p>"What the house has already tried or turned down, and why."</p>
  </hgroup>
  <div class="card stack history">
    <data_table.Toolbar table={@table}/>
    <data_table.Table table={@table} label="History" empty="No trial has ended yet.">
      view cell(row, field) {
        if @by_id.get(row.id) is some(card) {
          <Cell card={card} row={row} field={field}/>
        }
      }
    </data_table.Table>
    <data_table.Footer table={@table}/>
  </div>
}

view Cell(card: Card, row: Row, field: Str) {
  match field {
    "rule" => <a class="row-link" href="/trials/{card.id}">{row.rule}</a>
    "wording" => {
      <div class="tried">
        <p class="wording">{row.wording}</p>
        if card.closing is some(closing) and not words.is_blank(row.reason) {
          <small class="muted">"{closing.name}: “{row.reason}”"</small>
        }
        if not card.moods.is_empty() { <MoodTally moods={card.moods}/> }
      </div>
    }
    "ended" => <span class="when">{row.when}</span>
    "outcome" => <StageBadge stage={card.stage}/>
    else => "{row.author}"
  }
}
