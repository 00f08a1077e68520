// What the house has already tried or turned down.
import fields
import time { Date }
import extra/data_table
import ../../share/days
import ../../share/words
import ../../src/cards { Card }
import ./layout { Shell }
import ./phrases
import ./pieces { MoodTally, StageBadge }

// The values by which a card is sorted, searched and filtered.
data Row { id: Text, rule: Text, wording: Text, author: Text, ended: Date, outcome: Text }

Row is fields.Fields

fn row_of(card: Card) -> Row {
  Row {
    id: card.id,
    rule: card.heading.title,
    wording: card.terms.wording,
    author: card.author,
    ended: card.closing?.day else (card.run?.last_day else card.made_on),
    outcome: phrases.stage_name(card.stage),
  }
}

view HistoryScreen() at "/history" in Shell {
  live settled = await Server.cards.settled()
  live by_id = Map.of(@settled.cards, card => (card.id, card))
  live columns = [
    data_table.column("rule", "Rule", filter: true),
    data_table.column("wording", "Wording", sortable: false),
    data_table.column("author", "Proposed by"),
    data_table.column("ended", "When"),
    data_table.column("outcome", "Outcome", filter: true),
  ]
  live rows = @settled.cards.map(row_of)
  live table = data_table.table(@rows, row => row.id, @columns, default_sort: "-ended")

  <title>"History"</title>
  <hgroup>
    <h1>"History"</h1><p>"What the house has already tried or turned down, and why."</p>
  </hgroup>
  <div class="card stack history">
    <data_table.Toolbar table={@table}/>
    <data_table.Table table={@table} label="History" empty="No trial has ended yet.">
      view cell(row, field) {
        if @by_id.get(row.id) is some(card) {
          <Cell card={card} row={row} field={field} today={@settled.today}/>
        }
      }
    </data_table.Table>
    <data_table.Footer table={@table}/>
  </div>
}

view Cell(card: Card, row: Row, field: Str, today: Date) {
  match field {
    "rule" => <a class="row-link" href="/trials/{card.id}">{row.rule}</a>
    "wording" => {
      <div class="tried">
        <p class="wording">{row.wording}</p>
        if card.closing is some(closing) and not words.is_blank(closing.remark) {
          <small class="muted">"{closing.name}: “{closing.remark}”"</small>
        }
        if not card.moods.is_empty() { <MoodTally moods={card.moods}/> }
      </div>
    }
    "ended" => {
      <span class="when">
        if card.run is some(run) and card.stage is not :called_off {
          {days.span(run.first_day, run.last_day, today)}
        } else {
          {days.name(row.ended, today)}
        }
      </span>
    }
    "outcome" => <StageBadge stage={card.stage}/>
    else => "{row.author}"
  }
}
