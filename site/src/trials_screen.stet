// Everything that's running, booked or waiting, with the most pressing first.
import icons { Icon }
import ../../src/cards
import ./calendar { Calendar }
import ./card_link { CardGroup }
import ./layout { Shell }

view TrialsScreen() at "/trials" in Shell {
  live open = await Server.cards.open()

  <title>"Trials"</title>
  <hgroup><h1>"Trials"</h1><p>"What the house is trying now, and what's next."</p></hgroup>
  if @open.cards.is_empty() {
    <div class="empty card">
      <Icon name={icons.flask_conical}/>
      <h2>"Nothing is on trial"</h2>
      <p>
        "If a rule isn't working for you, "
        <a href="/">"find it in the book"</a>
        " and propose a change."
      </p>
    </div>
  } else {
    <Calendar cards={@open.cards} today={@open.today}/>
    <div class="board">
      <CardGroup open={@open} stage={:about_to_lapse} title="About to lapse"/>
      <CardGroup open={@open} stage={:running} title="Running"/>
      <CardGroup open={@open} stage={:booked} title="Booked"/>
      <CardGroup open={@open} stage={:waiting} title="Waiting to start"/>
    </div>
  }
}
