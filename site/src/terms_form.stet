// The parts that the forms for a proposal share.
import editing { Draft }
import time { Date }
import ../../share/words { is_blank, is_same_wording, wording_key }
import ../../src/cards { Card }
import ../../src/rows { Terms }
import ./card_link { CardLink }
import ./layout { Field }
import ./phrases
import ./pieces { Changes }

// `tried` has the rule's other proposals, newest first.
pub view TermsFields(edit terms: Draft<Terms>, tried: [Card], today: Date, previous: Text? = none) {
  live typed = @terms.wording.text()
  live is_change = not is_blank(@typed) and not is_same_wording(previous else "", @typed)
  live tried_keys = tried.map(card => wording_key(card.terms.wording))

  <label>
    "Wording to try" <textarea class="wording" value={edit @terms.wording} required></textarea>
  </label>
  if previous is some(standing) and standing != @typed {
    <Changes previous={standing} proposed={@typed}/>
  }
  if @is_change and @tried_keys.find(wording_key(@typed)) is some(position) {
    earlier = tried[position]
    <p class="alert">
      "{earlier.author} has proposed these very words. {phrases.outlook(earlier, today)}."
    </p>
  }
  <label>"Why try it? (optional)" <textarea value={edit @terms.reason}></textarea></label>
  <div class="columns">
    <Field label="Days on trial" type="number" value={edit @terms.length} required/>
    <Field label="First day (optional)" type="date" value={edit @terms.wished_day}/>
  </div>
}

pub view EarlierTries(tried: [Card], today: Date) {
  <aside class="stack">
    if tried.is_empty() { <HowTrialsWork/> } else { <h2>"Proposed and tried"</h2> }
    for card in tried { <CardLink card={card} today={today}/> }
  </aside>
}

pub view HowTrialsWork() {
  <h2>"How a trial works"</h2>
  <ol class="steps">
    <li>"Anyone proposes new wording, and how long to try it."</li>
    <li>"The steward starts the trial, which locks its wording."</li>
    <li>"Everyone lives by it, and leaves notes."</li>
    <li>
      "After its last day the previous wording returns, unless the steward has made it permanent."
    </li>
  </ol>
}
