// The steward's decisions can't be undone, so each of them asks first.
import time { Date }
import widgets/dialog
import ../../share/days
import ../../share/words { Remark }
import ../../src/cards { Detail, Run }
import ../../src/trial { Verdict }
import ../../src/trials
import ./layout { Field }

pub view StartDialog(detail: Detail, on.start: Date, on.close) {
  live terms = detail.card.terms
  var first_day: Date? = detail.first_free_day

  <dialog.Dialog aria-label="Start this trial?" on.close={on.close()}>
    <form on.submit={if @first_day is some(day) { await on.start(day) }}>
      <h2>"Start this trial?"</h2>
      <p class="wording">{@terms.wording}</p>
      <Field label="First day" type="date" value={edit @first_day} required/>
      if detail.first_free_day > max(detail.today, @terms.wished_day else detail.today) {
        <p class="alert">
          "This rule has another trial in the way. There's room for this one from {days.name(detail.first_free_day, detail.today)}."
        </p>
      }
      if @first_day is some(day) {
        <p>
          "It will cover {days.span(day, days.last_of(day, @terms.length), detail.today)}. Nobody can reword it once you start it."
        </p>
      }
      <footer>
        <button type="button" on.click={on.close()}>"Cancel"</button>
        <button class="primary">
          if @first_day == detail.today { "Start it today" } else { "Book it" }
        </button>
      </footer>
    </form>
  </dialog.Dialog>
}

pub view MoreDaysDialog(id: Str, run: Run, today: Date, on.close) {
  fn send(last_day: Date) {
    await Server.trials.extend(id, last_day)
    await on.close()
  }

  <dialog.Dialog aria-label="Give it more days?" on.close={on.close()}>
    <form on.submit={await send(form)}>
      <h2>"Give it more days?"</h2>
      <p>
        "Its last day is now {days.name(run.last_day, today)}. It keeps its wording and its notes, and can last up to {days.max_length} days in all."
      </p>
      <Field label="New last day" name="last_day" type="date" required/>
      <footer>
        <button type="button" on.click={on.close()}>"Cancel"</button>
        <button class="primary">"Give it more days"</button>
      </footer>
    </form>
  </dialog.Dialog>
}

table words_for(verdict: Verdict) -> Str {
  :kept        => "Make it permanent"
  :ended_early => "End it early"
  :called_off  => "Call it off"
}

table effect_of(verdict: Verdict) -> Str {
  :kept        => "The trial ends today, and its wording stays. Only another trial can change it."
  :ended_early => "Today becomes the trial's last day, and its wording stops applying at midnight."
  :called_off  => "Its wording won't apply on any day, and its days are free for another trial."
}

pub view VerdictDialog(id: Str, verdict: Verdict, on.close) {
  <RemarkDialog
    question="{words_for(verdict)}?"
    effect={effect_of(verdict)}
    accept={words_for(verdict)}
    on.accept={await Server.trials.decide(id, verdict, value)}
    on.close={on.close()}
  />
}

pub view RemarkDialog(question: Str, effect: Str, accept: Str, on.accept: Remark, on.close) {
  fn send(remark: Remark) { await on.accept(remark) }

  <dialog.Dialog aria-label={question} on.close={on.close()}>
    <form on.submit={await send(form)}>
      <h2>{question}</h2>
      <p>{effect}</p>
      <label>"Your reason, if you'd like to give one" <textarea name="remark"></textarea></label>
      <footer>
        <button type="button" on.click={on.close()}>"Cancel"</button>
        <button class="primary">{accept}</button>
      </footer>
    </form>
  </dialog.Dialog>
}
