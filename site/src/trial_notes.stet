// What the housemates say about a trial.
import avatar { Avatar }
import icons { Icon }
import time { Date }
import widgets/dialog
import ../../share/days
import ../../share/moods { Mood }
import ../../src/cards { Card }
import ../../src/notes { SignedNote }
import ./pieces { MoodLabel, MoodTally }

pub view TrialNotes(card: Card, written: [SignedNote], today: Date, is_open: Bool) {
  <section class="stack">
    <div class="row">
      <h2>
        if is_open { "How it's going" } else { "How it went" }
      </h2>
      <div class="row end">
        if not card.moods.is_empty() { <small class="muted">"Everyone's latest:"</small> }
        <MoodTally moods={card.moods}/>
      </div>
    </div>
    if is_open { <NoteForm trial_id={card.id}/> }
    <ul class="notes" tabindex="-1">
      for note in written {
        <NoteRow
          note={note}
          trial_id={card.id}
          today={today}
          may_delete={is_open and note.is_mine}
        />
      }
    </ul>
  </section>
}

view NoteForm(trial_id: Str) {
  <form
    class="card"
    on.submit={
      await Server.notes.add(trial_id, form)
      form.reset()
    }
  >
    <label>
      "Your note" <textarea name="text" required placeholder="What have you noticed?"></textarea>
    </label>
    <div class="row">
      <fieldset name="mood" class="moods" aria-label="How it's going for you">
        for mood in Mood.all {
          <label>
            <input type="radio" name="mood" value={mood.name} required/>{mood.label()}
          </label>
        }
      </fieldset>
      <button class="end">"Leave a note"</button>
    </div>
  </form>
}

view NoteRow(note: SignedNote, trial_id: Str, today: Date, may_delete: Bool) {
  <li>
    <Avatar name={note.author}/>
    <div>
      <div class="row">
        <strong>{note.author}</strong>
        <small class="muted">{days.name(note.day, today)}</small>
        <small><MoodLabel mood={note.mood}/></small>
      </div>
      <p class="typed">{note.text}</p>
    </div>
    if may_delete {
      <button
        class="ghost icon small"
        aria-label="Delete the note “{note.text.first_bytes(30)}”"
        on.click={
          if await dialog.confirm("Delete this note?", accept: "Delete", is_destructive: true) {
            await Server.notes.delete(trial_id, note.id)
          }
        }
      >
        <Icon name={icons.trash_2}/>
      </button>
    }
  </li>
}
