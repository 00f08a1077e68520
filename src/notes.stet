// What housemates say about how a trial is going.
import calls
import time { Date }
import server/backend { Now, Tx, User }
import server/private_rows { Private }
import ../share/moods { Mood }
import ../share/words { NoteText }
import ./access
import ./access { Housemate }
import ./refusals
import ./roles { Role }
import ./rows { Note }
import ./state { State }
import ./typed_text

pub data SignedNote {
  key id: Text,
  author: Text,
  is_mine: Bool,
  is_authors_latest: Bool,
  day: Date,
  mood: Mood,
  text: Text,
}

export query on_trial(user: User, db: State, trial_id: Text) -> List<SignedNote> {
  newest_first(db, access.housemate(user), trial_id)
}

fn newest_first(db: State, me: Housemate, trial_id: Str) -> List<SignedNote> {
  var signed = List<SignedNote>(), author_ids = Set<Text>()
  for row in db.notes.all().under(trial_id).reversed() {
    ((_, id), stored) = (row.key(), row.value())
    Note { day, mood, text } = access.read_note(me, stored)
    author = access.name_of(db, me, stored.owner)
    (is_mine, is_authors_latest) = (stored.owner == me.id, not author_ids.has(stored.owner))
    signed.push(SignedNote { id, author, is_mine, is_authors_latest, day, mood, text })
    author_ids.add(stored.owner)
  }

  signed
}

// Each housemate's latest mood, so that writing more doesn't count for more.
pub fn moods(db: State, me: Housemate, trial_id: Str) -> List<Mood> {
  newest_first(db, me, trial_id).filter(note => note.is_authors_latest).map(note => note.mood)
}

// For each person. Every screen reads the notes, for their tally.
const max_notes_per_trial = 300

export mutation add(
  user: User,
  edit db: State,
  edit tx: Tx,
  trial_id: Text,
  mood: Mood,
  text: NoteText,
) {
  claim succeeds
    == (user.role >= Role.housemate.rank()
      and not words.is_blank(text)
      and (old db).trial(trial_id) is some(trial)
      and trial.covers((old db).today(old tx.now))
      and (old db).notes.count_by(it => it.trial_and_author, (trial_id, user.id)) < 300)

  (me, today) = (access.housemate(user), db.today(tx.now))
  typed_text.check_note(text, "text")
  check_is_running(db, trial_id, today)
  if db.notes.count_by(it => it.trial_and_author, (trial_id, me.id)) >= max_notes_per_trial {
    fail calls.invalid(
      "You have {max_notes_per_trial} notes on this trial. Delete one to leave another."
    )
  }

  db.notes.insert((trial_id, tx.new_id()), Private(me.id, Note { day: today, mood, text }))
}

export mutation delete(user: User, edit db: State, now: Now, trial_id: Text, id: Text) {
  access.check_own_note(db, access.housemate(user), trial_id, id)
  check_is_running(db, trial_id, db.today(now))
  db.notes.remove((trial_id, id))
}

fn check_is_running(db: State, trial_id: Str, today: Date) {
  trial = db.trial(trial_id) else fail calls.invalid(refusals.not_started)
  if trial.last_day() < today {
    fail calls.invalid("This trial is over, so its notes are closed.")
  }

  if today < trial.first_day { fail calls.invalid(refusals.not_begun) }
}
