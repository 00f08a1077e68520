// Sends the morning mail. Each date's round adds a job for everyone who has something due. The job
// holds no text, so that a mail that's late says what's true when it's sent.
import error
import json { Json }
import logging
import smtp
import time { Date }
import server/jobs
import server/mail
import server/members { Members }
import server/rules
import server/saved_state { Tx }
import ./access
import ./digest
import ./digest { Digest }
import ./items
import ./mail_settings { Mailer }
import ./roles { Role }
import ./rows { Copies }
import ./state { database, State }

data Errand { day: Date, user_id: Text }

Errand is Json { is_saved = true }

data Errands {}

Errands is jobs.Queue {
  name = "morning mail"
  Value = Errand
}

// The jobs all have one owner, since nobody's can crowd out another's.
fn queue(edit tx: Tx, errand: Errand) { Errands {}.add(edit tx, "house", errand) }

// ## Rounds

const round_hour = 8

// This runs until the server stops. `jobs.daily` won't do, since the house's time zone can change.
pub fn hold_rounds() {
  _ = mail_settings.mailer() catch _ { return }
  loop {
    if is_round_due(database.state(), Clock.now()) {
      database.change(rules.no_caller(), (db, tx) => hold_round(edit db, edit tx))
    }

    if Timer.sleep(10s) is not :woke { return }
  }
}

fn is_round_due(db: State, now: Moment) -> Bool {
  db.house.clock_at(now).time.hour >= round_hour and not db.rounds.has(db.today(now))
}

fn hold_round(edit db: State, edit tx: Tx) {
  // A date's mail is queued only by the change that saves its round.
  spec today = (old db).today(old tx.now)
  claim if (old db).rounds.has(today) { queue never called }
  claim before queue(_, queued) { queued.day == today }
  claim if queue called { db.rounds.has(today) }

  if not is_round_due(db, tx.now) { return }
  day = db.today(tx.now)
  db.rounds.insert(day, tx.now)
  for member in tx.members.list().items {
    errand = Errand { day, user_id: member.id }
    if letter_for(errand, db, tx.members, tx.now) is not none { queue(edit tx, errand) }
  }
}

// ## Sending

data Letter { address: Text, digest: Digest }

// Returns none if there's nothing to send just now.
fn letter_for(errand: Errand, db: State, people: Members, now: Moment) -> Letter? {
  claim if result is some(letter) {
    errand.day == db.today(now)
      and db.mail_choices.row(errand.user_id) != false
      and people.get(errand.user_id) is some(member)
      and member.role >= Role.housemate.rank()
      and not (member.invited or member.disabled)
      and letter.address == member.name
      and copies(db, errand) < 2
  }

  claim if result is some(letter) {
    every item in letter.digest.items {
      items.is_faithful(item, db) and db.marks.row((errand.user_id, item.id)) is none
    }
  }

  if errand.day != db.today(now) or not db.has_mail_on(errand.user_id) { return none }
  if copies(db, errand) >= 2 { return none }
  (me, address) = try access.addressee(people, errand.user_id)
  Letter { address, digest: try digest.due(db, me, errand.day) }
}

fn copies(db: State, errand: Errand) -> Copies {
  db.copies.get((errand.day, errand.user_id)) else 0
}

fn current_letter(errand: Errand) -> Letter? {
  letter_for(errand, database.state(), database.members(), Clock.now())
}

// This runs until the server stops.
pub fn send_letters() {
  mailer = mail_settings.mailer() catch e {
    logging.warn("there's no morning mail, since mail can't be sent: {e}")
    return
  }

  // The waits stay short, so that a relay that's back just before midnight is still tried.
  options = jobs.Options { waits: jobs.doubling(1s, 1m) }
  Errands {}.run(database, :one_peer, job => send(mailer, job.value), cover, options: options)
}

// Returns the ids of the items that the mail covered. If this fails, it's called again.
fn send(mailer: Mailer, errand: Errand) -> List<Text> {
  claim before mail.try_send_smtp_if(_, _, sending) {
    sending.to.size == 1 and sending.cc.is_empty() and sending.bcc.is_empty()
  }

  claim before mail.try_send_smtp_if(_, _, sending) {
    any current_letter(asked) returned found {
      asked == errand
        and found is some(due)
        and smtp.Address.parse_international(due.address) == sending.to[0].address
    }
  }

  letter = current_letter(errand) else return []
  address = smtp.Address.parse_international(letter.address)
    else fail jobs.give_up(error.other("mail can't be sent to this account's address"))

  message = mailer.mail_to(address, letter.digest.subject(), letter.digest.text(mailer.site_url))
  var was_let_go = false
  verdict = mail.try_send_smtp_if(mailer.relay, "", message, () => {
    was_let_go = database.change(rules.no_caller(), (db, tx) => let_go(edit db, tx, errand, letter))
    was_let_go
  })

  is_refused = verdict is :retry(_) | :busy(_) | :give_up(_, _)
  if was_let_go and is_refused {
    database.change(rules.no_caller(), (db, _) => {
      db.copies.put((errand.day, errand.user_id), copies(db, errand) - 1)
    })
  }

  jobs.require_sent(verdict)
  letter.digest.items.map(item => item.id)
}

// The relay may have been slow, so this says whether it can still have the letter's last line. The
// copy is counted first, or crashes and lost replies could bring any number of them.
fn let_go(edit db: State, tx: Tx, errand: Errand, letter: Letter) -> Bool {
  claim result == (letter_for(errand, old db, tx.members, tx.now) == letter)
  claim if result { copies(db, errand) == copies(old db, errand) + 1 }

  if letter_for(errand, db, tx.members, tx.now) != letter { return false }
  db.copies.put((errand.day, errand.user_id), copies(db, errand) + 1)
  true
}

// An item that they read while the mail was on its way stays read.
fn cover(edit db: State, edit _tx: Tx, errand: Errand, item_ids: List<Text>) {
  claim every key: (Text, Text) {
    db.marks.row(key) == (old db).marks.row(key)
      or ((old db).marks.row(key) is none
        and db.marks.row(key) == :mailed
        and key.0 == errand.user_id)
  }

  for id in item_ids {
    if not db.marks.has((errand.user_id, id)) { db.marks.put((errand.user_id, id), :mailed) }
  }
}
