// What earlier builds saved. These shapes are copies, and mustn't be merged with today's types, or
// a change to those would change the "old" data too.
import time { Date }
import server/marks
import server/members
import server/password_reset
import server/private_rows { Private }
import server/rules
import server/saved_state { Database, Stored, Tx }
import server/scenarios
import server/store
import ../main { scene_settings }
import ../roles { Role }
import ../state
import ./dates { march }

pub data OldHouse { name: Text = "Our house", time_zone: Text = "UTC" }

pub type OldTopic = guests | noise | kitchen | cleaning | money | other
pub data OldHeading { title: Text, topic: OldTopic }
pub data OldOriginal { wording: Text, since: Date, last_try_id: Text? = none }

pub type OldVerdict = kept | ended_early | called_off
pub data OldDecision { verdict: OldVerdict, day: Date, steward_id: Text, remark: Text }

// It has no record of more days.
pub data OldTrial {
  id: Text,
  wording: Text,
  first_day: Date,
  planned_last_day: Date,
  decision: OldDecision? = none,
}

pub data OldTimeline {
  original: OldOriginal? = none,
  trials: List<OldTrial> = [],
  retired_on: Date? = none,
}

pub data OldRule { heading: OldHeading, timeline: OldTimeline }

pub data OldTerms { wording: Text, reason: Text = "", length: Int = 14, wished_day: Date? = none }
pub data OldAnswer { day: Date, steward_id: Text, remark: Text }
pub type OldStatus = waiting | withdrawn(Date) | declined(OldAnswer) | started

pub data OldProposal {
  rule_id: Text,
  author_id: Text,
  made_on: Date,
  terms: OldTerms,
  backer_ids: List<Text> = [],
  status: OldStatus = :waiting,
}

pub type OldMood = working | mixed | not_working
pub data OldNote { day: Date, mood: OldMood, text: Text }

pub type OldMark = mailed | read

// The State from before there was news or a morning mail, as saved/0003 records it. It has none of
// today's rules, so it takes blank text, namesakes and direction controls, as early builds did.
pub data BeforeNews {
  house: OldHouse = OldHouse {},
  names: store.Table<Text, Text> = store.Table(),
  book: store.Table<Text, OldRule> = store.Table(),
  proposals: store.Table<Text, OldProposal> = store.Table(),
  notes: store.Table<(Text, Text), Private<OldNote>> = store.Table(),
}

pub BeforeNews is store.Tables

pub BeforeNews is Stored {
  keeps_members = true
  keeps_jobs = true
  fn rules(_before: BeforeNews, _after: BeforeNews, edit _tx: Tx) {}
}

// The State from after there was news and before a trial could be given more days, as saved/0004
// records it. The morning mail's tables are left out.
pub data BeforeMoreDays {
  house: OldHouse = OldHouse {},
  names: store.Table<Text, Text> = store.Table(),
  book: store.Table<Text, OldRule> = store.Table(),
  proposals: store.Table<Text, OldProposal> = store.Table(),
  notes: store.Table<(Text, Text), Private<OldNote>> = store.Table(),
  marks: store.Table<(Text, Text), OldMark> = store.Table(),
}

pub BeforeMoreDays is store.Tables

pub BeforeMoreDays is Stored {
  keeps_members = true
  keeps_jobs = true
  fn rules(_before: BeforeMoreDays, _after: BeforeMoreDays, edit _tx: Tx) {}
}

// ## Running them

// Plays a scene whose server isn't running yet, and gets no steward from its settings.
pub fn play_unstarted(scene: fn()) {
  settings = scene_settings().filter(it => not it.starts_with("ADMIN_"))
  scenarios.run(main.main, autostart: false, settings: settings, scene)
}

// Opens the server's data as the build whose State was S, and makes one change. That's given the
// hash of "a-password", for any accounts that it adds.
pub fn save_as<S: Stored>(
  change: pure fn(edit S, edit Tx, members.PasswordHash) allowing marks.Rows,
) {
  database = Database<S>.new()
  scenarios.main_host().run_function(() => {
    with saved_state.Store = database.open(state.store_options) {
      password = members.hash_password("a-password", database)
      database.change(rules.no_caller(), (db, tx) => change(edit db, edit tx, password))
      database.close()
    }
  })
}

// Adds login@example.com, and returns their id. With no password, they've only been invited.
pub fn BeforeNews.add_person(
  edit self,
  edit tx: Tx,
  login: Str,
  name: Str,
  role: Role,
  password: members.PasswordHash?,
) -> Text {
  (database, email) = (Database<BeforeNews>.new(), "{login}@example.com")
  id = if password is some(hash) {
    members.add_account(edit tx, email, hash, database).id
  } else {
    password_reset.invite(edit tx, email, members.allowed_by_app(), database).id
  }

  members.set_role(edit tx, id, role.rank(), members.allowed_by_app(), database)
  @names.insert(id, name)
  id
}

// The rule was written in on March 1.
pub fn BeforeNews.add_rule(edit self, id: Str, title: Str, wording: Str) {
  timeline = OldTimeline { original: OldOriginal { wording, since: march(1) } }
  @book.insert(id, OldRule { heading: OldHeading { title, topic: :kitchen }, timeline })
}

// The proposal was made on March 1.
pub fn BeforeNews.add_proposal(edit self, id: Str, rule_id: Str, author_id: Str, terms: OldTerms) {
  @proposals.insert(id, OldProposal { rule_id, author_id, made_on: march(1), terms })
}

// Its trial began on March 1.
pub fn BeforeNews.start_trial(edit self, id: Str) {
  proposal = @proposals.get(id) else panic("there's no such proposal")
  OldTerms { wording, length, .. } = proposal.terms
  trial = OldTrial { id, wording, first_day: march(1), planned_last_day: march(length) }
  _ = @book.update(proposal.rule_id, rule => rule.timeline.trials.push(trial))
  @proposals.put(id, OldProposal { ..proposal, status: :started })
}
