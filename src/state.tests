// These tests break each rule in `State.rules` on purpose. The mutations never do, so nothing else
// would notice if a rule were weakened or removed.
import ./helpers/dates { march }
import ./helpers/samples {
  by_ann, decided, note_by, rule_with, sample_state, sample_timeline, tried,
}
import ./rows
import ./timeline { Original, Timeline }
import ./trial { Extension, Trial }

table role_of(user_id: Str) -> Role {
  "sam" or "kim" => :steward
  "new"          => :newcomer
  else           => :housemate
}

// The name of the first rule that this edit breaks, or "" if it's allowed.
fn broken_by(user_id: Str, day: Int = 5, make_edit: fn(edit State)) -> Text {
  before = sample_state()
  var after = copy before
  var tx = saved_state.fake_tx(user_id, march(day).start_of_day(), role_of(user_id).rank())
  make_edit(edit after)
  first_broken(before, after, edit tx)
}

fn first_broken(before: State, after: State, edit tx: saved_state.Tx) -> Text {
  saved_state.run_rules(before, after, edit tx)
  if tx.broken_rule is some(rule) { "{rule.text()}" } else { "" }
}

fn broken_in_timeline(user_id: Str, make_edit: fn(edit Timeline)) -> Text {
  var timeline = sample_timeline()
  make_edit(edit timeline)
  broken_by(user_id, db => db.book.put("quiet", rule_with(timeline)))
}

test "only a steward can set someone else's name" {
  expect broken_by(each("ann", "sam"), db => db.names.put("ann", "Ann")) == ""
  expect broken_by("bo", db => db.names.put("ann", "Ann")).contains("someone else's name")
}

test "no housemate's name is set to another's" {
  (role, broken) =
    each((Role.newcomer, ""), (Role.housemate, "no housemate's name is set to another's"))
  var after = State {}
  var tx = saved_state.fake_tx("sam", march(5).start_of_day(), Role.steward.rank())
  for (name, given) in [("ann", Role.housemate), ("bo", role)] {
    id = members.add_account(edit tx, "{name}@example.com", members.no_password(), database).id
    members.set_role(edit tx, id, given.rank(), members.allowed_by_app(), database)
    after.names.put(id, "Ann")
  }

  expect first_broken(State {}, after, edit tx) == broken
}

test "only a steward changes a rule or the house, or writes a rule in" {
  rule = "only a steward changes a rule or the house, or writes a rule in"
  expect broken_in_timeline("sam", it => { it.trials[0].decision = decided(:kept, 5) }) == ""
  expect broken_in_timeline("ann", it => { it.trials[0].decision = decided(:kept, 5) }) == rule
  expect broken_by("ann", db => { db.house.name = "Ann's" }) == rule
  expect broken_by("ann", db => db.book.put("more", rule_with(Timeline {}, "Pets"))) == ""
  expect broken_by("new", db => db.book.put("more", rule_with(Timeline {}, "Pets"))) == rule
  written = rule_with(Timeline { original: Original { wording: "x", since: march(5) } }, "Pets")
  expect broken_by("sam", db => db.book.put("more", written)) == ""
  expect broken_by("ann", db => db.book.put("more", written)) == rule
}

const trials_fixed = "a trial is never reworded, moved or erased, and any more days are on record"

test "a trial is never reworded, moved or erased" {
  rule = trials_fixed
  expect broken_in_timeline("sam", it => { it.trials[0].wording = "b" }) == rule
  expect broken_in_timeline("sam", it => { it.trials[0].first_day = march(5) }) == rule
  expect broken_in_timeline("sam", it => { it.trials[0].planned_last_day = march(9) }) == rule
  expect broken_in_timeline("sam", it => it.trials.clear()) == rule
  expect broken_by("sam", db => db.book.remove("quiet")) == rule
}

test "the past is never rewritten" {
  rule = "the past is never rewritten"
  expect broken_in_timeline("sam", it => { it.original = none }) == rule
  expect broken_in_timeline("sam", it => it.trials.push(tried("b", 2, 3))) == rule
  expect broken_in_timeline("sam", it => { it.trials[0].decision = decided(:called_off, 3) })
    == rule
  expect broken_by("sam", db => db.book.put("more", rule_with(sample_timeline()))) == rule
  expect broken_by("sam", db => { db.house.time_zone = "America/Denver" }) == rule
}

// The trial after Sam has given it more days, on this day of March.
fn extended(take trial: Trial, day: Int, new_last_day: time.Date) -> Trial {
  old_last_day = trial.planned_last_day
  trial.extensions.push(Extension {
    day: march(day),
    steward_id: "sam",
    old_last_day,
    new_last_day,
  })

  Trial { ..trial, planned_last_day: new_last_day }
}

fn broken_by_replacing(was: Trial, now: Trial, today: Int = 5, user_id: Str = "sam") -> Text {
  var before = sample_state(), after = sample_state()
  before.book.put("quiet", rule_with(Timeline { ..sample_timeline(), trials: [was] }))
  after.book.put("quiet", rule_with(Timeline { ..sample_timeline(), trials: [now] }))
  var tx = saved_state.fake_tx(user_id, march(today).start_of_day(), role_of(user_id).rank())
  first_broken(before, after, edit tx)
}

test "the record of more days is true, and is never changed or erased" {
  once = extended(tried("a", 4, 6), 4, march(8))
  twice = extended(once, 5, march(10))
  expect broken_by_replacing(once, twice) == ""
  expect broken_by_replacing(once, extended(once, 5, march(each(7, 8)))) == trials_fixed
  expect broken_by_replacing(twice, once) == trials_fixed
  expect broken_by_replacing(once, Trial { ..once, extensions: [] }) == trials_fixed

  var forged = copy twice
  match each(0..6) {
    0 => forged.wording = "b"
    1 => forged.first_day = march(5)
    2 => forged.extensions[0].steward_id = "kim"
    3 => forged.extensions[1].old_last_day = march(6)
    4 => forged.extensions[1].new_last_day = march(9)
    else => _ = forged.extensions.remove(0)
  }

  expect broken_by_replacing(each(once, twice), forged) == trials_fixed
}

test "only a steward gives more days, and only to an undecided trial on one of its days" {
  rule = "more days go only to an undecided, running trial, up to 90, dated and signed"
  trial = tried("a", 4, 6)
  for (day, broken) in [(3, rule), (4, ""), (6, ""), (7, "the past is never rewritten")] {
    expect broken_by_replacing(trial, extended(trial, day, march(9)), today: day) == broken
  }

  longer = extended(trial, 5, march(9))
  expect broken_by_replacing(trial, longer, user_id: "ann").starts_with("only a steward changes")
  expect broken_by_replacing(trial, longer, user_id: "kim") == rule
  expect broken_by_replacing(trial, longer, today: each(4, 6)) == rule

  settled = Trial { ..trial, decision: decided(each(:kept, :ended_early), 5) }
  expect broken_by_replacing(settled, extended(settled, 5, march(9))) == rule
  for (day, broken) in [(1, ""), (2, rule)] {
    in_june = time.Date.of(2027, 6, day) else panic("June has that day")
    expect broken_by_replacing(trial, extended(trial, 5, in_june)) == broken
  }
}

fn broken_by_writing_in(was: Timeline, today: Int, since: Int) -> Text {
  var before = sample_state(), after = sample_state()
  before.book.put("quiet", rule_with(was))
  original = Original { wording: "x", since: march(since) }
  after.book.put("quiet", rule_with(Timeline { ..was, original }))
  var tx = saved_state.fake_tx("sam", march(today).start_of_day(), Role.steward.rank())
  first_broken(before, after, edit tx)
}

test "a rule is written in only from today, and only if that replaces no wording" {
  (rule, trial) = ("the past is never rewritten", tried("a", 4, 6))
  undecided = Timeline { trials: [trial] }
  expect broken_by_writing_in(undecided, 8, 8) == ""
  for (today, since) in [(8, 7), (8, 9), (3, 3), (6, 6)] {
    expect broken_by_writing_in(undecided, today, since) == rule
  }

  kept = Timeline { trials: [Trial { ..trial, decision: decided(:kept, 5) }] }
  for was in [kept, sample_timeline(), Timeline { retired_on: march(7) }] {
    expect broken_by_writing_in(was, 8, 8) == rule
  }
}

// At 16:00 UTC it's the next day in Tokyo.
test "no change makes a trial lapse" {
  (day, broken) = each((5, ""), (6, "no change makes a trial lapse"), (7, ""))
  var after = sample_state()
  after.house.time_zone = "Asia/Tokyo"
  var tx = saved_state.fake_tx("sam", march(day).start_of_day() + 16h, Role.steward.rank())
  expect first_broken(sample_state(), after, edit tx) == broken
}

test "no rule is given another's name, unless that one is retired" {
  expect broken_by("ann", db => db.book.put("more", rule_with(Timeline {}, " QUIET hours")))
    == "no rule is given another's name, unless that one is retired"
}

fn broken_in_proposal(user_id: Str, id: Str, make_edit: fn(edit Proposal)) -> Text {
  broken_by(user_id, db => { _ = db.proposals.update(id, make_edit) })
}

test "only its author makes, changes or withdraws a proposal" {
  rule = "only its author makes, changes or withdraws a proposal"
  expect broken_by("ann", day: 3, db => db.proposals.put(each("b", "c"), by_ann("c"))) == ""
  expect broken_by("sam", db => db.proposals.put(each("b", "c"), by_ann("c"))) == rule
  expect broken_by("new", db => db.proposals.put("c", Proposal { ..by_ann("c"), author_id: "new" }))
    == rule
  expect broken_in_proposal("sam", "b", it => { it.status = :withdrawn(march(5)) }) == rule
  expect broken_in_proposal("bo", "b", it => { it.author_id = "bo" }) == rule
}

test "only a steward answers a proposal, and then it's fixed" {
  rule = "only a steward answers a proposal, and then it's fixed"
  expect broken_in_proposal("ann", "b", it => { it.status = :started }) == rule
  expect broken_in_proposal("ann", "a", it => { it.terms.wording = "c" }) == rule
  expect broken_in_proposal("sam", "a", it => { it.status = :waiting }) == rule
}

test "nobody backs a proposal in someone else's name" {
  rule = "nobody backs a proposal in someone else's name"
  expect broken_in_proposal("bo", "b", it => it.backer_ids.push("bo")) == ""
  expect broken_in_proposal("ann", "b", it => it.backer_ids.push("bo")) == rule
  expect broken_in_proposal("ann", "b", it => { it.terms.wording = "c" }) == rule
}

test "only a change of terms takes away someone else's backing" {
  rule = "only a change of terms takes away someone else's backing"
  expect broken_in_proposal("cy", "b", it => it.backer_ids.clear()) == ""
  expect broken_in_proposal(each("ann", "bo", "sam"), "b", it => it.backer_ids.clear()) == rule
  expect broken_in_proposal("bo", "b", it => { it.backer_ids = ["bo"] }) == rule
}

test "nobody backs their own proposal" {
  expect broken_in_proposal("ann", "b", it => it.backer_ids.push("ann"))
    == "nobody backs their own proposal"
}

test "no proposal is made, changed or started with the wording that stands" {
  rule = "no proposal is made, changed or started with the wording that stands"
  (wording, broken) = each(("O", ""), ("a", ""), ("o", rule), (" o\u{200b}", rule))
  expect broken_by("ann", day: 3, db => db.proposals.put(each("b", "c"), by_ann(wording))) == broken

  // One that has it already can still be backed or declined, but not started.
  var before = sample_state()
  before.proposals.put("b", by_ann(wording))
  for status in [rows.Status.waiting, declined_by("sam", 5), rows.Status.started] {
    var after = copy before
    after.proposals.put("b", Proposal { ..by_ann(wording), backer_ids: ["sam"], status })
    if status is :started {
      trial = Trial { ..tried(wording, 7, 9), id: "b" }
      _ = after.book.update("quiet", it => it.timeline.trials.push(trial))
    }

    var tx = saved_state.fake_tx("sam", march(5).start_of_day(), Role.steward.rank())
    expect first_broken(before, after, edit tx) == (if status is :started { broken } else { "" })
  }
}

fn broken_by_starting(started: Trial, status: rows.Status = :started) -> Text {
  broken_by("sam", db => {
    _ = db.book.update("quiet", rule => rule.timeline.trials.push(started))
    _ = db.proposals.update("b", proposal => { proposal.status = status })
  })
}

test "a trial tries just what was proposed" {
  rule = "a trial tries just what was proposed"
  expect broken_by_starting(tried("b", 7, 9)) == ""
  expect broken_by_starting(tried("b", 7, 9), status: :waiting) == rule
  expect broken_by_starting(tried("b", 7, 10)) == rule
  expect broken_by_starting(extended(tried("b", 7, 8), 5, march(9))) == rule
  expect broken_by_starting(tried("c", 7, 9)) == rule
  expect broken_by_starting(Trial { ..tried("b", 7, 9), wording: "c" }) == rule
}

test "a steward's own proposal isn't reworded as it's started" {
  var before = sample_state()
  before.proposals.put("b", Proposal { ..by_ann("b"), author_id: "sam" })
  var after = copy before
  _ = after.book.update("quiet", rule => rule.timeline.trials.push(tried("b", 7, 9)))
  after.proposals.put("b", Proposal { ..by_ann("c"), author_id: "sam", status: :started })
  var tx = saved_state.fake_tx("sam", march(5).start_of_day(), Role.steward.rank())
  expect first_broken(before, after, edit tx) == "a trial tries just what was proposed"
}

fn declined_by(steward_id: Str, day: Int) -> rows.Status {
  :declined(rows.Answer { day: march(day), steward_id, remark: "" })
}

test "what happens to a proposal is dated that day" {
  rule = "what happens to a proposal is dated that day"
  (day, broken) = each((3, rule), (5, ""), (6, rule))
  made = Proposal { ..by_ann("c"), made_on: march(day) }
  expect broken_by("ann", db => db.proposals.put("c", made)) == broken
  expect broken_in_proposal("ann", "b", it => { it.status = :withdrawn(march(day)) }) == broken
  expect broken_in_proposal("sam", "b", it => { it.status = declined_by("sam", day) }) == broken
  expect broken_in_proposal("ann", "b", it => { it.made_on = march(5) }) == rule
}

test "nobody declines or decides in someone else's name" {
  (steward, broken) =
    each(("sam", ""), ("kim", "nobody declines or decides in someone else's name"))
  expect broken_in_proposal(steward, "b", it => { it.status = declined_by("sam", 5) }) == broken
  expect broken_in_timeline(steward, it => { it.trials[0].decision = decided(:kept, 5) }) == broken
}

test "only its author leaves or deletes a note" {
  rule = "only its author leaves or deletes a note"
  expect broken_by("ann", db => db.notes.remove(("a", "1"))) == ""
  expect broken_by("sam", db => db.notes.remove(("a", "1"))) == rule
  expect broken_by("bo", db => db.notes.put(("a", "2"), note_by("ann"))) == rule
  expect broken_by("new", db => db.notes.put(("a", "2"), note_by("new"))) == rule
}

test "notes change only on their trial's days" {
  rule = "notes change only on their trial's days"
  expect broken_by("bo", day: each(4, 6), db => db.notes.put(("a", "2"), note_by("bo"))) == ""
  expect broken_by("bo", day: each(3, 7), db => db.notes.put(("a", "2"), note_by("bo"))) == rule
  expect broken_by("bo", db => db.notes.put(("b", "2"), note_by("bo"))) == rule
  expect broken_by("ann", day: 7, db => db.notes.remove(("a", "1"))) == rule
}

fn broken_by_marking(user_id: Str, was: Mark?, now: Mark?) -> Text {
  var before = State {}, after = State {}
  if was is some(mark) { before.marks.put(("ann", "item"), mark) }
  if now is some(mark) { after.marks.put(("ann", "item"), mark) }
  var tx = saved_state.fake_tx(user_id, march(5).start_of_day(), role_of(user_id).rank())
  first_broken(before, after, edit tx)
}

test "nobody marks news as read for someone else" {
  rule = "nobody marks news as read for someone else"
  was: Mark? = each(none, :mailed)
  expect broken_by_marking("ann", was, :read) == ""
  expect broken_by_marking(each("sam", ""), was, :read) == rule
  expect broken_by("new", db => db.marks.put(("new", "item"), :read)) == rule
}

test "what was read or mailed is never forgotten" {
  rule = "what was read or mailed is never forgotten"
  expect broken_by_marking("", none, :mailed) == ""
  expect broken_by_marking("", :read, :mailed) == rule
  expect broken_by_marking("ann", each(Mark.read, Mark.mailed), none) == rule
}

test "nobody turns someone else's mail off or on" {
  (user_id, broken) = each(("ann", ""), ("sam", "nobody turns someone else's mail off or on"))
  expect broken_by(user_id, db => db.mail_choices.put("ann", each(false, true))) == broken
}

test "a date has only one round of mail" {
  eight = march(5).start_of_day() + 8h
  var before = State {}, after = State {}
  before.rounds.put(march(5), eight)
  if each(false, true) { after.rounds.put(march(5), eight + 5h) }
  var tx = saved_state.fake_tx("", eight + 5h, 0)
  expect first_broken(before, after, edit tx) == "a date has only one round of mail"
  expect broken_by("", db => db.rounds.put(march(5), eight)) == ""
}

test "no new name or wording is blank" {
  (text, broken) = each(("x", ""), ("\u{200b}", "no new name or wording is blank"))
  expect broken_by("sam", db => { db.house.name = text }) == broken
  expect broken_by("ann", db => db.names.put("ann", text)) == broken
  expect broken_by("ann", db => db.book.put("more", rule_with(Timeline {}, text))) == broken
  written = rule_with(Timeline { original: Original { wording: text, since: march(5) } }, "Pets")
  expect broken_by("sam", db => db.book.put("more", written)) == broken
  expect broken_by("ann", day: 3, db => db.proposals.put(each("b", "c"), by_ann(text))) == broken
}

test "no new name of a person or a rule has a direction control" {
  (name, broken) =
    each(("nnA", ""), ("\u{202e}nnA", "no new name of a person or a rule has a direction control"))
  expect broken_by("ann", db => db.names.put("ann", name)) == broken
  expect broken_by("ann", db => db.book.put("more", rule_with(Timeline {}, name))) == broken
  expect broken_by("sam", db => db.book.put("quiet", rule_with(sample_timeline(), name))) == broken
}

test "nobody floods the house with proposals or notes" {
  (extra, broken) = each((0, ""), (1, "nobody floods the house with proposals or notes"))
  made_today = Proposal { ..by_ann("c"), made_on: march(5) }
  expect broken == broken_by("ann", db => {
    for i in 0..50 + extra { db.proposals.put("{i}", made_today) }
  })

  expect broken == broken_by("bo", db => {
    for i in 0..300 + extra { db.notes.put(("a", "bo {i}"), note_by("bo")) }
  })
}
