// These tests break each rule in `State.rules` on purpose. The mutations never do, so nothing else
// would notice if a rule were weakened or removed.
import ./rows { Heading }
import ./timeline { Original, Timeline, decided, march, sample, tried }

// It's March 5, and the rule "quiet" is trying "a" from the 4th to the 6th.
fn sample_state() -> State {
  var db = State {}
  db.book.insert("quiet", rule_with(sample()))
  db
}

fn rule_with(timeline: Timeline) -> Rule {
  Rule { heading: Heading { title: "Quiet hours", topic: :noise }, timeline }
}

table role_of(user_id: Str) -> Role {
  "sam" => :steward
  "new" => :newcomer
  else  => :housemate
}

// The name of the first rule that this edit breaks, or "" if it's allowed.
fn broken_by(user_id: Str, make_edit: fn(edit State)) -> Text {
  before = sample_state()
  var after = copy before
  var tx = saved_state.fake_tx(user_id, march(5).start_of_day(), role_of(user_id).rank())
  make_edit(edit after)
  saved_state.run_rules(before, after, edit tx)
  if tx.broken_rule is some(rule) { "{rule.text()}" } else { "" }
}

fn broken_in_timeline(user_id: Str, make_edit: fn(edit Timeline)) -> Text {
  var timeline = sample()
  make_edit(edit timeline)
  broken_by(user_id, db => db.book.put("quiet", rule_with(timeline)))
}

test "only a steward can set someone else's name" {
  expect broken_by(each("ann", "sam"), db => db.names.put("ann", "Ann")) == ""
  expect broken_by("bo", db => db.names.put("ann", "Ann")).contains("someone else's name")
}

test "only a steward changes the book or the house" {
  rule = "only a steward changes the book or the house"
  expect broken_in_timeline("sam", it => { it.trials[0].decision = decided(:kept, 5) }) == ""
  expect broken_in_timeline("ann", it => { it.trials[0].decision = decided(:kept, 5) }) == rule
  expect broken_by("ann", db => { db.house.name = "Ann's" }) == rule
  written = rule_with(Timeline { original: Original { wording: "x", since: march(5) } })
  expect broken_by("sam", db => db.book.put("more", written)) == ""
  expect broken_by("ann", db => db.book.put("more", written)) == rule
}

test "a trial is never reworded, moved or erased" {
  rule = "a trial is never reworded, moved or erased"
  expect broken_in_timeline("sam", it => { it.trials[0].wording = "b" }) == rule
  expect broken_in_timeline("sam", it => { it.trials[0].first_day = march(5) }) == rule
  expect broken_in_timeline("sam", it => { it.trials[0].planned_last_day = march(9) }) == rule
  expect broken_in_timeline("sam", it => it.trials.clear()) == rule
  expect broken_by("sam", db => db.book.remove("quiet")) == rule
}

test "the past is never rewritten" {
  rule = "the past is never rewritten"
  expect broken_in_timeline("sam", it => { it.original = none }) == rule
  expect broken_in_timeline("sam", it => it.trials.push(tried("b", 2, 3))) == rule
  expect broken_in_timeline("sam", it => { it.trials[0].decision = decided(:called_off, 3) })
    == rule
  expect broken_by("sam", db => db.book.put("more", rule_with(sample()))) == rule
  expect broken_by("sam", db => { db.house.time_zone = "America/Denver" }) == rule
}
