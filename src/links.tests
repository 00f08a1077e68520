// These break each link on purpose, from each of its ends.
import ./helpers/dates { march }
import ./helpers/samples { by_ann, rule_with, sample_state, tried }
import ./timeline

// Whether `proposals_fit_rules` and `trials_have_proposals` pass this edit.
fn verdicts(make_edit: fn(edit State)) -> (Bool, Bool) {
  before = sample_state()
  var after = copy before
  make_edit(edit after)
  (proposals_fit_rules(before, after), trials_have_proposals(before, after))
}

fn verdicts_on_timeline(make_edit: fn(edit Timeline)) -> (Bool, Bool) {
  verdicts(db => {
    _ = db.book.update("quiet", rule => make_edit(edit rule.timeline))
  })
}

test "a proposal has a trial just if it's started" {
  started = Proposal { ..by_ann("b"), status: :started }
  expect verdicts(db => db.proposals.put("b", started)) == (false, true)
  expect verdicts_on_timeline(it => it.trials.push(tried("b", 7, 9))) == (false, true)
  expect verdicts_on_timeline(it => it.trials.clear()) == (false, true)

  withdrawn = Proposal { ..by_ann("a"), status: :withdrawn(march(5)) }
  expect verdicts(db => db.proposals.put("a", withdrawn)) == (false, true)

  whole_start = verdicts(db => {
    db.proposals.put("b", started)
    _ = db.book.update("quiet", rule => rule.timeline.trials.push(tried("b", 7, 9)))
  })

  expect whole_start == (true, true)
}

test "a proposal's rule exists, and isn't retired while it waits" {
  stray = Proposal { ..by_ann("c"), rule_id: "gone" }
  expect verdicts(db => db.proposals.put("c", stray)) == (false, true)
  expect verdicts(db => db.book.remove("quiet")) == (false, true)
  expect verdicts_on_timeline(it => { it.retired_on = march(7) }) == (false, true)
}

test "each trial has a proposal of its own" {
  expect verdicts_on_timeline(it => it.trials.push(tried(each("a", "c"), 7, 9))) == (true, false)
  expect verdicts(db => db.proposals.remove("a")) == (true, false)
  copied = rule_with(Timeline { trials: [tried("a", 4, 6)] })
  expect verdicts(db => db.book.put("more", copied)) == (true, false)
}
