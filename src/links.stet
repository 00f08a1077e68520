// How proposals, trials and rules refer to each other. `are_sound` says it of all the rows, for
// proofs to rest on. The rest are the tests behind `State.invariants`, which look at what changed.
import ./rows { Proposal }
import ./state { State }
import ./timeline { Timeline }

pub spec fn are_sound(db: State) -> Bool {
  proposals_are_sound = every id: Text {
    if db.proposals.row(id) is some(proposal) {
      db.book.row(proposal.rule_id) is some(rule)
        and (proposal.status is :started) == rule.timeline.trials.any(trial => trial.id == id)
        and (proposal.status is not :waiting or rule.timeline.retired_on is none)
    }
  }

  trials_are_sound = every rule_id: Text {
    if db.book.row(rule_id) is some(rule) {
      has_distinct_ids(rule.timeline) and every i in 0..rule.timeline.trials.size {
        db.proposals.row(rule.timeline.trials[i].id)?.rule_id == rule_id
      }
    }
  }

  proposals_are_sound and trials_are_sound
}

pub proof fn a_new_house_is_sound() { claim are_sound(State {}) }

// A link can be broken from either end, so each test looks at the changes to both tables.
pub fn proposals_fit_rules(before: State, after: State) -> Bool {
  after.proposals.all_changes(before.proposals, (id, _, new_proposal) => {
    proposal = new_proposal else return true
    after.book.get(proposal.rule_id) is some(rule) and fits(id, proposal, rule.timeline)
  })
    and after.book.all_changes(before.book, (rule_id, _, new_rule) => {
      rule = new_rule else return false
      proposals = after.proposals.all_with_key(it => it.rule, rule_id).to_list()
      proposals.all(((id, proposal)) => fits(id, proposal, rule.timeline))
    })
}

fn fits(id: Str, proposal: Proposal, timeline: Timeline) -> Bool {
  has_trial = timeline.trials.any(trial => trial.id == id)
  match proposal.status {
    :started => has_trial
    :waiting => not has_trial and timeline.retired_on is none
    :withdrawn(_) | :declined(_) => not has_trial
  }
}

pub fn trials_have_proposals(before: State, after: State) -> Bool {
  after.book.all_changes(before.book, (rule_id, _, new_rule) => {
    rule = new_rule else return true
    has_distinct_ids(rule.timeline)
      and rule.timeline.trials.all(trial => after.proposals.get(trial.id)?.rule_id == rule_id)
  })
    and after.proposals.all_changes(before.proposals, (_, was, now) => {
      was is none or now?.rule_id == was?.rule_id
    })
}

pub fn has_distinct_ids(timeline: Timeline) -> Bool {
  every i in 0..timeline.trials.size {
    every j in 0..i { timeline.trials[i].id != timeline.trials[j].id }
  }
}
