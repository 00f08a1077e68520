// The tests behind `State.rules`, which names each of them. They compare the State before and after
// a change, and look only at the rows that it touched.
import server/saved_state { Tx }
import ./changes
import ./roles { Role }
import ./state { State }

fn is_steward(tx: Tx) -> Bool { tx.role >= Role.steward.rank() }

pub fn own_name(before: State, after: State, tx: Tx) -> Bool {
  is_steward(tx) or after.names.all_changes(before.names, (id, _, _) => id == tx.user_id)
}

// ## The book

pub fn by_steward(before: State, after: State, tx: Tx) -> Bool {
  if is_steward(tx) { return true }
  after.house == before.house and after.book.all_changes(before.book, (_, _, _) => false)
}

pub fn trials_fixed(before: State, after: State) -> Bool {
  after.book.all_changes(before.book, (_, old_rule, new_rule) => {
    was = old_rule else return true
    new_rule is some(now) and changes.keeps_trials(was.timeline, now.timeline)
  })
}

pub fn past_fixed(before: State, after: State, tx: Tx) -> Bool {
  today = before.today(tx.now)

  // A new time zone could otherwise bring back a trial that has lapsed.
  if before.book.size() > 0 and after.today(tx.now) < today { return false }

  after.book.all_changes(before.book, (_, old_rule, new_rule) => {
    now = new_rule else return false
    was = old_rule else return changes.is_fresh(now.timeline, today)
    changes.only_goes_forward(was.timeline, now.timeline, today)
  })
}
