// The page shows people only by name, so no two in the house may have the same one.
import server/backend { Staff, Tx }
import server/members
import ../share/words { UserName, has_direction_control, is_blank, name_key }
import ./roles { Role, was_let_in }
import ./state { database, State }
import ./typed_text

pub fn of(db: State, id: Str) -> UserName {
  db.names.get(id) else panic("every account is given a name")
}

// Gives someone a name that was typed, with a number if it's taken, and returns it. One that isn't
// changed stays as it is, even if an earlier build let through a namesake.
pub fn rename(edit db: State, tx: Tx, id: Str, wanted: UserName) -> UserName {
  saved = of(db, id)
  typed_text.check_user_name(wanted, saved: saved)
  if wanted == saved { wanted } else { put_free_name(edit db, tx, id, wanted) }
}

// For a steward whom the settings have just added.
pub fn name_new_steward(edit db: State, tx: Tx, id: Str) {
  _ = put_free_name(edit db, tx, id, "Steward")
}

// Two names can also come to clash by someone's being let in. `State.rules` can't tell that from
// any other new role, so main.stet claims that every role is given here.
pub fn set_role(edit db: State, edit tx: Tx, staff: Staff, id: Str, role: Role) {
  claim if succeeds and not was_let_in(old tx, id) and was_let_in(tx, id) {
    db.names.row(id) is some(name) and is_free(db, tx, id, name)
  }

  was_newcomer = not was_let_in(tx, id)
  members.set_role(edit tx, id, role.rank(), members.as_staff(staff), database)
  if was_newcomer { _ = put_free_name(edit db, tx, id, of(db, id)) }
}

spec fn is_free(db: State, tx: Tx, id: Str, name: Str) -> Bool {
  every other_id: Text {
    if other_id != id and was_let_in(tx, other_id) and db.names.row(other_id) is some(other) {
      name_key(other) != name_key(name)
    }
  }
}

// Saves the name, with a number if it's taken, and returns it.
// A newcomer keeps whatever they ask for, or they could find out who lives here.
fn put_free_name(edit db: State, tx: Tx, id: Str, wanted: UserName) -> UserName {
  claim db.names.row(id) == result
  claim if was_let_in(tx, id) { is_free(db, tx, id, result) }

  name = if was_let_in(tx, id) { first_free(wanted, keys_of_others(db, tx, id)) } else { wanted }
  db.names.put(id, name)
  name
}

fn keys_of_others(db: State, tx: Tx, id: Str) -> Set<Text> {
  claim every other_id: Text {
    if other_id != id and was_let_in(tx, other_id) and db.names.row(other_id) is some(other) {
      result.has(name_key(other))
    }
  }

  others = db.names.all().keys().filter(other_id => other_id != id and was_let_in(tx, other_id))
  Set.of(others.map(other_id => name_key(of(db, other_id))))
}

fn first_free(wanted: UserName, taken: Set<Text>) -> UserName {
  claim result == wanted or not (is_blank(result) or has_direction_control(result))
  claim not taken.has(name_key(result))

  var name = wanted, number = 1
  while taken.has(name_key(name)) {
    number += 1
    name = numbered(wanted, number)
  }

  name
}

// This shortens a name that has no room for its number. One that an earlier build saved may have
// direction controls, which could move the number, so they're dropped.
fn numbered(name: UserName, number: Int) -> UserName {
  claim not (is_blank(result) or has_direction_control(result))

  suffix = " ({number})"
  "{words.without_direction_controls(name.first_chars(100 - suffix.size))}{suffix}"
}
