// The page shows people only by name, so no two in the house may have the same one.
import server/backend { Tx }
import ../share/words { UserName, is_blank, name_key }
import ./roles { was_let_in }
import ./state { State }

pub fn of(db: State, id: Str) -> UserName {
  db.names.get(id) else panic("every account is given a name")
}

// Saves the name, with a number if it's taken, and returns it. Call this after giving a role too.
// A newcomer keeps whatever they ask for, or they could find out who lives here.
pub fn give(edit db: State, tx: Tx, id: Str, wanted: UserName) -> UserName {
  name = if was_let_in(tx, id) { first_free(wanted, keys_of_others(db, tx, id)) } else { wanted }
  db.names.put(id, name)
  name
}

fn keys_of_others(db: State, tx: Tx, id: Str) -> Set<Text> {
  others = db.names.all().keys().filter(other_id => other_id != id and was_let_in(tx, other_id))
  Set.of(others.map(other_id => name_key(of(db, other_id))))
}

fn first_free(wanted: UserName, taken: Set<Text>) -> UserName {
  claim result == wanted or not is_blank(result)

  var name = wanted, number = 1
  while taken.has(name_key(name)) {
    number += 1
    name = numbered(wanted, number)
  }

  name
}

// This shortens a name that has no room for its number.
fn numbered(name: UserName, number: Int) -> UserName {
  claim not is_blank(result)

  suffix = " ({number})"
  "{name.first_chars(100 - suffix.size)}{suffix}"
}
