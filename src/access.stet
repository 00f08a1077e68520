// Who may see and do what. Queries and mutations get their rows from here, and don't test the
// caller themselves.
import calls
import server/backend { User }
import ./roles { Role }
import ./rows { House, Rule }
import ./state { State }

// A caller who has been let in. Only this module can make one, so a query can't skip the test.
pub check Housemate { pub readonly id: Text, pub readonly is_steward: Bool }

pub fn housemate(user: User) -> Housemate {
  claim succeeds == (user.role >= Role.housemate.rank())
  claim if succeeds { result.id == user.id }

  if user.role < Role.housemate.rank() {
    fail calls.forbidden("The steward hasn't let you in yet.").with_code("not_let_in")
  }

  Housemate { id: user.id, is_steward: user.role >= Role.steward.rank() }
}

pub fn steward(user: User) -> Housemate {
  claim succeeds == (user.role >= Role.steward.rank())

  me = housemate(user)
  if not me.is_steward {
    fail calls.forbidden("Only the house's steward can do that.")
  }

  me
}

pub fn house(db: State, _me: Housemate) -> House { db.house }

pub fn name_of(db: State, _me: Housemate, id: Str) -> Text { db.names.get(id) else "" }

// ## Rules

pub fn rules(db: State, _me: Housemate) -> List<(Text, Rule)> { db.book.all().to_list() }

pub fn rule(db: State, _me: Housemate, id: Str) -> Rule {
  db.book.get(id) else fail calls.not_found("There's no such rule.")
}
