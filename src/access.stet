// Who may see and do what. Queries and mutations get their rows from here, and don't test the
// caller themselves.
import server/backend { User }
import ./rows { Rule }
import ./state { State }

pub fn rules(db: State, _user: User) -> List<(Text, Rule)> { db.book.all().to_list() }
