// Who may see and do what. Queries and mutations get their rows from here, and don't test the
// caller themselves.
import calls
import server/backend { User }
import server/members { Members }
import server/private_rows { Private }
import ./roles { Role }
import ./rows { House, Mark, Note, Proposal, Rule }
import ./state { State }

// A caller who has been let in. Only this module can make one, so a query can't skip the test.
pub check Housemate { pub readonly id: Text, pub readonly is_steward: Bool }

pub fn housemate(user: User) -> Housemate {
  claim succeeds == (user.role >= Role.housemate.rank())
  claim if succeeds { result.id == user.id }

  if user.role < Role.housemate.rank() {
    fail calls.forbidden("The steward hasn't let you in yet.").with_code("not_let_in")
  }

  Housemate { id: user.id, is_steward: user.role >= Role.steward.rank() }
}

pub fn steward(user: User) -> Housemate {
  claim succeeds == (user.role >= Role.steward.rank())

  me = housemate(user)
  if not me.is_steward {
    fail calls.forbidden("Only the house's steward can do that.")
  }

  me
}

// A mail has no caller, so it reads the house as the person that it's for. This returns them and
// their address, or none if they couldn't sign in and read it for themselves.
pub fn addressee(people: Members, id: Str) -> (Housemate, Text)? {
  member = try people.get(id)
  if member.role < Role.housemate.rank() or member.invited or member.disabled { return none }
  (Housemate { id, is_steward: member.role >= Role.steward.rank() }, member.name)
}

pub fn house(db: State, _me: Housemate) -> House { db.house }

pub fn name_of(db: State, _me: Housemate, id: Str) -> Text { db.names.get(id) else "" }

// ## Rules

pub fn rules(db: State, _me: Housemate) -> List<(Text, Rule)> { db.book.all().to_list() }

pub fn rule(db: State, _me: Housemate, id: Str) -> Rule {
  db.book.get(id) else fail calls.not_found("There's no such rule.")
}

// ## Proposals

// These are in the order that they were made.
pub fn proposals(db: State, _me: Housemate) -> List<(Text, Proposal)> {
  db.proposals.all().to_list()
}

pub fn proposals_for(db: State, _me: Housemate, rule_id: Str) -> List<(Text, Proposal)> {
  db.proposals.all_with_key(it => it.rule, rule_id).to_list()
}

pub fn proposal(db: State, _me: Housemate, id: Str) -> Proposal {
  db.proposals.get(id) else fail calls.not_found("There's no such proposal.")
}

// Only a proposal that's waiting can be changed in any way.
pub fn waiting_proposal(db: State, me: Housemate, id: Str) -> Proposal {
  found = proposal(db, me, id)
  match found.status {
    :waiting => found
    :withdrawn(_) => fail calls.invalid("This proposal has been withdrawn.")
    :declined(_) => fail calls.invalid("This proposal has been declined.")
    :started =>
      fail calls.invalid("This trial has already been started, so its proposal is locked.")
  }
}

pub fn own_waiting_proposal(db: State, me: Housemate, id: Str) -> Proposal {
  found = waiting_proposal(db, me, id)
  if found.author_id != me.id { fail calls.forbidden("That isn't your proposal.") }
  found
}

// ## Notes

// This is the only way to look inside a note, and it takes a Housemate.
pub fn read_note(_me: Housemate, stored: Private<Note>) -> Note {
  stored.read(private_rows.read_as(stored.owner)) else panic("that's its owner's Reader")
}

pub fn has_note_on(db: State, me: Housemate, trial_id: Str) -> Bool {
  db.notes.count_by(it => it.trial_and_author, (trial_id, me.id)) > 0
}

pub fn check_own_note(db: State, me: Housemate, trial_id: Str, id: Str) {
  stored = db.notes.get((trial_id, id)) else fail calls.not_found("That note has been deleted.")
  if stored.owner != me.id { fail calls.forbidden("That isn't your note.") }
}

// ## News

// People see only their own marks.
pub fn mark(db: State, me: Housemate, item_id: Str) -> Mark? { db.marks.get((me.id, item_id)) }
