// What stewards do to other people's accounts. They can also demote or disable each other. Nobody
// can change their own, so a steward is always left.
//
// Nothing here sets a password or an address, since whoever can do that can sign in as anyone, and
// read what's private to them. People choose their own passwords, by a link that's mailed to them.
import server/backend { After, Staff, Tx }
import server/members
import server/password_reset
import ../share/words { UserName }
import ./account_mail
import ./names
import ./roles
import ./roles { Role }
import ./state { database, State }
import ./typed_text

// If the role went to whoever joined first, a stranger could take over a new server. If no steward
// can sign in, a new ADMIN_EMAIL adds another, who can then disable the old ones.
pub fn add_first_steward() {
  members.add_admin_from_env_with(
    "ADMIN_EMAIL",
    "ADMIN_PASSWORD",
    database,
    Role.steward.rank(),
    (draft, steward) => names.name_new_steward(edit draft.state, draft.tx, steward.id),
  )
}

pub data Person {
  key id: Text,
  name: Text,
  email: Text,
  role: Role,
  is_invited: Bool,
  is_disabled: Bool,
  may_change: Bool,
}

export query list(staff: Staff) -> List<Person> {
  database.members().list().items.map(member => Person {
    id: member.id,
    name: database.state().names.get(member.id) else "",
    email: member.name,
    role: roles.with_rank(member.role),
    is_invited: member.invited,
    is_disabled: member.disabled,
    may_change: member.id != staff.id,
  })
}

// Adds a housemate, and mails them a link. Until they've used it, inviting them again sends a new
// one, and leaves their role alone. Checking the mail settings needs a port, which a transaction
// can't use. So this returns `After`, and Invitation's `save` is the transaction.
export mutation invite(_: Staff, name: UserName, email: Text) -> After<Invitation, ()> {
  account_mail.check_can_send()
  After(Invitation { name, email })
}

data Invitation { name: UserName, email: Text }

Invitation is backend.Change {
  fn save(self, staff: Staff, edit db: State, edit tx: Tx) {
    // A blank name is refused ahead of a bad address. The whole check needs the account.
    typed_text.refuse_blank_user_name(@name)
    id = password_reset.invite(edit tx, @email, members.as_staff(staff), database).id
    if db.names.has(id) {  // They've been invited before.
      _ = names.rename(edit db, tx, id, @name)
    } else {
      typed_text.check_user_name(@name)
      db.names.insert(id, @name)
      names.set_role(edit db, edit tx, staff, id, :housemate)  // This numbers a name that's taken.
    }
  }
}

// Removes someone who hasn't accepted, which ends their link and frees their address.
export mutation withdraw(staff: Staff, edit db: State, edit tx: Tx, id: Text) {
  members.withdraw_invitation(edit tx, id, members.as_staff(staff), database)
  db.names.remove(id)
}

export mutation set_role(staff: Staff, edit db: State, edit tx: Tx, id: Text, role: Role) {
  names.set_role(edit db, edit tx, staff, id, role)
}

// For someone who has left. They're signed out and can't sign in, and their rows stay.
export mutation set_disabled(
  staff: Staff,
  edit _db: State,
  edit tx: Tx,
  id: Text,
  is_disabled: Bool,
) {
  if is_disabled {
    members.disable(edit tx, id, members.as_staff(staff), database)
  } else {
    members.enable(edit tx, id, members.as_staff(staff), database)
  }
}
