// Joining, signing in, and a user's own account.
import calls { Edit }
import server/backend { Password, Session, Tx, User }
import ../share/words
import ./access
import ./account_mail
import ./names
import ./state { database, State }
import ./typed_text

pub type UserName = words.UserName

pub data Me { name: UserName, is_steward: Bool, has_mail_on: Bool }

export query me(user: User, db: State) -> Me {
  Me {
    name: names.of(db, user.id),
    is_steward: access.housemate(user).is_steward,
    has_mail_on: db.has_mail_on(user.id),
  }
}

export mutation rename(user: User, edit db: State, edit tx: Tx, name: Edit<UserName>) -> UserName {
  names.rename(edit db, tx, user.id, name.over(names.of(db, user.id)))
}

export mutation set_morning_mail(user: User, edit db: State, is_on: Bool) {
  db.mail_choices.put(access.housemate(user).id, is_on)
}

// The page calls this twice: the first call mails a code, and the second brings it. Without that, a
// stranger could take someone's address, and be let in by a steward who goes by it. The
// function that's passed last runs in the transaction that adds the user. It can refuse them or
// save rows.
export mutation join(
  edit session: Session,
  name: UserName,
  email: Text,
  password: Password,
  code: Text?,
) by anyone {
  safe to repeat

  typed_text.check_user_name(name)
  account_mail.check_can_send()
  backend.sign_up_with_code(edit session, email, password, code, database, (draft, user) => {
    draft.state.names.insert(user.id, name)
  })
}

export mutation sign_in(edit session: Session, email: Text, password: Password) by anyone {
  safe to repeat

  backend.sign_in(edit session, email, password, database)
}

export mutation change_password(
  edit session: Session,
  user: User,
  old_password: Password,
  new_password: Password,
) {
  backend.change_password(edit session, user, old_password, new_password, database, (_, _) => {})
}
