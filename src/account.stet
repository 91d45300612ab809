// Joining, signing in, and a user's own account.
import calls { Edit }
import server/backend { Password, Session, Tx, User }
import ./access
import ./account_mail
import ./names
import ./roles { Role }
import ./state { database, State }

pub type UserName = state.UserName

pub data Me { name: UserName, is_technician: Bool, is_admin: Bool }

export query me(user: User, db: State) -> Me {
  Me {
    name: names.of(db, user.id),
    is_technician: access.is_technician(user.role),
    is_admin: user.role >= Role.admin.rank(),
  }
}

// Their earlier posts show the new name too.
export mutation rename(edit db: State, edit tx: Tx, change: Edit<UserName>) -> UserName {
  name = change.over(names.of(db, tx.user_id))
  names.choose(edit db, tx.user_id, name)
  name
}

// The page calls this twice: the first call mails a code, and the second brings it. Without that, a
// stranger could take someone's address, and be given their records by staff who go by it. The
// function that's passed last runs in the transaction that adds the user. It can refuse them or
// save rows.
export mutation join(
  edit session: Session,
  name: UserName,
  email: Text,
  password: Password,
  code: Text?,
) by anyone {
  safe to repeat

  account_mail.check_can_send()
  backend.sign_up_with_code(edit session, email, password, code, database, (draft, user) => {
    if draft.state.name_holders.has(user.id) { panic("a new account holds no name") }
    draft.state.names.insert(user.id, name)
  })
}

export mutation sign_in(edit session: Session, email: Text, password: Password) by anyone {
  safe to repeat

  backend.sign_in(edit session, email, password, database)
}

export mutation change_password(
  edit session: Session,
  user: User,
  old_password: Password,
  new_password: Password,
) {
  backend.change_password(edit session, user, old_password, new_password, database, (_, _) => {})
}
