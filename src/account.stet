// Signing in, and a user's own account.
import calls { Edit }
import server/backend { Password, Session, Staff, Tx, User }
import ./access
import ./state { database, State }

pub type UserName = state.UserName

pub fn name_of(db: State, user_id: Str) -> Text { db.names.get(user_id) else "" }

fn own_name(db: State, user_id: Str) -> UserName {
  db.names.get(user_id) else panic("an account is saved with its name")
}

pub data Me { name: UserName, is_manager: Bool }

export query me(user: User, db: State) -> Me {
  Me { name: own_name(db, user.id), is_manager: access.is_manager(user) }
}

// The history credits people by this name, so a volunteer can't choose their own.
export mutation rename(_: Staff, edit db: State, edit tx: Tx, change: Edit<UserName>) -> UserName {
  name = change.over(own_name(db, tx.user_id))
  db.names.put(tx.user_id, name)
  name
}

export mutation sign_in(edit session: Session, email: Text, password: Password) by anyone {
  safe to repeat

  backend.sign_in(edit session, email, password, database)
}

export mutation change_password(
  edit session: Session,
  user: User,
  old_password: Password,
  new_password: Password,
) {
  backend.change_password(edit session, user, old_password, new_password, database, (_, _) => {})
}
