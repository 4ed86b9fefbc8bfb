// Joining, signing in, and a user's own account.
import calls { Edit }
import server/backend { Password, Session, User }
import ./state { database, State }

pub type UserName = state.UserName

pub fn name_of(db: State, user_id: Str) -> UserName {
  db.names.get(user_id) else panic("joining saves a name")
}

export query my_name(user: User, db: State) -> UserName { name_of(db, user.id) }

export mutation rename(user: User, edit db: State, name: Edit<UserName>) -> UserName {
  new_name = name.over(name_of(db, user.id))
  db.names.put(user.id, new_name)
  new_name
}

// The function that's passed last runs in the transaction that adds the user.
export mutation join(
  edit session: Session,
  name: UserName,
  email: Text,
  password: Password,
) by anyone {
  backend.sign_up(edit session, email, password, database, (draft, _) => {
    draft.state.names.insert(draft.tx.user_id, name)
  })
}

export mutation sign_in(edit session: Session, email: Text, password: Password) by anyone {
  safe to repeat

  backend.sign_in(edit session, email, password, database)
}

export mutation change_password(
  edit session: Session,
  user: User,
  old_password: Password,
  new_password: Password,
) {
  backend.change_password(edit session, user, old_password, new_password, database, (_, _) => {})
}
