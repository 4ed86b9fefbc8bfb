// Joining, signing in, and a user's own account.
import calls { Edit }
import server/backend { Password, Session, User }
import ../share/text_types { UserName, UserNameInput, user_name_message }
import ../share/typed_text { shown, undirected }
import ./access
import ./circle { Circle }
import ./names
import ./state { database, State }

pub fn saved_name(db: State, user_id: Str) -> UserName {
  db.names.get(user_id) else panic("joining saves a name")
}

// Their name as players are shown it.
pub fn name_of(db: State, user_id: Str) -> Text { shown(saved_name(db, user_id)) }

// A name as its owner edits it, with no direction controls, unless there's nothing else to it.
fn editable(name: UserName) -> UserName { UserName.of(undirected(name)) else name }

// Whether anyone in the circle, apart from this user, goes by `name`.
pub fn is_name_taken(db: State, circle: Circle, user_id: Str, name: Str) -> Bool {
  circle.seats.any(
    seat => seat.player != user_id and names.is_same(saved_name(db, seat.player), name)
  )
}

export query my_name(user: User, db: State) -> UserName { editable(saved_name(db, user.id)) }

export mutation rename(user: User, edit db: State, name: Edit<UserName>) -> UserName {
  old_name = saved_name(db, user.id)
  new_name = UserNameInput.of(name.over(editable(old_name)))
    else fail calls.invalid(user_name_message, field: "name")

  // Two members who already have one name can still change how they write it.
  if not names.is_same(old_name, new_name) { check_name_is_free(db, user, new_name) }
  db.names.put(user.id, new_name)
  editable(new_name)
}

fn check_name_is_free(db: State, user: User, name: Str) {
  claim if succeeds {
    every id in access.circle_ids(db, user) { is_free_in(db, id, user.id, name) }
  }

  ids = access.circle_ids(db, user)
  for done, id in ids {
    invariant every i in 0..done { is_free_in(db, ids[i], user.id, name) }

    circle = access.member(db, user, id).circle
    if is_name_taken(db, circle, user.id, name) {
      fail calls.invalid("Someone in {shown(circle.name)} already has that name.")
    }
  }
}

spec fn is_free_in(db: State, circle_id: Text, user_id: Str, name: Str) -> Bool {
  db.circles.row(circle_id) is some(circle) and every seat in circle.seats {
    if seat.player != user_id and db.names.row(seat.player) is some(other) {
      not names.is_same(other, name)
    }
  }
}

// The function that's passed last runs in the transaction that adds the user.
export mutation join(
  edit session: Session,
  name: UserNameInput,
  email: Text,
  password: Password,
) by anyone {
  backend.sign_up(edit session, email, password, database, (draft, _) => {
    draft.state.names.insert(draft.tx.user_id, name)
  })
}

export mutation sign_in(edit session: Session, email: Text, password: Password) by anyone {
  safe to repeat

  backend.sign_in(edit session, email, password, database)
}

export mutation change_password(
  edit session: Session,
  user: User,
  old_password: Password,
  new_password: Password,
) {
  backend.change_password(edit session, user, old_password, new_password, database, (_, _) => {})
}
