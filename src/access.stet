// Who may see and do what. Queries and mutations get their rows from these functions, and don't
// test the user themselves.
import calls
import server/backend { User }
import ./circle { Circle }
import ./state { State }

// A user in one of their circles. Only this module can make one, so the check can't be skipped.
pub check Member {
  pub readonly id: Text,
  pub readonly circle_id: Text,
  pub readonly circle: Circle,
}

// A stranger gets the same answer whether or not the circle exists.
pub fn member(db: State, user: User, circle_id: Str) -> Member {
  if db.circles.get(circle_id) is some(circle) and circle.has(user.id) {
    return Member { id: user.id, circle_id, circle }
  }

  fail calls.not_found("You aren't in this circle. Ask a friend who is for its invitation link.")
}

pub fn circle_ids(db: State, user: User) -> List<Text> {
  db.circles.all_with_key(it => it.member, user.id).keys()
}

pub fn Member.is_host(self) -> Bool { @circle.is_host(@id) }

pub fn host(db: State, user: User, circle_id: Str) -> Member {
  found = member(db, user, circle_id)
  if not found.is_host() { fail calls.forbidden("Only the circle's host can do that.") }
  found
}

// Anyone who has a circle's invitation may see who is in it, and join. Returns its id too.
pub fn invited_to(db: State, invitation: Str) -> (Text, Circle) {
  db.circles.find(it => it.invitation, invitation)
    else fail calls.not_found("This invitation no longer works. Ask your friend for a new link.")
}
