// Joining a circle by its invitation, and leaving it.
import calls
import server/backend { Tx, User }
import ./access { Member }
import ./account
import ./state { State }

// `my_circle` is the circle's id, if the user is in it already.
pub data Invitation { circle_name: Text, players: List<Text>, my_circle: Text? }

export query peek(user: User, db: State, invitation: Text) -> Invitation {
  (id, circle) = access.invited_to(db, invitation)
  Invitation {
    circle_name: circle.name,
    players: circle.seats.map(seat => account.name_of(db, seat.player)),
    my_circle: if circle.has(user.id) { id } else { none },
  }
}

// Returns the circle's id.
export mutation join(user: User, edit db: State, invitation: Text) -> Text {
  (id, found) = access.invited_to(db, invitation)
  var circle = copy found
  circle.add(user.id)
  db.circles.put(id, circle)
  id
}

export mutation leave(user: User, edit db: State, circle_id: Text) {
  unseat(edit db, access.member(db, user, circle_id), user.id)
}

export mutation remove(user: User, edit db: State, edit tx: Tx, circle_id: Text, player: Text) {
  host = access.host(db, user, circle_id)
  if not host.circle.has(player) { fail calls.invalid("They've already left this circle.") }
  unseat(edit db, host, player)

  // Otherwise they could come straight back in.
  renew_invitation(edit db, edit tx, host)
}

export mutation replace_invitation(user: User, edit db: State, edit tx: Tx, circle_id: Text) {
  renew_invitation(edit db, edit tx, access.host(db, user, circle_id))
}

fn unseat(edit db: State, member: Member, player: Str) {
  _ = db.circles.update(member.circle_id, circle => circle.remove(player))
}

fn renew_invitation(edit db: State, edit tx: Tx, host: Member) {
  invitation = tx.new_id()
  _ = db.circles.update(host.circle_id, circle => { circle.invitation = invitation })
}
