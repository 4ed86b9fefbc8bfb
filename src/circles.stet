// Starting a circle, and listing one's own.
import server/backend { Tx, User }
import ./access
import ./account
import ./circle { Circle, CircleName, Seat }
import ./state { State }

pub data ListedCircle { key id: Text, name: Text, players: List<Text> }

// The newest comes first.
export query mine(user: User, db: State) -> List<ListedCircle> {
  access.circle_ids(db, user).reversed().map(id => {
    member = access.member(db, user, id)
    ListedCircle {
      id,
      name: member.circle.name,
      players: member.circle.seats.map(seat => account.name_of(db, seat.player)),
    }
  })
}

// Returns the new circle's id.
export mutation create(edit db: State, edit tx: Tx, name: CircleName) -> Text {
  id = tx.new_id()
  db.circles.insert(id, Circle {
    name,
    invitation: tx.new_id(),
    seats: [Seat { player: tx.user_id }],
  })

  id
}
