// Starting a circle, and seeing the ones that a user is in.
import server/backend { Tx, User }
import ../share/stage { Stage }
import ../share/text_types { CircleNameInput }
import ../share/typed_text { shown }
import ./access { Member }
import ./account
import ./circle { Circle, Seat }
import ./state { State }

// Where a circle's round has got to.
pub data Activity { latest_line: Text, stage: Stage, awaited: List<Text>, is_my_move: Bool }

// `activity` is none between rounds. A challenge can be waiting for the user's vote at any time.
pub data ListedCircle {
  key id: Text,
  name: Text,
  players: List<Text>,
  activity: Activity?,
  is_awaited_juror: Bool,
}

// The newest comes first.
export query mine(user: User, db: State) -> List<ListedCircle> {
  access.circle_ids(db, user).reversed().map(id => {
    member = access.member(db, user, id)
    ListedCircle {
      id,
      name: shown(member.circle.name),
      players: member.circle.seats.map(seat => account.name_of(db, seat.player)),
      activity: activity(db, member),
      is_awaited_juror: is_awaited_juror(db, member),
    }
  })
}

fn activity(db: State, member: Member) -> Activity? {
  (_, round) = try access.round_in_play(db, member)
  awaited = round.awaited()
  Activity {
    latest_line: shown(round.lines[round.lines.size - 1]),
    stage: round.stage,
    awaited: awaited.map(player => account.name_of(db, player)),
    is_my_move: awaited.has(member.id),
  }
}

fn is_awaited_juror(db: State, member: Member) -> Bool {
  access.rounds_under_challenge(db, member)
    .any(number => { access.docket(db, member, number).waits_for(member.id) })
}

pub data Player { key id: Text, name: Text, is_me: Bool, is_host: Bool, is_playing: Bool }

pub data CircleDetails { name: Text, invitation: Text, am_host: Bool, players: List<Player> }

export query details(user: User, db: State, circle_id: Text) -> CircleDetails {
  member = access.member(db, user, circle_id)
  circle = member.circle
  players = circle.seats.map(seat => Player {
    id: seat.player,
    name: account.name_of(db, seat.player),
    is_me: seat.player == member.id,
    is_host: circle.is_host(seat.player),
    is_playing: seat.is_playing,
  })

  CircleDetails {
    name: shown(circle.name),
    invitation: circle.invitation,
    am_host: member.is_host(),
    players,
  }
}

// Returns the new circle's id.
export mutation create(edit db: State, edit tx: Tx, name: CircleNameInput) -> Text {
  id = tx.new_id()
  db.circles.insert(id, Circle {
    name,
    invitation: tx.new_id(),
    seats: [Seat { player: tx.user_id }],
  })

  id
}
