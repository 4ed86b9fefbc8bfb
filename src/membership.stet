// Joining a circle by its invitation, sitting out for a while, and leaving.
import calls
import server/backend { Now, Tx, User }
import ../share/typed_text { shown }
import ./access { Member }
import ./account
import ./challenges
import ./circle { Circle }
import ./state { State, comes_and_goes_fairly }

// `my_circle` is the circle's id, if the user is in it already.
pub data Invitation {
  circle_name: Text,
  players: List<Text>,
  my_circle: Text?,
  is_name_taken: Bool,
}

export query peek(user: User, db: State, invitation: Text) -> Invitation {
  (id, circle) = access.invited_to(db, invitation)
  Invitation {
    circle_name: shown(circle.name),
    players: circle.seats.map(seat => account.name_of(db, seat.player)),
    my_circle: if circle.has(user.id) { id } else { none },
    is_name_taken: account.is_name_taken(db, circle, user.id, account.saved_name(db, user.id)),
  }
}

// Returns the circle's id.
export mutation join(user: User, edit db: State, now: Now, invitation: Text) -> Text {
  (id, found) = access.invited_to(db, invitation)
  if found.has(user.id) { return id }
  var circle = copy found
  circle.add(user.id)
  if account.is_name_taken(db, circle, user.id, account.saved_name(db, user.id)) {
    fail calls.invalid("Someone in this circle already has your name. Change yours to join.")
  }

  db.circles.put(id, circle)
  deal_in(edit db, access.member(db, user, id), now)
  id
}

export mutation set_playing(
  user: User,
  edit db: State,
  now: Now,
  circle_id: Text,
  is_playing: Bool,
) {
  member = access.member(db, user, circle_id)
  if is_playing {
    deal_in(edit db, member, now)
    _ = db.circles.update(circle_id, circle => circle.set_playing(member.id, true))
  } else if access.round_in_play(db, member)?.1.riddler == member.id {
    fail calls.invalid("Finish your riddle, or end the round, before you sit out.")
  } else {
    let_go(edit db, member, member.id, now, (edit circle) => circle.set_playing(member.id, false))
  }
}

export mutation leave(user: User, edit db: State, now: Now, circle_id: Text) {
  member = access.member(db, user, circle_id)
  let_go(edit db, member, member.id, now, (edit circle) => circle.remove(member.id))
}

export mutation remove(
  user: User,
  edit db: State,
  edit tx: Tx,
  now: Now,
  circle_id: Text,
  player: Text,
) {
  invitation = tx.new_id()
  host = access.host(db, user, circle_id)
  if not host.circle.has(player) { fail calls.invalid("They've already left this circle.") }
  let_go(edit db, host, player, now, (edit circle) => {
    circle.invitation = invitation  // Otherwise they could come straight back in.
    circle.remove(player)
  })
}

export mutation replace_invitation(user: User, edit db: State, edit tx: Tx, circle_id: Text) {
  host = access.host(db, user, circle_id)
  invitation = tx.new_id()
  _ = db.circles.update(host.circle_id, circle => { circle.invitation = invitation })
}

// For a player who chooses to sit out, leaves or is removed. The round stops waiting for them,
// `unseat` changes the circle, and they're off every jury.
fn let_go(edit db: State, member: Member, player: Text, now: Moment, unseat: fn(edit Circle)) {
  deal_out(edit db, member, player, now)
  _ = db.circles.update(member.circle_id, circle => unseat(edit circle))
  challenges.excuse_juror(edit db, member, player)
}

fn deal_in(edit db: State, member: Member, now: Moment) {
  proved require member.reads_own_circle()
  claim identical(db, State { ..old db, rounds: db.rounds })
  claim if succeeds and (old db).is_valid() { db.is_valid() }
  claim every key: (Text, Int) {
    fails or comes_and_goes_fairly(old db, db, key, member, [], now)
  }

  (number, found) = access.round_in_play(db, member) else return
  var round = copy found
  round.deal_in(member.id, now)
  access.put_round(edit db, member, number, round, now)
}

fn deal_out(edit db: State, member: Member, player: Text, now: Moment) {
  proved require member.reads_own_circle()
  claim identical(db, State { ..old db, rounds: db.rounds })
  claim if succeeds and (old db).is_valid() { db.is_valid() }
  claim every key: (Text, Int) {
    fails or comes_and_goes_fairly(old db, db, key, member, [player], now)
  }

  (number, found) = access.round_in_play(db, member) else return
  var round = copy found
  round.deal_out(player, now)
  access.put_round(edit db, member, number, round, now)
}
