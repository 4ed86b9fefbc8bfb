// What the page can do about a challenge. Each move finds the round's docket, lets it or the
// challenge decide, and saves it.
import calls { CallError }
import server/backend { Now, User }
import ./access { Member }
import ./challenge { Challenge, Remark, Ruling, Target }
import ./state { State }

// `index` is its place in the round's docket. One that's made again after a lapse gets a new place,
// so a vote or a reply never lands on a reason that its player hasn't read.
pub data ChallengeId { circle_id: Text, round: Int, index: Int }

export mutation make(
  user: User,
  edit db: State,
  now: Now,
  circle_id: Text,
  number: Int,
  target: Target,
  reason: Remark,
) {
  claim changes_only_dockets(old db, db)

  member = access.member(db, user, circle_id)
  round = access.round(db, member, number)
  var docket = access.docket(db, member, number)
  docket.add(round, member.id, target, reason, member.circle.playing(), now)
  access.put_docket(edit db, member, number, docket)
}

export mutation reply(user: User, edit db: State, id: ChallengeId, text: Remark) {
  claim changes_only_dockets(old db, db)

  member = access.member(db, user, id.circle_id)
  round = access.round(db, member, id.round)
  _ = hear(edit db, member, id, (edit it) => it.add_reply(member.id, round.riddler, text))
}

// Returns the ruling, if this was the last vote.
export mutation vote(user: User, edit db: State, id: ChallengeId, agrees: Bool) -> Ruling? {
  claim changes_only_dockets(old db, db)

  member = access.member(db, user, id.circle_id)
  hear(edit db, member, id, (edit it) => it.vote(member.id, agrees))
}

// Returns the ruling. Unlike going on in a round, this makes nobody sit out.
export mutation count(user: User, edit db: State, now: Now, id: ChallengeId) -> Ruling? {
  claim changes_only_dockets(old db, db)

  member = access.member(db, user, id.circle_id)
  hear(edit db, member, id, (edit it) => it.count_without_the_late(member.id, now))
}

// Call this once someone has stopped playing. It takes them off every jury, which may bring a
// ruling.
pub fn excuse_absent_jurors(edit db: State, member: Member) {
  claim changes_only_dockets(old db, db)

  circle = db.circles.get(member.circle_id) else panic("a circle is never deleted")
  players = circle.playing()
  for number in access.rounds_under_challenge(db, member) {
    var docket = access.docket(db, member, number)
    docket.wait_only_for(players)
    access.put_docket(edit db, member, number, docket)
  }
}

fn hear(
  edit db: State,
  member: Member,
  id: ChallengeId,
  make_move: fn(edit Challenge) fails CallError,
) -> Ruling? {
  var docket = access.docket(db, member, id.round)
  if not (0 <= id.index < docket.challenges.size) {
    fail calls.not_found("This riddle has no such challenge.")
  }

  make_move(edit docket.challenges[id.index])
  ruling = docket.challenges[id.index].ruling()
  access.put_docket(edit db, member, id.round, docket)
  ruling
}

// No round, finished or in play, is touched, and nor is anyone's seat.
spec fn changes_only_dockets(before: State, after: State) -> Bool {
  identical(after, State { ..before, dockets: after.dockets })
}
