// The moves that the page can make. Each finds the round, lets it decide, and saves it.
import calls { CallError }
import server/backend { Now, User }
import ../share/stage { Stage }
import ./access { Member }
import ./guess { Phrase, Vote }
import ./round { Line, Riddle, Round }
import ./state { State }

// Where the game stood on the player's screen. A move is refused if it has gone on since, so that
// a guess or a vote never lands on a line that its player hasn't read.
pub data Turn { circle_id: Text, round: Int, line: Int, stage: Stage }

export mutation start(user: User, edit db: State, now: Now, circle_id: Text, riddle: Riddle) {
  member = access.member(db, user, circle_id)
  if access.round_in_play(db, member) is not none {
    fail calls.invalid("Someone has just started a riddle. Save yours for the next round.")
  }

  access.add_round(edit db, member, Round(member.id, riddle, member.circle.playing(), now))
  _ = db.circles.update(circle_id, circle => circle.set_playing(member.id, true))
}

export mutation guess(user: User, edit db: State, now: Now, turn: Turn, text: Phrase) {
  member = access.member(db, user, turn.circle_id)
  play(edit db, member, turn, now, (edit round) => round.guess(member.id, text, now))
}

export mutation pass(user: User, edit db: State, now: Now, turn: Turn) {
  member = access.member(db, user, turn.circle_id)
  play(edit db, member, turn, now, (edit round) => round.guess(member.id, none, now))
}

export mutation vote(user: User, edit db: State, now: Now, turn: Turn, votes: List<Vote>) {
  member = access.member(db, user, turn.circle_id)
  play(edit db, member, turn, now, (edit round) => round.vote(member.id, votes, now))
}

export mutation add_line(user: User, edit db: State, now: Now, turn: Turn, line: Line) {
  member = access.member(db, user, turn.circle_id)
  players = member.circle.playing()
  play(edit db, member, turn, now, (edit round) => round.add_line(member.id, line, players, now))
}

export mutation accept(user: User, edit db: State, now: Now, turn: Turn, row: Int) {
  member = access.member(db, user, turn.circle_id)
  play(edit db, member, turn, now, (edit round) => round.accept(member.id, row, now))
}

export mutation reveal_answer(user: User, edit db: State, now: Now, turn: Turn) {
  member = access.member(db, user, turn.circle_id)
  play(edit db, member, turn, now, (edit round) => round.reveal_answer(member.id, now))
}

// Those who were late sit out from now on, so that the next step doesn't wait for them too. They
// keep their place on every jury.
export mutation move_on(user: User, edit db: State, now: Now, turn: Turn) {
  claim identical(db.dockets, (old db).dockets)

  member = access.member(db, user, turn.circle_id)
  var late = List<Text>()
  play(edit db, member, turn, now, (edit round) => { late = round.move_on(member.id, now) })
  _ = db.circles.update(member.circle_id, circle => circle.sit_out(late))
}

fn play(
  edit db: State,
  member: Member,
  turn: Turn,
  now: Moment,
  make_move: fn(edit Round) fails CallError,
) {
  var round = access.round(db, member, turn.round)
  if turn.line != round.lines.size or turn.stage != round.stage {
    fail calls.invalid("The round has moved on since you saw it, so that didn't count.")
  }

  make_move(edit round)
  access.put_round(edit db, member, turn.round, round, now)
}
