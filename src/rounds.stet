// The moves that the page can make. Each finds the round, lets it decide, and saves it.
import calls { CallError }
import server/backend { Now, User }
import ../share/stage { Stage }
import ../share/text_types { LineInput, PhraseInput }
import ./access { Member }
import ./guess { Vote }
import ./round { Riddle, Round }
import ./state { State, comes_and_goes_fairly }

// Where the game stood on the player's screen. A move is refused if it has gone on since, so that
// a guess or a vote never lands on a line that its player hasn't read.
pub data Turn { circle_id: Text, round: Int, line: Int, stage: Stage }

export mutation start(user: User, edit db: State, now: Now, circle_id: Text, riddle: Riddle) {
  member = access.member(db, user, circle_id)
  if access.round_in_play(db, member) is not none {
    fail calls.invalid("Someone has just started a riddle. Save yours for the next round.")
  }

  access.add_round(edit db, member, Round(member.id, riddle, member.circle.playing(), now))
  _ = db.circles.update(circle_id, circle => circle.set_playing(member.id, true))
}

export mutation guess(user: User, edit db: State, now: Now, turn: Turn, text: PhraseInput) {
  member = access.member(db, user, turn.circle_id)
  play(edit db, member, turn, now, (edit round) => round.guess(member.id, text, now))
}

export mutation pass(user: User, edit db: State, now: Now, turn: Turn) {
  member = access.member(db, user, turn.circle_id)
  play(edit db, member, turn, now, (edit round) => round.guess(member.id, none, now))
}

export mutation vote(user: User, edit db: State, now: Now, turn: Turn, votes: List<Vote>) {
  member = access.member(db, user, turn.circle_id)
  play(edit db, member, turn, now, (edit round) => round.vote(member.id, votes, now))
}

export mutation add_line(user: User, edit db: State, now: Now, turn: Turn, line: LineInput) {
  member = access.member(db, user, turn.circle_id)
  playing = member.circle.playing()
  play(edit db, member, turn, now, (edit round) => round.add_line(member.id, line, playing, now))
}

export mutation accept(user: User, edit db: State, now: Now, turn: Turn, row: Int) {
  member = access.member(db, user, turn.circle_id)
  play(edit db, member, turn, now, (edit round) => round.accept(member.id, row, now))
}

export mutation reveal_answer(user: User, edit db: State, now: Now, turn: Turn) {
  member = access.member(db, user, turn.circle_id)
  play(edit db, member, turn, now, (edit round) => round.reveal_answer(member.id, now))
}

// Those who were late sit out from now on, so that the next step doesn't wait for them too. They
// keep their place on every jury, and are on new ones. `named` has the ids of those whom the page's
// question named.
export mutation move_on(user: User, edit db: State, now: Now, turn: Turn, named: List<Text>) {
  claim identical(db.dockets, (old db).dockets)

  // Nobody is made to sit out unless this player was asked about them.
  claim every id: Text, player: Text {
    if (old db).circles.row(id)?.is_playing(player) == true and not named.has(player) {
      db.circles.row(id)?.is_playing(player) == true
    }
  }

  member = access.member(db, user, turn.circle_id)
  late = drop_the_late(edit db, member, turn, named, now)
  _ = db.circles.update(member.circle_id, circle => circle.make_sit_out(late))
}

fn drop_the_late(
  edit db: State,
  member: Member,
  turn: Turn,
  named: [Text],
  now: Moment,
) -> List<Text> {
  proved require member.reads_own_circle()
  claim identical(db, State { ..old db, rounds: db.rounds })
  claim if succeeds and (old db).is_valid() { db.is_valid() }
  claim if succeeds {
    every key: (Text, Int) { comes_and_goes_fairly(old db, db, key, member, result, now) }
  }

  // A round only changes if its time was up, and those who go are just those whom it waited for.
  claim if succeeds {
    every key: (Text, Int) {
      identical(db.rounds.row(key), (old db).rounds.row(key))
        or ((old db).round_at(key) is some(was)
          and now >= was.deadline()
          and result == was.awaited())
    }
  }

  var late = List<Text>()
  play(edit db, member, turn, now, (edit round) => { late = round.move_on(member.id, named, now) })
  late
}

fn play(
  edit db: State,
  member: Member,
  turn: Turn,
  now: Moment,
  make_move: fn(edit Round) fails CallError,
) {
  var round = access.round(db, member, turn.round)
  if turn.line != round.lines.size or turn.stage != round.stage {
    fail calls.invalid("The round has moved on since you saw it, so that didn't count.")
  }

  make_move(edit round)
  access.put_round(edit db, member, turn.round, round, now)
}
