// Each of these plays a scene twice, changing only one secret. The others then try every query and
// mutation, and the test fails if any reply differs.
import server/scenarios { Reply, TestClient, anonymous, wait }
import server/two_worlds
import ./board { Cell }
import ./challenges { ChallengeId }
import ./circles
import ./guess { Vote }
import ./hearings
import ./helpers/moves {
  accept_guess, agree, board_of, call_off, come_back, disagree, go_on, send_challenge, send_guess,
  send_riddle, send_votes, turn_of,
}
import ./helpers/parties { Party, party, play_line, send_line, towel_party }
import ./helpers/players { invited }
import ./main { play }
import ./round { Riddle, riddle }
import ./rounds { Turn }

with scenarios

test "nothing tells a guesser what the answer is" {
  set_time_limit(5m)
  two_worlds.run(play, worlds => {
    Party { id, ann, bo, cy, di } = party()

    // two_worlds only varies a request that it has seen succeed.
    send_riddle(ann, id, answer: "a kite")
    send_guess(cy, id, "mop")
    send_guess(bo, id, "")
    wait(3m)
    go_on(bo, id)
    send_votes(bo, id, [1])
    call_off(ann, id)
    come_back(di, id)

    _ = worlds.secretly_either(
      owner: ann,
      outsiders: [bo, anonymous()],
      () => ann.post_call(Server.rounds.start(id, riddle)),
      () => ann.post_call(Server.rounds.start(id, Riddle { ..riddle, answer: "a mirror" })),
    )

    // Even a right guess gets the same reply as a wrong one.
    turn = turn_of(bo, id)
    bo.send(Server.rounds.guess(turn, "towel"))
    _ = bo.post_call(Server.rounds.add_line(turn, "a towel"))
    _ = bo.post_call(Server.rounds.accept(turn, 0))
  })
}

test "nothing tells the riddler or another guesser what's been sealed" {
  set_time_limit(5m)
  is_pass = each(false, true)
  two_worlds.run(play, worlds => {
    Party { id, ann, bo, cy, di } = second_round_party()
    for name in ["Ed", "Flo"] { _ = invited(ann, id, name) }
    turn = turn_of(bo, id)
    other = if is_pass { Server.rounds.pass(turn) } else { Server.rounds.guess(turn, "towel") }
    _ = worlds.secretly_either(
      owner: bo,
      outsiders: [ann, cy, di],
      () => bo.post_call(Server.rounds.guess(turn, "sponge")),
      () => bo.post_call(other),
    )

    // Cy isn't told that Bo has made the same guess.
    cy.send(Server.rounds.guess(turn, "sponge"))
    di.send(Server.rounds.pass(turn))
    try_refused_moves([ann, cy, di], turn)
  })
}

// Ann has just posted the towel again, after a round in which each move has worked. two_worlds only
// varies a request that it has seen succeed.
fn second_round_party() -> Party {
  friends = towel_party()
  Party { id, ann, bo, di, .. } = friends
  play_line(friends, ["", ""])
  wait(3m)
  go_on(bo, id)
  come_back(di, id)
  send_line(friends, "I get wetter as I dry.")
  play_line(friends, ["flannel", "", ""], [2])
  accept_guess(ann, id, 0)
  send_riddle(ann, id)
  friends
}

// A refusal could give a secret away too.
fn try_refused_moves(players: [TestClient], turn: Turn) {
  for player in players {
    for call in [
      Server.rounds.guess(turn, "sponge"),
      Server.rounds.pass(turn),
      Server.rounds.vote(turn, []),
      Server.rounds.vote(turn, [Vote { row: 0, fits_through: 0 }]),
      Server.rounds.move_on(turn, board_of(player, turn.circle_id).awaited_ids),
      Server.rounds.add_line(turn, "I'm no sponge."),
      Server.rounds.accept(turn, 0),
    ] {
      expect player.send(call) fails _
    }
  }
}

// A vote or going on would open Bo's guess, so those come after its round has been called off.
test "a guess that's never opened stays secret through a pass, a vote and going on" {
  set_time_limit(5m)
  two_worlds.run(play, worlds => {
    Party { id, ann, bo, cy, di } = towel_party()
    turn = turn_of(bo, id)
    _ = worlds.secretly_either(
      owner: bo,
      outsiders: [ann, cy],
      () => bo.post_call(Server.rounds.guess(turn, "sponge")),
      () => bo.post_call(Server.rounds.guess(turn, "towel")),
    )

    cy.send(Server.rounds.pass(turn))
    try_refused_moves([ann, cy], turn)
    call_off(ann, id)

    send_riddle(di, id)
    send_guess(ann, id, "")
    send_guess(cy, id, "sponge")
    wait(3m)
    go_on(cy, id)
    ann.send(Server.rounds.vote(turn_of(ann, id), [Vote { row: 0, fits_through: 1 }]))
    expect board_of(cy, id).rows.map(row => row.points) == [1]
  })
}

// ## Ballots

// Only Di has guessed, so there's one row to vote on. Ed and Flo haven't voted either, so no single
// request can finish the vote.
fn voting_party() -> Party {
  friends = second_round_party()
  for name in ["Ed", "Flo"] {
    send_guess(invited(friends.ann, friends.id, name), friends.id, "")
  }

  play_line(friends, ["", "", "sponge"])
  friends
}

// two_worlds wants a secret's owner to be able to see it, and not even a voter is sent their
// ballot. So they also note it in the name of a circle that's theirs alone.
fn vote_and_note(voter: TestClient, turn: Turn, fits_through: Int) -> Reply {
  _ = voter.send(Server.circles.create("I said {fits_through}"))
  reply = voter.post_call(Server.rounds.vote(turn, [Vote { row: 0, fits_through }]))
  expect reply.status() < 300
  reply
}

test "nothing tells anyone how a vote is going" {
  set_time_limit(5m)
  two_worlds.run(play, worlds => {
    Party { id, ann, bo, cy, di } = voting_party()
    turn = turn_of(bo, id)
    _ = worlds.secretly_either(
      owner: bo,
      outsiders: [ann, cy, di],
      () => vote_and_note(bo, turn, 1),
      () => vote_and_note(bo, turn, 0),
    )

    // Cy isn't told whether Bo agrees, and Di isn't told how her guess is doing.
    send_votes(cy, id, [1])
    di.send(Server.rounds.vote(turn, []))
    try_refused_moves([ann, cy, di], turn)
    for player in [copy ann, cy, di] {
      expect player.send(Server.rounds.reveal_answer(turn)) fails _
    }

    expect board_of(ann, id).awaited == ["Ed", "Flo"]
  })
}

test "once a vote is counted, nothing tells who voted which way" {
  set_time_limit(5m)
  two_worlds.run(play, worlds => {
    Party { id, ann, bo, cy, di } = voting_party()
    turn = turn_of(bo, id)
    _ = worlds.secretly_either(
      owner: bo,
      outsiders: [ann, di],
      () => {
        send_votes(cy, id, [0])
        vote_and_note(bo, turn, 1)
      },
      () => {
        send_votes(cy, id, [1])
        vote_and_note(bo, turn, 0)
      },
    )

    wait(3m)
    go_on(di, id)
    try_refused_moves([ann], turn)
    try_refused_moves([di], turn_of(di, id))
    expect board_of(ann, id).rows[0].cells == [Cell { yes: 1, voters: 2, fits: false }]
  })
}

// ## Challenges

// Di has challenged the first riddle's second line. Ed and Flo are on the jury too, so no single
// request can bring its ruling.
fn challenged_party() -> (Party, ChallengeId) {
  friends = second_round_party()
  for name in ["Ed", "Flo"] { _ = invited(friends.ann, friends.id, name) }
  (friends, send_challenge(friends.di, friends.id, :line(2)))
}

fn judge_and_note(juror: TestClient, challenge: ChallengeId, agrees: Bool) -> Reply {
  _ = juror.send(Server.circles.create("I said {agrees}"))
  reply = juror.post_call(Server.challenges.vote(challenge, agrees))
  expect reply.status() < 300
  reply
}

test "nothing tells anyone how a challenge's vote is going" {
  set_time_limit(5m)
  two_worlds.run(play, worlds => {
    (Party { id, ann, bo, cy, di }, challenge) = challenged_party()
    _ = worlds.secretly_either(
      owner: bo,
      outsiders: [ann, cy, di],
      () => judge_and_note(bo, challenge, true),
      () => judge_and_note(bo, challenge, false),
    )

    // With Cy's vote, three of the five agree in one world, which still doesn't end it.
    expect agree(cy, challenge) is none
    ann.send(Server.challenges.reply(challenge, "But I do."))
    _ = send_challenge(cy, id, :line(1))
    for player in [copy ann, cy, di] {
      expect disagree(player, challenge) fails _
      expect player.send(Server.challenges.count(challenge)) fails _
      expect send_challenge(player, id, :line(2)) fails _
    }

    expect ann.send(Server.hearings.open(id))[0].awaited == ["Ed", "Flo"]
  })
}

test "once a challenge has its ruling, nothing tells who voted which way" {
  set_time_limit(5m)
  two_worlds.run(play, worlds => {
    (Party { ann, bo, cy, di, .. }, challenge) = challenged_party()
    _ = worlds.secretly_either(
      owner: bo,
      outsiders: [ann, di],
      () => {
        _ = disagree(cy, challenge)
        judge_and_note(bo, challenge, true)
      },
      () => {
        _ = agree(cy, challenge)
        judge_and_note(bo, challenge, false)
      },
    )

    wait(24h)
    expect di.send(Server.challenges.count(challenge))?.agreed == 2
  })
}
