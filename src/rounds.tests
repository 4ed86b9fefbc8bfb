// Scenes that call the server directly, as anyone could. round.tests has the game's own rules.
import tasks
import server/scenarios { kill, start, wait }
import ./board { Cell }
import ./circles
import ./helpers/moves {
  board_of, come_back, go_on, going_on, send_guess, send_riddle, send_votes, sit_out, turn_of,
}
import ./helpers/parties { Party, party, play_line, send_line, towel_party }
import ./helpers/players { id_of, invitation, invited, joined, rename }
import ./main
import ./membership
import ./round { riddle }

with scenarios

test "a round is played to its answer, across a restart" {
  main.play(() => {
    friends = towel_party()
    play_line(friends, ["sponge", "robe", "moon"], [1, 1, 0])
    send_line(friends, "I get wetter as I dry.")
    play_line(friends, ["towel", "soap"])
    kill()
    start([])
    expect board_of(friends.bo, friends.id).own_guess == :sealed("towel")
    expect board_of(friends.di, friends.id).answer is none

    send_guess(friends.di, friends.id, "")
    board = board_of(friends.di, friends.id)
    expect board.answer == "a towel" and board.rows.map(row => row.points) == [1, 1, 0, 6, 0]
  })
}

test "a guess from a screen that's a line behind is refused" {
  main.play(() => {
    friends = towel_party()
    stale = turn_of(friends.bo, friends.id)
    play_line(friends, ["", "", ""])
    send_line(friends, "I get wetter as I dry.")
    expect friends.bo.send(Server.rounds.guess(stale, "sponge")) fails e
      and e.message.contains("has moved on")
  })
}

test "the server refuses the moves that the page doesn't offer" {
  main.play(() => {
    friends = towel_party()
    Party { id, ann, bo, .. } = friends
    expect send_guess(ann, id, "towel") fails e and e.kind is :forbidden
    play_line(friends, ["sponge", "", ""], [1])
    turn = turn_of(bo, id)
    for call in [
      Server.rounds.add_line(turn, "I'm a sponge."),
      Server.rounds.accept(turn, 0),
      Server.rounds.reveal_answer(turn),
    ] {
      expect bo.send(call) fails e and e.kind is :forbidden
    }

    expect joined("Mal").send(Server.rounds.pass(turn)) fails e and e.kind is :not_found
    expect bo.send(Server.rounds.pass(Turn { ..turn, round: 2 })) fails e and e.kind is :not_found
  })
}

test "of four friends who start a riddle at once, one does, and the other three guess at once" {
  main.play(() => {
    Party { id, ann, bo, cy, di } = party()
    players = [ann, bo, cy, di]
    simulate(only: [], () => {
      starts = tasks.map_index(4, i => players[i].post_call(Server.rounds.start(id, riddle)))
      expect starts.count(reply => reply.contains("has just started a riddle")) == 3

      guessing = Server.rounds.guess(turn_of(players[0], id), "sponge")
      _ = tasks.map_index(8, i => players[i % 4].post_call(guessing))
      board = board_of(players[0], id)
      expect board.turn == Turn { circle_id: id, round: 1, line: 1, stage: :voting }
        and board.rows.size == 3
    })
  })
}

test "if the last ballot races going on without it, just one of them works" {
  main.play(() => {
    friends = towel_party()
    Party { id, bo, cy, di, .. } = friends
    play_line(friends, ["sponge", "", ""])
    send_votes(cy, id, [1])
    wait(3m)
    (turn, moving_on) = (turn_of(bo, id), going_on(bo, id))
    voting = Server.rounds.vote(turn, [Vote { row: 0, fits_through: 0 }])
    simulate(only: [], () => {
      worked = tasks.map_index(2, i => {
        reply = if i == 0 { di.post_call(voting) } else { bo.post_call(moving_on) }

        not reply.contains("has moved on")
      })

      // Di's no would tie the vote, and without it she sits out.
      (has_voted, board) = (worked[0], board_of(bo, id))
      expect worked[1] == not has_voted and board.turn.stage == :riddling
      expect board.rows[0].cells
        == [Cell { yes: 1, voters: if has_voted { 2 } else { 1 }, fits: not has_voted }]
      expect bo.send(Server.circles.details(id)).players[3].is_playing == has_voted
    })
  })
}

test "if coming back races going on without someone else, whoever came back isn't put out" {
  main.play(() => {
    Party { id, bo, cy, .. } = towel_party()
    send_guess(bo, id, "sponge")
    sit_out(cy, id)
    wait(3m)
    (moving_on, coming_back) = (going_on(bo, id), Server.membership.set_playing(id, true))
    simulate(only: [], () => {
      replies = tasks.map_index(2, i => {
        if i == 0 { bo.post_call(moving_on) } else { cy.post_call(coming_back) }
      })

      is_refused = replies[0].contains("someone else too")
      expect bo.send(Server.circles.details(id)).players.map(it => it.is_playing)
        == [true, true, true, is_refused]
    })
  })
}

test "the last guess opens the others once, even if the server crashes or its disk fails" {
  main.play(() => {
    friends = towel_party()
    play_line(friends, ["sponge", "robe"])
    same_call = friends.di.with_header("idempotency-key", "last-guess")
    guessing = Server.rounds.guess(turn_of(friends.di, friends.id), "soap")
    _ = simulate(() => same_call.post_call(guessing))
    same_call.send(guessing)
    expect board_of(friends.ann, friends.id).rows.map(row => row.text) == ["sponge", "robe", "soap"]
  })
}

// ## Absences

test "a guesser who is made to sit out stays out until they come back" {
  main.play(() => {
    friends = towel_party()
    Party { id, bo, di, .. } = friends
    play_line(friends, ["sponge", "robe"])
    moving_on = going_on(bo, id)
    expect bo.send(moving_on) fails e and e.message == "They still have time."
    wait(3m)
    bo.send(moving_on)

    // The same press, from another screen, mustn't cut the vote short.
    wait(3m)
    expect friends.ann.send(moving_on) fails e and e.message.contains("has moved on")

    play_line(friends, [], [1, 1])
    send_line(friends, "I get wetter as I dry.")
    expect board_of(bo, id).awaited == ["Bo", "Cy"]
    come_back(di, id)
    expect board_of(bo, id).awaited == ["Bo", "Cy", "Di"]
  })
}

test "going on goes by who was named, whatever they're called now, and a newcomer wasn't" {
  main.play(() => {
    friends = towel_party()
    Party { id, ann, bo, di, .. } = friends
    play_line(friends, ["sponge", "robe"])
    wait(3m)
    without_di = going_on(bo, id)
    rename(di, "Di", "Dee")
    ed = invited(ann, id, "Ed")
    before = board_of(bo, id)
    expect bo.send(without_di) fails e and e.message.contains("someone else too")
    expect board_of(bo, id) == before

    send_guess(ed, id, "")
    wait(3m)
    bo.send(without_di)
    expect bo.send(Server.circles.details(id)).players
        .filter(it => not it.is_playing)
        .map(it => it.name)
      == ["Dee"]
  })
}

test "going out and coming back doesn't put off the deadline" {
  main.play(() => {
    friends = towel_party()
    Party { id, ann, bo, cy, .. } = friends
    play_line(friends, ["sponge"])
    wait(3m)

    // Bo has guessed, and Cy hasn't. Di is still missing, which keeps the line open.
    staller = each(copy bo, cy)
    if each(true, false) {
      for is_playing in [false, true] {
        staller.send(Server.membership.set_playing(id, is_playing))
      }
    } else {
      staller.send(Server.membership.leave(id))
      _ = staller.send(Server.membership.join(invitation(ann, id)))
    }

    expect board_of(bo, id).is_overdue
    go_on(bo, id)
    expect board_of(bo, id).rows.map(row => row.text) == ["sponge"]
  })
}

test "a guess that's late still counts if nobody has gone on" {
  main.play(() => {
    friends = towel_party()
    wait(48h)
    play_line(friends, ["towel", "", ""])
    expect board_of(friends.bo, friends.id).turn.stage == :solved
  })
}

test "a newcomer is waited for, and someone who sits out or is removed isn't" {
  main.play(() => {
    friends = towel_party()
    Party { id, ann, di, .. } = friends
    ed = invited(ann, id, "Ed")
    play_line(friends, ["sponge", "robe"])
    sit_out(di, id)
    expect board_of(ann, id).awaited == ["Ed"]
    ann.send(Server.membership.remove(id, id_of(ed, id)))
    expect board_of(ann, id).rows.size == 2 and board_of(ann, id).awaited == ["Bo", "Cy"]
  })
}

test "someone who sits out can't guess, and if they come back during a vote, can't vote in it" {
  main.play(() => {
    friends = party()
    Party { id, ann, di, .. } = friends
    sit_out(di, id)
    send_riddle(ann, id)
    expect send_guess(di, id, "mop") fails e
      and e.message == "You're sitting out. Come back in to guess."

    play_line(friends, ["sponge", ""])
    come_back(di, id)
    expect board_of(di, id).awaited == ["Cy"]
    voting = Server.rounds.vote(turn_of(di, id), [Vote { row: 0, fits_through: 1 }])
    expect di.send(voting) fails e and e.message == "You can vote from the next line on."
  })
}

test "someone who sits out is playing again once they start a riddle" {
  main.play(() => {
    Party { id, di, .. } = party()
    sit_out(di, id)
    send_riddle(di, id)
    expect di.send(Server.circles.details(id)).players.all(it => it.is_playing)
    expect board_of(di, id).awaited == ["Ann", "Bo", "Cy"]
  })
}

test "the riddler can't sit out, and if they leave, the round ends and they're locked out" {
  main.play(() => {
    friends = towel_party()
    Party { id, ann, bo, .. } = friends
    play_line(friends, ["", "", ""])
    turn = turn_of(ann, id)
    expect sit_out(ann, id) fails e and e.message.contains("Finish your riddle")
    ann.send(Server.membership.leave(id))
    expect board_of(bo, id).turn.stage == :called_off and board_of(bo, id).answer == "a towel"
    for call in [Server.rounds.add_line(turn, "One more."), Server.rounds.start(id, riddle)] {
      expect ann.send(call) fails e and e.kind is :not_found
    }
  })
}
