// Scenes that challenge a riddle by calling the server directly. challenge.tests has the jury's own
// rules.
import tasks
import server/scenarios { TestClient, kill, start, wait }
import ./circles
import ./hearings
import ./helpers/moves {
  accept_guess, agree, board_of, call_off, come_back, disagree, going_on, make_the_rest_sit_out,
  send_challenge, send_guess, send_riddle, send_votes, sit_out, totals,
}
import ./helpers/parties {
  Party, last_vote_party, mop_party, party, play_line, towel_party, wheels_party,
}
import ./helpers/players { id_of, invitation, invited, joined }
import ./main { play }
import ./membership

with scenarios

// Who each open challenge is waiting for.
fn awaited(viewer: TestClient, circle_id: Str) -> List<Text> {
  viewer.send(Server.hearings.open(circle_id)).map(it => it.awaited.join(" "))
}

fn upheld(agreed: Int, voted: Int) -> Ruling { Ruling { outcome: :upheld, agreed, voted } }

test "the riddler replies once and can't vote, and the last vote brings the ruling" {
  play(() => {
    Party { id, ann, bo, cy, di } = wheels_party()
    wheels = send_challenge(bo, id, :line(2))
    ann.send(Server.challenges.reply(wheels, "Mine has."))
    expect ann.send(Server.challenges.reply(wheels, "It does!")) fails e
      and e.message.contains("already replied")
    expect disagree(ann, wheels) fails e and e.kind is :forbidden
    expect agree(cy, wheels) is none and awaited(ann, id) == ["Di"]
    expect totals(ann, id) == "Cy 6, Ann 4, Bo 1, Di 0"
    expect disagree(di, wheels) == upheld(2, 3) and awaited(ann, id).is_empty()
    expect totals(ann, id) == "Cy 6, Bo 1, Di 0, Ann -3"

    first_line = send_challenge(cy, id, :line(1))
    expect agree(bo, first_line) is none and agree(di, first_line) == upheld(3, 3)
    expect totals(ann, id) == "Cy 6, Bo 1, Di 0, Ann -3"
  })
}

test "only what a finished round has can be challenged, once, and not by its riddler" {
  play(() => {
    Party { id, ann, bo, cy, di } = wheels_party()
    for target in [Target.line(0), :line(3), :line(Int.min_value()), :near_miss] {
      expect send_challenge(bo, id, target) fails e and e.message.contains("isn't part of")
    }

    expect send_challenge(ann, id, :line(1)) fails e and e.message.contains("your own riddle")
    expect send_challenge(joined("Mal"), id, :line(1)) fails e and e.kind is :not_found
    wheels = send_challenge(bo, id, :line(2))
    expect send_challenge(di, id, :line(2)) fails e and e.message.contains("already been")
    expect agree(di, ChallengeId { ..wheels, index: each(-1, 1) }) fails e and e.kind is :not_found

    _ = send_challenge(cy, id, :line(1))
    expect awaited(ann, id) == ["Cy Di", "Bo Di"]
  })
}

test "a near miss is challenged once its round is over, and not by whoever made it" {
  play(() => {
    friends = last_vote_party()
    Party { id, ann, bo, cy, di } = friends
    play_line(friends, [], [4, 5])
    expect send_challenge(bo, id, each(:line(1), :near_miss)) fails e
      and e.message.contains("while it's in play")
    accept_guess(ann, id, 1)
    expect send_challenge(cy, id, :near_miss) fails e and e.message.contains("your own near miss")
    mop = send_challenge(bo, id, :near_miss)
    expect disagree(cy, mop) fails e and e.kind is :forbidden
    expect totals(bo, id) == "Ann 10, Cy 6, Bo 4, Di 0"
    expect agree(di, mop) == upheld(2, 2) and totals(bo, id) == "Cy 5, Bo 4, Di 0, Ann -3"

    // Cy still has a say on the lines.
    _ = send_challenge(bo, id, :line(5))
    expect awaited(bo, id) == ["Cy Di"]
  })
}

test "nobody who made the near miss is on its jury, and nor is anyone who chose to sit out" {
  play(() => {
    friends = party()
    Party { id, ann, bo, cy, di } = friends
    ed = invited(ann, id, "Ed")
    send_riddle(ann, id)
    play_line(friends, ["mop", "Mop", ""])
    send_guess(ed, id, "")
    for voter in [copy bo, copy cy] { send_votes(voter, id, [1, 1]) }
    for voter in [copy di, copy ed] { send_votes(voter, id, [0, 1]) }
    accept_guess(ann, id, 1)
    expect totals(ann, id) == "Bo 6, Cy 6, Ann 2, Di 0, Ed 0"

    sit_out(ed, id)
    expect send_challenge(di, id, :near_miss) fails e and e.message.contains("a second juror")
    expect send_challenge(ed, id, :near_miss) fails e and e.message.contains("You're sitting out")
    come_back(ed, id)
    expect agree(ed, send_challenge(di, id, :near_miss)) == upheld(2, 2)
    expect totals(ann, id) == "Cy 1, Bo 0, Di 0, Ed 0, Ann -3"
  })
}

test "after a day it can be counted without a late juror, who plays on in the next round" {
  play(() => {
    Party { id, ann, bo, cy, di } = wheels_party()
    wheels = send_challenge(bo, id, :line(2))
    _ = agree(cy, wheels)
    send_riddle(cy, id)
    ed = invited(ann, id, "Ed")
    expect awaited(ed, id) == ["Di"]
    expect agree(ed, wheels) fails e and e.kind is :forbidden

    counting = Server.challenges.count(wheels)
    wait(23h)
    expect bo.send(counting) fails e and e.message == "The jury still has time."
    wait(2h)
    in_play = board_of(di, id)
    expect di.send(counting) fails e and e.message.contains("waiting for you")
    expect ann.send(counting) == upheld(2, 2)
    expect totals(ann, id) == "Cy 6, Bo 1, Di 0, Ed 0, Ann -3"
    expect ann.send(Server.circles.details(id)).players.all(it => it.is_playing)
    expect board_of(di, id) == in_play and in_play.task == :guess
  })
}

test "one that lapses can be made again within the two days, and can be voted on after them" {
  play(() => {
    Party { id, bo, cy, di, .. } = wheels_party()
    first = send_challenge(bo, id, :line(2))
    wait(25h)
    expect bo.send(Server.challenges.count(first))
      == Ruling { outcome: :lapsed, agreed: 1, voted: 1 }
    expect totals(bo, id) == "Cy 6, Ann 4, Bo 1, Di 0"

    // A vote from a screen that still shows the first doesn't land on the second.
    second = send_challenge(bo, id, :line(2))
    expect disagree(cy, first) fails e and e.message.contains("had its ruling")
    wait(25h)
    expect send_challenge(bo, id, :line(1)) fails e and e.message.contains("for two days")
    expect agree(cy, second) is none and agree(di, second) == upheld(3, 3)
  })
}

// ## Absences

type Going = sits_out | leaves | is_removed

// Has Cy go, perhaps when already made to sit out, and then come back.
fn cy_goes_and_returns(friends: Party, going: Going) {
  Party { id, ann, bo, cy, di } = friends
  if each(false, true) { make_the_rest_sit_out(bo, id, ann, [bo, di]) }
  match going {
    :sits_out => sit_out(cy, id)
    :leaves => cy.send(Server.membership.leave(id))
    :is_removed => ann.send(Server.membership.remove(id, id_of(cy, id)))
  }

  _ = cy.send(Server.membership.join(invitation(ann, id)))
  come_back(cy, id)
}

test "a juror who goes is off every jury for good, though a vote that they've handed in counts" {
  play(() => {
    friends = wheels_party()
    Party { id, bo, cy, di, .. } = friends
    (wheels, first_line) = (send_challenge(bo, id, :line(2)), send_challenge(bo, id, :line(1)))
    _ = agree(cy, first_line)
    cy_goes_and_returns(friends, each(:sits_out, :leaves, :is_removed))
    expect agree(cy, wheels) fails e and e.kind is :forbidden
    expect disagree(di, wheels) == Ruling { outcome: :failed, agreed: 1, voted: 2 }
    expect totals(bo, id) == "Cy 6, Ann 4, Bo 0, Di 0"
    expect disagree(di, first_line) == upheld(2, 3)
    expect send_challenge(di, id, :line(2)) fails e and e.message.contains("already been")
  })
}

test "the last juror's going brings the ruling, in each round that's been challenged" {
  play(() => {
    friends = wheels_party()
    Party { id, ann, bo, di, .. } = friends
    _ = agree(di, send_challenge(bo, id, :line(2)))
    send_riddle(bo, id)
    call_off(bo, id)
    ann.send(Server.challenges.make(id, 2, :line(1), "It's in the kitchen."))
    expect awaited(ann, id) == ["Cy", "Cy Di"]
    cy_goes_and_returns(friends, each(:sits_out, :leaves, :is_removed))
    expect awaited(ann, id) == ["Di"] and totals(ann, id).ends_with("Ann -3")
  })
}

test "a juror who is made to sit out stays on every jury when another goes, and is on new ones" {
  play(() => {
    Party { id, ann, bo, cy, di } = mop_party()
    (first, second) = (send_challenge(bo, id, :line(1)), send_challenge(bo, id, :line(2)))
    make_the_rest_sit_out(bo, id, ann, [bo, di])
    _ = send_challenge(bo, id, :line(3))
    _ = send_challenge(cy, id, :line(4))
    expect awaited(ann, id) == ["Cy Di", "Cy Di", "Cy Di", "Bo Di"]

    di.send(each(Server.membership.set_playing(id, false), Server.membership.leave(id)))
    expect awaited(ann, id) == ["Cy", "Cy", "Cy", "Bo"] and agree(cy, first) == upheld(2, 2)
    expect ann.send(Server.circles.details(id)).players
      .any(it => it.name == "Cy" and not it.is_playing)

    // The day is still the limit.
    wait(24h)
    expect bo.send(Server.challenges.count(second))?.outcome == :lapsed
  })
}

test "a juror keeps their place if the others go on without them as the next riddler" {
  play(() => {
    Party { id, ann, bo, cy, di } = wheels_party()
    _ = agree(di, send_challenge(bo, id, :line(2)))
    make_the_rest_sit_out(bo, id, cy, [ann, bo, di])
    expect awaited(ann, id) == ["Cy"]
  })
}

// Ed has joined too, and Bo has solved Ann's towel on line 1. So Bo has 6 and Ann 2.
fn party_of_five() -> (Party, TestClient) {
  friends = towel_party()
  ed = invited(friends.ann, friends.id, "Ed")
  play_line(friends, ["towel", "", ""])
  send_guess(ed, friends.id, "")
  (friends, ed)
}

test "two friends can't get a quick ruling by going on without the others first" {
  play(() => {
    (Party { id, bo, cy, di, .. }, ed) = party_of_five()
    make_the_rest_sit_out(bo, id, bo, [cy])
    kill()
    start([])
    first_line = send_challenge(bo, id, :line(1))
    expect agree(cy, first_line) is none and awaited(bo, id) == ["Di Ed"]
    for juror in [copy di, copy ed] {
      expect juror.send(Server.circles.mine())[0].is_awaited_juror
      expect juror.send(Server.hearings.open(id))[0].is_my_move
    }

    expect disagree(di, first_line) is none
    expect disagree(ed, first_line) == Ruling { outcome: :failed, agreed: 2, voted: 4 }
    expect totals(bo, id) == "Bo 5, Ann 2, Cy 0, Di 0, Ed 0"
    expect bo.send(Server.circles.details(id)).players.map(it => it.is_playing)
      == [false, true, true, false, false]
  })
}

test "someone who was made to sit out can challenge, and someone who chose to is left off" {
  play(() => {
    (Party { id, bo, cy, di, .. }, ed) = party_of_five()
    sit_out(ed, id)
    make_the_rest_sit_out(bo, id, bo, [cy])
    first_line = send_challenge(di, id, :line(1))
    expect awaited(di, id) == ["Bo Cy"]
    expect agree(bo, first_line) is none and disagree(cy, first_line) == upheld(2, 3)
    expect totals(bo, id) == "Bo 6, Cy 0, Di 0, Ed 0, Ann -3"
  })
}

test "a challenge goes on without its riddler or its challenger, and across a restart" {
  play(() => {
    Party { id, ann, bo, cy, di } = towel_party()
    ann.send(Server.membership.leave(id))
    first_line = send_challenge(bo, id, :line(1))
    _ = agree(cy, first_line)
    if each(false, true) { bo.send(Server.membership.leave(id)) }
    kill()
    start([])
    expect agree(di, first_line) == upheld(3, 3)
    _ = ann.send(Server.membership.join(invitation(cy, id)))
    expect totals(ann, id).ends_with("Cy 0, Di 0, Ann -3")
  })
}

// ## Races and crashes

test "of three friends who challenge a line at once, one does, and the other two vote at once" {
  play(() => {
    Party { id, bo, cy, di, .. } = wheels_party()
    players = [bo, cy, di]
    making = Server.challenges.make(id, 1, :line(2), "Towels have no wheels.")
    voting = Server.challenges.vote(ChallengeId { circle_id: id, round: 1, index: 0 }, true)
    simulate(only: [], () => {
      made = tasks.map_index(3, i => players[i].post_call(making))
      expect made.count(reply => reply.contains("already been challenged")) == 2
      votes = tasks.map_index(6, i => players[i % 3].post_call(voting))
      expect votes.count(reply => reply.contains("upheld")) == 1
      expect votes.count(reply => reply.contains("has already") or reply.contains("already in"))
        == 4
    })
  })
}

test "if a late vote races the count, just one of them brings the ruling" {
  play(() => {
    Party { id, bo, cy, di, .. } = wheels_party()
    wheels = send_challenge(bo, id, :line(2))
    _ = disagree(cy, wheels)
    wait(24h)
    simulate(only: [], () => {
      replies = tasks.map_index(2, i => {
        if i == 0 {
          di.post_call(Server.challenges.vote(wheels, true))
        } else {
          bo.post_call(Server.challenges.count(wheels))
        }
      })

      expect replies.count(reply => reply.contains("had its ruling")) == 1
      expect replies[0].contains("upheld") != replies[1].contains("failed")
      expect totals(bo, id)
        == if replies[0].contains("upheld") {
          "Cy 6, Bo 1, Di 0, Ann -3"
        } else {
          "Cy 6, Ann 4, Bo 0, Di 0"
        }
    })
  })
}

test "a juror's vote counts, however it races with going on without them and another's going" {
  play(() => {
    Party { id, ann, bo, cy, di } = wheels_party()
    wheels = send_challenge(bo, id, :line(2))
    send_riddle(ann, id)
    for passer in [copy bo, copy di] { send_guess(passer, id, "") }
    wait(3m)
    moving_on = going_on(bo, id)
    simulate(only: [], () => {
      replies = tasks.map_index(3, i => match i {
        0 => bo.post_call(moving_on)
        1 => di.post_call(Server.membership.set_playing(id, false))
        else => cy.post_call(Server.challenges.vote(wheels, true))
      })

      expect replies.all(reply => reply.status() < 300)
      expect totals(bo, id) == "Cy 6, Bo 1, Di 0, Ann -3"
    })
  })
}

test "the last vote counts once, even if the server crashes or its disk fails" {
  play(() => {
    Party { id, bo, cy, di, .. } = wheels_party()
    wheels = send_challenge(bo, id, :line(2))
    _ = agree(cy, wheels)
    same_call = di.with_header("idempotency-key", "last-vote")
    _ = simulate(() => same_call.post_call(Server.challenges.vote(wheels, false)))
    expect disagree(same_call, wheels) == upheld(2, 3)
  })
}
