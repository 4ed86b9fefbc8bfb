// Each of these plays a scene twice, changing only one secret. The others then try every query and
// mutation, and the test fails if any reply differs.
import server/scenarios { anonymous }
import server/two_worlds
import ./circles { Party, party }
import ./main { play }
import ./round { Riddle, riddle }
import ./rounds { towel_party, turn_of }

with scenarios

test "nothing tells a guesser what the answer is" {
  set_time_limit(5m)
  two_worlds.run(play, worlds => {
    Party { id, ann, bo, .. } = party()
    _ = worlds.secretly_either(
      owner: ann,
      outsiders: [bo, anonymous()],
      () => ann.post_call(Server.rounds.start(id, riddle)),
      () => ann.post_call(Server.rounds.start(id, Riddle { ..riddle, answer: "a mirror" })),
    )

    // Even a right guess gets the same reply as a wrong one.
    turn = turn_of(bo, id)
    bo.send(Server.rounds.guess(turn, "towel"))
    _ = bo.post_call(Server.rounds.add_line(turn, "a towel"))
    _ = bo.post_call(Server.rounds.accept(turn, 0))
  })
}

test "nothing tells the riddler or another guesser what's been sealed" {
  set_time_limit(5m)
  is_pass = each(false, true)
  two_worlds.run(play, worlds => {
    Party { id, ann, bo, cy, .. } = towel_party()
    turn = turn_of(bo, id)
    other = if is_pass { Server.rounds.pass(turn) } else { Server.rounds.guess(turn, "towel") }
    _ = worlds.secretly_either(
      owner: bo,
      outsiders: [ann, cy],
      () => bo.post_call(Server.rounds.guess(turn, "sponge")),
      () => bo.post_call(other),
    )

    // Cy isn't told that Bo has made the same guess.
    cy.send(Server.rounds.guess(turn, "sponge"))
    for call in [
      Server.rounds.pass(turn),
      Server.rounds.vote(turn, []),
      Server.rounds.move_on(turn),
    ] {
      _ = cy.post_call(call)
    }
  })
}
