import server/access_test { Customer }
import server/request_search
import server/scenarios { TestClient, wait }
import ./challenges { ChallengeId }
import ./circles
import ./helpers/moves {
  accept_guess, call_off, come_back, go_on, send_guess, send_votes, sit_out, turn_of,
}
import ./helpers/players { id_of, invited, joined }
import ./main { play }
import ./membership
import ./round { Riddle }
import ./rounds

// This fails if a user can see or change what's in a circle that they aren't in. It finds each
// export by itself.
test "each route keeps circles apart" with scenarios {
  set_time_limit(5m)
  access_test.run(play, set_up_circle, [
    :shared("/_calls/account/join"),
    :shared("/_calls/reset/*"),
    // An invitation works for whoever has it.
    :shared_input("/_calls/membership/peek /_calls/membership/join", "invitation"),
    // That includes someone who was removed from another circle, if they're handed this one's link.
    // membership.tests checks that the link they had stops working.
    :outlives_removal("/_calls/membership/peek /_calls/membership/join"),
  ])
}

test "no request breaks a rule or gets a 500" (seed: request_search.Seed) with scenarios {
  set_time_limit(5m)
  request_search.run(play, seed, set_up_circle)
}

// This is called for each of two circles, on one server.
fn set_up_circle(name: Str) -> Customer {
  signed_out = joined("old-{name}")
  expect signed_out.post("/_calls/sign_out", "").status() == 204

  host = joined(name)
  id = host.send(Server.circles.create("{name} circle"))
  (guesser, passer) = (invited(host, id, "guesser-{name}"), invited(host, id, "passer-{name}"))
  leaver = invited(host, id, "left-{name}")
  sit_out(leaver, id)
  removal = host.new_call(Server.membership.remove(id, id_of(leaver, id)))
  make_every_move(name, id, host, guesser, passer)
  challenge_first_riddle(name, id, host, guesser, passer)

  // The search only tries a removal if it has seen one work.
  removed = invited(host, id, "removed-{name}")
  host.send(Server.membership.remove(id, id_of(removed, id)))
  Customer {
    people: [host, guesser, passer],
    refused: [(signed_out, "/_calls/account/my_name")],
    leavers: [(leaver, removal)],
  }
}

// A move only works at its own stage of a round, so the test needs an example of each.
fn make_every_move(
  name: Str,
  id: Str,
  riddler: TestClient,
  guesser: TestClient,
  passer: TestClient,
) {
  riddle = Riddle { answer: "{name} answer", first_line: "{name} line", pace: :live }
  riddler.send(Server.rounds.start(id, riddle))
  send_guess(guesser, id, "{name} guess")
  send_guess(passer, id, "")
  send_votes(passer, id, [1])
  accept_guess(riddler, id, 0)

  riddler.send(Server.rounds.start(id, riddle))
  for player in [copy guesser, copy passer] { send_guess(player, id, "") }
  riddler.send(Server.rounds.add_line(turn_of(riddler, id), "{name} second line"))
  call_off(riddler, id)

  riddler.send(Server.rounds.start(id, riddle))
  send_guess(guesser, id, "")
  wait(3m)
  go_on(guesser, id)
  come_back(passer, id)
  riddler.send(Server.rounds.add_line(turn_of(riddler, id), "{name} last line"))
}

// This leaves a challenge open, and a line and the near miss still to be challenged.
fn challenge_first_riddle(
  name: Str,
  id: Str,
  riddler: TestClient,
  challenger: TestClient,
  juror: TestClient,
) {
  first = ChallengeId { circle_id: id, round: 1, index: 0 }
  challenger.send(Server.challenges.make(id, 1, :line(1), "{name} reason"))
  riddler.send(Server.challenges.reply(first, "{name} reply"))
  wait(24h)
  _ = challenger.send(Server.challenges.count(first))
  challenger.send(Server.challenges.make(id, 1, :line(1), "{name} second reason"))
  _ = juror.send(Server.challenges.vote(ChallengeId { ..first, index: 1 }, true))
  challenger.send(Server.challenges.make(id, 2, :line(2), "{name} open reason"))
}
