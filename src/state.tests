// These tests break each rule in `State.rules` on purpose. The mutations never do, so nothing else
// would notice if a rule were weakened or removed.

import ./circle { Seat }
import ./round { Riddle, friends, riddle, start, towel }

fn circle_of(players: [Str]) -> Circle {
  Circle { name: "Sphinxes", invitation: "link", seats: players.map(player => Seat { player }) }
}

fn put_round(edit current: State, round: Round) {
  current.rounds.put(("1", 1), Private("1", round))
}

// Returns whether the rules let `user_id` make this edit, where Ann hosts Bo and Cy, and has
// posted a riddle.
fn is_allowed(user_id: Str, make_edit: fn(edit State)) -> Bool {
  var before = State {}
  before.circles.insert("1", circle_of(["ann", "bo", "cy"]))
  put_round(edit before, towel())
  var after = copy before, tx = saved_state.fake_tx(user_id, Moment.epoch())
  make_edit(edit after)
  saved_state.run_rules(before, after, edit tx)
  tx.broken_rule is none
}

test "nobody sets someone else's name" {
  expect is_allowed("ann", current => current.names.put("ann", "Ann"))
  expect not is_allowed("bo", current => current.names.put("ann", "Ann"))
}

fn may_seat(user_id: Str, players: [Str]) -> Bool {
  is_allowed(user_id, current => current.circles.put("1", circle_of(players)))
}

test "nobody is put in a circle by someone else" {
  expect may_seat("di", ["ann", "bo", "cy", "di"])
  expect not may_seat("ann", ["ann", "bo", "cy", "di"])
}

test "only the host removes someone else" {
  expect may_seat(each("ann", "cy"), ["ann", "bo"])
  expect not may_seat(each("bo", "di"), ["ann", "bo"])
  expect not is_allowed("bo", current => current.circles.remove("1"))
}

test "only a circle's members play in it" {
  var guessed = towel()
  guessed.guess("bo", "sponge", start)
  expect is_allowed("bo", current => put_round(edit current, guessed))
  expect not is_allowed("di", current => put_round(edit current, guessed))
}

test "a round can't be swapped for one with another answer or line, or be removed" {
  edited =
    each(Riddle { ..riddle, answer: "a sponge" }, Riddle { ..riddle, first_line: "I'm soft." })
  swapped = Round("ann", edited, friends, start)
  expect not is_allowed("ann", current => put_round(edit current, swapped))
  expect not is_allowed("ann", current => current.rounds.remove(("1", 1)))
}
