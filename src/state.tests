// These tests break each rule in `State.rules` on purpose. The mutations never do, so nothing else
// would notice if a rule were weakened or removed.

import ./challenge { Target }
import ./circle { Seat }
import ./round { Riddle, all_guess, all_vote, friends, riddle, start, towel, vote }

fn circle_of(players: [Str]) -> Circle {
  Circle { name: "Sphinxes", invitation: "link", seats: players.map(player => Seat { player }) }
}

fn put_round(edit current: State, round: Round, number: Int = 1) {
  current.rounds.put(("1", number), Private("1", round))
}

// Returns the rule that `user_id` would break by this edit, where Ann hosts Bo, Cy and Di, and has
// posted a riddle.
fn broken_by(
  user_id: Str,
  make_edit: fn(edit State),
  round: Round = towel(),
  now: Moment = start,
) -> Text? {
  var before = State {}
  before.circles.insert("1", circle_of(["ann", "bo", "cy", "di"]))
  put_round(edit before, round)
  broken_in(before, user_id, make_edit, now: now)
}

fn broken_in(before: State, user_id: Str, make_edit: fn(edit State), now: Moment = start) -> Text? {
  var after = copy before, tx = saved_state.fake_tx(user_id, now)
  make_edit(edit after)
  saved_state.run_rules(before, after, edit tx)
  tx.broken_rule.map(error => "{error}")
}

fn is_allowed(user_id: Str, make_edit: fn(edit State)) -> Bool {
  broken_by(user_id, make_edit) is none
}

test "nobody sets someone else's name" {
  expect is_allowed("ann", current => current.names.put("ann", "Ann"))
  expect not is_allowed("bo", current => current.names.put("ann", "Ann"))
}

test "a new name shows something" {
  rule = "a new name shows something"
  blank = Circle { ..circle_of(["ann", "bo", "cy", "di"]), name: "\u{200b}" }
  expect broken_by("ann", current => current.names.put("ann", "\u{200b}")) == rule
  expect broken_by("ann", current => current.circles.put("1", blank)) == rule
}

fn may_seat(user_id: Str, players: [Str]) -> Bool {
  is_allowed(user_id, current => current.circles.put("1", circle_of(players)))
}

test "nobody is put in a circle by someone else" {
  expect may_seat("ed", ["ann", "bo", "cy", "di", "ed"])
  expect not may_seat("ann", ["ann", "bo", "cy", "di", "ed"])
}

// Ann, Bo and a second Bo are in a circle, as an earlier build allowed. Ed and Flo aren't.
pub fn two_bos() -> State {
  var current = State {}
  current.circles.insert("1", circle_of(["ann", "bo", "bo2"]))
  names: List<(Text, UserName)> = [
    ("ann", "Ann"), ("bo", "Bo"), ("bo2", "Bo"), ("ed", " ANN "), ("flo", "Flo"),
  ]
  for (id, name) in names { current.names.insert(id, name) }
  current
}

fn broken_by_joining(player: Str) -> Text? {
  joined = circle_of(["ann", "bo", "bo2", player])
  broken_in(two_bos(), player, current => current.circles.put("1", joined))
}

test "nobody joins under a member's name" {
  expect broken_by_joining("flo") is none
  expect broken_by_joining("ed") == "nobody joins under a member's name"
}

fn broken_by_renaming(player: Str, name: UserName) -> Text? {
  broken_in(two_bos(), player, current => current.names.put(player, name))
}

test "nobody takes a fellow member's name" {
  expect broken_by_renaming(each("bo", "flo"), each("BO", "Bo K")) is none
  expect broken_by_renaming("bo", each("ann ", "A\u{200b}nn"))
    == "nobody takes a fellow member's name"
}

test "only the host removes someone else" {
  expect may_seat(each("ann", "cy"), ["ann", "bo", "di"])
  expect not may_seat(each("bo", "ed"), ["ann", "bo", "di"])
  expect not is_allowed("bo", current => current.circles.remove("1"))
}

test "a host stays the host until they leave" {
  expect may_seat("ann", ["bo", "cy", "di"])
  expect not may_seat("bo", ["bo", "ann", "cy", "di"])
}

test "only a circle's members play in it" {
  var guessed = towel()
  guessed.guess("bo", "sponge", start)
  expect is_allowed("bo", current => put_round(edit current, guessed))
  expect broken_by("ed", current => put_round(edit current, guessed))
    == "only a circle's members play in it"
}

test "a round can't be swapped for one with another answer or line, or be removed" {
  edited =
    each(Riddle { ..riddle, answer: "a sponge" }, Riddle { ..riddle, first_line: "I'm soft." })
  swapped = Round("ann", edited, friends, start)
  rule = "the answer, the lines and the guesses are never edited"
  expect broken_by("ann", current => put_round(edit current, swapped)) == rule
  expect broken_by("ann", current => current.rounds.remove(("1", 1))) == rule
}

test "nobody who is playing is left out of a line" {
  rule = "nobody who is playing is left out of a line"
  var passed = towel(), dropped = towel()
  all_guess(edit passed, ["", "", ""])
  var for_all = copy passed, for_two = copy passed
  for_all.add_line("ann", "I get wetter as I dry.", friends, start)
  for_two.add_line("ann", "I get wetter as I dry.", ["bo", "cy"], start)
  expect broken_by("ann", current => put_round(edit current, for_all), round: passed) is none
  expect broken_by("ann", current => put_round(edit current, for_two), round: passed) == rule

  dropped.deal_out("di", start)
  expect broken_by("di", current => put_round(edit current, dropped)) == rule
}

// Has Di sit out, by her own choice or by `user_id`'s.
fn seat_di_out(edit current: State, user_id: Str) {
  _ = current.circles.update("1", circle => {
    if user_id == "di" { circle.set_playing("di", false) } else { circle.make_sit_out(["di"]) }
  })
}

// Has Di sit out, and stops waiting for her.
fn drop_di(edit current: State, user_id: Str, round: Round) {
  var without_di = copy round
  without_di.deal_out("di", start)
  put_round(edit current, without_di)
  seat_di_out(edit current, user_id)
}

test "a guesser is only dropped if they go or are late" {
  rule = "a guesser is only dropped if they go or are late"
  expect broken_by("di", current => drop_di(edit current, "di", towel())) is none
  expect broken_by("bo", current => drop_di(edit current, "bo", towel()), now: start + 3m) is none
  expect broken_by("bo", current => drop_di(edit current, "bo", towel()), now: start + 179s) == rule

  var guessed = towel()
  guessed.guess("di", "sponge", start)
  expect broken_by(
    "bo",
    current => drop_di(edit current, "bo", guessed),
    round: guessed,
    now: start + 3m,
  ) == rule
}

test "only the riddler posts a line or accepts a guess" {
  rule = "only the riddler posts a line or accepts a guess"
  var voted = towel()
  all_guess(edit voted, ["bath towel", "", ""])
  all_vote(edit voted, [1])
  var next = copy voted
  if each(true, false) {
    next.accept("ann", 0, start)
  } else {
    next.add_line("ann", "I get wetter as I dry.", friends, start)
  }

  expect broken_by("ann", current => put_round(edit current, next), round: voted) is none
  expect broken_by("bo", current => put_round(edit current, next), round: voted) == rule
}

test "nobody starts a round in someone else's name" {
  over = called_off(towel())
  expect broken_by("ann", current => put_round(edit current, towel(), number: 2), round: over)
    is none
  expect broken_by("bo", current => put_round(edit current, towel(), number: 2), round: over)
    == "only the riddler posts a line or accepts a guess"
}

fn called_off(round: Round, now: Moment = start) -> Round {
  var over = copy round
  over.reveal_answer("ann", now)
  over
}

// Returns the rule that `user_id` would break by calling off Ann's round.
fn broken_by_ending(user_id: Str, round: Round, now: Moment) -> Text? {
  broken_by(
    user_id,
    current => put_round(edit current, called_off(round, now: now)),
    round: round,
    now: now,
  )
}

test "only the riddler, or their absence, ends a round early" {
  rule = "only the riddler, or their absence, ends a round early"
  var anns_turn = towel()
  all_guess(edit anns_turn, ["", "", ""])
  expect broken_by_ending("ann", towel(), start) is none
  expect broken_by_ending("bo", anns_turn, start + 3m) is none
  expect broken_by_ending("bo", anns_turn, start + 179s) == rule

  // Time is up here too, but it isn't Ann who is late.
  expect broken_by_ending("bo", towel(), start + 3m) == rule
}

test "only a vote goes on without the riddler" {
  var voting = towel()
  all_guess(edit voting, ["sponge", "", ""])
  is_last = each(false, true)
  if is_last { vote(edit voting, "cy", [1]) }
  var voted = copy voting
  vote(edit voted, "di", [1])

  var before = State {}
  before.circles.insert("1", circle_of(["bo", "cy", "di"]))
  put_round(edit before, voting)
  rule: Text? = if is_last { "only a vote goes on without the riddler" } else { none }
  expect broken_in(before, "di", current => put_round(edit current, voted)) == rule
}

test "nobody guesses or votes for someone else" {
  var earlier = towel()
  is_vote = each(false, true)
  if is_vote { all_guess(edit earlier, ["sponge", "robe", ""]) }
  var later = copy earlier
  if is_vote { vote(edit later, "bo", [1, 1]) } else { later.guess("bo", "sponge", start) }
  expect broken_by("bo", current => put_round(edit current, later), round: earlier) is none
  expect broken_by(each("ann", "cy"), current => put_round(edit current, later), round: earlier)
    == "nobody guesses or votes for someone else"
}

test "a new round doesn't come with a guess already in it" {
  var guessed = towel()
  guessed.guess("bo", "towel", start)
  over = called_off(towel())
  expect broken_by("ann", current => put_round(edit current, guessed, number: 2), round: over)
    == "nobody guesses or votes for someone else"
}

test "only a circle's newest round is in play" {
  rule = "only a circle's newest round is in play"
  expect broken_by("ann", current => put_round(edit current, towel(), number: 2)) == rule

  // Rounds are found by counting them, so their numbers can't have gaps.
  (over, number) = (called_off(towel()), each(-1, 0, 3))
  expect broken_by("ann", current => put_round(edit current, towel(), number: number), round: over)
    == rule
}

test "each step gets its full time" {
  var waiting = towel()
  all_guess(edit waiting, ["sponge", "robe"])
  now = start + 2m
  (since, rule): (Moment, Text?) = each((now, none), (start, "each step gets its full time"))
  var opened = copy waiting
  opened.guess("di", none, since)
  expect broken_by("di", current => put_round(edit current, opened), round: waiting, now: now)
    == rule
}

// ## Challenges

// Ann has accepted Bo's bath towel.
fn near_miss() -> Round {
  var round = towel()
  all_guess(edit round, ["bath towel", "", ""])
  all_vote(edit round, [1])
  round.accept("ann", 0, start)
  round
}

fn by_cy(jurors: [Text], target: Target = :line(1), now: Moment = start) -> Challenge {
  Challenge("cy", target, "It doesn't.", jurors, now)
}

fn put_docket(edit current: State, challenges: [Challenge]) {
  current.dockets.put(("1", 1), Private("1", Docket { challenges }))
}

fn broken_by_making(
  user_id: Str,
  challenge: Challenge,
  round: Round = near_miss(),
  now: Moment = start,
) -> Text? {
  broken_by(user_id, current => put_docket(edit current, [challenge]), round: round, now: now)
}

const jury: List<Text> = ["bo", "cy", "di"]

// Cy has challenged line 1, and Bo and Di have yet to vote.
fn under_challenge() -> State {
  var current = State {}
  current.circles.insert("1", circle_of(["ann", "bo", "cy", "di"]))
  put_round(edit current, near_miss())
  put_docket(edit current, [by_cy(jury)])
  current
}

fn broken_by_saving(user_id: Str, challenges: [Challenge], now: Moment = start) -> Text? {
  broken_in(under_challenge(), user_id, current => put_docket(edit current, challenges), now: now)
}

test "a round is only challenged for two days after it ends" {
  rule = "a round is only challenged for two days after it ends"
  (last, late) = (start + 48h - 1ms, start + 48h)
  expect broken_by_making("cy", by_cy(jury, now: last), now: last) is none
  expect broken_by_making("cy", by_cy(jury, now: each(start, late)), now: late) == rule
  expect broken_by_making("cy", by_cy(jury), now: last) == rule
  expect broken_by_making("cy", by_cy(jury), round: towel()) == rule
}

test "a jury is all who may judge and have no stake" {
  expect broken_by_making("cy", by_cy(["cy", "di"], target: :near_miss)) is none
  unfair = each(
    by_cy(jury, target: :near_miss),
    by_cy(friends),
    by_cy(["cy", "di"]),
    by_cy(["bo", "cy", "di", "ed"]),
    Challenge("bo", :near_miss, "I was lucky.", jury, start),
  )

  expect broken_by_making(unfair.challenger, unfair)
    == "a jury is all who may judge and have no stake"
}

test "nobody challenges, replies or judges for someone else" {
  rule = "nobody challenges, replies or judges for someone else"
  var voted = by_cy(jury), replied = by_cy(jury)
  voted.vote("di", true)
  replied.add_reply("ann", "ann", "It does.")
  expect broken_by_saving("di", [voted]) is none and broken_by_saving("ann", [replied]) is none
  expect broken_by_saving("bo", [each(voted, replied)]) == rule
  expect broken_by_making("bo", by_cy(jury)) == rule and broken_by_making("cy", replied) == rule
  expect broken_by_making("cy", voted) == "a jury is all who may judge and have no stake"
}

test "a challenge can't be swapped for another, or be withdrawn" {
  rule = "a challenge and its ruling are never edited"
  expect broken_by_saving("cy", [Challenge("cy", :line(1), "On second thoughts.", jury, start)])
    == rule
  expect broken_by_saving("cy", []) == rule
  expect broken_in(under_challenge(), "cy", current => current.dockets.remove(("1", 1))) == rule
}

test "a juror is only dropped if they go or are late, and only by a member" {
  var counted = by_cy(jury)
  counted.count_without_the_late("cy", start + 24h)
  expect broken_by_saving("cy", [counted], now: start + 24h) is none
  expect broken_by_saving("cy", [counted], now: start + 24h - 1ms)
    == "a juror is only dropped if they go or are late"
  expect broken_by_saving("ed", [counted], now: start + 24h)
    == "only a circle's members touch its challenges"
}

fn without_di() -> Challenge {
  var excused = by_cy(jury)
  excused.excuse("di")
  excused
}

// Returns the rule that `user_id` would break by having Di sit out, with this challenge.
fn broken_by_sitting_out(user_id: Str, challenge: Challenge) -> Text? {
  broken_in(under_challenge(), user_id, current => {
    seat_di_out(edit current, user_id)
    put_docket(edit current, [challenge])
  })
}

test "a juror who sits out only loses their vote if that's their own choice" {
  rule = "a juror is only dropped if they go or are late"
  expect broken_by_sitting_out("di", without_di()) is none
  expect broken_by_sitting_out("bo", by_cy(jury)) is none
  expect broken_by_sitting_out(each("ann", "bo"), without_di()) == rule
  expect broken_by_saving("di", [without_di()]) == rule
}

// Di has been made to sit out by Bo, or has chosen to.
fn with_di_out(user_id: Str, challenges: [Challenge]) -> State {
  var current = under_challenge()
  seat_di_out(edit current, user_id)
  put_docket(edit current, challenges)
  current
}

test "only a member decides whether they're on juries" {
  is_playing = each(false, true)
  before = with_di_out(if is_playing { "di" } else { "bo" }, [])
  (user_id, rule): (Text, Text?) =
    each(("di", none), ("ann", "only a member decides whether they're on juries"))
  expect broken_in(before, user_id, current => {
    _ = current.circles.update("1", circle => circle.set_playing("di", is_playing))
  }) == rule
}

test "a new jury has someone who was made to sit out, and nobody who chose to" {
  (user_id, has_di) = (each("bo", "di"), each(false, true))
  challenge = by_cy(if has_di { jury } else { ["bo", "cy"] })
  is_fair = has_di == (user_id == "bo")
  rule: Text? = if is_fair { none } else { "a jury is all who may judge and have no stake" }
  expect broken_in(with_di_out(user_id, []), "cy", current => put_docket(edit current, [challenge]))
    == rule
}

test "a juror who was made to sit out only loses their vote by then choosing to" {
  before = with_di_out("bo", [by_cy(jury)])
  expect broken_in(before, "di", current => put_docket(edit current, [without_di()]))
    == "a juror is only dropped if they go or are late"
  expect broken_in(before, "di", current => seat_di_out(edit current, "di"))
    == "no jury waits for someone who has gone"
}

test "no jury waits for someone who has gone" {
  has_gone = "no jury waits for someone who has gone"
  expect broken_by_sitting_out("di", by_cy(jury)) == has_gone

  var before = under_challenge()
  _ = before.circles.update("1", circle => circle.set_playing("di", each(true, false)))
  (challenge, rule): (Challenge, Text?) = each((without_di(), none), (by_cy(jury), has_gone))
  expect broken_in(before, each("ann", "di"), current => {
    current.circles.put("1", circle_of(["ann", "bo", "cy"]))
    put_docket(edit current, [challenge])
  }) == rule
}
