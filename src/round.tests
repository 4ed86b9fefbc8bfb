pub const start = Moment.epoch()
pub const friends: List<Text> = ["ann", "bo", "cy", "di"]

// Ann riddles, and Bo, Cy and Di guess.
pub fn towel() -> Round {
  Round("ann", "a towel", "I hang around the bathroom.", friends, start)
}

// Has Bo, Cy and Di each guess, or pass if theirs is "".
pub fn all_guess(edit round: Round, texts: [Str]) {
  for i, text in texts { round.guess(friends[i + 1], Phrase.of(text), start) }
}

test "a round needs two guessers besides the riddler" {
  expect Round("ann", "towel", "I'm soft.", ["ann", "bo"], start) fails e
    and e.message == "A riddle needs at least 2 other people playing."
  expect Round("ann", "towel", "I'm soft.", ["bo", "ann", "cy"], start).guessers == ["bo", "cy"]
}

test "guesses stay off the grid until all are in, even the right one" {
  var round = towel()
  all_guess(edit round, ["towel", "sponge"])
  expect round.guesses.is_empty() and round.stage == :guessing and round.awaited() == ["di"]
  expect round.sealed_by("bo")?.text == "towel" and round.sealed_by(each("ann", "di")) is none
  expect round.answer_for("ann") == "a towel" and round.answer_for("bo") is none
}

test "a correct guess ends the round, and shows everyone the answer" {
  var round = towel()
  all_guess(edit round, ["sponge", "The Towel", "towel"])
  expect round.stage == :solved and round.answer_for("bo") == "a towel"
  expect round.guesses.map(it => it.verdict) == [:wrong, :correct, :correct]
}

test "wrong guesses go to a vote, and a pass gets no row" {
  var round = towel()
  all_guess(edit round, ["sponge", "", "robe"])
  expect round.stage == :voting and round.guesses.map(it => it.author) == ["bo", "di"]
}

test "each guesser gets one guess, and nobody else gets any" {
  var round = towel()
  round.guess("bo", none, start)
  expect round.guess("bo", "towel", start) fails e and e.message.contains("already handed in")
  expect round.guess("ann", "towel", start) fails e and e.kind is :forbidden
  expect round.guess("ed", "towel", start) fails e and e.message.contains("sitting out")
}
