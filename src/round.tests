pub const start = Moment.epoch()
pub const friends: List<Text> = ["ann", "bo", "cy", "di"]

pub const riddle = Riddle {
  answer: "a towel",
  first_line: "I hang around the bathroom.",
  pace: :live,
}

// Ann riddles, and Bo, Cy and Di guess.
pub fn towel() -> Round { Round("ann", riddle, friends, start) }

// Has Bo, Cy and Di each guess, or pass if theirs is "".
pub fn all_guess(edit round: Round, texts: [Str]) {
  for i, text in texts { round.guess(friends[i + 1], Phrase.of(text), start) }
}

test "a round needs two guessers besides the riddler" {
  expect Round("ann", riddle, ["ann", "bo"], start) fails e
    and e.message == "A riddle needs at least 2 other people playing."
  expect Round("ann", riddle, ["bo", "ann", "cy"], start).guessers == ["bo", "cy"]
}

test "guesses stay off the grid until all are in, even the right one" {
  var round = towel()
  all_guess(edit round, ["towel", "sponge"])
  expect round.guesses.is_empty() and round.stage == :guessing and round.awaited() == ["di"]
  expect round.sealed_by("bo")?.text == "towel" and round.sealed_by(each("ann", "di")) is none
  expect round.answer_for("ann") == "a towel" and round.answer_for("bo") is none
}

test "a correct guess ends the round, and shows everyone the answer" {
  var round = towel()
  all_guess(edit round, ["sponge", "The Towel", "towel"])
  expect round.stage == :solved and round.answer_for("bo") == "a towel"
  expect round.guesses.map(it => it.verdict) == [:wrong, :correct, :correct]
}

test "the answer is recognized with a phone's or another language's punctuation" {
  (answer, typed): (Phrase, Text) = each(
    ("a towel", "towel…"),
    ("Mission: Impossible", "mission impossible"),
    ("toalla", "¿toalla?"),
    ("毛巾", "毛巾。"),
    ("❤\u{fe0f}", "❤"),
  )

  var round = Round("ann", Riddle { ..riddle, answer }, friends, start)
  all_guess(edit round, [typed, "", ""])
  expect round.stage == :solved
}

test "a different number isn't the answer" {
  (answer, typed): (Phrase, Text) = each(("-40", "40"), ("1.5", "15"), ("3,14", "314"), (".5", "5"))
  var round = Round("ann", Riddle { ..riddle, answer }, friends, start)
  all_guess(edit round, [typed, "", ""])
  expect round.stage == :voting
}

test "wrong guesses go to a vote, and a pass gets no row" {
  var round = towel()
  all_guess(edit round, ["sponge", "", "robe"])
  expect round.stage == :voting and round.guesses.map(it => it.author) == ["bo", "di"]
}

test "each guesser gets one guess, and nobody else gets any" {
  var round = towel()
  round.guess("bo", none, start)
  expect round.guess("bo", "towel", start) fails e and e.message.contains("already handed in")
  expect round.guess("ann", "towel", start) fails e and e.kind is :forbidden
  expect round.guess("ed", "towel", start) fails e and e.message.contains("sitting out")
}

// Has everyone who is awaited say that each guess fits through the line at its row of `fits`.
pub fn all_vote(edit round: Round, fits: [Int]) {
  for voter in round.awaited() { vote(edit round, voter, fits) }
}

pub fn vote(edit round: Round, voter: Str, fits: [Int]) {
  votes = round.rows_to_judge(voter).map(row => Vote { row, fits_through: fits[row] })
  round.vote(voter, votes, start)
}

// What Ann, Bo, Cy and Di have earned.
fn scores(round: Round) -> List<Int> {
  friends.map(player => if player == round.riddler {
    round.riddler_points()
  } else {
    round.guesses.filter(it => it.author == player).sum(it => it.points())
  })
}

test "a guess keeps earning until a line shuts it out, and a solved riddle pays its riddler" {
  var round = towel()
  all_guess(edit round, ["sponge", "robe", "moon"])
  all_vote(edit round, [1, 1, 0])
  expect scores(round) == [0, 1, 1, 0] and round.awaited() == ["ann"]

  round.add_line("ann", "I get wetter as I dry.", friends, start)
  all_guess(edit round, ["", "soap", "bath mat"])
  expect round.rows_to_judge("bo") == [1, 3, 4]
  all_vote(edit round, [2, 1, 2, 1, 2])
  expect scores(round) == [0, 2, 2, 2]

  round.add_line("ann", "You throw me in when you give up.", friends, start)
  all_guess(edit round, ["hat", "towel", ""])
  expect round.stage == :solved and scores(round) == [6, 2, 8, 2]
}

test "no vote shows until all are in" {
  var round = towel()
  all_guess(edit round, ["sponge", "robe", "moon"])
  for voter in ["bo", "cy"] { vote(edit round, voter, [1, 1, 1]) }
  expect round.guesses.all(it => it.tallies.is_empty()) and round.awaited() == ["di"]
}

test "a ballot has one vote on each of the others' guesses, and each guesser has one ballot" {
  var round = towel()
  all_guess(edit round, ["sponge", "robe", "moon"])
  rows: List<Int> = each([], [1], [0, 1, 2], [1, 1, 2], [1, 2, 3])
  expect round.vote("bo", rows.map(row => Vote { row, fits_through: 1 }), start) fails e
    and e.message.contains("Vote once on each guess")

  vote(edit round, "bo", [1, 1, 1])
  expect vote(edit round, each("bo", "ann", "ed"), [1, 1, 1]) fails _
}

test "a vote for lines that don't exist earns no more than the lines that do" {
  var round = towel()
  all_guess(edit round, ["sponge", "robe", ""])
  all_vote(edit round, [Int.max_value(), Int.min_value()])
  expect scores(round) == [0, 1, 0, 0]

  // Nor is it carried over to the next line.
  round.add_line("ann", "I get wetter as I dry.", friends, start)
  all_guess(edit round, ["", "", ""])
  expect round.awaited() == ["cy", "di"]
  all_vote(edit round, [1])
  expect scores(round) == [0, 1, 0, 0]
}

test "nobody waits for a guesser who has nothing to vote on" {
  var one_guess = towel(), no_guesses = towel()
  all_guess(edit one_guess, ["sponge", "", ""])
  all_guess(edit no_guesses, ["", "", ""])
  expect one_guess.awaited() == ["cy", "di"] and no_guesses.stage == :riddling
}

test "a guess that's on the grid can't be made again, though two can make it at once" {
  var round = towel()
  all_guess(edit round, ["sponge", "sponge", "moon"])
  all_vote(edit round, [1, 1, 0])
  expect scores(round) == [0, 1, 1, 0]
  round.add_line("ann", "I get wetter as I dry.", friends, start)
  expect round.guess("di", each("A Sponge", "moon"), start) fails e
    and e.message.contains("already on the grid")
}

test "the fifth line is guessed at and voted on, and there's no sixth" {
  var round = towel()
  for _ in 0..4 {
    all_guess(edit round, ["", "", ""])
    round.add_line("ann", "Another line.", friends, start)
  }

  all_guess(edit round, ["sponge", "", ""])
  all_vote(edit round, [5])
  expect round.add_line("ann", "A sixth.", friends, start) fails _
  round.reveal_answer("ann", start)
  expect round.stage == :stumped and scores(round) == [0, 5, 0, 0]
}

test "the riddler can accept a near miss, from the latest line and after its vote" {
  var round = towel()
  all_guess(edit round, ["sponge", "", ""])
  all_vote(edit round, [1])
  round.add_line("ann", "I get wetter as I dry.", friends, start)
  all_guess(edit round, ["", "bath towel", ""])
  expect round.accept("ann", 1, start) fails e and e.message.contains("Wait until")
  all_vote(edit round, [2, 2])
  expect round.accept("cy", 1, start) fails e and e.kind is :forbidden
  expect round.accept("ann", each(-1, 0, 2), start) fails e and e.message.contains("latest line")
  round.accept("ann", 1, start)
  expect round.stage == :solved and scores(round) == [4, 2, 6, 0]
}

test "only the riddler adds a line, and only on their turn" {
  var round = towel()
  expect round.add_line("ann", "Too soon.", friends, start) fails _
  all_guess(edit round, ["", "", ""])
  expect round.add_line("bo", "Not mine.", friends, start) fails e and e.kind is :forbidden
}

test "a round that's ended early never opens its sealed guesses" {
  var round = towel()
  all_guess(edit round, ["towel"])
  expect round.reveal_answer("bo", start) fails e and e.kind is :forbidden
  round.reveal_answer("ann", start)
  expect round.stage == :called_off and round.guesses.is_empty()
  expect round.guess("cy", "towel", start) fails _
}

// ## Absences

test "the others can go on without a late guesser, but only once time is up" {
  var round = towel()
  all_guess(edit round, ["sponge", "robe"])
  expect round.move_on("bo", friends, start + 179s) fails e and e.message == "They still have time."
  expect round.move_on("di", friends, start + 3m) fails e and e.message.contains("waiting for you")
  expect round.move_on("bo", friends, start + 3m) == ["di"]
  expect round.stage == :voting and round.deadline() == start + 6m

  // Di can't guess after seeing the others', and is no longer needed for a majority.
  round.deal_in("di", start + 3m)
  expect round.guess("di", "towel", start + 3m) fails _
  all_vote(edit round, [1, 1])
  expect scores(round) == [0, 1, 1, 0]
}

test "a slow round gives everyone a day" {
  var round = Round("ann", Riddle { ..riddle, pace: :relaxed }, friends, start)
  expect round.move_on("ann", friends, start + 23h) fails _
  expect round.move_on("ann", friends, start + 24h) == ["bo", "cy", "di"]
}

test "going on without the riddler ends the round, and keeps the points" {
  var round = towel()
  all_guess(edit round, ["sponge", "", ""])
  all_vote(edit round, [1])
  expect round.move_on("cy", friends, start + 3m) == ["ann"]
  expect round.stage == :called_off and scores(round) == [0, 1, 0, 0]
}

test "what a player has handed in still counts after they go" {
  var round = towel()
  round.guess("bo", "sponge", start)
  round.deal_out("bo", start)
  for player in ["cy", "di"] { round.guess(player, "robe", start) }
  vote(edit round, "cy", [1, 1, 0])
  round.deal_out("cy", start)
  vote(edit round, "di", [1, 1, 1])
  expect round.guesses[0].tallies.map(it => it.yes) == [2] and scores(round) == [0, 1, 1, 0]
}

test "going out and coming back doesn't give a second guess" {
  var round = towel()
  round.guess("bo", "sponge", start)
  round.deal_out("bo", start)
  round.deal_in("bo", start)
  expect round.guess("bo", "towel", start) fails e and e.message.contains("already handed in")
}

test "a newcomer guesses at a line that's still sealed, with a full clock" {
  var round = towel()
  round.deal_in("ed", start + 1h)
  all_guess(edit round, ["", "", ""])
  expect round.awaited() == ["ed"] and round.deadline() == start + 63m
}

test "someone who left an earlier line gets a full clock on this one, but only once" {
  var round = towel()
  round.deal_out("di", start)
  all_guess(edit round, ["", ""])
  round.add_line("ann", "I get wetter as I dry.", ["bo", "cy"], start)
  for now in [start + 1m, start + 2m] {
    round.deal_in("di", now)
    expect round.awaited() == ["bo", "cy", "di"] and round.deadline() == start + 4m
    round.deal_out("di", now)
  }
}

// ## History

test "a round doesn't continue an earlier one if anything in that was edited or undone" {
  var earlier = towel()
  all_guess(edit earlier, ["sponge", "robe", ""])
  all_vote(edit earlier, [1, 0])
  var later = copy earlier
  later.add_line("ann", "I get wetter as I dry.", friends, start)
  expect later.continues(earlier) and not earlier.continues(later)

  var edited = copy later
  match each(0..9) {
    0 => edited.answer = "a flannel"
    1 => edited.lines[0] = "I live in the kitchen."
    2 => edited.riddler = "ed"
    3 => edited.guesses[0].text = "soap"
    4 => edited.guesses[1].author = "di"
    5 => edited.guesses[1].tallies[0].yes = 2
    6 => edited.guesses[0].line = 0
    7 => edited.pace = :relaxed
    else => edited.guesses[0].verdict = :correct
  }

  expect not edited.continues(earlier)
}

// The round as it would be if a row were accepted, whether or not that's allowed.
fn with_accepted(round: Round, row: Int) -> Round {
  var guesses = copy round.guesses
  guesses[row].verdict = :accepted
  Round { ..round, guesses, stage: :solved }
}

test "a verdict only changes when a guess on the latest line is accepted, after its vote" {
  var round = towel()
  all_guess(edit round, ["sponge", "", ""])
  all_vote(edit round, [1])
  round.add_line("ann", "I get wetter as I dry.", friends, start)
  all_guess(edit round, ["", "bath towel", ""])
  expect not with_accepted(round, 1).continues(round)
  all_vote(edit round, [2, 2])
  expect with_accepted(round, 1).continues(round) and not with_accepted(round, 0).continues(round)
}

test "a sealed guess can't be swapped, and a finished round can't be reopened" {
  var sponge = towel(), robe = towel(), over = towel()
  all_guess(edit sponge, ["sponge"])
  all_guess(edit robe, ["robe"])
  over.reveal_answer("ann", start)
  expect not robe.continues(sponge) and not towel().continues(over)
}

// Bo and Cy both guessed the mop, and an earlier build accepted only Bo's row.
pub fn half_accepted() -> Round {
  var round = towel()
  all_guess(edit round, ["mop", "Mop", ""])
  all_vote(edit round, [1, 1])
  guesses = [Guess { ..round.guesses[0], verdict: :accepted }, copy round.guesses[1]]
  Round { ..round, guesses, stage: :solved }
}
