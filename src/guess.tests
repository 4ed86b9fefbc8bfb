fn sponge(tallies: [(Size, Size)] = []) -> Guess {
  Guess {
    author: "bo",
    text: "sponge",
    line: 1,
    tallies: tallies.map(((yes, voters)) => Tally { yes, voters }),
  }
}

// A ballot on the first row of the grid.
fn ballot(voter: Str, fits_through: Int) -> Ballot {
  Ballot { voter, votes: [Vote { row: 0, fits_through }] }
}

test "a wrong guess earns a point for each consecutive line with a majority" {
  expect sponge().points() == 0
  expect sponge([(1, 1)]).points() == 1
  expect sponge([(2, 3), (3, 3), (1, 3)]).points() == 2
  expect sponge([(2, 3), (1, 3), (3, 3)]).points() == 1
}

test "a tie isn't a majority, and nor is a vote with no voters" {
  expect sponge([each((1, 2), (2, 4), (0, 0))]).points() == 0
}

test "the answer earns 6, whatever the votes on it were" {
  expect Guess { ..sponge([(0, 2)]), verdict: each(:correct, :accepted) }.points() == 6
}

test "a late guess is judged against every line, by everyone but its author" {
  var guess = sponge()
  guess.judge(0, 3, [ballot("bo", 3), ballot("cy", 3), ballot("di", 2), ballot("ed", 0)])
  expect guess == sponge([(2, 3), (2, 3), (1, 3)])
  expect guess.points() == 2 and not guess.is_standing()
}

test "a later vote can't change an earlier cell, or bring back a guess that's shut out" {
  var standing = sponge([(1, 1)]), shut_out = sponge([(0, 1)])
  standing.judge(0, 2, [ballot("cy", 0)])
  shut_out.judge(0, 2, [ballot("cy", 2)])
  expect standing == sponge([(1, 1), (0, 1)]) and shut_out == sponge([(0, 1)])
}

test "a guess waits if nobody else has voted, but a saved cell of 0 of 0 stays as it is" {
  var waiting = sponge([(1, 1)]), saved = sponge([(0, 0)])
  ballots: List<Ballot> = each([], [ballot("bo", 2)])
  waiting.judge(0, 2, ballots)
  expect waiting == sponge([(1, 1)]) and waiting.is_standing()

  waiting.judge(0, 3, [ballot("cy", 2)])
  saved.judge(0, 3, [ballot("cy", 3)])
  expect waiting == sponge([(1, 1), (1, 1), (0, 1)]) and saved == sponge([(0, 0)])
}

test "a vote on one row doesn't count for another" {
  expect sponge().tally(1, 1, [ballot("cy", 1)]) == Tally { yes: 0, voters: 1 }
}

test "a guess can't be blank or too long" {
  expect Phrase.of(each("", " ", "\u{a0}\u{2003}", "é".repeat(61))) is none
  expect Phrase.of("é".repeat(60)) is not none
}
