// How the grid may grow. Round claims these of every move, including any that's added later.
part of round

// ## Rows

// The grid gains rows only when a line's guesses are opened. They're then just the guesses that
// were sealed, in the order that they came in.
pub spec fn Round.adds_just_the_sealed_guesses(self, earlier: Round) -> Bool {
  opaque

  are_opened = earlier.stage == :guessing and @stage is :voting | :riddling | :solved
  made = if are_opened { @sealed.filter(it => it.text is not none) } else { [] }
  @guesses.size == earlier.guesses.size + made.size and every i, sealed in made {
    guess = @guesses[earlier.guesses.size + i]
    guess.author == sealed.author and sealed.text == guess.text and guess.line == @lines.size
  }
}

// Nobody earns twice from one line, and the riddler never gets a row.
pub spec fn Round.adds_one_row_each(self, earlier: Round) -> Bool {
  opaque

  every row in earlier.guesses.size..@guesses.size {
    @guesses[row].author != @riddler and every above in 0..row {
      @guesses[above].author != @guesses[row].author or @guesses[above].line != @guesses[row].line
    }
  }
}

// Friends who make the same guess on the same line are either all right or all wrong.
pub spec fn Round.judges_twins_alike(self) -> Bool {
  opaque

  every first in @guesses {
    every second in @guesses {
      if first.line == second.line and wording.is_same(first.text, second.text) {
        first.verdict == second.verdict
      }
    }
  }
}

// Whether a majority has said that a guess fits every line, in the row of anyone who made it.
spec fn Round.was_voted_through(self, guess: Guess) -> Bool {
  any twin in @guesses {
    twin.line == guess.line
      and wording.is_same(twin.text, guess.text)
      and twin.tallies.size == @lines.size
      and every tally in twin.tallies { tally.is_majority() }
  }
}

// This leaves out a round that was solved already, since an earlier build may have saved it.
pub spec fn Round.accepts_only_what_fits(self, earlier: Round) -> Bool {
  opaque

  earlier.stage == :solved or every guess in @guesses {
    if guess.verdict == :accepted { @was_voted_through(guess) }
  }
}

// ## Cells

// Whether a line's vote has been counted since `earlier`.
spec fn Round.was_counted(self, earlier: Round) -> Bool {
  earlier.stage is :guessing | :voting and @stage == :riddling
}

// Whether a row is yet to come, or was still standing.
spec fn Round.is_open_to_votes(self, row: Int) -> Bool {
  row >= @guesses.size or @guesses[row].is_standing()
}

spec fn Round.cell_count(self, row: Int) -> Int {
  if row < @guesses.size { @guesses[row].tallies.size } else { 0 }
}

spec fn Round.has_voter_for(self, guess: Guess) -> Bool {
  any ballot in @ballots { ballot.voter != guess.author }
}

// The grid gains cells only when a vote is counted. Each standing guess that someone else voted on
// then has one for every line, and each new cell is the tally of the ballots that were handed in.
pub spec fn Round.adds_just_the_counted_cells(self, earlier: Round) -> Bool {
  opaque

  every row, guess in @guesses {
    is_judged = @was_counted(earlier) and earlier.is_open_to_votes(row) and @has_voter_for(guess)
    guess.tallies.size == (if is_judged { @lines.size } else { earlier.cell_count(row) })
      and every i in earlier.cell_count(row)..guess.tallies.size {
        guess.tallies[i] == guess.tally(row, i + 1, @ballots)
      }
  }
}

// No guess is judged until every guesser on the line, apart from its author, has voted.
pub spec fn Round.counts_only_a_full_vote(self, earlier: Round) -> Bool {
  opaque

  every row, guess in @guesses {
    guess.tallies.size == earlier.cell_count(row)
      or every guesser in @guessers { guesser == guess.author or @has_voted(guesser) }
  }
}

// No guess is shut out unless another guesser's ballot says that it doesn't fit every line.
pub spec fn Round.shuts_out_only_on_a_no(self, earlier: Round) -> Bool {
  opaque

  every row, guess in @guesses {
    if earlier.is_open_to_votes(row) and guess.verdict == :wrong and not guess.is_standing() {
      any ballot in @ballots {
        ballot.voter != guess.author and not ballot.says_fits(row, @lines.size)
      }
    }
  }
}
