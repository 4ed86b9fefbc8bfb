// How the grid may grow. Round claims these of every move, including any that's added later.
part of round

// ## Rows

// The grid gains rows only when a line's guesses are opened. They're then just the guesses that
// were sealed, in the order that they came in.
pub spec fn Round.adds_just_the_sealed_guesses(self, earlier: Round) -> Bool {
  are_opened = earlier.stage == :guessing and @stage is :voting | :riddling | :solved
  made = if are_opened { @sealed.filter(it => it.text is not none) } else { [] }
  @guesses.size == earlier.guesses.size + made.size and every i, sealed in made {
    guess = @guesses[earlier.guesses.size + i]
    guess.author == sealed.author and sealed.text == guess.text and guess.line == @lines.size
  }
}

// Nobody earns twice from one line, and the riddler never gets a row.
pub spec fn Round.adds_one_row_each(self, earlier: Round) -> Bool {
  every row in earlier.guesses.size..@guesses.size {
    @guesses[row].author != @riddler and every above in 0..row {
      @guesses[above].author != @guesses[row].author or @guesses[above].line != @guesses[row].line
    }
  }
}
