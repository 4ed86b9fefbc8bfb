// What no change to a round may undo. It's proved of each move, and the store checks it at each
// save.
part of round

pub fn Round.continues(self, earlier: Round) -> Bool {
  if earlier.stage.is_over() { return self == earlier }
  @riddler == earlier.riddler
    and @answer == earlier.answer
    and @pace == earlier.pace
    and begins_with(@lines, earlier.lines)
    and @keeps_grid_of(earlier)
    and @keeps_what_was_handed_in(earlier)
}

// The grid can gain rows and cells, but those that it has stay as they are. The one exception is
// that a wrong guess on the latest line can be accepted, once its vote is over.
fn Round.keeps_grid_of(self, earlier: Round) -> Bool {
  @guesses.size >= earlier.guesses.size and every row in 0..earlier.guesses.size {
    keeps_row(@guesses[row], earlier.guesses[row]) and @keeps_verdict(row, earlier)
  }
}

fn Round.keeps_verdict(self, row: Int, earlier: Round) -> Bool {
  (verdict, was) = (@guesses[row].verdict, earlier.guesses[row])
  verdict == was.verdict
    or (verdict == :accepted and earlier.stage == :riddling and was.line == earlier.lines.size)
}

fn keeps_row(guess: Guess, earlier: Guess) -> Bool {
  guess.author == earlier.author
    and guess.text == earlier.text
    and guess.line == earlier.line
    and begins_with(guess.tallies, earlier.tallies)
}

// Guesses and ballots can't be taken back while their line is the latest.
fn Round.keeps_what_was_handed_in(self, earlier: Round) -> Bool {
  @lines.size > earlier.lines.size
    or (begins_with(@sealed, earlier.sealed) and begins_with(@ballots, earlier.ballots))
}

// Whether each guess and ballot that `earlier` didn't have for the latest line is this player's.
pub fn Round.adds_only_from(self, earlier: Round, player: Str) -> Bool {
  (every i in earlier.sealed.size..@sealed.size { @sealed[i].author == player })
    and every i in earlier.ballots.size..@ballots.size { @ballots[i].voter == player }
}

pub fn Round.has_nothing_handed_in(self) -> Bool { @sealed.is_empty() and @ballots.is_empty() }

fn begins_with<T: Equal>(items: [T], first_items: [T]) -> Bool {
  items.size >= first_items.size and every i in 0..first_items.size { items[i] == first_items[i] }
}
