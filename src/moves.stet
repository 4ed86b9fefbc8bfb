// What the players do in a round. A move that isn't allowed fails with the reason.
part of round

// ## Guessing

// Hands in a guess for the latest line, or a pass if `text` is none.
pub fn Round.guess(edit self, player: Str, text: Phrase?, now: Moment) {
  if player == @riddler { fail calls.forbidden("You can't guess at your own riddle.") }
  if @stage != :guessing {
    fail calls.invalid("The guesses for this line have been opened.")
  }

  if not @guessers.has(player) {
    fail calls.invalid("You're sitting out. Come back in to guess.")
  }

  if @has_guessed(player) {
    fail calls.invalid("You've already handed in a guess for this line.")
  }

  if text is some(typed) and @guesses.any(it => wording.is_same(it.text, typed)) {
    fail calls.invalid("That's already on the grid. Try something new.", field: "text")
  }

  @sealed.push(SealedGuess { author: player, text })
  @advance(now)
}

// Goes on to the next stage if nobody is holding this one up.
fn Round.advance(edit self, now: Moment) {
  if @stage == :guessing and @awaited().is_empty() { @open_guesses(now) }
}

fn Round.open_guesses(edit self, now: Moment) {
  proved require @stage == :guessing and every guesser in @guessers { @has_guessed(guesser) }

  opened = @sealed.filter_map(it => @opened(it))
  @guesses.extend(opened)
  @stage = if opened.any(it => it.verdict == :correct) { :solved } else { :voting }
  @since = now
}

fn Round.opened(self, sealed: SealedGuess) -> Guess? {
  text = try sealed.text
  is_correct = wording.is_same(text, @answer)
  Guess {
    author: sealed.author,
    text,
    line: @lines.size,
    verdict: if is_correct { :correct } else { :wrong },
  }
}
