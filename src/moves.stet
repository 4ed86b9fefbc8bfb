// What the players do in a round. A move that isn't allowed fails with the reason.
part of round

// ## Guessing

// Hands in a guess for the latest line, or a pass if `text` is none.
pub fn Round.guess(edit self, player: Str, text: PhraseInput?, now: Moment) {
  // Anyone who is being waited for can pass, or make any guess that isn't on the grid.
  spec is_new = text is none
    or (old @guesses).all(it => text is some(typed) and not wording.is_same(it.text, typed))
  claim succeeds == (old @stage == :guessing and (old @awaited()).has(player) and is_new)
  claim if succeeds {
    @sealed == old @sealed + [SealedGuess { author: player, text }]
  }

  // The last one in opens them all, and no earlier one does.
  claim if succeeds {
    (@stage != :guessing) == (old @guessers).all(guesser => @has_guessed(guesser))
  }

  claim @keeps_time(old self, now)

  if player == @riddler { fail calls.forbidden("You can't guess at your own riddle.") }
  if @stage != :guessing {
    fail calls.invalid("The guesses for this line have been opened.")
  }

  if not @guessers.has(player) {
    fail calls.invalid("You're sitting out. Come back in to guess.")
  }

  if @has_guessed(player) {
    fail calls.invalid("You've already handed in a guess for this line.")
  }

  if text is some(typed) and @guesses.any(it => wording.is_same(it.text, typed)) {
    fail calls.invalid("That's already on the grid. Try something new.", field: "text")
  }

  @sealed.push(SealedGuess { author: player, text })
  @advance(now)
}

// ## Voting

// Hands in a ballot, which has a vote for each of the player's `rows_to_judge`, in order.
pub fn Round.vote(edit self, player: Str, votes: [Vote], now: Moment) {
  // Any guesser who hasn't voted can, whatever their votes say, and nobody else can.
  spec may_vote =
    old @stage == :voting and (old @guessers).has(player) and not old @has_voted(player)
  claim succeeds == (may_vote and votes.map(vote => vote.row) == old @rows_to_judge(player))

  // It's kept as it was sent, and says that each guess fits just the lines that its vote reaches.
  claim if succeeds { @ballots == old @ballots + [Ballot { voter: player, votes }] }
  claim if succeeds {
    every vote in votes {
      every line in 1..=@lines.size {
        @ballots[@ballots.size - 1].says_fits(vote.row, line) == (line <= vote.fits_through)
      }
    }
  }

  // The last one in starts the count, and no earlier one does.
  spec is_last = every guesser in old @guessers {
    guesser == player or not old @owes_ballot(guesser)
  }

  claim if succeeds {
    @stage == if is_last { Stage.riddling } else { Stage.voting }
  }

  claim @keeps_time(old self, now)

  if player == @riddler { fail calls.forbidden("The riddler doesn't vote.") }
  if @stage != :voting { fail calls.invalid("There's no vote going on just now.") }
  if not @guessers.has(player) { fail calls.invalid("You can vote from the next line on.") }
  if @has_voted(player) { fail calls.invalid("You've already voted on this line.") }
  if votes.map(vote => vote.row) != @rows_to_judge(player) {
    fail calls.invalid("Vote once on each guess that's still standing, apart from your own.")
  }

  @ballots.push(Ballot { voter: player, votes })
  prove every guesser in @guessers {
    @owes_ballot(guesser) == (guesser != player and old @owes_ballot(guesser))
  }

  @advance(now)
}

// ## The riddler's turn

// Posts the next line, for whichever of the circle's members are playing now.
pub fn Round.add_line(edit self, player: Str, line: LineInput, playing: [Text], now: Moment) {
  claim succeeds
    == (old @is_riddlers_turn(player)
      and old @lines.size < 5
      and playing.count(other => other != player) >= 2)

  // A new line waits for everyone who is playing.
  claim if succeeds {
    @lines == old @lines + [line] and @is_fresh_line_for(playing, now)
  }

  @check_riddlers_turn(player)
  if @lines.size >= max_lines {
    fail calls.invalid("A riddle can't have more than five lines.")
  }

  @guessers = guessers_among(playing, @riddler)
  @lines.push(line)
  @sealed.clear()
  @ballots.clear()
  @departed.clear()
  @stage = :guessing
  @since = now
}

// Counts a near miss, such as "bath towel", as the answer.
pub fn Round.accept(edit self, player: Str, row: Int, now: Moment) {
  claim succeeds
    == (old @is_riddlers_turn(player)
      and 0 <= row < old @guesses.size
      and old @guesses[row].line == @lines.size
      and (old self).was_voted_through(old @guesses[row]))

  // That guess counts as the answer, for everyone who made it on this line, and no other does.
  claim if succeeds {
    every guess in @guesses {
      is_it = guess.line == @lines.size and wording.is_same(guess.text, @guesses[row].text)
      guess.verdict == if is_it { Verdict.accepted } else { Verdict.wrong }
    }
  }

  claim @keeps_time(old self, now)

  @check_riddlers_turn(player)
  if not @is_on_latest_line(row) {
    fail calls.invalid("Only a guess from the latest line can count as the answer.")
  }

  if not @guesses.any(it => it.is_twin_of(@guesses[row]) and it.lines_fitted() == @lines.size) {
    fail calls.invalid("You can only accept a guess that a majority has said fits every line.")
  }

  @guesses = accepting(@guesses[row], @guesses)
  @stage = :solved
  @since = now
}

fn accepting(near_miss: Guess, guesses: [Guess]) -> List<Guess> {
  guesses.map(guess => Guess {
    ..guess,
    verdict: if guess.is_twin_of(near_miss) { :accepted } else { guess.verdict },
  })
}

fn Round.is_on_latest_line(self, row: Int) -> Bool { @guesses.get(row)?.line == @lines.size }

// Ends the round unsolved, after the fifth line's vote or earlier, but never during a vote.
pub fn Round.reveal_answer(edit self, player: Str, now: Moment) {
  claim succeeds == (player == @riddler and old @stage is :guessing | :riddling)
  claim if succeeds {
    @stage is :stumped | :called_off and @guesses == old @guesses
  }

  if player != @riddler {
    fail calls.forbidden("Only the riddler can reveal the answer.")
  }

  if @stage.is_over() { fail calls.invalid("This round is already over.") }
  if @stage == :voting {
    fail calls.invalid("You can end the round once the vote is counted.")
  }

  @end_unsolved(now)
}

spec fn Round.is_riddlers_turn(self, player: Str) -> Bool {
  player == @riddler and @stage == :riddling
}

fn Round.check_riddlers_turn(self, player: Str) {
  if player != @riddler { fail calls.forbidden("Only the riddler can do that.") }
  if @stage.is_over() { fail calls.invalid("This round is already over.") }
  if @stage != :riddling {
    fail calls.invalid("Wait until everyone has guessed and voted.")
  }
}

// ## From one stage to the next

// Whether the clock has started again just if the stage has changed.
spec fn Round.keeps_time(self, earlier: Round, now: Moment) -> Bool {
  @since == if @stage == earlier.stage { earlier.since } else { now }
}

// Goes on to the next stage if nobody is holding this one up.
fn Round.advance(edit self, now: Moment) {
  claim @can_go_on()
  claim @keeps_time(old self, now)
  claim if old @stage == :guessing {
    (@stage != :guessing) == (old @guessers).all(guesser => @has_guessed(guesser))
  }

  claim if old @stage == :voting {
    @stage
      == if (old @guessers).any(guesser => old @owes_ballot(guesser)) {
        Stage.voting
      } else {
        Stage.riddling
      }
  }

  if @stage == :guessing and @awaited().is_empty() { @open_guesses(now) }

  // This follows at once if there's nothing to vote on.
  if @stage == :voting and @awaited().is_empty() { @count_votes(now) }
}

fn Round.open_guesses(edit self, now: Moment) {
  proved require @stage == :guessing and every guesser in @guessers { @has_guessed(guesser) }

  // No guess is lost on its way to the grid.
  claim every sealed in @sealed {
    if sealed.text is some(text) {
      any row in (old @guesses).size..@guesses.size {
        @guesses[row].author == sealed.author and @guesses[row].text == text
      }
    }
  }

  opened = @sealed.filter(it => it.text is not none).map(it => @opened(it))
  @guesses.extend(opened)
  @stage = if opened.any(it => it.verdict == :correct) { :solved } else { :voting }
  @since = now
}

fn Round.opened(self, sealed: SealedGuess) -> Guess {
  text = sealed.text else panic("a pass isn't opened")
  is_correct = wording.is_same(text, @answer)
  Guess {
    author: sealed.author,
    text,
    line: @lines.size,
    verdict: if is_correct { :correct } else { :wrong },
  }
}

fn Round.count_votes(edit self, now: Moment) {
  proved require @stage == :voting and @awaited().is_empty()

  // A standing guess that someone else voted on gets a cell for every line, and no other gets any.
  claim every row, was in old @guesses {
    is_judged = was.is_standing() and @has_voter_for(was)
    @guesses[row].tallies.size == if is_judged { @lines.size } else { was.tallies.size }
  }

  // Each new cell counts the ballots of everyone but the guess's author.
  claim every row, was in old @guesses {
    every i in was.tallies.size..@guesses[row].tallies.size {
      @guesses[row].tallies[i] == was.tally(row, i + 1, @ballots)
    }
  }

  for row in 0..@guesses.size { @guesses[row].judge(row, @lines.size, @ballots) }
  @stage = :riddling
  @since = now
}

fn Round.end_unsolved(edit self, now: Moment) {
  proved require @stage is :guessing | :riddling

  @stage = if @stage == :riddling and @lines.size == max_lines { :stumped } else { :called_off }
  @since = now
}
