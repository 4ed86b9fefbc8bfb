// Players who come, go or fall silent in the middle of a round.
part of round

pub fn Round.deadline(self) -> Moment { @since + @pace.limit }

fn Round.has_been_on_the_line(self, player: Str) -> Bool {
  @guessers.has(player) or @departed.has(player)
}

pub spec fn Round.waits_longer_only_for_a_newcomer(self, earlier: Round) -> Bool {
  opaque

  if @lines.size == earlier.lines.size and @stage == earlier.stage and @since != earlier.since {
    @stage == :guessing and any guesser in @guessers { not earlier.has_been_on_the_line(guesser) }
  }
}

pub spec fn Round.remembers_who_was_on_the_line(self, earlier: Round) -> Bool {
  opaque

  if @lines.size == earlier.lines.size and @stage == :guessing {
    every player: Text {
      if earlier.has_been_on_the_line(player) { @has_been_on_the_line(player) }
    }
  }
}

// Lets a player guess at the latest line, if its guesses are still sealed.
pub fn Round.deal_in(edit self, player: Str, now: Moment) {
  spec is_let_in =
    old @stage == :guessing and player != old @riddler and not (old @guessers).has(player)
  claim identical(
    self,
    if is_let_in { Round { ..old self, guessers: @guessers, since: @since } } else { old self },
  )
  claim if is_let_in { @guessers == old @guessers + [Text(player)] }
  claim if is_let_in {
    @since == if (old @departed).has(player) { old @since } else { now }
  }

  if @stage != :guessing or player == @riddler or @guessers.has(player) { return }

  // A newcomer gets as long as everyone else did. Someone who comes back has had that already.
  if not @has_been_on_the_line(player) { @since = now }
  @guessers.push(player)
}

// Stops waiting for a player. Whatever they've handed in still counts.
pub fn Round.deal_out(edit self, player: Str, now: Moment) {
  // Nobody else is taken off the list of guessers, or put on it.
  claim every other: Text {
    other == player or @guessers.has(other) == (old @guessers).has(other)
  }

  claim @stage.is_over() or not @guessers.has(player)

  // Only a vote can go on without the riddler, but any stage can without anyone else.
  claim if not old @stage.is_over() {
    @stage.is_unsolved() == (player == @riddler and old @stage != :voting)
  }

  claim if player == @riddler and old @stage == :voting { identical(self, old self) }
  claim @keeps_time(old self, now)

  if @stage.is_over() { return }
  if player == @riddler { return @lose_riddler(now) }
  if @guessers.has(player) and not @departed.has(player) { @departed.push(player) }
  @guessers.retain(guesser => guesser != player)
  @advance(now)
}

// Ends the round for want of a riddler, unless it's over or has a vote to finish.
pub fn Round.lose_riddler(edit self, now: Moment) {
  claim if old @stage is :guessing | :riddling {
    @stage.is_unsolved() and identical(self, Round { ..old self, stage: @stage, since: now })
  } else {
    identical(self, old self)
  }

  if @stage is :guessing | :riddling { @end_unsolved(now) }
}

// Goes on without those who are holding the round up, and returns them. `named` are those whom the
// player was asked about.
pub fn Round.move_on(edit self, player: Str, named: [Text], now: Moment) -> List<Text> {
  // Once time is up, anyone else can go on, so long as they were asked about all who are late.
  claim succeeds
    == (not old @stage.is_over()
      and now >= old @since + @pace.limit
      and every left in old @awaited() { left != player and named.has(left) })

  // Nobody is dropped before their time is up, or after they've done their part.
  claim if succeeds { now >= old @since + @pace.limit and result == old @awaited() }
  claim if succeeds and old @stage == :guessing { result.all(left => not @has_guessed(left)) }
  claim if succeeds and old @stage == :voting { result.all(left => not @has_voted(left)) }
  claim every guesser in old @guessers {
    @guessers.has(guesser) or (succeeds and result.has(guesser))
  }

  // It only ends the round if it's the riddler who is late.
  claim if succeeds { @stage.is_unsolved() == (old @stage == :riddling) }
  claim if succeeds { @stage.is_unsolved() == result.has(@riddler) }
  claim @keeps_time(old self, now)

  late = @awaited()
  if @stage.is_over() { fail calls.invalid("This round is already over.") }
  if late.has(player) { fail calls.invalid("The others are waiting for you too.") }
  if late.any(it => not named.has(it)) {
    fail calls.invalid("The round is now waiting for someone else too, so that didn't count.")
  }

  if now < @deadline() { fail calls.invalid("They still have time.") }

  if @stage == :riddling {
    @end_unsolved(now)
  } else {
    @guessers.retain(guesser => not late.has(guesser))
    @advance(now)
  }

  late
}
