// One riddle, from its first line to its answer. The answer, the sealed guesses and the ballots are
// private to this module, so other code can only learn of them through the functions here.
part absences
part grid
part history
part moves
part secrecy

import calls
import server/store
import ../share/game { max_lines, min_guessers, riddler_points_per_line }
import ../share/pace { Pace }
import ../share/stage { Stage }
import ../share/text_types { Line, LineInput, Phrase, PhraseInput }
import ./access { Member }
import ./board
import ./docket { Docket }
import ./guess { Ballot, Guess, Verdict, Vote }
import ./state { State }
import ./wording

// `text` is none for a pass.
pub data SealedGuess { author: Text, text: Phrase? }

// `guessers`, `sealed` and `ballots` are for the latest line, and `departed` has the guessers who
// have ever left it. `guesses` has the rows of the grid, and `since` is when the stage began.
pub type Round {
  pub readonly riddler: Text,
  pub readonly pace: Pace,
  pub readonly lines: List<Line>,
  pub readonly guessers: List<Text>,
  pub readonly guesses: List<Guess> = [],
  pub readonly stage: Stage = :guessing,
  pub readonly since: Moment,
  answer: Phrase,
  sealed: List<SealedGuess> = [],
  ballots: List<Ballot> = [],
  departed: List<Text> = [],
}
  claim every method { @continues(old self) }
  claim every pub method { succeeds or identical(self, old self) }
  // No move leaves the round waiting for nobody.
  claim every pub method {
    if old @can_go_on() { @can_go_on() }
  }
  // Together, these let each player put off a line's deadline once at most, by first arriving.
  claim every method { @waits_longer_only_for_a_newcomer(old self) }
  claim every method { @remembers_who_was_on_the_line(old self) }
  claim every method { @adds_just_the_sealed_guesses(old self) }
  claim every method { @adds_one_row_each(old self) }
  // This is about moves, since a round that an earlier build saved may not meet it.
  claim every method {
    if old @judges_twins_alike() { @judges_twins_alike() }
  }
  claim every method { @accepts_only_what_fits(old self) }
  claim every method { @adds_just_the_counted_cells(old self) }
  claim every method { @counts_only_a_full_vote(old self) }
  claim every method { @shuts_out_only_on_a_no(old self) }
  // The only way out of a vote is its count, so the round can't end or show its answer before then.
  claim every method {
    if old @stage == :voting { @stage == :voting or @was_counted(old self) }
  }
  // Each of these six is left to the moves that it lists, which claim who may make them and when.
  claim every method except [guess, add_line] { @sealed == old @sealed }
  claim every method except [vote, add_line] { @ballots == old @ballots }
  claim every method except [add_line] { @lines == old @lines }
  claim every method except [accept] { @has_accepted() == old @has_accepted() }
  claim every method except [reveal_answer, deal_out, lose_riddler, move_on, end_unsolved] {
    @stage.is_unsolved() == old @stage.is_unsolved()
  }
  claim every method except [add_line, deal_in, deal_out, move_on] { @guessers == old @guessers }
  claim 1 <= @lines.size <= max_lines
  claim not @guessers.has(@riddler)
  // No guess reaches the grid until every guesser on its line has handed one in.
  // allow(slow-guard): a line has about a dozen guessers at most.
  claim every guess in @guesses {
    guess.line < @lines.size
      or (guess.line == @lines.size
        and @stage != :guessing
        and every guesser in @guessers { @sealed.any(it => it.author == guesser) })
  }
  // Nobody has two guesses on one line.
  // allow(slow-guard): as above.
  claim every i in 0..@sealed.size {
    every j in 0..i { @sealed[i].author != @sealed[j].author }
  }
  // Nobody has two ballots on one line.
  // allow(slow-guard): as above.
  claim every i in 0..@ballots.size {
    every j in 0..i { @ballots[i].voter != @ballots[j].voter }
  }
  // The riddler neither guesses nor votes.
  claim @sealed.all(it => it.author != @riddler) and @ballots.all(it => it.voter != @riddler)
  // A round is solved just when the grid has the answer, or a near miss that was accepted.
  claim (@stage == :solved) == @guesses.any(guess => guess.verdict != :wrong)
  // This is about new rows only, so that old rounds still load if the matching is ever improved.
  claim every method {
    every row in (old @guesses).size..@guesses.size {
      (@guesses[row].verdict == :correct) == wording.is_same(@guesses[row].text, @answer)
    }
  }
  // The latest line's column of the grid stays empty until its vote is over.
  claim every guess in @guesses {
    guess.tallies.size < @lines.size
      or (guess.tallies.size == @lines.size and @stage is not :guessing | :voting)
  }

pub Round is store.Row

// What a riddler locks in to start a round.
pub data Riddle { answer: PhraseInput, first_line: LineInput, pace: Pace }

// `playing` has the circle's members who aren't sitting out, and may include the riddler.
pub fn Round.new(riddler: Str, riddle: Riddle, playing: [Text], now: Moment) -> Round {
  claim succeeds == (playing.count(player => player != riddler) >= 2)

  // It has the riddle as it was sent, and waits for everyone else who is playing.
  claim if succeeds {
    result.riddler == riddler
      and result.answer == riddle.answer
      and result.lines == [riddle.first_line]
      and result.pace == riddle.pace
      and result.guesses.is_empty()
      and result.is_fresh_line_for(playing, now)
      and result.can_go_on()
  }

  Round {
    riddler,
    pace: riddle.pace,
    answer: riddle.answer,
    lines: [riddle.first_line],
    guessers: guessers_among(playing, riddler),
    since: now,
  }
}

// Whether the latest line has just been posted, with nothing handed in, and is waiting for all of
// `playing` but the riddler.
spec fn Round.is_fresh_line_for(self, playing: [Text], now: Moment) -> Bool {
  @stage == :guessing
    and @since == now
    and @has_nothing_handed_in()
    and @departed.is_empty()
    and every player: Text {
      @guessers.has(player) == (playing.has(player) and player != @riddler)
    }
}

fn guessers_among(playing: [Text], riddler: Str) -> List<Text> {
  guessers = playing.filter(player => player != riddler)
  if guessers.size < min_guessers {
    fail calls.invalid("A riddle needs at least {min_guessers} other people playing.")
  }

  guessers
}

// ## Secrets

pub fn Round.answer_for(self, viewer: Str) -> Phrase? {
  claim (result is none) == (viewer != @riddler and @stage is :guessing | :voting | :riddling)

  if viewer == @riddler or @stage.is_over() { @answer } else { none }
}

// The answer, once everyone may see it.
pub fn Round.revealed_answer(self) -> Phrase? {
  claim (result is none) == (@stage is :guessing | :voting | :riddling)

  if @stage.is_over() { @answer } else { none }
}

// What the viewer has handed in for the latest line.
pub fn Round.sealed_by(self, viewer: Str) -> SealedGuess? {
  claim if result is some(found) { found.author == viewer }

  @sealed.first_where(it => it.author == viewer)
}

// ## Whose turn it is

fn Round.has_guessed(self, player: Str) -> Bool { @sealed.any(it => it.author == player) }

fn Round.has_voted(self, player: Str) -> Bool { @ballots.any(it => it.voter == player) }

spec fn Round.has_guess_to_judge(self, player: Str) -> Bool {
  any guess in @guesses { guess.is_standing() and guess.author != player }
}

spec fn Round.owes_ballot(self, player: Str) -> Bool {
  @has_guess_to_judge(player) and not @has_voted(player)
}

// Whether guessing or voting, if it's under way, has someone left to finish it.
pub spec fn Round.can_go_on(self) -> Bool {
  match @stage {
    :guessing => any guesser in @guessers { not @has_guessed(guesser) }
    :voting => any guesser in @guessers { @owes_ballot(guesser) }
    else => true
  }
}

// The rows of the grid that go on a guesser's ballot.
pub fn Round.rows_to_judge(self, voter: Str) -> List<Int> {
  // They're the others' guesses that are still standing, each once, from the top down.
  claim every row in result { 0 <= row < @guesses.size }
  claim every row, guess in @guesses {
    result.has(row) == (guess.is_standing() and guess.author != voter)
  }

  claim every i in 0..result.size {
    every j in 0..i { result[j] < result[i] }
  }

  claim result.is_empty() == not @has_guess_to_judge(voter)

  var rows = List<Int>()
  for row, guess in @guesses {
    if guess.is_standing() and guess.author != voter { rows.push(row) }
  }

  prove if rows.size > 0 {
    @guesses[rows[0]].is_standing() and @guesses[rows[0]].author != voter
  }

  rows
}

// The players who still have to act before the round can go on.
pub fn Round.awaited(self) -> List<Text> {
  claim every player: Text {
    result.has(player) == match @stage {
      :guessing => @guessers.has(player) and not @has_guessed(player)
      :voting => @guessers.has(player) and @owes_ballot(player)
      :riddling => player == @riddler
      else => false
    }
  }

  done = @handed_in()
  @with_a_part().filter(player => not done.has(player))
}

fn Round.with_a_part(self) -> List<Text> {
  match @stage {
    :guessing => @guessers
    :voting => @guessers.filter(player => not @rows_to_judge(player).is_empty())
    :riddling => [@riddler]
    :solved | :stumped | :called_off => []
  }
}

// The players who have done their part at this stage.
pub fn Round.handed_in(self) -> List<Text> {
  match @stage {
    :guessing => @sealed.map(it => it.author)
    :voting => @ballots.map(it => it.voter)
    else => []
  }
}

// ## Points

pub fn Round.has_accepted(self) -> Bool { @guesses.any(guess => guess.verdict == :accepted) }

pub fn Round.riddler_points(self) -> Int {
  // A riddle pays 2 a line if someone gets it, so one that nobody can solve pays nothing.
  claim result == if @guesses.any(guess => guess.verdict != :wrong) { 2 * @lines.size } else { 0 }
  claim 0 <= result <= 10

  if @stage == :solved { riddler_points_per_line * @lines.size } else { 0 }
}
