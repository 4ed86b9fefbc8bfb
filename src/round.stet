// One riddle, from its first line to its answer. The answer, the sealed guesses and the ballots are
// private to this module, so other code can only learn of them through the functions here.
part moves

import calls
import unicode
import ../share/game { max_lines, min_guessers }
import ./guess { Guess, Phrase }
import ./wording

pub type Line = Text
  where not unicode.trim(it).is_empty() and it.char_count() <= 140,
    "Write a line of up to 140 characters."

// Each line goes through the first three stages, and `riddling` is the riddler's turn. The others
// are the ways that a round can end.
pub type Stage = guessing | voting | riddling | solved | stumped | called_off

pub fn Stage.is_over(self) -> Bool { self is :solved | :stumped | :called_off }

// `text` is none for a pass.
pub data SealedGuess { author: Text, text: Phrase? }

// `guessers` and `sealed` are for the latest line. `guesses` is the grid, and `since` is when the
// stage began.
pub type Round {
  pub readonly riddler: Text,
  pub readonly lines: List<Line>,
  pub readonly guessers: List<Text>,
  pub readonly guesses: List<Guess> = [],
  pub readonly stage: Stage = :guessing,
  pub readonly since: Moment,
  answer: Phrase,
  sealed: List<SealedGuess> = [],
}
  claim 1 <= @lines.size <= max_lines
  claim not @guessers.has(@riddler)
  // No guess reaches the grid until every guesser on its line has handed one in.
  claim every guess in @guesses {
    guess.line < @lines.size
      or (guess.line == @lines.size
        and @stage != :guessing
        and every guesser in @guessers { @sealed.any(it => it.author == guesser) })
  }

// `players` are the circle's members who are playing, and may include the riddler.
pub fn Round.new(riddler: Str, answer: Phrase, line: Line, players: [Text], now: Moment) -> Round {
  Round { riddler, answer, lines: [line], guessers: guessers_among(players, riddler), since: now }
}

fn guessers_among(players: [Text], riddler: Str) -> List<Text> {
  guessers = players.filter(player => player != riddler)
  if guessers.size < min_guessers {
    fail calls.invalid("A riddle needs at least {min_guessers} other people playing.")
  }

  guessers
}

// ## Secrets

pub fn Round.answer_for(self, viewer: Str) -> Phrase? {
  claim (result is none) == (viewer != @riddler and @stage is :guessing | :voting | :riddling)

  if viewer == @riddler or @stage.is_over() { @answer } else { none }
}

// What the viewer has handed in for the latest line.
pub fn Round.sealed_by(self, viewer: Str) -> SealedGuess? {
  claim if result is some(found) { found.author == viewer }

  @sealed.first_where(it => it.author == viewer)
}

// ## Whose turn it is

fn Round.has_guessed(self, player: Str) -> Bool { @sealed.any(it => it.author == player) }

// The players who have to act before the round can go on.
pub fn Round.awaited(self) -> List<Text> {
  match @stage {
    :guessing => @guessers.filter(player => not @has_guessed(player))
    :voting => @guessers
    :riddling => [@riddler]
    :solved | :stumped | :called_off => []
  }
}
