// Finds a circle's rounds by their words, so that a note needn't read them all. Any code can read
// an index's keys, so these have only what the whole circle has been shown.
part of state

// Each key is a circle's id and a `wording.key`.
pub data RoundIndexes { answer: store.Index<(Text, Text)>, guess: store.Index<(Text, Text)> }

pub RoundIndexes is store.Indexes<(Text, Int), Private<Round>> {
  fn add_keys(edit self, key: (Text, Int), stored: Private<Round>) {
    claim every it: (Text, Text) {
      @answer.has(it) == (old @answer.has(it) or (it.0 == key.0 and shows_answer(stored, it.1)))
    }

    claim every it: (Text, Text) {
      @guess.has(it) == (old @guess.has(it) or (it.0 == key.0 and shows_guess(stored, it.1)))
    }

    round = stored.read_for_index(@guess)
    for done, guess in round.guesses {
      invariant identical(@answer, old @answer)
      invariant every it: (Text, Text) {
        @guess.has(it)
          == (old @guess.has(it) or (it.0 == key.0 and has_words(round.guesses[..done], it.1)))
      }

      @guess.add((key.0, wording.key(guess.text)))
    }

    if round.revealed_answer() is some(answer) { @answer.add((key.0, wording.key(answer))) }
  }
}

spec fn has_words(guesses: [Guess], words: Text) -> Bool {
  any guess in guesses { wording.key(guess.text) == words }
}

spec fn shows_answer(stored: Private<Round>, words: Text) -> Bool {
  stored.read(private_rows.read_as(stored.owner))?.revealed_answer() is some(answer)
    and wording.key(answer) == words
}

spec fn shows_guess(stored: Private<Round>, words: Text) -> Bool {
  stored.read(private_rows.read_as(stored.owner)) is some(round) and has_words(round.guesses, words)
}

// Whether this round is over, and its answer is the same words as `text`.
pub spec fn State.was_answer(self, circle_id: Text, number: Int, text: Str) -> Bool {
  @rounds.row((circle_id, number)) is some(stored) and shows_answer(stored, wording.key(text))
}

// Whether this round has those words on its grid.
pub spec fn State.was_guess(self, circle_id: Text, number: Int, text: Str) -> Bool {
  @rounds.row((circle_id, number)) is some(stored) and shows_guess(stored, wording.key(text))
}
