// Whether a word has come up in a circle before. This only reads, and no move asks it.
import unicode
import server/backend { User }
import ../share/typed_text { shown }
import ./access
import ./account
import ./state { State }
import ./wording

// `riddle` is the round's number, and `guesser` is a present name.
pub type Repeat = answer(riddle: Int) | guess(guesser: Text, riddle: Int)

export query find(user: User, db: State, circle_id: Text, text: Text) -> Repeat? {
  // Only a member is told, and only of this circle's finished answers and opened guesses.
  claim if succeeds { db.circles.row(circle_id)?.has(user.id) == true }
  claim if succeeds and result is some(:answer(named)) { db.was_answer(circle_id, named, text) }
  claim if succeeds and result is some(:guess(name, named)) {
    db.round_at((circle_id, named)) is some(round)
      and round.guesses.first_where(it => wording.is_same(it.text, text)) is some(first)
      and db.names.row(first.author) is some(saved)
      and name == shown(saved)
  }

  // No riddle is missed. An answer outranks any guess, and otherwise the newest is named.
  claim if succeeds and not unicode.trim(text).is_empty() {
    every number: Int {
      match result {
        some(:answer(named)) => number <= named or not db.was_answer(circle_id, number, text)
        some(:guess(_, named)) => not db.was_answer(circle_id, number, text)
          and (number <= named or not db.was_guess(circle_id, number, text))
        none =>
          not db.was_answer(circle_id, number, text) and not db.was_guess(circle_id, number, text)
      }
    }
  }

  member = access.member(db, user, circle_id)

  // A blank box would match an answer that has only invisible characters.
  if unicode.trim(text).is_empty() { return none }
  if access.last_with_answer(db, member, text) is some(number) { return :answer(number) }

  // A grid has no sealed guess, and its rows are in the order that they were handed in.
  guessed_in = try access.last_with_guess(db, member, text)
  guess = access.round(db, member, guessed_in).guesses
      .first_where(it => wording.is_same(it.text, text))
    else panic("that round has those words")
  Repeat.guess(account.name_of(db, guess.author), guessed_in)
}
