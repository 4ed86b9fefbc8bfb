// Whether a word has come up in a circle before. This only reads, and no move asks it.
import unicode
import server/backend { User }
import ./access { Member }
import ./account
import ./round { Round }
import ./state { State }
import ./wording

// `riddle` is the round's number, and `guesser` is a present name.
pub type Repeat = answer(riddle: Int) | guess(guesser: Text, riddle: Int)

// An answer outranks any guess, and otherwise the newest riddle is named.
export query find(user: User, db: State, circle_id: Text, text: Text) -> Repeat? {
  member = access.member(db, user, circle_id)

  // This would match an answer that has only invisible characters.
  if unicode.trim(text).is_empty() { return none }
  if access.last_with_answer(db, member, text) is some(number) { return :answer(number) }

  if access.round_in_play(db, member) is some((number, round))
      and first_guess(db, number, round, text) is some(found) {
    return found
  }

  finished = try access.last_with_guess(db, member, text)
  first_guess(db, finished, access.round(db, member, finished), text)
}

// The grid has no sealed guess, and its rows are in the order that they were handed in.
fn first_guess(db: State, number: Int, round: Round, text: Str) -> Repeat? {
  guess = try round.guesses.first_where(it => wording.is_same(it.text, text))
  Repeat.guess(account.name_of(db, guess.author), number)
}
