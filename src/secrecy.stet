// Proves that a round's secrets make no difference to the board that a player is sent, or to
// whether their move is refused.
part of round

// Nothing calls this. It shows the board for any two rounds that differ only in what's hidden from
// the viewer, and claims that they're the same.
pub fn board_keeps_secrets(
  db: State,
  viewer: Member,
  number: Int,
  docket: Docket,
  now: Moment,
  first: Round,
  second: Round,
) -> ProofOnly<Bool> fails nothing {
  proved require differ_only_in_secrets(first, second, viewer.id)
  claim result

  // Apart from `answer_for`, the board reaches the private fields only through these two.
  prove identical(first.handed_in(), second.handed_in())
  prove first.sealed_by(viewer.id) == second.sealed_by(viewer.id)
  first_board = board.show(db, viewer, number, first, docket, now)
  second_board = board.show(db, viewer, number, second, docket, now)
  proof_only(identical(first_board, second_board))
}

// Each move that can be refused.
pub type Attempt =
  | guess(PhraseInput?)
  | vote(List<Vote>)
  | add_line(LineInput, playing: List<Text>)
  | accept(row: Int)
  | reveal_answer
  | move_on(named: List<Text>)

// Nothing calls this either. A move is taken in both rounds, or refused in the same words.
pub fn refusals_keep_secrets(
  player: Str,
  attempt: Attempt,
  now: Moment,
  first: Round,
  second: Round,
) -> ProofOnly<Bool> fails nothing {
  proved require differ_only_in_secrets(first, second, player)
  claim result

  prove first.has_guessed(player) == second.has_guessed(player)
  prove first.has_voted(player) == second.has_voted(player)
  prove identical(first.handed_in(), second.handed_in())
  first_refusal = refusal(first, player, attempt, now)
  second_refusal = refusal(second, player, attempt, now)
  proof_only(identical(first_refusal, second_refusal))
}

fn refusal(take round: Round, player: Str, attempt: Attempt, now: Moment) -> calls.CallError? {
  {
    match attempt {
      :guess(text) => round.guess(player, text, now)
      :vote(votes) => round.vote(player, votes, now)
      :add_line(line, playing) => round.add_line(player, line, playing, now)
      :accept(row) => round.accept(player, row, now)
      :reveal_answer => round.reveal_answer(player, now)
      :move_on(named) => _ = round.move_on(player, named, now)
    }
  } catch error {
    return error
  }

  none
}

// The secrets are the answer, what anyone else has sealed, and what's on the ballots. Who has
// handed one in isn't secret.
spec fn differ_only_in_secrets(first: Round, second: Round, viewer: Str) -> Bool {
  is_answer_secret = viewer != first.riddler and first.stage is :guessing | :voting | :riddling
  identical(second, Round {
    ..first,
    answer: second.answer,
    sealed: second.sealed,
    ballots: second.ballots,
  })
    and (is_answer_secret or first.answer == second.answer)
    and first.sealed.size == second.sealed.size
    and first.ballots.size == second.ballots.size
    and every i in 0..first.sealed.size {
      first.sealed[i].author == second.sealed[i].author
        and (first.sealed[i].author != viewer or first.sealed[i] == second.sealed[i])
    }
    and every i in 0..first.ballots.size { first.ballots[i].voter == second.ballots[i].voter }
}
