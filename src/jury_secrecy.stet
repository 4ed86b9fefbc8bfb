// Proves that how the jurors voted makes no difference to what a player is shown of a challenge, or
// to whether their move is refused, beyond the count in its ruling.
part of challenge

// Nothing calls this. It shows two challenges that differ only in their votes, and claims that they
// look the same. The scores, the card, the grid and the book go by the ruling.
pub fn hearing_keeps_secrets(
  db: State,
  viewer: Str,
  id: ChallengeId,
  round: Round,
  now: Moment,
  first: Challenge,
  second: Challenge,
) -> ProofOnly<Bool> fails nothing {
  proved require differ_only_in_votes(first, second)
  claim result
  claim first.ruling() == second.ruling()

  first_hearing = hearings.show(db, viewer, id, round, first, now)
  second_hearing = hearings.show(db, viewer, id, round, second, now)
  proof_only(identical(first_hearing, second_hearing))
}

// Each move that can be refused.
pub type Attempt = reply(RemarkInput, riddler: Text) | vote(agrees: Bool) | count

// Nothing calls this either. A move is taken in both challenges, or refused in the same words.
pub fn refusals_keep_secrets(
  player: Str,
  attempt: Attempt,
  now: Moment,
  first: Challenge,
  second: Challenge,
) -> ProofOnly<Bool> fails nothing {
  proved require differ_only_in_votes(first, second)
  claim result

  first_refusal = refusal(first, player, attempt, now)
  second_refusal = refusal(second, player, attempt, now)
  proof_only(identical(first_refusal, second_refusal))
}

fn refusal(
  take challenge: Challenge,
  player: Str,
  attempt: Attempt,
  now: Moment,
) -> calls.CallError? {
  {
    match attempt {
      :reply(text, riddler) => challenge.add_reply(player, riddler, text)
      :vote(agrees) => challenge.vote(player, agrees)
      :count => challenge.count_without_the_late(player, now)
    }
  } catch error {
    return error
  }

  none
}

// Who has voted isn't secret, and nor is the count once no juror is left to vote.
spec fn differ_only_in_votes(first: Challenge, second: Challenge) -> Bool {
  identical(second, Challenge { ..first, votes: second.votes })
    and first.votes.size == second.votes.size
    and every i in 0..first.votes.size { first.votes[i].juror == second.votes[i].juror }
    and (first.is_open()
      or first.votes.count(it => it.agrees) == second.votes.count(it => it.agrees))
}
