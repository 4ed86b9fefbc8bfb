// What claims and proofs say of saved rounds. None of this runs.
part of state

pub spec fn State.round_at(self, key: (Text, Int)) -> Round? {
  stored = @rounds.row(key) else return none
  stored.read(private_rows.read_as(key.0))
}

// All that the store's rules need to know of a round once `member`'s call has brought someone into
// it, or taken `gone` out. Claiming this keeps the round's own moves out of each route's proof.
pub spec fn comes_and_goes_fairly(
  before: State,
  after: State,
  key: (Text, Int),
  member: Member,
  gone: [Text],
  now: Moment,
) -> Bool {
  if identical(after.rounds.row(key), before.rounds.row(key)) { return true }
  earlier = before.round_at(key) else return false
  later = after.round_at(key) else return false
  has_riddler = member.circle.has(later.riddler) and not gone.has(later.riddler)
  key.0 == member.circle_id
    and later.continues(earlier)
    and later.lines.size == earlier.lines.size
    and later.has_accepted() == earlier.has_accepted()
    and later.adds_only_from(earlier, member.id)
    and (later.since == now or (later.stage == earlier.stage and later.since == earlier.since))
    and (if has_riddler {
      not later.stage.is_unsolved()
    } else {
      later.stage == :voting or later.stage.is_over()
    })
    and every guesser in earlier.guessers { gone.has(guesser) or later.guessers.has(guesser) }
}
