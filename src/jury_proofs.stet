// How it's proved that no route breaks the rules in challenge_rules.stet. Code that edits dockets
// claims the opaque functions here, which keeps the details out of its route's proof. None of this
// runs.
part of state

pub spec fn docket_at(dockets: Dockets, key: (Text, Int)) -> Docket? {
  stored = dockets.row(key) else return none
  stored.read(private_rows.read_as(key.0))
}

pub spec fn State.is_under_challenge(self, key: (Text, Int)) -> Bool {
  docket_at(@dockets, key) is some(docket) and docket.has_open_challenge()
}

pub spec fn State.is_off_every_jury(self, circle_id: Text, juror: Text) -> Bool {
  opaque

  every number: Int {
    if docket_at(@dockets, (circle_id, number)) is some(docket) { not docket.waits_for(juror) }
  }
}

pub spec fn treats_dockets_fairly(
  before: Dockets,
  after: State,
  player: Text,
  now: Moment,
) -> Bool {
  opaque

  every key: (Text, Int) { is_treated_fairly(before, after, key, player, now) }
}

pub spec fn is_treated_fairly(
  before: Dockets,
  after: State,
  key: (Text, Int),
  player: Text,
  now: Moment,
) -> Bool {
  identical(after.dockets.row(key), before.row(key))
    or (after.circles.row(key.0) is some(circle)
      and docket_at(after.dockets, key) is some(docket)
      and follows_fairly(circle, after.round_at(key), docket_at(before, key), docket, player, now))
}

pub spec fn follows_fairly(
  circle: Circle,
  round: Round?,
  earlier: Docket?,
  later: Docket,
  player: Text,
  now: Moment,
) -> Bool {
  later.challenges.size >= (earlier?.challenges.size else 0)
    and every i, challenge in later.challenges {
      is_fair_change(circle, round, earlier?.challenges.get(i), challenge, player, now)
    }
}

pub spec fn is_fair_change(
  circle: Circle,
  round: Round?,
  earlier: Challenge?,
  later: Challenge,
  player: Text,
  now: Moment,
) -> Bool {
  opaque

  change = ChallengeChange { circle, round, earlier, later }
  (if earlier is some(was) { later.continues(was) })
    and change.is_in_time(now)
    and change.has_a_fair_jury()
    and change.speaks_only_for(player)
    and change.drops_only_those_who_go(player, now)
}

proof fn leaving_alone_is_fair(circle: Circle, round: Round?) {
  claim every challenge: Challenge, player: Text, now: Moment {
    is_fair_change(circle, round, challenge, challenge, player, now)
  }
}

// If only one challenge has changed, the docket is treated as fairly as that one is.
pub proof fn one_change_decides(
  circle: Circle,
  round: Round?,
  earlier: Docket,
  later: Docket,
  index: Int,
) {
  require later.challenges.size == earlier.challenges.size and 0 <= index < later.challenges.size
  require every i, challenge in later.challenges {
    i == index or identical(challenge, earlier.challenges[i])
  }

  claim every player: Text, now: Moment {
    if is_fair_change(
      circle,
      round,
      earlier.challenges[index],
      later.challenges[index],
      player,
      now,
    ) {
      follows_fairly(circle, round, earlier, later, player, now)
    }
  }

  leaving_alone_is_fair(circle, round)
}

proof fn excusing_is_fair(
  circle: Circle,
  round: Round?,
  earlier: Docket,
  later: Docket,
  leaver: Text,
  player: Text,
) {
  require later.has_excused(earlier, leaver) and has_given_up_their_vote(circle, leaver, player)
  claim every now: Moment { follows_fairly(circle, round, earlier, later, player, now) }
}

pub proof fn making_is_fair(
  circle: Circle,
  round: Round,
  earlier: Docket?,
  later: Docket,
  now: Moment,
) {
  spec added = later.challenges[later.challenges.size - 1]

  require later.challenges.size > 0 and later.challenges == (earlier?.challenges else []) + [added]
  require round.stage.is_over()
    and now < round.since + 48h
    and added.made == now
    and added.is_untouched()
  require ChallengeChange { circle, round, earlier: none, later: added }.has_a_fair_jury()

  claim follows_fairly(circle, round, earlier, later, added.challenger, now)

  leaving_alone_is_fair(circle, round)
  prove is_fair_change(circle, round, none, added, added.challenger, now)
}

pub proof fn voting_is_fair(circle: Circle, earlier: Challenge, later: Challenge, player: Text) {
  require later.continues(earlier)
    and later.adds_votes_only_from(earlier, player)
    and later.has_vote_from(player)
    and later.reply == earlier.reply
  require every juror in earlier.awaited { juror == player or later.awaited.has(juror) }
  claim every round: Round?, now: Moment {
    is_fair_change(circle, round, earlier, later, player, now)
  }
}

pub proof fn counting_is_fair(
  circle: Circle,
  earlier: Challenge,
  later: Challenge,
  player: Text,
  now: Moment,
) {
  require later.continues(earlier) and later.differs_only_in_awaited(earlier)
  require now >= earlier.made + 24h
  claim every round: Round? { is_fair_change(circle, round, earlier, later, player, now) }
}

// Whether `leaver` has been taken off the juries of these rounds, and no other docket has changed.
pub spec fn has_excused_in(
  before: Dockets,
  after: Dockets,
  circle_id: Text,
  leaver: Text,
  numbers: [Int],
) -> Bool {
  opaque

  every key: (Text, Int) {
    if key.0 == circle_id and numbers.has(key.1) {
      docket_at(before, key) is some(was)
        and docket_at(after, key) is some(docket)
        and docket.has_excused(was, leaver)
    } else {
      identical(after.row(key), before.row(key))
    }
  }
}

pub proof fn excusing_all_is_fair(
  before: State,
  after: State,
  circle_id: Text,
  leaver: Text,
  player: Text,
  numbers: [Int],
) {
  require after.circles.row(circle_id) is some(circle)
    and has_given_up_their_vote(circle, leaver, player)
  require every number: Int {
    if before.is_under_challenge((circle_id, number)) { numbers.has(number) }
  }

  require has_excused_in(before.dockets, after.dockets, circle_id, leaver, numbers)
  claim every now: Moment { treats_dockets_fairly(before.dockets, after, player, now) }
  claim after.is_off_every_jury(circle_id, leaver)
  claim every key: (Text, Int) {
    key.0 == circle_id or identical(after.dockets.row(key), before.dockets.row(key))
  }

  prove every key: (Text, Int), now: Moment {
    is_treated_fairly(before.dockets, after, key, player, now)
  } by {
    if key.0 == circle_id
        and numbers.has(key.1)
        and after.circles.row(circle_id) is some(circle)
        and docket_at(before.dockets, key) is some(was)
        and docket_at(after.dockets, key) is some(docket) {
      excusing_is_fair(circle, after.round_at(key), was, docket, leaver, player)
    }
  }

  prove every number: Int {
    if docket_at(after.dockets, (circle_id, number)) is some(docket) {
      not docket.waits_for(leaver)
    }
  } by {
    cases numbers.has(number)
  }
}
