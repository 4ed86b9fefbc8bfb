// What the page can do about a challenge. Each move finds the round's docket, lets it or the
// challenge decide, and saves it.
import calls { CallError }
import server/backend { Now, User }
import ../share/text_types { RemarkInput }
import ./access { Member }
import ./challenge { Challenge, Ruling, Target }
import ./fair_challenge { has_given_up_their_vote }
import ./state { State, treats_dockets_fairly }

// `index` is its place in the round's docket. One that's made again after a lapse gets a new place,
// so a vote or a reply never lands on a reason that its player hasn't read.
pub data ChallengeId { circle_id: Text, round: Int, index: Int }

export mutation make(
  user: User,
  edit db: State,
  now: Now,
  circle_id: Text,
  number: Int,
  target: Target,
  reason: RemarkInput,
) {
  claim changes_only_dockets(old db, db)
  claim if succeeds { treats_dockets_fairly((old db).dockets, db, user.id, now) }

  member = access.member(db, user, circle_id)
  round = access.round(db, member, number)
  var docket = access.docket(db, member, number)
  docket.add(round, member.id, target, reason, member.circle.jury_pool(), now)
  proof state.making_is_fair(
    member.circle,
    round,
    state.docket_at(db.dockets, (circle_id, number)),
    docket,
    now,
  )
  access.put_docket(edit db, member, number, docket)
}

export mutation reply(user: User, edit db: State, id: ChallengeId, text: RemarkInput) {
  claim changes_only_dockets(old db, db)
  claim every now: Moment {
    fails or treats_dockets_fairly((old db).dockets, db, user.id, now)
  }

  member = access.member(db, user, id.circle_id)
  round = access.round(db, member, id.round)
  _ = hear(edit db, member, id, (edit it) => it.add_reply(member.id, round.riddler, text))
}

// Returns the ruling, if this was the last vote.
export mutation vote(user: User, edit db: State, id: ChallengeId, agrees: Bool) -> Ruling? {
  claim changes_only_dockets(old db, db)
  claim every now: Moment {
    fails or treats_dockets_fairly((old db).dockets, db, user.id, now)
  }

  member = access.member(db, user, id.circle_id)
  hear(edit db, member, id, (edit it) => {
    spec was = it
    it.vote(member.id, agrees)
    proof state.voting_is_fair(member.circle, was, it, member.id)
  })
}

// Returns the ruling. Unlike going on in a round, this makes nobody sit out.
export mutation count(user: User, edit db: State, now: Now, id: ChallengeId) -> Ruling? {
  claim changes_only_dockets(old db, db)
  claim if succeeds { treats_dockets_fairly((old db).dockets, db, user.id, now) }

  member = access.member(db, user, id.circle_id)
  hear(edit db, member, id, (edit it) => {
    spec was = it
    it.count_without_the_late(member.id, now)
    proof state.counting_is_fair(member.circle, was, it, member.id, now)
  })
}

// Takes a player whom `membership.let_go` has unseated off every jury, which may bring a ruling.
pub fn excuse_juror(edit db: State, member: Member, leaver: Text) {
  proved require member.reads_own_circle()
  proved require db.circles.row(member.circle_id) is some(circle)
    and has_given_up_their_vote(circle, leaver, member.id)
  claim changes_only_dockets(old db, db)
  claim db.is_off_every_jury(member.circle_id, leaver)
  claim every now: Moment { treats_dockets_fairly((old db).dockets, db, member.id, now) }
  claim every key: (Text, Int) {
    key.0 == member.circle_id or identical(db.dockets.row(key), (old db).dockets.row(key))
  }

  numbers = access.rounds_under_challenge(db, member)
  for done, number in numbers {
    invariant changes_only_dockets(old db, db)
    invariant state.has_excused_in(
      (old db).dockets,
      db.dockets,
      member.circle_id,
      leaver,
      numbers[..done],
    )

    var docket = access.docket(db, member, number)
    prove not numbers[..done].has(number)
    prove identical(state.docket_at((old db).dockets, (member.circle_id, number)), some(docket))
    docket.excuse(leaver)
    access.put_docket(edit db, member, number, docket)
  }

  proof state.excusing_all_is_fair(old db, db, member.circle_id, leaver, member.id, numbers)
}

fn hear(
  edit db: State,
  member: Member,
  id: ChallengeId,
  make_move: fn(edit Challenge) fails CallError,
) -> Ruling? {
  var docket = access.docket(db, member, id.round)
  if not (0 <= id.index < docket.challenges.size) {
    fail calls.not_found("This riddle has no such challenge.")
  }

  spec was = docket
  make_move(edit docket.challenges[id.index])
  ruling = docket.challenges[id.index].ruling()
  proof state.one_change_decides(
    member.circle,
    db.round_at((member.circle_id, id.round)),
    was,
    docket,
    id.index,
  )
  access.put_docket(edit db, member, id.round, docket)
  ruling
}

// No round, finished or in play, is touched, and nor is anyone's seat.
spec fn changes_only_dockets(before: State, after: State) -> Bool {
  identical(after, State { ..before, dockets: after.dockets })
}
