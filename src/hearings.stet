// Challenges as one player sees them.
import server/backend { Now, User }
import ../share/typed_text { shown }
import ./access { Member }
import ./account
import ./challenge { Challenge, Ruling, Target }
import ./challenges { ChallengeId }
import ./docket { Docket }
import ./round { Round }
import ./state { State }

// `disputed` is the line's or the near miss's own words. `ruling` is none while it's open.
pub data Hearing {
  key id: ChallengeId,
  challenger: Text,
  riddler: Text,
  answer: Text?,
  target: Target,
  disputed: Text,
  reason: Text,
  reply: Text?,
  awaited: List<Text>,
  is_my_move: Bool,
  may_reply: Bool,
  deadline: Moment,
  is_overdue: Bool,
  ruling: Ruling?,
}

// Something that this player may challenge.
pub data Offer { circle_id: Text, round: Int, target: Target, disputed: Text }

// Every challenge in the circle that has yet to get its ruling, from the oldest round on.
export query open(user: User, db: State, now: Now, circle_id: Text) -> List<Hearing> {
  member = access.member(db, user, circle_id)
  var hearings = List<Hearing>()
  for number in access.rounds_under_challenge(db, member) {
    (round, docket) = (access.round(db, member, number), access.docket(db, member, number))
    hearings.extend(
      show_all(db, member, number, round, docket, now).filter(it => it.ruling is none)
    )
  }

  hearings
}

pub fn show_all(
  db: State,
  member: Member,
  number: Int,
  round: Round,
  docket: Docket,
  now: Moment,
) -> List<Hearing> {
  List.filled_by(docket.challenges.size, index => {
    id = ChallengeId { circle_id: member.circle_id, round: number, index }
    show(db, member.id, id, round, docket.challenges[index], now)
  })
}

pub fn show(
  db: State,
  viewer: Str,
  id: ChallengeId,
  round: Round,
  challenge: Challenge,
  now: Moment,
) -> Hearing {
  Hearing {
    id,
    challenger: account.name_of(db, challenge.challenger),
    riddler: account.name_of(db, round.riddler),
    answer: round.answer_for(viewer).map(answer => shown(answer)),
    target: challenge.target,
    disputed: shown(words_of(round, challenge.target)),
    reason: shown(challenge.reason),
    reply: challenge.reply.map(reply => shown(reply)),
    awaited: challenge.awaited.map(juror => account.name_of(db, juror)),
    is_my_move: challenge.awaited.has(viewer),
    may_reply: viewer == round.riddler and challenge.is_open() and challenge.reply is none,
    deadline: challenge.deadline(),
    is_overdue: challenge.is_open() and now >= challenge.deadline(),
    ruling: challenge.ruling(),
  }
}

pub fn offers(
  member: Member,
  number: Int,
  round: Round,
  docket: Docket,
  now: Moment,
) -> List<Offer> {
  docket.targets_for(round, member.id, now).map(target => Offer {
    circle_id: member.circle_id,
    round: number,
    target,
    disputed: shown(words_of(round, target)),
  })
}

fn words_of(round: Round, target: Target) -> Text {
  match target {
    :line(number) => round.lines[number - 1]
    :near_miss => round.guesses.first_where(it => it.verdict == :accepted)?.text
      else panic("only an accepted guess can be challenged")
  }
}
