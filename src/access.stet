// Who may see and do what. Queries and mutations get their rows from these functions, and don't
// test the user themselves.
import calls
import server/backend { User }
import server/private_rows { Private, Reader }
import server/store
import ./circle { Circle }
import ./docket { Docket }
import ./round { Round }
import ./state { State }
import ./wording

// A user in one of their circles. Only this module can make one, so the check can't be skipped.
pub check Member {
  pub readonly id: Text,
  pub readonly circle_id: Text,
  pub readonly circle: Circle,
  reader: Reader,
}

pub spec fn Member.reads_own_circle(self) -> Bool { @reader.owner == @circle_id }

// A stranger gets the same answer whether or not the circle exists.
pub fn member(db: State, user: User, circle_id: Str) -> Member {
  claim if succeeds {
    result.id == user.id
      and result.reader.owner == circle_id
      and db.circles.row(circle_id) is some(saved)
      and saved.seats.any(seat => seat.player == user.id)
  }

  if db.circles.get(circle_id) is some(circle) and circle.has(user.id) {
    return Member { id: user.id, circle_id, circle, reader: private_rows.read_as(circle_id) }
  }

  fail calls.not_found("You aren't in this circle. Ask a friend who is for its invitation link.")
}

pub fn circle_ids(db: State, user: User) -> List<Text> {
  db.circles.all_with_key(it => it.member, user.id).keys()
}

pub fn Member.is_host(self) -> Bool { @circle.is_host(@id) }

pub fn host(db: State, user: User, circle_id: Str) -> Member {
  claim if succeeds {
    result.id == user.id
      and result.circle_id == circle_id
      and result.reader.owner == circle_id
      and db.circles.row(circle_id) is some(saved)
      and identical(result.circle, saved)
      and saved.is_host(user.id)
  }

  found = member(db, user, circle_id)
  if not found.is_host() { fail calls.forbidden("Only the circle's host can do that.") }
  found
}

// Anyone who has a circle's invitation may see who is in it, and join. Returns its id too.
pub fn invited_to(db: State, invitation: Str) -> (Text, Circle) {
  db.circles.find(it => it.invitation, invitation)
    else fail calls.not_found("This invitation no longer works. Ask your friend for a new link.")
}

// ## Rounds
// Any member gets a circle's rounds. Each Round then keeps its own secrets, and checks each move.

pub fn round_count(db: State, member: Member) -> Int { db.rounds.count_under(member.circle_id) }

pub fn round(db: State, member: Member, number: Int) -> Round {
  if db.rounds.get((member.circle_id, number)) is some(stored)
      and stored.read(member.reader) is some(found) {
    return found
  }

  fail calls.not_found("This circle has no such riddle.")
}

// Goes from the oldest to the newest. Look inside each with `Member.open`, which doesn't copy it.
pub inline fn each_round(db: State, member: Member) -> store.Iter<(Text, Int), Private<Round>> {
  from db

  db.rounds.all().under(member.circle_id)
}

pub fn Member.open(self, stored: Private<Round>) -> read Round? {
  from stored

  stored.read(@reader)
}

// The round that isn't over yet, with its number. Only the newest can be.
pub fn round_in_play(db: State, member: Member) -> (Int, Round)? {
  number = round_count(db, member)
  if number == 0 { return none }
  newest = round(db, member, number)
  if newest.stage.is_over() { none } else { (number, newest) }
}

pub fn finished_count(db: State, member: Member) -> Int {
  claim if succeeds and db.is_valid() and member.reader.owner == member.circle_id {
    every number in 1..=result { db.has_finished(member.circle_id, number) }
  }

  count = round_count(db, member)
  is_in_play = round_in_play(db, member) is not none
  proof if count > 0 and db.is_valid() { state.older_rounds_are_over(db, member.circle_id, count) }
  if is_in_play { count - 1 } else { count }
}

// The number of the newest finished round whose answer is the same words as `text`.
pub fn last_with_answer(db: State, member: Member, text: Str) -> Int? {
  claim if result is some(last) { db.was_answer(member.circle_id, last, text) }
  claim every number: Int {
    if db.was_answer(member.circle_id, number, text) { result is some(last) and number <= last }
  }

  words = (member.circle_id, wording.key(text))
  db.rounds.all_with_key(it => it.answer, words).keys().map(key => key.1).max()
}

// The number of the newest round that has those words on its grid.
pub fn last_with_guess(db: State, member: Member, text: Str) -> Int? {
  claim if result is some(last) { db.was_guess(member.circle_id, last, text) }
  claim every number: Int {
    if db.was_guess(member.circle_id, number, text) { result is some(last) and number <= last }
  }

  words = (member.circle_id, wording.key(text))
  db.rounds.all_with_key(it => it.guess, words).keys().map(key => key.1).max()
}

pub fn add_round(edit db: State, member: Member, take round: Round) {
  db.rounds.insert(
    (member.circle_id, round_count(db, member) + 1),
    Private(member.circle_id, round),
  )
}

pub fn put_round(edit db: State, member: Member, number: Int, take round: Round, now: Moment) {
  // A vote outlasts a riddler who goes, and whichever move has it counted then ends the round.
  if not member.circle.has(round.riddler) { round.lose_riddler(now) }
  db.rounds.put((member.circle_id, number), Private(member.circle_id, round))
}

// ## Challenges
// Any member gets a round's docket too. Each Challenge then keeps its own votes secret.

pub fn docket(db: State, member: Member, number: Int) -> Docket {
  stored = db.dockets.get((member.circle_id, number)) else return Docket {}
  stored.read(member.reader) else panic("a docket belongs to its circle")
}

// The numbers of the rounds that have an open challenge, oldest first.
pub fn rounds_under_challenge(db: State, member: Member) -> List<Int> {
  claim every number: Int {
    if db.is_under_challenge((member.circle_id, number)) { result.has(number) }
  }

  claim every number in result { db.dockets.row((member.circle_id, number)) is not none }

  claim every i in 0..result.size {
    every j in 0..i { result[j] != result[i] }
  }

  db.dockets.all_with_key(it => it.open, member.circle_id).keys().map(key => key.1)
}

pub fn put_docket(edit db: State, member: Member, number: Int, take docket: Docket) {
  db.dockets.put((member.circle_id, number), Private(member.circle_id, docket))
}
