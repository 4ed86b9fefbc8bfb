// A circle plays one round at a time. The book and `access.round_in_play` rely on that.
part of state

// A circle's rounds count up from 1 with no gaps, and each that has one after it is over.
pub spec fn State.is_valid(self) -> Bool {
  every circle_id: Text, number: Int {
    if @rounds.row((circle_id, number)) is not none {
      number == 1 or (number > 1 and @has_finished(circle_id, number - 1))
    }
  }
}

pub spec fn State.has_finished(self, circle_id: Text, number: Int) -> Bool {
  @rounds.row((circle_id, number)) is some(stored) and is_over(stored, circle_id)
}

pub proof fn new_state_is_valid() { claim State {}.is_valid() }

pub proof fn older_rounds_are_over(db: State, circle_id: Text, newest: Int) {
  require db.is_valid() and db.rounds.row((circle_id, newest)) is not none
  claim every number in 1..newest { db.has_finished(circle_id, number) }

  if newest > 1 { older_rounds_are_over(db, circle_id, newest - 1) }
}

// Tests `is_valid` around one row, so that a change needn't read them all.
fn State.is_in_place(self, circle_id: Text, number: Int) -> Bool {
  stored = @rounds.get((circle_id, number)) else return false
  follows_on = number == 1
    or (number > 1
      and @rounds.get((circle_id, number - 1)) is some(previous)
      and is_over(previous, circle_id))
  is_newest = number.checked_add(1) is some(next) and not @rounds.has((circle_id, next))
  follows_on and (is_newest or is_over(stored, circle_id))
}

fn is_over(stored: Private<Round>, circle_id: Str) -> Bool {
  claim never panics

  stored.read(private_rows.read_as(circle_id)) is some(round) and round.stage.is_over()
}
