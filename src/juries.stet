// The store's rules about challenges. fair_challenge.stet has those that are about one at a time.
part of state

fn challenges_continue(before: State, after: State) -> Bool {
  after.dockets.all_changes(before.dockets, (key, earlier, later) => {
    reader = private_rows.read_as(key.0)
    was = earlier?.read(reader) else return true
    later?.read(reader)?.continues(was) == true
  })
}

// Whether `rule` is true of each challenge in each docket that was started or changed.
fn all_challenge_changes(before: State, after: State, rule: fn(ChallengeChange) -> Bool) -> Bool {
  after.dockets.all_changes(before.dockets, (key, earlier, later) => {
    reader = private_rows.read_as(key.0)
    circle = after.circles.get(key.0) else return false
    stored_round = after.rounds.get(key)
    docket = later?.read(reader) else return false
    every i, challenge in docket.challenges {
      rule(ChallengeChange {
        circle,
        round: stored_round?.read(reader),
        earlier: earlier?.read(reader)?.challenges.get(i),
        later: challenge,
      })
    }
  })
}

// Short of removing them, nothing that `player` does keeps another member off new juries, or puts
// them back on.
fn judges_by_own_choice(before: State, after: State, player: Str) -> Bool {
  after.circles.all_changes(before.circles, (_, earlier, later) => {
    was = earlier else return true
    circle = later else return true
    circle.seats.all(
      seat => seat.player == player or circle.may_judge(seat.player) == was.may_judge(seat.player)
    )
  })
}

// Whoever chooses to sit out, leaves or is removed is off every jury by the end of the same change.
fn leavers_are_excused(before: State, after: State, player: Str) -> Bool {
  after.circles.all_changes(before.circles, (id, earlier, later) => {
    after.dockets.all_with_key(it => it.open, id).keys().all(key => {
      stored = after.dockets.get(key) else return true
      docket = stored.read(private_rows.read_as(id)) else return true
      docket.challenges.all(
        challenge => challenge.awaited.all(juror => not goes(earlier, later, juror, player))
      )
    })
  })
}

// Whether `player`'s change takes a juror out of the circle, or is that juror's own sitting out.
fn goes(earlier: Circle?, later: Circle?, juror: Str, player: Str) -> Bool {
  is_out = earlier?.has(juror) == true and later?.has(juror) != true
  sits_out = earlier?.may_judge(juror) == true and later?.may_judge(juror) != true
  is_out or (sits_out and juror == player)
}
