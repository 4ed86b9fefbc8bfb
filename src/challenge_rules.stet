// The store's rules about challenges. fair_challenge.stet spells out those about one at a time.
part of state

fn keep_challenge_rules(change: Change, edit tx: saved_state.Tx) {
  var kept =
    tx.keeps_rule("only a member decides whether they're on juries", change.keeps_jury_pool())
  proved require kept

  kept = tx.keeps_rule("only a circle's members touch its challenges", change.judges_as_a_member())
  proved require kept

  // Direct proofs of the next six didn't finish, so they're only guarded by name. The routes prove
  // the same things in the form below them. If you change one, change jury_proofs.stet to match.
  tx.guard_rule("a challenge and its ruling are never edited", change.keeps_challenges())
  tx.guard_rule(
    "a round is only challenged for two days after it ends",
    change.all_challenges(it => it.is_in_time(change.now)),
  )
  tx.guard_rule(
    "a jury is all who may judge and have no stake",
    change.all_challenges(it => it.has_a_fair_jury()),
  )
  tx.guard_rule(
    "nobody challenges, replies or judges for someone else",
    change.all_challenges(it => it.speaks_only_for(change.player)),
  )
  tx.guard_rule(
    "a juror is only dropped if they go or are late",
    change.all_challenges(it => it.drops_only_those_who_go(change.player, change.now)),
  )
  tx.guard_rule("no jury waits for someone who has gone", change.excuses_leavers())

  if not tx.skips_proof {
    proved require treats_dockets_fairly(
      change.before.dockets, change.after, change.player, change.now,
    )
    proved require every id: Text, juror: Text {
      if goes(change.before.circles.row(id), change.after.circles.row(id), juror, change.player) {
        change.after.is_off_every_jury(id, juror)
      }
    }
  }
}

// Short of removing them, nothing that the player does keeps another member off new juries, or puts
// them back on.
fn Change.keeps_jury_pool(self) -> Bool {
  @after.circles.all_changes(@before.circles, (_, earlier, later) => {
    was = earlier else return true
    circle = later else return true
    circle.seats.all(
      seat => seat.player == @player or circle.may_judge(seat.player) == was.may_judge(seat.player)
    )
  })
}

fn Change.judges_as_a_member(self) -> Bool {
  @after.dockets.all_changes(@before.dockets, (key, _, _) => {
    @before.circles.get(key.0)?.has(@player) == true
  })
}

fn Change.keeps_challenges(self) -> Bool {
  @after.dockets.all_changes(@before.dockets, (key, earlier, later) => {
    reader = private_rows.read_as(key.0)
    was = earlier?.read(reader) else return true
    later?.read(reader)?.continues(was) == true
  })
}

// Whoever chooses to sit out, leaves or is removed is off every jury by the end of the same change.
fn Change.excuses_leavers(self) -> Bool {
  @after.circles.all_changes(@before.circles, (id, earlier, later) => {
    @after.dockets.all_with_key(it => it.open, id).keys().all(key => {
      stored = @after.dockets.get(key) else return true
      docket = stored.read(private_rows.read_as(id)) else return true
      docket.challenges.all(
        challenge => challenge.awaited.all(juror => not goes(earlier, later, juror, @player))
      )
    })
  })
}

// Whether `rule` is true of each challenge in each docket that was started or changed.
fn Change.all_challenges(self, rule: fn(ChallengeChange) -> Bool) -> Bool {
  @after.dockets.all_changes(@before.dockets, (key, earlier, later) => {
    reader = private_rows.read_as(key.0)
    circle = @after.circles.get(key.0) else return false
    stored_round = @after.rounds.get(key)
    docket = later?.read(reader) else return false
    every i, challenge in docket.challenges {
      rule(ChallengeChange {
        circle,
        round: stored_round?.read(reader),
        earlier: earlier?.read(reader)?.challenges.get(i),
        later: challenge,
      })
    }
  })
}

// Whether `player`'s change takes a juror out of the circle, or is that juror's own sitting out.
fn goes(earlier: Circle?, later: Circle?, juror: Str, player: Str) -> Bool {
  is_out = earlier?.has(juror) == true and later?.has(juror) != true
  sits_out = earlier?.may_judge(juror) == true and later?.may_judge(juror) != true
  is_out or (sits_out and juror == player)
}
