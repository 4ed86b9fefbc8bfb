// The store's rules about rounds. fair_play.stet spells out those that are about one move.
part of state

fn keep_round_rules(change: Change, edit tx: saved_state.Tx) {
  var kept = tx.keeps_rule("only a circle's members play in it", change.plays_as_a_member())
  proved require kept

  kept =
    tx.keeps_rule("the answer, the lines and the guesses are never edited", change.keeps_history())
  proved require kept

  kept = tx.keeps_rule(
    "only the riddler posts a line or accepts a guess",
    change.all_moves(move => move.leaves_the_riddle_to_its_riddler(change.player)),
  )
  proved require kept

  kept = tx.keeps_rule(
    "only the riddler, or their absence, ends a round early",
    change.all_moves(move => move.ends_fairly(change.player, change.now)),
  )
  proved require kept

  kept = tx.keeps_rule(
    "only a vote goes on without the riddler",
    change.all_moves(move => move.ends_without_its_riddler()),
  )
  proved require kept

  kept = tx.keeps_rule(
    "nobody guesses or votes for someone else",
    change.all_moves(move => move.speaks_only_for(change.player)),
  )
  proved require kept

  kept = tx.keeps_rule(
    "nobody who is playing is left out of a line",
    change.all_moves(move => move.waits_for_all_who_play()),
  )
  proved require kept

  kept = tx.keeps_rule(
    "a guesser is only dropped if they go or are late",
    change.all_moves(move => move.drops_only_the_absent(change.player, change.now)),
  )
  proved require kept

  kept = tx.keeps_rule(
    "each step gets its full time",
    change.all_moves(move => move.gives_full_time(change.now)),
  )
  proved require kept
}

// This counts someone who joins or leaves in the same change.
fn Change.plays_as_a_member(self) -> Bool {
  @after.rounds.all_changes(@before.rounds, (key, _, _) => {
    @before.circles.get(key.0)?.has(@player) == true
      or @after.circles.get(key.0)?.has(@player) == true
  })
}

fn Change.keeps_history(self) -> Bool {
  @after.rounds.all_changes(@before.rounds, (_, earlier, later) => {
    stored = earlier else return true
    reader = private_rows.read_as(stored.owner)
    stored.read(reader) is some(was) and later?.read(reader)?.continues(was) == true
  })
}

// Whether `rule` is true of each round that was started or changed.
fn Change.all_moves(self, rule: fn(Move) -> Bool) -> Bool {
  @after.rounds.all_changes(@before.rounds, (key, earlier, later) => {
    reader = private_rows.read_as(key.0)
    circle = @after.circles.get(key.0) else return false
    round = later?.read(reader) else return false
    rule(Move { circle, earlier: earlier?.read(reader), later: round })
  })
}
