// What the scoreboard's claims mean by a player's points. None of this runs.
part of scores

type Source = fits | answers | riddles | challenges
type Rounds = SpecMap<(Text, Int), Private<Round>>

spec fn is_wrong_or_overturned(guess: Guess, docket: Docket) -> Bool {
  guess.verdict == :wrong
    or (guess.verdict == :accepted and any it in docket.challenges {
      it.target == :near_miss and it.ruling()?.outcome == :upheld
    })
}

spec fn earned(round: Round, docket: Docket, player: Str, source: Source) -> Int {
  match source {
    :fits => round.guesses.sum(it => if it.author == player and is_wrong_or_overturned(it, docket) {
      it.lines_fitted()
    } else {
      0
    })
    :answers => round.guesses.sum(
      it => if it.author == player and not is_wrong_or_overturned(it, docket) { 6 } else { 0 }
    )
    :riddles => if round.riddler == player { docket.riddler_points(round) } else { 0 }
    :challenges => -docket.cost_to(player)
  }
}

spec fn earned_in(
  db: State,
  key: (Text, Int),
  stored: Private<Round>,
  circle_id: Text,
  player: Str,
  source: Source,
) -> Int {
  reader = private_rows.read_as(circle_id)
  round = stored.read(reader) else return 0
  earned(round, db.dockets.row(key)?.read(reader) else Docket {}, player, source)
}

spec fn total(db: State, rounds: Rounds, circle_id: Text, player: Str, source: Source) -> Int {
  rounds.entry_list().sum(entry => earned_in(db, entry.key, entry.value, circle_id, player, source))
}

spec fn Standing.share(self, source: Source) -> Int {
  match source {
    :fits => @from_fits
    :answers => @from_answers
    :riddles => @from_riddles
    :challenges => @from_challenges
  }
}

// Whether its figures are the totals of a circle's rounds, apart from those that are `left` to add.
spec fn Standing.adds_up(self, db: State, circle_id: Text, rounds: Rounds, left: Rounds) -> Bool {
  @points == @from_fits + @from_answers + @from_riddles + @from_challenges
    and every source: Source {
      @share(source)
        == total(db, rounds, circle_id, @id, source) - total(db, left, circle_id, @id, source)
    }
}

// Whether it's `earlier` with one more round added.
spec fn Standing.is_after(self, earlier: Standing, round: Round, docket: Docket) -> Bool {
  @id == earlier.id
    and @latest
      == earned(round, docket, @id, :fits)
        + earned(round, docket, @id, :answers)
        + earned(round, docket, @id, :riddles)
        + earned(round, docket, @id, :challenges)
    and @points == earlier.points + @latest
    and @from_fits == earlier.from_fits + earned(round, docket, @id, :fits)
    and @from_answers == earlier.from_answers + earned(round, docket, @id, :answers)
    and @from_riddles == earlier.from_riddles + earned(round, docket, @id, :riddles)
    and @from_challenges == earlier.from_challenges + earned(round, docket, @id, :challenges)
}

proof fn total_without(db: State, rounds: Rounds, key: (Text, Int), circle_id: Text, player: Text) {
  claim if rounds.get(key) is some(stored) {
    every source: Source {
      total(db, rounds.without(key), circle_id, player, source)
        == total(db, rounds, circle_id, player, source)
          - earned_in(db, key, stored, circle_id, player, source)
    }
  }
}
