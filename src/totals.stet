// What the scoreboard's claims mean by a player's points. None of this runs.
part of scores

type Source = fits | answers | riddles
type Rounds = SpecMap<(Text, Int), Private<Round>>

spec fn earned(round: Round, player: Str, source: Source) -> Int {
  match source {
    :fits => round.guesses.sum(it => if it.author == player and it.verdict == :wrong {
      it.points()
    } else {
      0
    })
    :answers =>
      round.guesses.sum(it => if it.author == player and it.verdict != :wrong { 6 } else { 0 })
    :riddles => if round.riddler == player { round.riddler_points() } else { 0 }
  }
}

spec fn earned_in(stored: Private<Round>, circle_id: Text, player: Str, source: Source) -> Int {
  round = stored.read(private_rows.read_as(circle_id)) else return 0
  earned(round, player, source)
}

spec fn total(rounds: Rounds, circle_id: Text, player: Str, source: Source) -> Int {
  rounds.entry_list().sum(entry => earned_in(entry.value, circle_id, player, source))
}

spec fn Standing.share(self, source: Source) -> Int {
  match source {
    :fits => @from_fits
    :answers => @from_answers
    :riddles => @from_riddles
  }
}

// Whether its figures are the totals of a circle's rounds, apart from those that are `left` to add.
spec fn Standing.adds_up(self, circle_id: Text, rounds: Rounds, left: Rounds) -> Bool {
  @points == @from_fits + @from_answers + @from_riddles and every source: Source {
    @share(source) == total(rounds, circle_id, @id, source) - total(left, circle_id, @id, source)
  }
}

// Whether it's `earlier` with one more round added.
spec fn Standing.is_after(self, earlier: Standing, round: Round) -> Bool {
  @id == earlier.id
    and @latest
      == earned(round, @id, :fits) + earned(round, @id, :answers) + earned(round, @id, :riddles)
    and @points == earlier.points + @latest
    and @from_fits == earlier.from_fits + earned(round, @id, :fits)
    and @from_answers == earlier.from_answers + earned(round, @id, :answers)
    and @from_riddles == earlier.from_riddles + earned(round, @id, :riddles)
}

proof fn total_without(rounds: Rounds, key: (Text, Int), circle_id: Text, player: Text) {
  claim if rounds.get(key) is some(stored) {
    every source: Source {
      total(rounds.without(key), circle_id, player, source)
        == total(rounds, circle_id, player, source) - earned_in(stored, circle_id, player, source)
    }
  }
}
