// A circle's scoreboard. It's worked out from the rounds each time, so it can't disagree with them.
import fields
import server/backend { User }
import ./access
import ./account
import ./round { Round }
import ./state { State }

// One member's points, by how they were earned. `latest` is their share of the newest round.
pub data Standing {
  key id: Text,
  name: Text,
  is_me: Bool,
  is_playing: Bool,
  rank: Int = 1,
  points: Int = 0,
  from_fits: Int = 0,
  from_answers: Int = 0,
  from_riddles: Int = 0,
  latest: Int = 0,
  last_riddle: Int = 0,
}

pub Standing is fields.Fields

// `up_next` is whichever player has gone longest without a riddle.
pub data Scoreboard { standings: List<Standing>, up_next: Standing? }

export query scoreboard(user: User, db: State, circle_id: Text) -> Scoreboard {
  // Each member is listed, with just what they've earned in each of this circle's rounds.
  spec count = db.rounds.count_in(:under(circle_id))
  claim if succeeds {
    every shown in result.standings { shown.adds_up(db, circle_id, count) }
  }

  claim if succeeds {
    db.circles.row(circle_id) is some(circle)
      and result.standings.size == circle.seats.size
      and every seat in circle.seats {
        any shown in result.standings { shown.id == seat.player }
      }
  }

  member = access.member(db, user, circle_id)
  var standings = member.circle.seats.map(seat => Standing {
    id: seat.player,
    name: account.name_of(db, seat.player),
    is_me: seat.player == member.id,
    is_playing: seat.is_playing,
  })

  // Rounds are numbered from 1, with no gaps (src/sequence.stet).
  for done in 0..access.round_count(db, member) {
    invariant standings.size == member.circle.seats.size
    invariant every i, standing in standings {
      standing.id == member.circle.seats[i].player and standing.adds_up(db, circle_id, done)
    }

    access.visit_round(db, member, done + 1, round => add_round(edit standings, done + 1, round))
  }

  up_next = standings.filter(it => it.is_playing).min_by(it => it.last_riddle)
  Scoreboard { standings: ranked(standings), up_next }
}

fn add_round(edit standings: List<Standing>, number: Int, round: Round) {
  claim standings.size == old standings.size
  claim every i, was in old standings { standings[i].is_after(was, round) }

  for edit standing in standings { standing.add(number, round) }
}

// The rounds have to come oldest first.
fn Standing.add(edit self, number: Int, round: Round) {
  claim @is_after(old self, round)

  @latest = 0
  if round.riddler == @id {
    @last_riddle = number
    @latest = round.riddler_points()
    @from_riddles += @latest
  }

  for guess in round.guesses {
    if guess.author != @id { continue }
    points = guess.points()
    @latest += points
    if guess.verdict == :wrong { @from_fits += points } else { @from_answers += points }
  }

  @points += @latest
}

// The highest comes first, and those who are level share a rank.
fn ranked(standings: [Standing]) -> List<Standing> {
  // Only the order and the ranks change.
  claim result.size == standings.size
  claim every shown in result {
    any standing in standings { shown == Standing { ..standing, rank: shown.rank } }
  }

  claim every standing in standings {
    any shown in result { shown.id == standing.id }
  }

  claim every i in 1..result.size { result[i - 1].points >= result[i].points }
  claim every shown in result {
    shown.rank == 1 + standings.count(other => other.points > shown.points)
  }

  standings.sorted_by(it => -it.points).map(standing => Standing {
    ..standing,
    rank: 1 + standings.count(other => other.points > standing.points),
  })
}

// ## What a player has earned

// Whether its figures are the totals of a circle's first `count` rounds.
spec fn Standing.adds_up(self, db: State, circle_id: Text, count: Int) -> Bool {
  rounds = range_list(0, count).map(i => access.saved_round(db, circle_id, i + 1))
  @from_fits == rounds.sum(round => if round is some(r) { fit_points(r, @id) } else { 0 })
    and @from_answers
      == rounds.sum(round => if round is some(r) { answer_points(r, @id) } else { 0 })
    and @from_riddles
      == rounds.sum(round => if round is some(r) { riddle_points(r, @id) } else { 0 })
    and @points == @from_fits + @from_answers + @from_riddles
}

// Whether it's `earlier` with one more round added.
spec fn Standing.is_after(self, earlier: Standing, round: Round) -> Bool {
  @id == earlier.id
    and @from_fits == earlier.from_fits + fit_points(round, @id)
    and @from_answers == earlier.from_answers + answer_points(round, @id)
    and @from_riddles == earlier.from_riddles + riddle_points(round, @id)
    and @latest == fit_points(round, @id) + answer_points(round, @id) + riddle_points(round, @id)
    and @points == earlier.points + @latest
}

spec fn fit_points(round: Round, player: Str) -> Int {
  round.guesses.sum(it => if it.author == player and it.verdict == :wrong {
    it.points()
  } else {
    0
  })
}

spec fn answer_points(round: Round, player: Str) -> Int {
  round.guesses.sum(it => if it.author == player and it.verdict != :wrong { 6 } else { 0 })
}

spec fn riddle_points(round: Round, player: Str) -> Int {
  if round.riddler == player { round.riddler_points() } else { 0 }
}
