// A circle's scoreboard. It's worked out from the rounds each time, so it can't disagree with them.
import fields
import server/backend { User }
import ./access
import ./account
import ./guess { Guess }
import ./round { Round }
import ./state { State }

// One member's points, by how they were earned. `latest` is their share of the newest round.
pub data Standing {
  key id: Text,
  name: Text,
  is_me: Bool,
  is_playing: Bool,
  rank: Int = 1,
  points: Int = 0,
  from_fits: Int = 0,
  from_answers: Int = 0,
  from_riddles: Int = 0,
  latest: Int = 0,
  last_riddle: Int = 0,
}

pub Standing is fields.Fields

// `up_next` is whichever player has gone longest without a riddle.
pub data Scoreboard { standings: List<Standing>, up_next: Standing? }

export query scoreboard(user: User, db: State, circle_id: Text) -> Scoreboard {
  member = access.member(db, user, circle_id)
  var standings = member.circle.seats.map(seat => Standing {
    id: seat.player,
    name: account.name_of(db, seat.player),
    is_me: seat.player == member.id,
    is_playing: seat.is_playing,
  })

  access.each_round(db, member, (number, round) => {
    for edit standing in standings { standing.add(number, round) }
  })

  up_next = standings.filter(it => it.is_playing).min_by(it => it.last_riddle)
  Scoreboard { standings: ranked(standings), up_next }
}

// The rounds have to come oldest first.
fn Standing.add(edit self, number: Int, round: Round) {
  claim @id == old @id and @latest == earned_in(round, @id) and @points == old @points + @latest
  claim @from_fits == old @from_fits + round.guesses.sum(guess => fit_points(guess, @id))
  claim @from_answers == old @from_answers + round.guesses.sum(guess => answer_points(guess, @id))
  claim @from_riddles == old @from_riddles + riddle_points(round, @id)

  @latest = 0
  if round.riddler == @id {
    @last_riddle = number
    @latest = round.riddler_points()
    @from_riddles += @latest
  }

  for guess in round.guesses {
    if guess.author != @id { continue }
    points = guess.points()
    @latest += points
    if guess.verdict == :wrong { @from_fits += points } else { @from_answers += points }
  }

  @points += @latest
}

// The highest comes first, and those who are level share a rank.
fn ranked(standings: [Standing]) -> List<Standing> {
  // Only the order and the ranks change.
  claim result.size == standings.size
  claim every shown in result {
    any standing in standings { shown == Standing { ..standing, rank: shown.rank } }
  }

  claim every standing in standings {
    any shown in result { shown.id == standing.id }
  }

  claim every i in 1..result.size { result[i - 1].points >= result[i].points }
  claim every shown in result {
    shown.rank == 1 + standings.count(other => other.points > shown.points)
  }

  standings.sorted_by(it => -it.points).map(standing => Standing {
    ..standing,
    rank: 1 + standings.count(other => other.points > standing.points),
  })
}

// ## What a player has earned

spec fn earned_in(round: Round, player: Str) -> Int {
  round.guesses.sum(guess => fit_points(guess, player))
    + round.guesses.sum(guess => answer_points(guess, player))
    + riddle_points(round, player)
}

spec fn fit_points(guess: Guess, player: Str) -> Int {
  if guess.author == player and guess.verdict == :wrong { guess.points() } else { 0 }
}

spec fn answer_points(guess: Guess, player: Str) -> Int {
  if guess.author == player and guess.verdict != :wrong { 6 } else { 0 }
}

spec fn riddle_points(round: Round, player: Str) -> Int {
  if round.riddler == player { round.riddler_points() } else { 0 }
}
