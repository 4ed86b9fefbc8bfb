// A circle's scoreboard. It's worked out from the rounds each time, so it can't disagree with them.
import fields
import server/backend { User }
import ./access
import ./account
import ./round { Round }
import ./state { State }

// One member's points, by how they were earned. `latest` is their share of the newest round.
pub data Standing {
  key id: Text,
  name: Text,
  is_me: Bool,
  is_playing: Bool,
  rank: Int = 1,
  points: Int = 0,
  from_fits: Int = 0,
  from_answers: Int = 0,
  from_riddles: Int = 0,
  latest: Int = 0,
  last_riddle: Int = 0,
}

pub Standing is fields.Fields

// `up_next` is whichever player has gone longest without a riddle.
pub data Scoreboard { standings: List<Standing>, up_next: Standing? }

export query scoreboard(user: User, db: State, circle_id: Text) -> Scoreboard {
  member = access.member(db, user, circle_id)
  var standings = member.circle.seats.map(seat => Standing {
    id: seat.player,
    name: account.name_of(db, seat.player),
    is_me: seat.player == member.id,
    is_playing: seat.is_playing,
  })

  access.each_round(db, member, (number, round) => {
    for edit standing in standings { standing.add(number, round) }
  })

  up_next = standings.filter(it => it.is_playing).min_by(it => it.last_riddle)
  Scoreboard { standings: ranked(standings), up_next }
}

// The rounds have to come oldest first.
fn Standing.add(edit self, number: Int, round: Round) {
  @latest = 0
  if round.riddler == @id {
    @last_riddle = number
    @latest = round.riddler_points()
    @from_riddles += @latest
  }

  for guess in round.guesses {
    if guess.author != @id { continue }
    points = guess.points()
    @latest += points
    if guess.verdict == :wrong { @from_fits += points } else { @from_answers += points }
  }

  @points += @latest
}

// The highest comes first, and those who are level share a rank.
fn ranked(standings: [Standing]) -> List<Standing> {
  standings.sorted_by(it => -it.points).map(standing => Standing {
    ..standing,
    rank: 1 + standings.count(other => other.points > standing.points),
  })
}
