// A circle's scoreboard. It's worked out from the rounds and their rulings each time, so it can't
// disagree with them.
part totals

import fields
import server/backend { User }
import server/private_rows { Private }
import ./access
import ./account
import ./docket { Docket }
import ./guess { Guess }
import ./round { Round }
import ./state { State }

// One member's points, by how they were earned. `latest` is their share of the newest round.
pub data Standing {
  key id: Text,
  name: Text,
  is_me: Bool,
  is_playing: Bool,
  rank: Int = 1,
  points: Int = 0,
  from_fits: Int = 0,
  from_answers: Int = 0,
  from_riddles: Int = 0,
  from_challenges: Int = 0,
  latest: Int = 0,
  last_riddle: Int = 0,
}

pub Standing is fields.Fields

// `up_next` is whichever player has gone longest without a riddle.
pub data Scoreboard { standings: List<Standing>, up_next: Standing? }

export query scoreboard(user: User, db: State, circle_id: Text) -> Scoreboard {
  // Each member is listed, with just what they've earned in each of this circle's rounds.
  spec rounds = db.rounds.all().under(circle_id).rows_left()
  claim if succeeds {
    every shown in result.standings { shown.adds_up(db, circle_id, rounds, SpecMap()) }
  }

  claim if succeeds {
    db.circles.row(circle_id) is some(circle)
      and result.standings.size == circle.seats.size
      and every seat in circle.seats {
        any shown in result.standings { shown.id == seat.player }
      }
  }

  // The highest comes first, and those who are level share a rank.
  claim if succeeds {
    every i in 1..result.standings.size {
      (above, below) = (result.standings[i - 1], result.standings[i])
      above.points > below.points or (above.points == below.points and above.rank == below.rank)
    }
  }

  member = access.member(db, user, circle_id)
  var standings = member.circle.seats.map(seat => Standing {
    id: seat.player,
    name: account.name_of(db, seat.player),
    is_me: seat.player == member.id,
    is_playing: seat.is_playing,
  })

  spec var left = rounds
  for row in access.each_round(db, member) {
    invariant every key: (Text, Int) { identical(left.get(key), _rest.rows_left().get(key)) }
    invariant standings.size == member.circle.seats.size
    invariant every i, standing in standings {
      standing.id == member.circle.seats[i].player and standing.adds_up(db, circle_id, rounds, left)
    }

    key = row.key()
    docket = access.docket(db, member, key.1)
    row.read(stored => {
      prove identical(left.get(key), some(stored))
      if member.open(stored) is some(round) { add_round(edit standings, key.1, round, docket) }
    })

    prove every standing in standings {
      standing.adds_up(db, circle_id, rounds, left.without(key))
    } by {
      total_without(db, left, key, circle_id, standing.id)
    }

    spec left = left.without(key)
  }

  prove left.is_empty()
  up_next = standings.filter(it => it.is_playing).min_by(it => it.last_riddle)
  Scoreboard { standings: ranked(standings), up_next }
}

fn add_round(edit standings: List<Standing>, number: Int, round: Round, docket: Docket) {
  claim standings.size == old standings.size
  claim every i, was in old standings { standings[i].is_after(was, round, docket) }

  for edit standing in standings { standing.add(number, round, docket) }
}

// The rounds have to come oldest first.
fn Standing.add(edit self, number: Int, round: Round, docket: Docket) {
  claim @is_after(old self, round, docket)

  @latest = 0
  if round.riddler == @id {
    @last_riddle = number
    @latest = docket.riddler_points(round)
    @from_riddles += @latest
  }

  for guess in round.guesses {
    if guess.author != @id { continue }
    points = docket.points_for(guess)
    @latest += points
    if docket.counts_as_wrong(guess) { @from_fits += points } else { @from_answers += points }
  }

  cost = docket.cost_to(@id)
  @from_challenges -= cost
  @latest -= cost
  @points += @latest
}

// The highest comes first, and those who are level share a rank.
fn ranked(standings: [Standing]) -> List<Standing> {
  // Only the order and the ranks change.
  claim result.size == standings.size
  claim every shown in result {
    any standing in standings { shown == Standing { ..standing, rank: shown.rank } }
  }

  claim every standing in standings {
    any shown in result { shown.id == standing.id }
  }

  claim every i in 1..result.size { result[i - 1].points >= result[i].points }
  claim every shown in result {
    shown.rank == 1 + standings.count(other => other.points > shown.points)
  }

  standings.sorted_by(it => -it.points).map(standing => Standing {
    ..standing,
    rank: 1 + standings.count(other => other.points > standing.points),
  })
}
