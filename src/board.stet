// A round as one player sees it.
import server/backend { Now, User }
import ../share/typed_text { shown }
import ./access { Member }
import ./account
import ./docket { Docket, closing_time }
import ./guess { Guess }
import ./hearings { Hearing, Offer }
import ./round { Round }
import ./rounds { Turn }
import ./state { State }

pub data Cell { yes: Int, voters: Int, fits: Bool }

// `overturned` is a near miss that was accepted, and now counts as a wrong guess.
pub type RowStatus = standing | shut_out | correct | accepted | overturned

// A guess on the grid. `cells` ends with the line that shut it out, if one has.
pub data Row {
  key index: Int,
  text: Text,
  author: Text,
  is_mine: Bool,
  line: Int,
  status: RowStatus,
  cells: List<Cell>,
  points: Int,
}

// What the round needs from this player. `vote` has the rows that are on their ballot.
pub type Task = guess | vote(rows: List<Int>) | riddle | nothing

// What they've handed in for the latest line.
pub type OwnGuess = missing | passed | sealed(text: Text)

pub data Board {
  turn: Turn,
  riddler: Text,
  am_riddler: Bool,
  riddler_points: Int,
  answer: Text?,
  lines: List<Text>,
  untrue_lines: List<Int>,
  rows: List<Row>,
  task: Task,
  own_guess: OwnGuess,
  awaited: List<Text>,
  awaited_ids: List<Text>,
  handed_in: List<Text>,
  deadline: Moment,
  is_overdue: Bool,
  hearings: List<Hearing>,
  offers: List<Offer>,
  challenges_close: Moment,
}

// The circle's newest round, which may be over.
export query latest(user: User, db: State, now: Now, circle_id: Text) -> Board? {
  member = access.member(db, user, circle_id)
  number = access.round_count(db, member)
  if number == 0 { return none }
  show(db, member, number, access.round(db, member, number), access.docket(db, member, number), now)
}

export query numbered(user: User, db: State, now: Now, circle_id: Text, number: Int) -> Board {
  member = access.member(db, user, circle_id)
  show(db, member, number, access.round(db, member, number), access.docket(db, member, number), now)
}

pub fn show(
  db: State,
  member: Member,
  number: Int,
  round: Round,
  docket: Docket,
  now: Moment,
) -> Board {
  claim identical(result.rows, rows_of(db, member.id, round.guesses, docket))
  claim result.riddler_points == docket.riddler_points(round)
  claim result.untrue_lines == docket.untrue_lines(round)

  viewer = member.id
  Board {
    turn: Turn {
      circle_id: member.circle_id,
      round: number,
      line: round.lines.size,
      stage: round.stage,
    },
    riddler: account.name_of(db, round.riddler),
    am_riddler: round.riddler == viewer,
    riddler_points: docket.riddler_points(round),
    answer: round.answer_for(viewer).map(answer => shown(answer)),
    lines: round.lines.map(line => shown(line)),
    untrue_lines: docket.untrue_lines(round),
    rows: rows_of(db, viewer, round.guesses, docket),
    task: task_of(viewer, round),
    own_guess: own_guess(viewer, round),
    awaited: round.awaited().map(player => account.name_of(db, player)),
    awaited_ids: round.awaited(),
    handed_in: round.handed_in().map(player => account.name_of(db, player)),
    deadline: round.deadline(),
    is_overdue: not round.stage.is_over() and now >= round.deadline(),
    hearings: hearings.show_all(db, member, number, round, docket, now),
    offers: hearings.offers(member, number, round, docket, now),
    challenges_close: closing_time(round),
  }
}

fn rows_of(db: State, viewer: Str, guesses: [Guess], docket: Docket) -> List<Row> {
  // The grid shows each guess with the points that the scoreboard gives it.
  claim result.size == guesses.size
  claim every i, guess in guesses {
    result[i].index == i
      and result[i].text == shown(guess.text)
      and result[i].points == docket.points_for(guess)
      and result[i].cells == cells_of(guess)
  }

  List.filled_by(guesses.size, index => {
    guess = guesses[index]
    Row {
      index,
      text: shown(guess.text),
      author: account.name_of(db, guess.author),
      is_mine: guess.author == viewer,
      line: guess.line,
      status: if docket.overturns(guess) { :overturned } else { status_of(guess) },
      cells: cells_of(guess),
      points: docket.points_for(guess),
    }
  })
}

fn status_of(guess: Guess) -> RowStatus {
  match guess.verdict {
    :correct => :correct
    :accepted => :accepted
    :wrong => if guess.is_standing() { :standing } else { :shut_out }
  }
}

fn cells_of(guess: Guess) -> List<Cell> {
  // It ticks just the lines that the guess fitted, and shows the one that shut it out.
  claim result.size
    == guess.lines_fitted() + if guess.tallies.all(it => it.is_majority()) { 0 } else { 1 }
  claim every i, cell in result {
    cell.fits == (i < guess.lines_fitted())
      and cell.yes == guess.tallies[i].yes
      and cell.voters == guess.tallies[i].voters
  }

  judged = guess.tallies[..min(guess.lines_fitted() + 1, guess.tallies.size)]
  judged.map(tally => Cell { yes: tally.yes, voters: tally.voters, fits: tally.is_majority() })
}

fn task_of(viewer: Str, round: Round) -> Task {
  if not round.awaited().has(viewer) { return :nothing }
  match round.stage {
    :guessing => :guess
    :voting => :vote(round.rows_to_judge(viewer))
    else => :riddle
  }
}

fn own_guess(viewer: Str, round: Round) -> OwnGuess {
  sealed = round.sealed_by(viewer) else return :missing
  if sealed.text is some(text) { :sealed(shown(text)) } else { :passed }
}
