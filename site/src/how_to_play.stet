// The rules, and a round that shows them at work.
import ../../share/game {
  cost_of_failed_challenge, points_for_answer, riddler_points_if_upheld, riddler_points_per_line,
}
import ../../src/board { Board, Cell, Row, RowStatus }
import ../../src/rounds { Turn }
import ./grid { Grid }
import ./riddle_card { RiddleCard }

pub view Steps() {
  <ol class="steps">
    <li>
      <strong>"Lock in an answer"</strong>
      "One friend picks something secret, and posts the first line of a riddle about it."
    </li>
    <li>
      <strong>"Seal your guess"</strong>
      "Everyone else guesses, and all the guesses are opened together. The right answer ends the round and earns {points_for_answer} points."
    </li>
    <li>
      <strong>"Vote on what fits"</strong>
      "A wrong guess earns a point for each line in a row, from the first, that most of the other guessers say it fits."
    </li>
    <li>
      <strong>"Shut them out"</strong>
      "The riddler adds a true line that rules those out, up to five in all. They earn {riddler_points_per_line} points a line, but only if someone solves it."
    </li>
    <li class="challenges">
      <strong>"Challenge a riddle"</strong>
      "For two days after a round, you can challenge a line as untrue, or a near miss as too far off. The riddler can reply once. Everyone else votes in secret, unless they've chosen to sit out or it's their own near miss, and after a day it can be counted without the late. If most who vote agree, the riddler gets {riddler_points_if_upheld} for the round, and an overturned near miss earns as a wrong guess. If not, you lose {cost_of_failed_challenge}. If nobody else votes, it lapses and costs nothing."
    </li>
  </ol>
}

pub view ExampleRound() {
  <div class="example">
    <RiddleCard board={example}/>
    <Grid board={example}/>
  </div>
}

const example = Board {
  turn: Turn { circle_id: "", round: 1, line: 3, stage: :solved },
  riddler: "Priya",
  am_riddler: false,
  riddler_points: 3 * riddler_points_per_line,
  answer: "a towel",
  lines: [
    "I hang around the bathroom.",
    "The more I dry, the wetter I get.",
    "Boxers throw me in when they've had enough.",
  ],
  untrue_lines: [],
  rows: [
    wrong_guess(0, "a mirror", "Sam", line: 1, yes_votes: [2, 0]),
    wrong_guess(1, "a bathrobe", "Noor", line: 1, yes_votes: [2, 2]),
    wrong_guess(2, "a hair dryer", "Theo", line: 2, yes_votes: [2, 0]),
    Row {
      index: 3,
      text: "a towel",
      author: "Sam",
      is_mine: false,
      line: 3,
      status: :correct,
      cells: [],
      points: points_for_answer,
    },
  ],
  task: :nothing,
  own_guess: :missing,
  awaited: [],
  awaited_ids: [],
  handed_in: [],
  deadline: Moment.epoch(),
  is_overdue: false,
  hearings: [],
  offers: [],
  challenges_close: Moment.epoch(),
}

// The example has three guessers, so each guess has two voters.
fn wrong_guess(index: Int, text: Str, author: Str, line: Int = 1, yes_votes: [Int] = []) -> Row {
  cells = yes_votes.map(yes => Cell { yes, voters: 2, fits: yes == 2 })
  status: RowStatus = if cells.all(cell => cell.fits) { :standing } else { :shut_out }
  Row {
    index,
    text,
    author,
    is_mine: false,
    line,
    status,
    points: cells.count(cell => cell.fits),
    cells,
  }
}
