// The grid of guesses against lines.
import icons { Icon }
import ../../share/game { max_lines }
import ../../src/board { Board, Cell, Row }

pub view Grid(board: Board) {
  if not board.rows.is_empty() {
    <div class="card grid-card">
      <table class="guess-grid" aria-label="Guesses against lines">
        <thead>
          <tr>
            <th scope="col">"Guess"</th>
            for line in 1..=max_lines {
              <th
                scope="col"
                class.unwritten={line > board.lines.size}
                title={board.lines.get(line - 1)}
              >
                <span class="wide-only">"Line "</span>
                "{line}"
                if board.untrue_lines.has(line) {
                  <small class="ruled" role="img" aria-label="Ruled untrue">
                    <Icon name={icons.flag}/>
                  </small>
                }
              </th>
            }
            <th scope="col">"Points"</th>
          </tr>
        </thead>
        <tbody>
          for row in board.rows { <GridRow row={row} board={board}/> }
        </tbody>
      </table>
      <p class="muted legend">
        "Each cell shows how many of the other guessers said that it fits."
        if not board.untrue_lines.is_empty() { " A flag marks a line that was ruled untrue." }
      </p>
    </div>
  }
}

view GridRow(row: Row, board: Board) {
  <tr class={row.status.name} class.mine={row.is_mine}>
    <th scope="row">
      <span class="guess-text">{row.text}</span>
      <small>"{row.author}, on line {row.line}"</small>
      if row.status == :overturned { <small class="ruled">"Ruled too far off"</small> }
      if has_missed_a_vote(row, board) {
        if not row.cells.is_empty() {
          <small class="missed-vote">"Not voted on since line {row.cells.size}"</small>
        } else if not board.turn.stage.is_over() {
          <small class="missed-vote">"Not voted on yet"</small>
        }
      }
    </th>
    match row.status {
      :correct => <AnswerCell>"That's the answer!"</AnswerCell>
      :accepted => <AnswerCell>"Close enough, says {board.riddler}"</AnswerCell>
      :standing | :overturned if row.cells.is_empty() and board.turn.stage.is_over() => {
        <td colspan={max_lines}>
          <span class="cell unjudged">"The round ended before a vote"</span>
        </td>
      }
      :standing | :shut_out | :overturned => {
        is_up_for_vote = row.status == :standing and not board.turn.stage.is_over()
        for i in 0..max_lines {
          <td>
            if row.cells.get(i) is some(cell) {
              <JudgedCell cell={cell}/>
            } else if is_up_for_vote and i < board.lines.size {
              <span class="cell open" role="img" aria-label="Not voted on yet">"?"</span>
            }
          </td>
        }
      }
    }
    <td class="points">"{row.points}"</td>
  </tr>
}

// Whether it was standing at the last count, and nobody else voted on it.
fn has_missed_a_vote(row: Row, board: Board) -> Bool {
  is_counted = board.turn.stage is :riddling | :stumped
  last_counted = if is_counted { board.lines.size } else { board.lines.size - 1 }
  row.status == :standing and row.line <= last_counted and row.cells.size < last_counted
}

view AnswerCell(children: view()) {
  <td colspan={max_lines}><span class="cell found"><Icon name={icons.star}/>children()</span></td>
}

view JudgedCell(cell: Cell) {
  live outcome = if cell.fits { "Fits" } else { "Shut out" }

  <span
    class="cell"
    class.fits={cell.fits}
    class.fails={not cell.fits}
    role="img"
    aria-label="{@outcome}, {cell.yes} of {cell.voters}"
  >
    <Icon name={if cell.fits { icons.check } else { icons.x }}/>
    "{cell.yes}/{cell.voters}"
  </span>
}
