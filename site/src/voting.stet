// The ballot, on which a guesser says how far each of the others' guesses fits.
import ../../src/board { Board, Row }
import ../../src/guess { Vote }
import ../../src/rounds

pub view BallotForm(board: Board, rows: List<Int>) {
  var choices = Map<Int, Int>()  // by row, the last line that its guess fits
  live votes =
    rows.filter_map(row => @choices.get(row).map(fits_through => Vote { row, fits_through }))
  live left = rows.size - @votes.size

  <hgroup>
    <h2>"Be honest. Does it fit?"</h2>
    <p>
      "None of these matched the answer. Say whether each fits every line so far, or pick the first line that rules it out."
    </p>
  </hgroup>
  <ul class="ballot">
    for row in board.rows if rows.has(row.index) {
      <BallotRow
        row={row}
        lines={board.lines}
        choice={@choices.get(row.index)}
        on.choose={@choices[row.index] = value}
      />
    }
  </ul>
  <div class="row">
    <button
      class="primary"
      disabled={@left > 0}
      on.click={await Server.rounds.vote(board.turn, @votes)}
    >
      "Send my votes"
    </button>
    <small class="muted" role="status">
      if @left > 0 { "{@left} left to judge" } else { "You can't change them afterwards." }
    </small>
  </div>
}

// A guess is only judged against the lines that it has no cell for.
view BallotRow(row: Row, lines: List<Text>, choice: Int?, on.choose: Int) {
  live first_open_line = row.cells.size + 1

  <li>
    <div class="candidate">
      <strong>{row.text}</strong>
      <small>
        if row.line == lines.size {
          "{row.author}'s new guess"
        } else if row.cells.is_empty() {
          "{row.author}'s guess hasn't been voted on yet"
        } else if @first_open_line < lines.size {
          "{row.author}'s guess hasn't been voted on since line {row.cells.size}"
        } else {
          "{row.author}'s guess has fitted until now"
        }
      </small>
    </div>
    <div class="choices" role="group" aria-label="{row.author}'s {row.text}">
      <button class="yes" aria-pressed={choice == lines.size} on.click={on.choose(lines.size)}>
        "That fits too"
      </button>
      <span class="lines">
        <span class="muted" aria-hidden="true">"or fails at line"</span>
        for line in @first_open_line..=lines.size {
          <button
            class="no"
            aria-label="Fails at line {line}"
            title={lines[line - 1]}
            aria-pressed={choice == line - 1}
            on.click={on.choose(line - 1)}
          >
            "{line}"
          </button>
        }
      </span>
    </div>
  </li>
}
