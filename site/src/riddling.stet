// The riddler's turn: another line, a near miss to accept, or the answer.
import widgets/dialog
import ../../share/game { max_lines, points_for_answer }
import ../../src/board { Board, Row }
import ../../src/rounds { Turn }

pub view RiddlersTurn(board: Board) {
  live near_misses = board.rows.filter(row => {
    row.line == board.lines.size and row.cells.count(cell => cell.fits) == board.lines.size
  })

  if board.lines.size < max_lines {
    <NextLineForm board={board}/>
  } else {
    <LastWord turn={board.turn}/>
  }
  if not @near_misses.is_empty() {
    <div class="near-misses">
      <small class="muted">"Is one of these your answer in other words?"</small>
      for row in @near_misses { <NearMissButton turn={board.turn} row={row}/> }
    </div>
  }
}

view NextLineForm(board: Board) {
  live standing = board.rows.filter(row => row.status == :standing)
  live number = board.lines.size + 1

  <hgroup>
    <h2>
      if @standing.is_empty() { "Nothing else fits" } else { "That fits too!" }
    </h2>
    <p>
      if @standing.is_empty() {
        "Add a line that leads them closer. You only score if someone gets it."
      } else {
        "Add a line that shuts these out, and is still true of your answer."
      }
    </p>
  </hgroup>
  if not @standing.is_empty() {
    <ul class="standing" aria-label="Guesses to shut out">
      for row in @standing { <li>{row.text}</li> }
    </ul>
  }
  <form
    class="one-line"
    key={board.turn}
    on.submit={await Server.rounds.add_line(board.turn, form)}
  >
    <div>
      <input
        name="line"
        aria-label="Your next line"
        placeholder={if @number == max_lines { "Your last line" } else { "Your next line" }}
        required
        autocomplete="off"
        autofocus
      />
    </div>
    <button class="primary">"Post line {@number}"</button>
  </form>
}

view LastWord(turn: Turn) {
  <hgroup>
    <h2>"That was the last line"</h2>
    <p>"Nobody typed your answer. Put them out of their misery."</p>
  </hgroup>
  <div>
    <button class="primary" on.click={await Server.rounds.reveal_answer(turn)}>
      "Reveal the answer"
    </button>
  </div>
}

view NearMissButton(turn: Turn, row: Row) {
  action accept() {
    skip if running

    detail = "The round ends, and {row.author} gets {points_for_answer} points, as does anyone who made the same guess. Everyone will see what your answer was."
    if await dialog.confirm(
      "Count “{row.text}” as the answer?",
      detail: detail,
      accept: "Count it",
    ) {
      await Server.rounds.accept(turn, row.index)
    }
  }

  <button class="small" aria-label="Accept {row.author}'s {row.text}" on.click={accept()}>
    {row.text}
  </button>
}
