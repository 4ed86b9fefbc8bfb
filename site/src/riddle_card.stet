// The riddle so far, set out as a verse.
import icons { Icon }
import ../../share/game { max_lines }
import ../../src/board { Board }
import ./phrases { name_list }

pub view RiddleCard(board: Board) {
  live is_over = board.turn.stage.is_over()

  <article class="riddle" aria-label="The riddle">
    <header>
      <p class="eyebrow">"Riddle {board.turn.round}, by {board.riddler}"</p>
      <div class="pips" role="img" aria-label="Line {board.lines.size} of {max_lines}">
        for line in 1..=max_lines { <span class.used={line <= board.lines.size}></span> }
      </div>
    </header>
    <ol class="verse" aria-live="polite">
      for i, line in board.lines key i {
        <li class.newest={@is_over or i == board.lines.size - 1}>{line}</li>
      }
    </ol>
    if board.answer is some(answer) {
      if @is_over {
        <footer class="answer">
          <span>"The answer is"</span>
          <strong>{answer}</strong>
          <p class="outcome">{outcome(board)}</p>
        </footer>
      } else {
        <footer class="secret">
          <Icon name={icons.lock}/>
          <span>"Only you can see the answer: " <strong>{answer}</strong></span>
        </footer>
      }
    }
  </article>
}

fn outcome(board: Board) -> Text {
  solvers = board.rows.filter(row => row.status is :correct | :accepted).map(row => row.author)
  match board.turn.stage {
    :solved => "{name_list(solvers)} got it on line {board.lines.size}, so {board.riddler} earns {board.riddler_points} points."
    :stumped => "Nobody got it, so {board.riddler} earns nothing."
    else => "The round was ended early."
  }
}
