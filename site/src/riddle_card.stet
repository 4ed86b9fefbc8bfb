// The riddle so far, set out as a verse.
import icons { Icon }
import ../../share/game { max_lines }
import ../../src/board { Board }
import ./phrases { name_list, penalty }

pub view RiddleCard(board: Board) {
  live is_over = board.turn.stage.is_over()

  <article class="riddle" aria-label="The riddle">
    <header>
      <p class="eyebrow">"Riddle {board.turn.round}, by {board.riddler}"</p>
      <div class="pips" role="img" aria-label="Line {board.lines.size} of {max_lines}">
        for line in 1..=max_lines { <span class.used={line <= board.lines.size}></span> }
      </div>
    </header>
    <ol class="verse" aria-live="polite">
      for i, line in board.lines key i {
        <li class.newest={@is_over or i == board.lines.size - 1}>
          <VerseLine text={line} is_untrue={board.untrue_lines.has(i + 1)}/>
        </li>
      }
    </ol>
    if board.answer is some(answer) {
      if @is_over {
        <footer class="answer">
          <span>"The answer is"</span>
          <strong>{answer}</strong>
          <p class="outcome">{outcome(board)}</p>
        </footer>
      } else {
        <footer class="secret">
          <Icon name={icons.lock}/>
          <span>"Only you can see the answer: " <strong>{answer}</strong></span>
        </footer>
      }
    }
  </article>
}

pub view VerseLine(text: Str, is_untrue: Bool) {
  if is_untrue {
    <span><s>{text}</s> " " <span class="badge danger untrue">"Ruled untrue"</span></span>
  } else {
    {text}
  }
}

// How a finished round ended, and what that came to for its riddler.
fn outcome(board: Board) -> Text {
  (riddler, points) = (board.riddler, board.riddler_points)
  if board.rows.first_where(row => row.status == :overturned) is some(near_miss) {
    quoted: Text = "“{near_miss.text}”"
    return "{penalty(riddler, points, overturned: quoted)} and the riddle is unsolved."
  }

  solvers = board.rows.filter(row => row.status is :correct | :accepted).map(row => row.author)
  (ending, earnings): (Text, Text) = match board.turn.stage {
    :solved => (
      "{name_list(solvers)} got it on line {board.lines.size}",
      ", so {riddler} earns {points} points",
    )
    :stumped => ("Nobody got it", ", so {riddler} earns nothing")
    else => ("The round was ended early", "")
  }

  if board.untrue_lines.is_empty() { return "{ending}{earnings}." }
  "{ending}. {penalty(riddler, points)}."
}
