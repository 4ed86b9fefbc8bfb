// Handing in a guess.
import icons { Icon }
import ../../share/game { points_for_answer }
import ../../src/board { Board }
import ../../src/rounds
import ./repeat_note { RepeatNote }

pub view GuessForm(board: Board) {
  var text = ""

  <hgroup>
    <h2>"What could it be?"</h2>
    <p>
      "The answer earns {points_for_answer} points. A wrong guess that fits everything so far earns {board.lines.size}."
    </p>
  </hgroup>

  // allow(unchecked-edit): the box starts empty, and its note replaces nothing.
  <form class="one-line" key={board.turn} on.submit={await Server.rounds.guess(board.turn, form)}>
    <div>
      <input
        name="text"
        value={edit @text}
        aria-label="Your guess"
        aria-describedby="repeat-note"
        placeholder="Your guess"
        required
        autocomplete="off"
        autofocus
      />
    </div>
    <RepeatNote circle_id={board.turn.circle_id} text={@text}/>
    <button class="primary"><Icon name={icons.mail}/>"Seal it"</button>
    <button type="button" on.click={await Server.rounds.pass(board.turn)}>"Pass"</button>
  </form>
}
