// How long is left for this step, and what can be done about a round that has stalled.
import icons { Icon }
import widgets/dialog
import widgets/relative_time { RelativeTime }
import ../../src/board { Board }
import ../../src/rounds
import ./phrases { name_list }

pub view TurnClock(board: Board) {
  live is_riddlers_turn = board.turn.stage == :riddling

  // The question stays about its own step and players, even if the round moves on meanwhile.
  action move_on() {
    skip if running

    (turn, named) = (copy board.turn, copy board.awaited_ids)
    detail = if @is_riddlers_turn {
      "The round will end, and the answer will be shown."
    } else {
      "They'll sit out until they come back."
    }

    if await dialog.confirm(
      "Go on without {name_list(board.awaited)}?",
      detail: detail,
      accept: "Go on",
    ) {
      await Server.rounds.move_on(turn, named)
    }
  }

  action end_early() {
    skip if running

    turn = copy board.turn
    detail = "Everyone will see the answer, and you'll get no points for it."
    if await dialog.confirm(
      "End this round?",
      detail: detail,
      accept: "End it",
      is_destructive: true,
    ) {
      await Server.rounds.reveal_answer(turn)
    }
  }

  <div class="clock">
    <span class="time" class.overdue={board.is_overdue}>
      <Icon name={icons.hourglass}/>
      if not board.is_overdue {
        <span>"Time runs out " <RelativeTime at={board.deadline}/></span>
      } else if board.task == :nothing {
        "Time is up."
      } else {
        "Time is up. Be quick, or the others may go on without you."
      }
    </span>

    // A newcomer starts the clock again. If that removed this, its question would go unexplained.
    <button
      class="small"
      hidden={not board.is_overdue or board.task != :nothing}
      on.click={move_on()}
    >
      "Go on without them"
    </button>
    if board.am_riddler and board.turn.stage == :voting {
      <small class="muted end">"You can end the round once the vote is counted."</small>
    } else if board.am_riddler {
      <button class="link end" on.click={end_early()}>"End the round"</button>
    }
  </div>
}
