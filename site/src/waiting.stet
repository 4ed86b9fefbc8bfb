// What a player sees while the round needs nothing from them.
import icons { Icon }
import ../../src/board { Board }
import ./phrases { name_list }

pub view Waiting(board: Board) {
  <hgroup>
    <h2>"Waiting for {name_list(board.awaited)}"</h2>
    <p>
      match (board.turn.stage, board.own_guess) {
        (:guessing, :sealed(text)) => "Your guess, “{text}”, stays sealed until all are in."
        (:guessing, :passed) => "You've passed on this line. You'll still get to vote."
        (:guessing, :missing) => "The guesses stay sealed until all are in."
        (:voting, _) => "The guessers are voting on which wrong guesses honestly fit."
        else => "The votes are in, and it's the riddler's move."
      }
    </p>
  </hgroup>
  if board.turn.stage != :riddling {
    <ul class="envelopes">
      for i, name in board.handed_in key i {
        <li class="sealed"><Icon name={icons.mail_check}/><span>{name}</span></li>
      }
      for i, name in board.awaited key i {
        <li class="thinking"><Icon name={icons.ellipsis}/><span>{name}</span></li>
      }
    </ul>
  }
}
