// The screen where a circle plays: the riddle, whatever it needs from this player, and the grid.
import ../../src/board { Board }
import ../../src/circles
import ../../src/hearings
import ../../src/membership
import ../../src/scores
import ./challenging { ChallengeOffers }
import ./circle_layout { CircleLayout }
import ./grid { Grid }
import ./guessing { GuessForm }
import ./hearing_card { HearingCard }
import ./new_riddle { BetweenRounds }
import ./riddle_card { RiddleCard }
import ./riddling { RiddlersTurn }
import ./scoreboard { ScoreList }
import ./turn_clock { TurnClock }
import ./voting { BallotForm }
import ./waiting { Waiting }

view PlayScreen(id: Text) at "/circles/{id}" in CircleLayout {
  live circle = await Server.circles.details(id)
  live latest = await Server.board.latest(id)
  live scoreboard = await Server.scores.scoreboard(id)
  live open_hearings = await Server.hearings.open(id)
  live is_in_play = @latest?.turn.stage.is_over() == false
  live is_riddling = @is_in_play and @latest?.am_riddler == true
  live is_sitting_out = @circle.players.any(player => player.is_me and not player.is_playing)
  live is_awaited_juror = @open_hearings.any(it => it.is_my_move)

  if (@latest is some(board) and board.task != :nothing) or @is_awaited_juror {
    <title>"Your move! · {@circle.name}"</title>
  }
  <div class="play">
    <div class="stack">
      if @is_sitting_out {
        <div class="alert sitting-out">
          if @is_awaited_juror {
            <span>"You're sitting out, but it's your move: a challenge needs your vote."</span>
          } else {
            <span>"You're sitting out, so nobody is waiting for you."</span>
          }
          <button class="primary small" on.click={await Server.membership.set_playing(id, true)}>
            "Come back in"
          </button>
        </div>
      }
      if @latest is some(board) { <RiddleCard board={board}/> }
      if @latest is some(board) and @is_in_play {
        // Nothing that was typed or chosen for one step is carried into the next.
        <TurnPanel board={board} key={board.turn}/>
      } else {
        <BetweenRounds
          id={id}
          circle={@circle}
          up_next={@scoreboard.up_next}
          is_first={@latest is none}
        />
      }
      for hearing in @open_hearings { <HearingCard hearing={hearing}/> }
      if @latest is some(board) {
        <Grid board={board}/>
        <ChallengeOffers board={board}/>
        for hearing in board.hearings if hearing.ruling is not none {
          <HearingCard hearing={hearing}/>
        }
      }
      if @latest?.turn.round is some(number) and number > 1 and @is_in_play {
        <p><a href="/circles/{id}/riddles/{number - 1}">"See how the last riddle ended"</a></p>
      }
    </div>
    <aside class="card stack" aria-label="Scores">
      <h2>"Scores"</h2>
      <ScoreList standings={@scoreboard.standings}/>
      if not @is_sitting_out and not @is_riddling {
        <button class="small" on.click={await Server.membership.set_playing(id, false)}>
          "Sit out for now"
        </button>
      }
    </aside>
  </div>
}

view TurnPanel(board: Board) {
  <div class="card stack turn" class.mine={board.task != :nothing}>
    match board.task {
      :guess => <GuessForm board={board}/>
      :vote(rows) => <BallotForm board={board} rows={rows}/>
      :riddle => <RiddlersTurn board={board}/>
      :nothing => <Waiting board={board}/>
    }
    <TurnClock board={board}/>
  </div>
}
