// The screen where a circle plays: the riddle, whatever it needs from this player, and the grid.
import ../../share/game { min_guessers }
import ../../src/board { Board }
import ../../src/circles { CircleDetails }
import ../../src/membership
import ../../src/scores { Standing }
import ./circle_layout { CircleLayout }
import ./grid { Grid }
import ./guessing { GuessForm }
import ./invitation { InvitationLink }
import ./new_riddle { NewRiddleForm }
import ./riddle_card { RiddleCard }
import ./riddling { RiddlersTurn }
import ./scoreboard { ScoreList }
import ./turn_clock { TurnClock }
import ./voting { BallotForm }
import ./waiting { Waiting }

view PlayScreen(id: Text) at "/circles/{id}" in CircleLayout {
  live circle = await Server.circles.details(id)
  live latest = await Server.board.latest(id)
  live scoreboard = await Server.scores.scoreboard(id)
  live is_in_play = @latest?.turn.stage.is_over() == false
  live is_riddling = @is_in_play and @latest?.am_riddler == true
  live is_sitting_out = @circle.players.any(player => player.is_me and not player.is_playing)

  <div class="play">
    <div class="stack">
      if @is_sitting_out {
        <div class="alert sitting-out">
          <span>"You're sitting out, so nobody is waiting for you."</span>
          <button class="primary small" on.click={await Server.membership.set_playing(id, true)}>
            "Come back in"
          </button>
        </div>
      }
      if @latest is some(board) {
        <RiddleCard board={board}/>
        if not board.turn.stage.is_over() {
          // Nothing that was typed or chosen for one step is carried into the next.
          <TurnPanel board={board} key={board.turn}/>
        }
        <Grid board={board}/>
      }
      if not @is_in_play {
        <BetweenRounds id={id} circle={@circle} up_next={@scoreboard.up_next}/>
      }
    </div>
    <aside class="card stack" aria-label="Scores">
      <h2>"Scores"</h2>
      <ScoreList standings={@scoreboard.standings}/>
      if not @is_sitting_out and not @is_riddling {
        <button class="ghost small" on.click={await Server.membership.set_playing(id, false)}>
          "Sit out for now"
        </button>
      }
    </aside>
  </div>
}

view TurnPanel(board: Board) {
  <div class="card stack turn" class.mine={board.task != :nothing}>
    match board.task {
      :guess => <GuessForm board={board}/>
      :vote(rows) => <BallotForm board={board} rows={rows}/>
      :riddle => <RiddlersTurn board={board}/>
      :nothing => <Waiting board={board}/>
    }
    <TurnClock board={board}/>
  </div>
}

view BetweenRounds(id: Text, circle: CircleDetails, up_next: Standing?) {
  live others = circle.players.count(player => player.is_playing and not player.is_me)

  <div class="card stack turn">
    if @others < min_guessers {
      <h2>"Gather your friends"</h2>
      <p>
        "A riddle needs {min_guessers} people to guess at it, so you need {min_guessers - @others} more. Send them this link."
      </p>
      <InvitationLink invitation={circle.invitation}/>
    } else {
      <hgroup>
        if up_next is some(next) and not next.is_me {
          <h2>"{next.name} is up next"</h2>
          <p>"But if you've got a good one, anyone can go."</p>
        } else {
          <h2>"It's your turn to riddle"</h2>
          <p>"Think of something, and write one line that's true of it."</p>
        }
      </hgroup>
      <NewRiddleForm circle_id={id}/>
    }
  </div>
}
