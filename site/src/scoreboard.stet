// The scoreboard, in brief beside the game and in full on the players' screen.
import extra/data_table
import ../../src/scores { Standing }
import ./face { Face }

pub view ScoreList(standings: List<Standing>) {
  <ol class="score-list">
    for standing in standings {
      <li
        class.away={not standing.is_playing}
        class.leader={standing.rank == 1 and standing.points > 0}
      >
        <span class="rank">"{standing.rank}"</span>
        <Face name={standing.name}/>
        <div class="who">
          <span class="name">{standing.name}</span>
          if not standing.is_playing {
            <small>"Sitting out"</small>
          } else if standing.latest > 0 {
            <small class="gain">"+{standing.latest} this riddle"</small>
          } else if standing.latest < 0 {
            <small class="loss">"{standing.latest} this riddle"</small>
          }
        </div>
        <strong class="total">"{standing.points}"</strong>
      </li>
    }
  </ol>
}

pub view ScoreTable(standings: List<Standing>) {
  live columns = [
    data_table.column("name", "Player", cell_class: "player-name"),
    data_table.column("from_fits", "Fits"),
    data_table.column("from_answers", "Solves"),
    data_table.column("from_riddles", "Riddles"),
    data_table.column("from_challenges", "Challenges"),
    data_table.column("points", "Total"),
  ]
  live table =
    data_table.table(standings, standing => standing.id, @columns, default_sort: "-points")

  <data_table.Table
    table={@table}
    label="Where the points came from"
    class="score-table"
    cards={false}
  />
}
