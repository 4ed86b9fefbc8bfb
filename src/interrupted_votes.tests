// Scenes in which a vote is interrupted, missed or lost, and what the count then gives.
import tasks
import test_tabs { css }
import server/scenarios { kill, start, wait }
import ./board { Cell }
import ./book
import ./guess { Vote }
import ./helpers/moves {
  accept_guess, board_of, call_off, come_back, go_on, send_guess, send_riddle, send_votes, sit_out,
  totals, turn_of,
}
import ./helpers/parties { Party, last_vote_party, party, play_line, send_line, towel_party }
import ./helpers/players { id_of, invitation }
import ./helpers/tabs { choose, grid_row, settle, table_tab }
import ./main { play }
import ./membership
import ./rounds

with scenarios, test_tabs

// Bo and Cy have each said that the other's guess fits all five lines.
fn waiting_for_di() -> Party {
  friends = last_vote_party()
  for voter in [copy friends.bo, copy friends.cy] { send_votes(voter, friends.id, [5, 5]) }
  friends
}

// ## A riddler who doesn't wait for the count

test "the riddler can't end the round until its vote is counted" {
  play(() => {
    Party { id, ann, bo, di, .. } = waiting_for_di()
    expect call_off(ann, id) fails e
      and e.message == "You can end the round once the vote is counted."
    riddler = table_tab(ann, id)
    expect riddler.is_visible("You can end the round once the vote is counted.")
    expect not riddler.is_visible("End the round")

    send_votes(di, id, [5, 5])
    settle()
    expect riddler.is_visible("End the round")
    riddler.click("Reveal the answer")
    expect totals(bo, id) == "Bo 5, Cy 5, Ann 0, Di 0"
  })
}

type Finish = votes | sits_out | leaves | is_removed | is_made_to_sit_out

test "a vote goes on without its riddler, and however it finishes, it's counted and the round ends" {
  play(() => {
    Party { id, ann, bo, di, .. } = waiting_for_di()
    before = board_of(bo, id)
    wait(1m)
    ann.send(Server.membership.leave(id))
    kill()
    start([])
    expect board_of(bo, id) == before and before.awaited == ["Di"] and before.answer is none
    expect bo.send(Server.book.page(id, none)).entries.is_empty()

    finish: Finish = each(:votes, :sits_out, :leaves, :is_removed, :is_made_to_sit_out)
    match finish {
      :votes => send_votes(di, id, [5, 5])
      :sits_out => sit_out(di, id)
      :leaves => di.send(Server.membership.leave(id))
      :is_removed => bo.send(Server.membership.remove(id, id_of(di, id)))
      :is_made_to_sit_out => {
        wait(2m)
        go_on(bo, id)
      }
    }

    (tab, cell) = (table_tab(bo, id), if finish == :votes { "2/2" } else { "1/1" })
    expect turn_of(bo, id).stage == :stumped and tab.texts(css(".answer strong")) == ["a towel"]
    expect grid_row(tab, 1) == ["sponge", cell, cell, cell, cell, cell, "5"]
    expect grid_row(tab, 2) == ["mop", cell, cell, cell, cell, cell, "5"]
    expect totals(bo, id)
      == if finish is :leaves | :is_removed { "Bo 5, Cy 5" } else { "Bo 5, Cy 5, Di 0" }
  })
}

test "a riddler who rejoins before the count has their turn as usual" {
  play(() => {
    Party { id, ann, bo, di, .. } = waiting_for_di()
    ann.send(Server.membership.leave(id))
    _ = ann.send(Server.membership.join(invitation(bo, id)))
    send_votes(di, id, [5, 5])
    expect board_of(ann, id).task == :riddle and board_of(bo, id).answer is none
  })
}

test "the host can't wipe out a vote by removing the riddler" {
  play(() => {
    Party { id, ann, bo, cy, di } = party()
    send_riddle(di, id)
    send_guess(bo, id, "sponge")
    for passer in [copy ann, copy cy] { send_guess(passer, id, "") }
    ann.send(Server.membership.remove(id, id_of(di, id)))
    expect board_of(bo, id).awaited == ["Ann", "Cy"] and board_of(bo, id).answer is none

    for voter in [copy ann, copy cy] { send_votes(voter, id, [1]) }
    expect turn_of(bo, id).stage == :called_off and totals(bo, id) == "Bo 1, Ann 0, Cy 0"
  })
}

test "if the last ballot races the riddler's leaving, it's counted and the round ends" {
  play(() => {
    friends = towel_party()
    Party { id, ann, bo, cy, di } = friends
    play_line(friends, ["sponge", "", ""])
    send_votes(cy, id, [1])
    voting = Server.rounds.vote(turn_of(di, id), [Vote { row: 0, fits_through: 1 }])
    simulate(only: [], () => {
      _ = tasks.map_index(2, i => {
        if i == 0 { di.post_call(voting) } else { ann.post_call(Server.membership.leave(id)) }
      })

      board = board_of(bo, id)
      expect board.turn.stage == :called_off
      expect board.rows[0].cells == [Cell { yes: 2, voters: 2, fits: true }]
    })
  })
}

// ## Accepting a guess that was voted out

test "only a guess that fits every line is offered, or can be accepted" {
  play(() => {
    friends = last_vote_party()
    Party { id, ann, bo, .. } = friends
    play_line(friends, [], [4, 5])
    expect accept_guess(ann, id, 0) fails e
      and e.message == "You can only accept a guess that a majority has said fits every line."

    riddler = table_tab(ann, id)
    expect riddler.texts(css(".near-misses button")) == ["mop"]
    riddler.click("Accept Cy's mop")
    riddler.click("Count it")
    expect totals(bo, id) == "Ann 10, Cy 6, Bo 4, Di 0"
  })
}

test "if two friends made the same guess, one row that fits is enough, and it counts for both" {
  play(() => {
    friends = towel_party()
    Party { id, ann, bo, cy, di } = friends
    play_line(friends, ["bath towel", "Bath Towel", ""])
    send_votes(cy, id, [0, 1])
    for voter in [bo, di] { send_votes(voter, id, [1, 1]) }
    riddler = table_tab(ann, id)
    expect grid_row(riddler, 1) == ["bath towel", "1/2", "0"]
    expect grid_row(riddler, 2) == ["Bath Towel", "2/2", "1"]
    expect riddler.texts(css(".near-misses button")) == ["Bath Towel"]

    // Either row names the same guess.
    accept_guess(ann, id, each(1, 0))
    expect totals(bo, id) == "Bo 6, Cy 6, Ann 2, Di 0"
  })
}

// ## A guess that nobody voted on

// Di sits out, so Bo and Cy are each other's only voters.
fn two_guessers() -> Party {
  friends = towel_party()
  sit_out(friends.di, friends.id)
  play_line(friends, ["sponge", "mat"])
  friends
}

test "a guess whose only voter sits out waits, and the next vote judges it on both lines" {
  play(() => {
    friends = two_guessers()
    Party { id, ann, bo, cy, .. } = friends
    send_votes(bo, id, [1, 1])
    sit_out(cy, id)
    riddler = table_tab(ann, id)
    expect board_of(ann, id).rows.all(row => row.status == :standing)
    expect grid_row(riddler, 1) == ["sponge", "?", "0"]
    expect grid_row(riddler, 2) == ["mat", "1/1", "1"]
    expect riddler.texts(css(".missed-vote")) == ["Not voted on yet"]
    expect riddler.texts(css(".near-misses button")) == ["mat"]
    expect accept_guess(ann, id, 0) fails e and e.message.contains("a majority has said fits")

    come_back(cy, id)
    send_line(friends, "I get wetter as I dry.")
    play_line(friends, ["", ""])
    voter = table_tab(cy, id)
    expect voter.texts(css(".candidate small")) == ["Bo's guess hasn't been voted on yet"]
    expect voter.texts(css(".ballot button")) == ["That fits too", "1", "2"]
    play_line(friends, [], [2, 2])
    settle()
    expect grid_row(riddler, 1) == ["sponge", "1/1", "1/1", "2"]
    expect grid_row(riddler, 2) == ["mat", "1/1", "1/1", "2"]
    expect riddler.count(css(".missed-vote")) == 0
  })
}

test "a guess that missed a later vote is next judged on just the lines that it lacks" {
  play(() => {
    friends = two_guessers()
    Party { id, bo, cy, .. } = friends
    play_line(friends, [], [1, 1])
    send_line(friends, "I get wetter as I dry.")
    play_line(friends, ["", ""])
    voter = table_tab(cy, id)
    expect voter.texts(css(".candidate small")) == ["Bo's guess has fitted until now"]
    send_votes(bo, id, [2, 2])
    sit_out(cy, id)
    come_back(cy, id)

    send_line(friends, "Boxers throw me in.")
    play_line(friends, ["", ""])
    settle()
    expect voter.texts(css(".candidate small")) == ["Bo's guess hasn't been voted on since line 1"]
    expect voter.texts(css(".ballot button")) == ["That fits too", "2", "3"]
    choose(voter, "Bo's sponge", "3")
    voter.click("Send my votes")
    send_votes(bo, id, [3, 3])
    settle()
    expect grid_row(voter, 1) == ["sponge", "1/1", "1/1", "0/1", "2"]
    expect grid_row(voter, 2) == ["mat", "1/1", "1/1", "1/1", "3"]
  })
}

test "a guess whose only voter is made to sit out keeps its points, and gets no more if the round ends" {
  play(() => {
    friends = two_guessers()
    Party { id, ann, bo, .. } = friends
    play_line(friends, [], [1, 1])
    send_line(friends, "I get wetter as I dry.")
    play_line(friends, ["mop", ""])
    send_votes(bo, id, [2, 2, 2])
    tab = table_tab(bo, id)
    expect tab.count(css(".missed-vote")) == 0
    wait(3m)
    go_on(bo, id)
    settle()
    expect grid_row(tab, 1) == ["sponge", "1/1", "?", "1"]
    expect tab.texts(css(".missed-vote")) == ["Not voted on since line 1", "Not voted on yet"]

    call_off(ann, id)
    settle()
    expect grid_row(tab, 1) == ["sponge", "1/1", "1"]
    expect grid_row(tab, 3) == ["mop", "The round ended before a vote", "0"]
    expect totals(bo, id) == "Cy 2, Bo 1, Ann 0, Di 0"
  })
}
