import test_tabs { css }
import server/scenarios
import ./circles
import ./helpers/moves {
  agree, call_off, disagree, send_challenge, send_guess, send_riddle, send_votes,
}
import ./helpers/parties { Party, mop_party, party, solved_party }
import ./helpers/players { invitation }
import ./helpers/tabs { settle, table_tab }
import ./main { play }
import ./membership

with scenarios, test_tabs

test "the scoreboard adds up each round, and those who are level share a rank" {
  play(() => {
    Party { id, ann, bo, cy, di } = solved_party()
    tab = table_tab(di, id)
    expect tab.texts(css(".score-list .name")) == ["Cy", "Ann", "Bo", "Di"]
    expect tab.texts(css(".total")) == ["7", "6", "2", "0"]
    expect tab.is_visible("Cy got it on line 3, so Ann earns 6 points.")

    // In Bo's round, Ann's wrong guess fits and brings her level with Cy.
    send_riddle(bo, id)
    send_guess(ann, id, "soap")
    for player in [copy cy, copy di] { send_guess(player, id, "") }
    for player in [cy, di] { send_votes(player, id, [1]) }
    settle()
    expect tab.texts(css(".score-list .name")) == ["Ann", "Cy", "Bo", "Di"]
    expect tab.texts(css(".rank")) == ["1", "1", "3", "4"]
    expect tab.texts(css(".gain")) == ["+1 this riddle"]

    tab.click("Players")
    expect tab.texts(css(".score-table tbody td")).chunks(6).map(row => row.join(" "))
      == ["Ann 1 0 6 0 7", "Cy 1 6 0 0 7", "Bo 2 0 0 0 2", "Di 0 0 0 0 0"]
  })
}

test "the player who has gone longest without a riddle is up next, unless they sit out" {
  play(() => {
    Party { id, bo, cy, .. } = solved_party()
    (first, second) = (table_tab(bo, id), table_tab(cy, id))
    expect first.is_visible("It's your turn to riddle") and second.is_visible("Bo is up next")
    first.click("Sit out for now")
    settle()
    expect second.is_visible("It's your turn to riddle")
    expect second.has_text(css(".score-list .away"), "Bo")
  })
}

test "once everyone has had a go, the turn goes to whoever's riddle was longest ago" {
  play(() => {
    Party { id, ann, bo, cy, di } = party()
    for riddler in [copy ann, cy, bo, di, copy ann] {
      send_riddle(riddler, id)
      call_off(riddler, id)
    }

    expect table_tab(ann, id).is_visible("Cy is up next")
  })
}

test "points stay in the circle where they were earned, and come back with their player" {
  play(() => {
    Party { id, ann, cy, .. } = solved_party()
    other = cy.send(Server.circles.create("Cy's own"))
    expect cy.send(Server.scores.scoreboard(other)).standings.map(it => it.points) == [0]

    cy.send(Server.membership.leave(id))
    expect ann.send(Server.scores.scoreboard(id)).standings.map(it => it.points) == [6, 2, 0]
    _ = cy.send(Server.membership.join(invitation(ann, id)))
    expect ann.send(Server.scores.scoreboard(id)).standings.map(it => it.points) == [7, 6, 2, 0]
  })
}

test "rulings count under their own columns, and toward their own round's share" {
  play(() => {
    Party { id, ann, bo, cy, di } = mop_party()
    _ = agree(di, send_challenge(bo, id, :near_miss))
    for line in 1..=2 {
      failing = send_challenge(di, id, :line(line))
      for juror in [copy bo, copy cy] { _ = disagree(juror, failing) }
    }

    tab = table_tab(ann, id)
    expect tab.texts(css(".score-list .name")) == ["Cy", "Bo", "Di", "Ann"]
    expect tab.texts(css(".total")) == ["5", "4", "-2", "-3"]
    expect tab.texts(css(".gain, .loss"))
      == ["+5 this riddle", "+4 this riddle", "-2 this riddle", "-3 this riddle"]

    // This one fails during the next round, but belongs to the first.
    late = send_challenge(bo, id, :line(3))
    send_riddle(cy, id)
    for juror in [cy, di] { _ = disagree(juror, late) }
    settle()
    expect tab.count(css(".gain, .loss")) == 0
    tab.click("Players")
    expect tab.texts(css(".score-table tbody td")).chunks(6).map(row => row.join(" "))
      == ["Cy 5 0 0 0 5", "Bo 4 0 0 -1 3", "Di 0 0 0 -2 -2", "Ann 0 0 -3 0 -3"]
  })
}
