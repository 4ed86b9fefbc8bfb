// Scenes that challenge a riddle, and judge it, through the page.
import test_tabs { css }
import server/scenarios { becomes_true, wait }
import ./challenges { agree, disagree, mop_party, send_challenge, wheels_party }
import ./circles { Party, invited }
import ./main { play }
import ./playing { settle, table_tab }
import ./round { riddle }
import ./rounds

with scenarios, test_tabs

test "the riddler replies and the jurors vote, and only the ruling shows a count" {
  play(() => {
    Party { id, ann, bo, cy, di } = wheels_party()
    _ = send_challenge(bo, id, :line(2))
    (riddler, first, second) = (table_tab(ann, id), table_tab(cy, id), table_tab(di, id))
    expect not riddler.is_visible("Disagree") and not first.is_visible("Send my reply")
    expect first.title() == "Your move! · Sunday Sphinxes"
    riddler.type("Your reply", "Mine has.")
    riddler.click("Send my reply")
    first.click("Agree, it's untrue")
    settle()
    expect not riddler.is_visible("Send my reply") and not first.is_visible("Disagree")
    expect second.texts(css(".hearing h2, .hearing dd, .awaited")) == [
      "Bo says that line 2 is untrue",
      "a towel",
      "I have wheels",
      "That's not so.",
      "Mine has.",
      "Waiting for Di",
    ]
    expect second.count(css(".ruling")) == 0 and second.texts(css(".total")) == ["6", "4", "1", "0"]

    second.click("Disagree")
    settle()
    expect first.texts(css(".ruling, .awaited")) == ["Upheld, 2 of 3"]
    expect first.texts(css(".total")) == ["6", "1", "0", "-3"]
  })
}

test "an open challenge stays on the play screen in the next round, until someone has it counted" {
  play(() => {
    Party { id, ann, bo, cy, di } = wheels_party()
    _ = agree(cy, send_challenge(bo, id, :line(2)))
    cy.send(Server.rounds.start(id, riddle))
    (newcomer, late) = (table_tab(invited(ann, id, "Ed"), id), table_tab(di, id))
    expect newcomer.is_visible("Riddle 2, by Cy") and newcomer.is_visible("I have wheels")
    expect not newcomer.is_visible("Disagree") and not newcomer.is_visible("Count it without them")
    for tab in [copy newcomer, copy late] { tab.close() }

    wait(24h - 1m)
    (riddler, juror) = (table_tab(ann, id), table_tab(di, id))
    expect not riddler.is_visible("Count it without them")
    expect becomes_true(2m, () => riddler.is_visible("Count it without them"))
    settle()
    expect juror.is_visible("Disagree") and not juror.is_visible("Count it without them")
    riddler.click("Count it without them")
    expect riddler.is_visible("Count it without Di?")
    riddler.click("Count it")
    expect riddler.is_visible("The ruling is in: Upheld, 2 of 2.")
    expect riddler.count(css(".hearing")) == 0

    riddler.click("See how the last riddle ended")
    expect riddler.texts(css(".ruling")) == ["Upheld, 2 of 2"]
  })
}

test "a round's page in the book has its open challenges, and those that failed or lapsed" {
  play(() => {
    Party { id, bo, cy, di, .. } = mop_party()
    failing = send_challenge(di, id, :line(1))
    for juror in [copy bo, copy cy] { _ = disagree(juror, failing) }
    lapsing = send_challenge(bo, id, :near_miss)
    wait(24h)
    _ = cy.send(Server.challenges.count(lapsing))
    _ = send_challenge(bo, id, :near_miss)

    tab = di.open_tab("/circles/{id}/riddles/1")
    expect tab.texts(css(".ruling, .upshot")) == [
      "Failed, 1 of 3",
      "It cost Di 1 point.",
      "Lapsed",
      "Nobody else voted, so it cost nothing.",
    ]
    expect tab.texts(css(".hearing.open .quoted")) == ["a towel", "mop"]
    tab.click("Agree, it's too far off")
    expect tab.texts(css(".ruling")) == ["Failed, 1 of 3", "Lapsed", "Upheld, 2 of 2"]
  })
}
