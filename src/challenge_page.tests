// Scenes that challenge a riddle, and judge it, through the page.
import test_tabs { BrowserTab, css }
import server/scenarios { becomes_true, wait }
import ./challenges
import ./helpers/moves {
  agree, disagree, make_the_rest_sit_out, send_challenge, send_riddle, sit_out,
}
import ./helpers/parties { Party, mop_party, sponge_party, wheels_party }
import ./helpers/players { invited }
import ./helpers/tabs { settle, table_tab }
import ./main { play }

with scenarios, test_tabs

test "the riddler replies and the jurors vote, and only the ruling shows a count" {
  play(() => {
    Party { id, ann, bo, cy, di } = wheels_party()
    _ = send_challenge(bo, id, :line(2))
    (riddler, first, second) = (table_tab(ann, id), table_tab(cy, id), table_tab(di, id))
    expect not riddler.is_visible("Disagree") and not first.is_visible("Send my reply")
    expect first.title() == "Your move! · Sunday Sphinxes"
    riddler.type("Your reply", "Mine has.")
    riddler.click("Send my reply")
    first.click("Agree, it's untrue")
    settle()
    expect not riddler.is_visible("Send my reply") and not first.is_visible("Disagree")
    expect second.texts(css(".hearing h2, .hearing dd, .awaited")) == [
      "Bo says that line 2 is untrue",
      "a towel",
      "I have wheels",
      "That's not so.",
      "Mine has.",
      "Waiting for Di",
    ]
    expect second.count(css(".ruling")) == 0 and second.texts(css(".total")) == ["6", "4", "1", "0"]

    second.click("Disagree")
    settle()
    expect first.texts(css(".ruling, .awaited")) == ["Upheld, 2 of 3"]
    expect first.texts(css(".total")) == ["6", "1", "0", "-3"]
  })
}

test "an open challenge stays on the play screen in the next round, until someone has it counted" {
  play(() => {
    Party { id, ann, bo, cy, di } = wheels_party()
    _ = agree(cy, send_challenge(bo, id, :line(2)))
    send_riddle(cy, id)
    (newcomer, late) = (table_tab(invited(ann, id, "Ed"), id), table_tab(di, id))
    expect newcomer.is_visible("Riddle 2, by Cy") and newcomer.is_visible("I have wheels")
    expect not newcomer.is_visible("Disagree") and not newcomer.is_visible("Count it without them")
    for tab in [copy newcomer, copy late] { tab.close() }

    wait(24h - 1m)
    (riddler, juror) = (table_tab(ann, id), table_tab(di, id))
    expect not riddler.is_visible("Count it without them")
    expect becomes_true(2m, () => riddler.is_visible("Count it without them"))
    settle()
    expect juror.is_visible("Disagree") and not juror.is_visible("Count it without them")
    riddler.click("Count it without them")
    expect riddler.is_visible("Count it without Di?")
    riddler.click("Count it")
    expect riddler.is_visible("The ruling is in: Upheld, 2 of 2.")
    expect riddler.count(css(".hearing")) == 0

    riddler.click("See how the last riddle ended")
    expect riddler.texts(css(".ruling")) == ["Upheld, 2 of 2"]
  })
}

test "a round's page in the book has its open challenges, and those that failed or lapsed" {
  play(() => {
    Party { id, bo, cy, di, .. } = mop_party()
    failing = send_challenge(di, id, :line(1))
    for juror in [copy bo, copy cy] { _ = disagree(juror, failing) }
    lapsing = send_challenge(bo, id, :near_miss)
    wait(24h)
    _ = cy.send(Server.challenges.count(lapsing))
    _ = send_challenge(bo, id, :near_miss)

    tab = di.open_tab("/circles/{id}/riddles/1")
    expect tab.texts(css(".ruling, .upshot")) == [
      "Failed, 1 of 3",
      "It cost Di 1 point.",
      "Lapsed",
      "Nobody else voted, so it cost nothing.",
    ]
    expect tab.texts(css(".hearing.open .quoted")) == ["a towel", "mop"]
    tab.click("Agree, it's too far off")
    expect tab.texts(css(".ruling")) == ["Failed, 1 of 3", "Lapsed", "Upheld, 2 of 2"]
  })
}

test "a juror who was made to sit out is told that it's their move, and votes from there" {
  play(() => {
    Party { id, ann, bo, cy, di } = sponge_party()
    ed = invited(ann, id, "Ed")
    _ = agree(cy, send_challenge(bo, id, :line(1)))
    make_the_rest_sit_out(bo, id, bo, [cy])
    expect table_tab(bo, id).texts(css(".awaited")) == ["Waiting for Di and Ed"]
    sit_out(cy, id)
    expect di.open_tab("/").texts(css(".my-move .state")) == ["Your turn to judge a challenge"]

    juror = table_tab(di, id)
    expect juror.texts(css(".sitting-out span, .awaited")) == [
      "You're sitting out, but it's your move: a challenge needs your vote.",
      "Waiting for Di and Ed",
    ]
    expect juror.title() == "Your move! · Sunday Sphinxes"
    juror.click("Disagree")
    expect juror.texts(css(".sitting-out span, .awaited"))
      == ["You're sitting out, so nobody is waiting for you.", "Waiting for Ed"]

    last = table_tab(ed, id)
    last.click("Come back in")
    settle()
    expect last.texts(css(".awaited")) == ["Waiting for Ed"]
    last.click("Sit out for now")
    last.click("See how the last riddle ended")
    expect last.texts(css(".ruling")) == ["Upheld, 2 of 3"]
  })
}

// ## Making a challenge

fn offers(tab: BrowserTab) -> List<Text> { tab.texts(css(".offers button")) }

test "a finished round offers each player just what they may challenge" {
  play(() => {
    Party { id, ann, bo, cy, di } = mop_party()
    _ = send_challenge(di, id, :line(2))
    lines: List<Text> = [
      "Challenge line 1", "Challenge line 3", "Challenge line 4", "Challenge line 5",
    ]
    expect offers(table_tab(bo, id)) == lines + ["Challenge the near miss"]
    expect offers(table_tab(cy, id)) == lines and table_tab(ann, id).count(css(".offers")) == 0
  })
}

test "the offers move to the book with their round, and end two days after it did" {
  play(() => {
    Party { id, bo, cy, .. } = wheels_party()
    wait(48h - 1m)
    send_riddle(cy, id)
    tab = table_tab(bo, id)
    expect offers(tab).is_empty()
    tab.click("See how the last riddle ended")
    expect offers(tab) == ["Challenge line 1", "Challenge line 2"]
    expect becomes_true(2m, () => offers(tab).is_empty())
  })
}

test "a challenge needs a reason, and goes to its own round even if the next has started" {
  play(() => {
    Party { id, bo, cy, .. } = wheels_party()
    tab = table_tab(bo, id)
    tab.click("Challenge line 2")
    expect tab.is_visible("“I have wheels”")
    tab.type("Why is it untrue?", "x".repeat(141))
    tab.click("Send the challenge")
    expect tab.is_visible("Write up to 140 characters.")

    tab.type("Why is it untrue?", "Towels have no wheels.")
    send_riddle(cy, id)
    settle()
    tab.click("Send the challenge")
    expect not tab.is_visible("Send the challenge") and tab.is_visible("Riddle 2, by Cy")
    expect tab.texts(css(".hearing dd, .awaited"))
      == ["a towel", "I have wheels", "Towels have no wheels.", "Waiting for Cy and Di"]
  })
}

test "the list of circles tells a juror that it's their move, until they've voted" {
  play(() => {
    Party { id, ann, bo, cy, di } = wheels_party()
    wheels = send_challenge(bo, id, :line(2))
    (challenger, first, second) = (bo.open_tab("/"), cy.open_tab("/"), di.open_tab("/"))
    expect challenger.texts(css(".state")) == ["Anyone can start one"]
    expect first.texts(css(".my-move .state")) == ["Your turn to judge a challenge"]
    expect first.title() == "Your move! · That Fits Too"

    send_riddle(cy, id)
    settle()
    expect first.texts(css(".my-move .state")) == ["Your turn to judge a challenge"]
    expect second.is_visible("Your turn to guess, and a challenge needs your vote")
    _ = agree(cy, wheels)
    settle()
    expect first.count(css(".my-move")) == 0 and first.is_visible("Waiting for Ann, Bo and Di")

    tab = ann.open_tab("/")
    tab.click("How to play")
    expect tab.has_text(css("dialog"), "the riddler gets -3 for the round")
  })
}
