import test_tabs { css }
import server/scenarios
import ./helpers/moves { agree, call_off, send_challenge, send_riddle, totals }
import ./helpers/parties {
  Party, last_vote_party, mop_party, party, play_line, send_line, solved_party, towel_party,
  wheels_party,
}
import ./helpers/tabs { grid_row, table_tab }
import ./main { play }

with scenarios, test_tabs

test "the book has each finished riddle, with its best wrong guess and its grid" {
  play(() => {
    Party { id, bo, di, .. } = solved_party()
    send_riddle(bo, id, answer: "a candle")
    tab = table_tab(di, id)
    tab.click("Riddle book")
    expect tab.texts(css(".entry .eyebrow, .entry .badge")) == ["Riddle 1, by Ann", "Solved"]
    expect tab.count(css("blockquote p")) == 3 and not tab.is_visible("a towel")
    tab.click("Show the answer")
    expect tab.is_visible("a towel") and tab.is_visible("Bo's “sponge” fitted 2 lines too.")

    tab.click("The grid of riddle 1")
    expect grid_row(tab, 1) == ["sponge", "2/2", "2/2", "2"]

    // The round in play has an address too, which mustn't give its answer away.
    tab.visit("/circles/{id}/riddles/2")
    expect tab.is_visible("Riddle 2, by Bo") and not tab.screen().contains("candle")
    tab.visit("/circles/{id}/riddles/3")
    expect tab.is_visible("This circle has no such riddle.")

    tab.visit("/circles/{id}")
    tab.click("See how the last riddle ended")
    expect tab.texts(css(".answer strong")) == ["a towel"]
  })
}

test "of two best wrong guesses, the book names the earlier" {
  play(() => {
    friends = towel_party()
    Party { id, ann, bo, .. } = friends
    play_line(friends, ["sponge", "mop", ""], [1, 1])
    send_line(friends, "I get wetter as I dry.")
    play_line(friends, ["robe", "", ""], [2, 1, 2])
    call_off(ann, id)
    expect totals(bo, id) == "Bo 4, Cy 1, Ann 0, Di 0"

    tab = bo.open_tab("/circles/{id}/riddles")
    tab.click("Show the answer")
    expect tab.texts(css(".entry .badge, .decoy"))
      == ["Unsolved", "Bo's “sponge” fitted 2 lines too."]
  })
}

test "the second page starts where the first one ends" {
  play(() => {
    Party { id, ann, .. } = party()
    tab = ann.open_tab("/circles/{id}/riddles")
    expect tab.count(css(".empty")) == 1
    for _ in 0..14 {
      send_riddle(ann, id)
      call_off(ann, id)
    }

    tab.reload()
    titles = tab.texts(css(".entry .eyebrow"))
    expect titles.size == 12
      and titles[0] == "Riddle 14, by Ann"
      and titles[11] == "Riddle 3, by Ann"
    tab.click("Older riddles")
    expect tab.texts(css(".entry .eyebrow")) == ["Riddle 2, by Ann", "Riddle 1, by Ann"]
    expect tab.texts(css(".badge")) == ["Unsolved", "Unsolved"]
      and not tab.is_visible("Older riddles")
    expect ann.send(Server.book.page(id, Int.min_value())).entries.is_empty()
    expect ann.send(Server.book.page(id, Int.max_value())).entries.size == 12
  })
}

test "an overturned near miss is marked on the card, the grid and the book, and earns by its cells" {
  play(() => {
    Party { id, bo, di, .. } = mop_party()
    mop = send_challenge(bo, id, :near_miss)
    expect grid_row(table_tab(bo, id), 2) == ["mop", "Close enough, says Ann", "6"]
    _ = agree(di, mop)
    tab = table_tab(di, id)
    expect tab.texts(css(".outcome"))
      == ["“mop” was ruled too far off, so Ann gets -3 points and the riddle is unsolved."]
    expect grid_row(tab, 1) == ["sponge", "2/2", "2/2", "2/2", "2/2", "0/2", "4"]
    expect grid_row(tab, 2) == ["mop", "2/2", "2/2", "2/2", "2/2", "2/2", "5"]
    expect tab.count(css(".overturned .fits")) == 5
    expect tab.texts(css(".ruled, .untrue")) == ["Ruled too far off"]

    tab.click("Riddle book")
    expect tab.texts(css(".entry .badge, .penalty"))
      == ["Unsolved", "The near miss was ruled too far off, so Ann gets -3 points."]
    tab.click("Show the answer")
    expect tab.is_visible("Cy's “mop” fitted 5 lines too.")
  })
}

test "an untrue line is marked on the card, the grid and the book, and the riddle stays solved" {
  play(() => {
    Party { id, bo, cy, di, .. } = wheels_party()
    wheels = send_challenge(bo, id, :line(2))
    for juror in [copy cy, copy di] { _ = agree(juror, wheels) }
    send_riddle(cy, id)
    tab = table_tab(di, id)
    expect tab.count(css(".ruled, .untrue")) == 0

    tab.click("Riddle book")
    expect tab.texts(css(".entry .badge, .entry s, .penalty")) == [
      "Solved",
      "I have wheels",
      "Ruled untrue",
      "A challenge was upheld, so Ann gets -3 points.",
    ]
    tab.click("The grid of riddle 1")
    expect tab.texts(css(".verse s, .outcome"))
      == ["I have wheels", "Cy got it on line 2. A challenge was upheld, so Ann gets -3 points."]
    expect tab.count(css(".ruled")) == 1 and tab.count(css("th:nth-child(3) .ruled")) == 1
    expect tab.texts(css(".guess-grid .points")) == ["1", "6"]
  })
}

test "the card of a round that was ended early gives the riddler's loss too" {
  play(() => {
    Party { id, ann, bo, cy, di } = towel_party()
    call_off(ann, id)
    first_line = send_challenge(bo, id, :line(1))
    for juror in [cy, di] { _ = agree(juror, first_line) }
    expect table_tab(ann, id).texts(css(".outcome"))
      == ["The round was ended early. A challenge was upheld, so Ann gets -3 points."]
  })
}

test "the card of a riddle that nobody got gives the riddler's loss, and the grid explains its flag" {
  play(() => {
    friends = last_vote_party()
    Party { id, ann, bo, cy, di } = friends
    play_line(friends, [], [5, 5])
    table_tab(ann, id).click("Reveal the answer")
    third_line = send_challenge(bo, id, :line(3))
    for juror in [cy, di] { _ = agree(juror, third_line) }
    tab = table_tab(bo, id)
    expect tab.texts(css(".outcome"))
      == ["Nobody got it. A challenge was upheld, so Ann gets -3 points."]
    expect tab.has_text(css(".legend"), "A flag marks a line that was ruled untrue.")
    expect totals(bo, id) == "Bo 5, Cy 5, Di 0, Ann -3"
  })
}
