import test_tabs { css }
import server/scenarios
import ./circles { Party, party }
import ./main { play }
import ./playing { grid_row, table_tab }
import ./round { Riddle, riddle }
import ./rounds { turn_of }
import ./scores { solved_party }

with scenarios, test_tabs

test "the book has each finished riddle, with its best wrong guess and its grid" {
  play(() => {
    Party { id, bo, di, .. } = solved_party()
    bo.send(Server.rounds.start(id, Riddle { ..riddle, answer: "a candle" }))
    tab = table_tab(di, id)
    tab.click("Riddle book")
    expect tab.texts(css(".entry .eyebrow, .entry .badge")) == ["Riddle 1, by Ann", "Solved"]
    expect tab.count(css("blockquote p")) == 3 and not tab.is_visible("a towel")
    tab.click("Show the answer")
    expect tab.is_visible("a towel") and tab.is_visible("Bo's “sponge” fitted 2 lines too.")

    tab.click("The grid of riddle 1")
    expect grid_row(tab, 1) == ["sponge", "2/2", "2/2", "2"]

    // The round in play has an address too, which mustn't give its answer away.
    tab.visit("/circles/{id}/riddles/2")
    expect tab.is_visible("Riddle 2, by Bo") and not tab.screen().contains("candle")
    tab.visit("/circles/{id}/riddles/3")
    expect tab.is_visible("This circle has no such riddle.")

    tab.visit("/circles/{id}")
    tab.click("See how the last riddle ended")
    expect tab.texts(css(".answer strong")) == ["a towel"]
  })
}

test "the second page starts where the first one ends" {
  play(() => {
    Party { id, ann, .. } = party()
    tab = ann.open_tab("/circles/{id}/riddles")
    expect tab.count(css(".empty")) == 1
    for _ in 0..14 {
      ann.send(Server.rounds.start(id, riddle))
      ann.send(Server.rounds.reveal_answer(turn_of(ann, id)))
    }

    tab.reload()
    titles = tab.texts(css(".entry .eyebrow"))
    expect titles.size == 12
      and titles[0] == "Riddle 14, by Ann"
      and titles[11] == "Riddle 3, by Ann"
    tab.click("Older riddles")
    expect tab.texts(css(".entry .eyebrow")) == ["Riddle 2, by Ann", "Riddle 1, by Ann"]
    expect tab.texts(css(".badge")) == ["Unsolved", "Unsolved"]
      and not tab.is_visible("Older riddles")
    expect ann.send(Server.book.page(id, Int.min_value())).entries.is_empty()
    expect ann.send(Server.book.page(id, Int.max_value())).entries.size == 12
  })
}
