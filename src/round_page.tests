// Scenes that play a round through the page, with a tab for each friend.
import test_tabs { BrowserTab, css }
import server/scenarios { becomes_true, wait }
import ./helpers/moves {
  board_of, come_back, go_on, send_guess, send_riddle, send_votes, sit_out, totals,
}
import ./helpers/parties { Party, last_line_party, party, play_line, send_line, towel_party }
import ./helpers/players { invited, joined }
import ./helpers/tabs { choose, grid_row, seal_guess, settle, table_tab }
import ./main { play }

with scenarios, test_tabs

test "a circle that's too small says how many more it needs" {
  play(() => {
    tab = joined("Ann").open_tab("/")
    tab.type("Circle name", "Family")
    tab.click("Start the circle")
    expect tab.has_text(css(".turn"), "you need 2 more") and not tab.is_visible("Lock it in")
  })
}

test "the riddler posts a line, and nobody sees a guess or the answer until all are in" {
  play(() => {
    Party { id, ann, bo, cy, di } = party()
    (riddler, first, second) = (table_tab(ann, id), table_tab(bo, id), table_tab(cy, id))
    riddler.type("The secret answer", "a towel")
    riddler.type("The first line", "I hang around the bathroom.")
    riddler.click("Lock it in")
    settle()
    expect first.texts(css(".verse li")) == ["I hang around the bathroom."]
    expect riddler.screen().contains("a towel") and not first.screen().contains("towel")

    seal_guess(first, "sponge")
    second.click("Pass")
    settle()
    expect first.is_visible("Your guess, “sponge”, stays sealed until all are in.")
    expect riddler.is_visible("Waiting for Di") and riddler.texts(css(".sealed")) == ["Bo", "Cy"]
    expect not riddler.screen().contains("sponge") and not second.screen().contains("sponge")

    send_guess(di, id, "Towel!")
    settle()
    expect second.texts(css(".answer strong")) == ["a towel"]
    expect grid_row(second, 1) == ["sponge", "The round ended before a vote", "0"]
    expect grid_row(second, 2) == ["Towel!", "That's the answer!", "6"]
  })
}

test "a repeated or blank guess is explained, and what was typed stays" {
  play(() => {
    friends = towel_party()
    play_line(friends, ["sponge", "", ""], [1])
    send_line(friends, "I get wetter as I dry.")
    tab = table_tab(friends.cy, friends.id)
    seal_guess(tab, " ")
    expect tab.is_visible("Enter a word or a few, of up to 60 characters.")
    seal_guess(tab, "a sponge")
    expect tab.is_visible("That's already on the grid. Try something new.")
    expect tab.value("Your guess") == "a sponge"
  })
}

test "a guess is sealed once, whatever the network does" {
  play(() => {
    friends = towel_party()
    tab = table_tab(friends.bo, friends.id)
    tab.set_network(each(:lost_request(1), :lost_reply(1), :repeat(5s)))
    seal_guess(tab, "sponge")
    wait(45s)
    expect tab.is_visible("Waiting for Cy and Di") and not tab.screen().contains("already")
    expect board_of(friends.bo, friends.id).own_guess == :sealed("sponge")
  })
}

// ## Voting, and the riddler's turn

test "the ballot has the others' guesses, and the grid shows the votes once all are in" {
  play(() => {
    friends = towel_party()
    Party { id, ann, bo, cy, di } = friends
    play_line(friends, ["sponge", "robe", "moon"], [1, 1, 0])
    send_line(friends, "I get wetter as I dry.")
    play_line(friends, ["soap", "bath mat", "mop"])

    // Di's moon was shut out, and her mop is her own.
    tab = table_tab(di, id)
    expect tab.texts(css(".candidate strong")) == ["sponge", "robe", "soap", "bath mat"]
    expect tab.texts(css(".ballot li:first-child button")) == ["That fits too", "2"]
    choose(tab, "Bo's sponge", "That fits too")
    choose(tab, "Cy's robe", "2")
    choose(tab, "Bo's soap", "1")
    choose(tab, "Bo's soap", "2")
    expect tab.is_disabled("Send my votes") and tab.is_visible("1 left to judge")

    // Someone else's ballot arrives, and what Di has chosen stays.
    send_votes(bo, id, [2, 2, 0, 2, 2, 0])
    settle()
    choose(tab, "Cy's bath mat", "That fits too")
    tab.click("Send my votes")
    expect tab.is_visible("Waiting for Cy") and grid_row(tab, 1) == ["sponge", "2/2", "?", "1"]

    send_votes(cy, id, [2, 2, 0, 1, 2, 2])
    riddler = table_tab(ann, id)
    expect grid_row(riddler, 1) == ["sponge", "2/2", "2/2", "2"]
    expect grid_row(riddler, 2) == ["robe", "2/2", "1/2", "1"]
    expect grid_row(riddler, 3) == ["moon", "0/2", "0"]
    expect grid_row(riddler, 4) == ["soap", "2/2", "0/2", "1"]
    expect grid_row(riddler, 5) == ["bath mat", "2/2", "2/2", "2"]
    expect grid_row(riddler, 6) == ["mop", "1/2", "0"]
    expect riddler.texts(css(".cell.fails")) == ["1/2", "0/2", "0/2", "1/2"]
    expect riddler.texts(css("ul.standing li")) == ["sponge", "bath mat"]
    expect riddler.texts(css(".near-misses button")) == ["bath mat"]

    riddler.type("Your next line", "You throw me in when you give up.")
    riddler.click("Post line 3")
    settle()
    expect tab.count(css(".verse li")) == 3 and tab.is_visible("Seal it")
    expect tab.has_text(css(".turn"), "fits everything so far earns 3.")
  })
}

test "the riddler accepts a near miss, and everyone sees that beside the real answer" {
  play(() => {
    friends = towel_party()
    play_line(friends, ["sponge", "bath towel", ""], [1, 1])
    riddler = table_tab(friends.ann, friends.id)
    riddler.click("Accept Cy's bath towel")
    riddler.click("Count it")
    tab = table_tab(friends.bo, friends.id)
    expect grid_row(tab, 2) == ["bath towel", "Close enough, says Ann", "6"]
    expect tab.texts(css(".answer strong")) == ["a towel"]
  })
}

test "two friends who made the same near miss both get the answer's points" {
  play(() => {
    friends = towel_party()
    play_line(friends, ["bath towel", "A bath towel", "hand towel"], [1, 1, 1])
    riddler = table_tab(friends.ann, friends.id)
    riddler.click(each("Accept Bo's bath towel", "Accept Cy's A bath towel"))
    riddler.click("Count it")
    expect riddler.texts(css(".guess-grid .points")) == ["6", "6", "1"]
    expect riddler.is_visible("Bo and Cy got it on line 1, so Ann earns 2 points.")
  })
}

test "after the fifth line's vote, the riddler can only reveal the answer" {
  play(() => {
    friends = last_line_party()
    play_line(friends, ["robe", "", ""], [5])
    expect send_line(friends, "A sixth") fails e and e.message.contains("more than five lines")
    riddler = table_tab(friends.ann, friends.id)
    expect not riddler.is_visible("Your next line")
    riddler.click("Reveal the answer")
    expect grid_row(riddler, 1) == ["robe", "2/2", "2/2", "2/2", "2/2", "2/2", "5"]
    expect riddler.is_visible("Nobody got it, so Ann earns nothing.")
  })
}

// ## Stalled rounds

test "once time is up, the others go on without a guesser, who can come back for the next line" {
  play(() => {
    friends = towel_party()
    play_line(friends, ["sponge", "robe"])
    (waiting, late) = (table_tab(friends.bo, friends.id), table_tab(friends.di, friends.id))
    expect not waiting.is_visible("Go on without them") and not waiting.is_visible("End the round")
    wait(3m)
    settle()
    expect late.has_text(css(".clock"), "Be quick") and not late.is_visible("Go on without them")
    waiting.click("Go on without them")
    expect waiting.is_visible("Go on without Di?")
    waiting.click("Go on")
    settle()
    expect waiting.texts(css(".candidate strong")) == ["robe"]

    late.click("Come back in")
    expect late.is_visible("Waiting for Bo and Cy")
    play_line(friends, [], [1, 1])
    send_line(friends, "I get wetter as I dry.")
    expect becomes_true(5s, () => late.is_visible("Seal it"))
  })
}

fn sitting_out(tab: BrowserTab) -> List<Text> { tab.texts(css(".score-list .away .name")) }

test "going on doesn't count if it would put out someone whom the question didn't name" {
  play(() => {
    Party { id, bo, cy, .. } = towel_party()
    send_guess(bo, id, "sponge")
    sit_out(cy, id)
    wait(3m)
    tab = table_tab(bo, id)
    tab.click("Go on without them")
    expect tab.is_visible("Go on without Di?")
    come_back(cy, id)
    settle()
    tab.click("Go on")
    settle()
    expect sitting_out(tab).is_empty() and tab.is_visible("Waiting for Di and Cy")
    expect tab.screen()
      .contains("The round is now waiting for someone else too, so that didn't count.")

    tab.click("Go on without them")
    expect tab.is_visible("Go on without Di and Cy?")
    send_guess(cy, id, "mop")
    settle()
    tab.click("Go on")
    settle()
    expect sitting_out(tab) == ["Di"] and board_of(bo, id).turn.stage == :voting
    expect tab.texts(css(".guess-text")) == ["sponge", "mop"]
  })
}

test "a player is told why going on didn't count if a newcomer arrived during the question" {
  play(() => {
    Party { id, ann, bo, .. } = towel_party()
    send_guess(bo, id, "sponge")
    wait(3m)
    tab = table_tab(bo, id)
    tab.click("Go on without them")
    _ = invited(ann, id, "Ed")
    settle()
    tab.click("Go on")
    expect tab.screen().contains("now waiting for someone else too")
    expect tab.is_visible("Waiting for Cy, Di and Ed") and not tab.is_visible("Go on without them")
  })
}

test "going on without the riddler ends the round, keeps the points, and makes them sit out" {
  play(() => {
    friends = towel_party()
    play_line(friends, ["sponge", "", ""], [1])
    wait(3m)
    tab = table_tab(friends.bo, friends.id)
    tab.click("Go on without them")
    expect tab.is_visible("Go on without Ann?")
    expect tab.is_visible("The round will end, and the answer will be shown.")
    tab.click("Go on")
    expect tab.texts(css(".answer strong, .outcome")) == ["a towel", "The round was ended early."]
    expect totals(friends.bo, friends.id) == "Bo 1, Ann 0, Cy 0, Di 0"
    expect tab.texts(css(".away .name, .away small")) == ["Ann", "Sitting out"]
  })
}

test "the riddler ends a round early, and anyone can then start the next" {
  play(() => {
    friends = towel_party()
    riddler = table_tab(friends.ann, friends.id)
    riddler.click("End the round")
    riddler.click("End it")
    tab = table_tab(friends.cy, friends.id)
    expect tab.texts(css(".answer strong")) == ["a towel"]
    expect tab.is_visible("The round was ended early.")

    tab.click("Write a riddle")
    tab.click("Inspire me")
    idea = tab.value("The secret answer")
    tab.type("The first line", "Guess me.")
    tab.type("When are you playing?", "relaxed")
    tab.click("Lock it in")
    expect tab.is_visible("Riddle 2, by Cy") and tab.texts(css(".secret strong")) == [idea]
    wait(1h)
    expect not board_of(friends.cy, friends.id).is_overdue
  })
}

test "a guess that arrives after the round has moved on is refused, and its player is told" {
  play(() => {
    friends = towel_party()
    play_line(friends, ["sponge", "robe"])
    late = table_tab(friends.di, friends.id)
    wait(3m)
    late.set_network(:late_request(2s))
    seal_guess(late, "towel")
    go_on(friends.bo, friends.id)
    expect becomes_true(
      10s,
      () => late.screen().contains("The round has moved on since you saw it"),
    )
    expect board_of(friends.bo, friends.id).rows.size == 2
  })
}

test "of two friends who lock in a riddle at once, the second is told, and gets to guess" {
  play(() => {
    Party { id, ann, bo, .. } = party()
    slow = table_tab(bo, id)
    slow.type("The secret answer", "a candle")
    slow.type("The first line", "I'm tall when I'm young.")
    slow.set_network(:late_request(2s))
    slow.click("Lock it in")
    send_riddle(ann, id)
    expect becomes_true(10s, () => slow.screen().contains("Someone has just started a riddle"))
    expect becomes_true(10s, () => slow.is_visible("Seal it"))
  })
}
