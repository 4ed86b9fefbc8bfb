// Scenes that play through the page, with a tab for each friend.
import test_tabs { BrowserTab, css }
import server/scenarios { TestClient, becomes_true, wait }
import ./account { joined }
import ./circles { Party, party }
import ./main { play }
import ./rounds { board_of, play_line, send_guess, send_line, towel_party }

with scenarios, test_tabs

pub fn table_tab(player: TestClient, circle_id: Str) -> BrowserTab {
  player.open_tab("/circles/{circle_id}")
}

// Gives the other tabs time to hear of a change, and to take clicks again.
pub fn settle() { wait(3s) }

fn guess(tab: BrowserTab, text: Str) {
  tab.type("Your guess", text)
  tab.click("Seal it")
}

// One row of the grid, as its guess, its cells and its points.
pub fn grid_row(tab: BrowserTab, number: Int) -> List<Text> {
  row = ".guess-grid tbody tr:nth-child({number})"
  tab.texts(css("{row} .guess-text, {row} .cell, {row} .points"))
}

test "a circle that's too small says how many more it needs" {
  play(() => {
    tab = joined("Ann").open_tab("/")
    tab.type("Circle name", "Family")
    tab.click("Start the circle")
    expect tab.has_text(css(".turn"), "you need 2 more") and not tab.is_visible("Lock it in")
  })
}

test "the riddler posts a line, and nobody sees a guess or the answer until all are in" {
  play(() => {
    Party { id, ann, bo, cy, di } = party()
    (riddler, first, second) = (table_tab(ann, id), table_tab(bo, id), table_tab(cy, id))
    riddler.type("The secret answer", "a towel")
    riddler.type("The first line", "I hang around the bathroom.")
    riddler.click("Lock it in")
    settle()
    expect first.texts(css(".verse li")) == ["I hang around the bathroom."]
    expect riddler.screen().contains("a towel") and not first.screen().contains("towel")

    guess(first, "sponge")
    second.click("Pass")
    settle()
    expect first.is_visible("Your guess, “sponge”, stays sealed until all are in.")
    expect riddler.is_visible("Waiting for Di")
    expect not riddler.screen().contains("sponge") and not second.screen().contains("sponge")

    send_guess(di, id, "Towel!")
    settle()
    expect second.texts(css(".answer strong")) == ["a towel"]
    expect grid_row(second, 1) == ["sponge", "0"]
    expect grid_row(second, 2) == ["Towel!", "That's the answer!", "6"]
  })
}

test "a repeated or blank guess is explained, and what was typed stays" {
  play(() => {
    friends = towel_party()
    play_line(friends, ["sponge", "", ""], [1])
    send_line(friends, "I get wetter as I dry.")
    tab = table_tab(friends.cy, friends.id)
    guess(tab, " ")
    expect tab.is_visible("Enter a word or a few, of up to 60 characters.")
    guess(tab, "a sponge")
    expect tab.is_visible("That's already on the grid. Try something new.")
    expect tab.value("Your guess") == "a sponge"
  })
}

test "a guess is sealed once, whatever the network does" {
  play(() => {
    friends = towel_party()
    tab = table_tab(friends.bo, friends.id)
    tab.set_network(each(:lost_request(1), :lost_reply(1), :repeat(5s)))
    guess(tab, "sponge")
    wait(45s)
    expect tab.is_visible("Waiting for Cy and Di") and not tab.screen().contains("already")
    expect board_of(friends.bo, friends.id).own_guess == :sealed("sponge")
  })
}
