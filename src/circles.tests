import test_tabs { css }
import server/scenarios { becomes_true }
import ./helpers/parties { play_line, send_line, towel_party }
import ./helpers/players { joined }
import ./main { play }

test "a user sees the circles that they've started, newest first, and nobody else's"
    with scenarios, test_tabs {
  play(() => {
    _ = joined("Bo").send(Server.circles.create("Bo's own"))
    ann = joined("Ann")
    for name in ["Family", "Work"] {
      tab = ann.open_tab("/")
      tab.type("Circle name", name)
      tab.click("Start the circle")
    }

    expect ann.open_tab("/").texts(css(".circle h2")) == ["Work", "Family"]
  })
}

test "the first screen says whose move it is" with scenarios, test_tabs {
  play(() => {
    friends = towel_party()
    (ann, bo) = (friends.ann.open_tab("/"), friends.bo.open_tab("/"))
    expect ann.is_visible("Waiting for Bo, Cy and Di") and bo.is_visible("Your turn to guess")
    play_line(friends, ["", "robe", ""])
    expect becomes_true(5s, () => bo.is_visible("Your turn to vote"))
    play_line(friends, [], [1])
    expect becomes_true(5s, () => ann.is_visible("Your riddle needs you"))
    send_line(friends, "I get wetter as I dry.")
    expect becomes_true(5s, () => bo.is_visible("“I get wetter as I dry.”"))
  })
}

test "a hidden tab's title says when it's that player's move" with scenarios, test_tabs {
  play(() => {
    friends = towel_party()
    tab = friends.ann.open_tab("/circles/{friends.id}")
    expect tab.title() == "Sunday Sphinxes · That Fits Too"
    tab.hide()
    play_line(friends, ["", "", ""])
    expect becomes_true(1m, () => tab.title() == "Your move! · Sunday Sphinxes")
  })
}
