import test_tabs { css }
import server/scenarios
import ./account { joined }
import ./main { play }

test "a user sees the circles that they've started, newest first, and nobody else's"
    with scenarios, test_tabs {
  play(() => {
    _ = joined("Bo").send(Server.circles.create("Bo's own"))
    ann = joined("Ann")
    for name in ["Family", "Work"] {
      tab = ann.open_tab("/")
      tab.type("Circle name", name)
      tab.click("Start the circle")
    }

    expect ann.open_tab("/").texts(css(".circles h2")) == ["Work", "Family"]
  })
}
