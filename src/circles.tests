import test_tabs { css }
import server/scenarios { TestClient }
import ./account { joined }
import ./main { play }
import ./membership

// Ann hosts a circle, which Bo, Cy and Di have joined in that order.
pub data Party { id: Text, ann: TestClient, bo: TestClient, cy: TestClient, di: TestClient }

pub fn party() -> Party {
  ann = joined("Ann")
  id = ann.send(Server.circles.create("Sunday Sphinxes"))
  Party {
    id,
    ann,
    bo: invited(ann, id, "Bo"),
    cy: invited(ann, id, "Cy"),
    di: invited(ann, id, "Di"),
  }
}

// Makes an account, and has it join the circle by the link that `friend` has.
pub fn invited(friend: TestClient, circle_id: Str, name: Str) -> TestClient {
  newcomer = joined(name)
  _ = newcomer.send(Server.membership.join(invitation(friend, circle_id)))
  newcomer
}

pub fn invitation(member: TestClient, circle_id: Str) -> Text {
  member.send(Server.circles.details(circle_id)).invitation
}

pub fn id_of(member: TestClient, circle_id: Str) -> Text {
  players = member.send(Server.circles.details(circle_id)).players
  (players.first_where(player => player.is_me) else panic("a member is listed")).id
}

test "a user sees the circles that they've started, newest first, and nobody else's"
    with scenarios, test_tabs {
  play(() => {
    _ = joined("Bo").send(Server.circles.create("Bo's own"))
    ann = joined("Ann")
    for name in ["Family", "Work"] {
      tab = ann.open_tab("/")
      tab.type("Circle name", name)
      tab.click("Start the circle")
    }

    expect ann.open_tab("/").texts(css(".circles h2")) == ["Work", "Family"]
  })
}
