// Scenes in which players type what could turn the text around it backwards.
import calls { Edit }
import test_tabs { css }
import server/scenarios { TestClient }
import ./account { UserName }
import ./circles { Party, invited, party }
import ./main { play }
import ./playing { table_tab }
import ./round { riddle }
import ./rounds

with scenarios, test_tabs

fn rename(player: TestClient, was: UserName, name: UserName) {
  _ = player.send(Server.account.rename(Edit.of<UserName>(was, name)))
}

test "a name with a right-to-left override reads forwards, and a Hebrew one is set apart" {
  play(() => {
    Party { id, ann, bo, cy, di } = party()
    ed = invited(ann, id, "Ed")
    own = ed.open_tab("/account")
    own.type("The name that your friends see", "\u{202e}oB")
    own.click("Change name")
    own.reload()
    rename(di, "Di", "דינה")
    cy.send(Server.rounds.start(id, riddle))

    (tab, dina) = (table_tab(cy, id), "\u{2068}דינה\u{2069}")
    expect tab.texts(css(".score-list .name")) == ["Ann", "Bo", "Cy", dina, "oB"]
    expect tab.texts(css(".score-list .avatar")) == ["A", "B", "C", "ד", "O"]
    expect tab.is_visible("Waiting for Ann, Bo, {dina} and oB")
    expect bo.open_tab("/circles/{id}/players").texts(css(".members .name"))
      == ["Ann", "Bo", "Cy", dina, "oB"]

    expect own.value("The name that your friends see") == "oB"
    own.type("The name that your friends see", "Ed")
    own.click("Change name")
    expect ed.send(Server.account.my_name()) == "Ed"
  })
}
