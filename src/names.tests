// Which names are the same, and scenes in which two friends want one.
import tasks
import test_tabs { css }
import server/scenarios { TestClient, anonymous, as_user }
import ../share/text_types { UserName }
import ./account
import ./circles
import ./helpers/parties { Party, party }
import ./helpers/players { invitation, joined, renaming }
import ./main { play }
import ./membership

with scenarios, test_tabs

// Makes an account whose address is its own, whoever else has its name.
fn namesake(name: UserName) -> TestClient {
  joining = Server.account.join(name, "namesake@example.com", "a-password")
  as_user("namesake").with_login(anonymous().post_call(joining))
}

// Changes their name at /account, and returns whether that worked.
fn renames(player: TestClient, name: Str) -> Bool {
  tab = player.open_tab("/account")
  tab.type("The name that your friends see", name)
  tab.click("Change name")
  is_refused = tab.is_visible("Someone in Sunday Sphinxes already has that name.")
  expect (player.send(Server.account.my_name()) == name) == not is_refused
  tab.close()
  not is_refused
}

test "nobody joins a circle under a current member's name" {
  play(() => {
    Party { id, ann, bo, .. } = party()
    other = namesake(each("Bo", "bo", " BO\u{a0}"))
    joining = Server.membership.join(invitation(ann, id))
    expect other.send(joining) fails e and e.message.contains("already has your name")
    expect other.send(Server.circles.mine()).is_empty()

    // The name is free once Bo has left, and then it's Bo who can't come back under it.
    bo.send(Server.membership.leave(id))
    expect other.send(joining) == id
    expect bo.send(joining) fails e and e.message.contains("already has your name")
  })
}

test "invisible characters and repeated spaces don't make a name different" {
  expect is_same(
    "Bo K",
    each(
      "Bo  K",
      "Bo\t\u{a0}K",
      "Bo \u{200b} K",
      "\u{feff} B\u{ad}o K\u{200d}",
      "Bo K\u{e0041}",
      "Bo K\u{3164}",
      "Bo\u{2800}K\u{2800}",
      "Bo K\u{1}\u{7f}\u{fff9}",
    ),
  )
  expect is_same("Zoé", "Zoe\u{200b}\u{301}")
}

test "a missing space, an accent or a letter from another alphabet does" {
  expect not is_same("Bo K", each("BoK", "Bo\u{200b}K", "Bó K", "B\u{43e} K", "Bo K."))
}

test "nobody gets a member's name by adding a space or an invisible character" {
  play(() => {
    Party { id, ann, bo, cy, .. } = party()
    expect renames(bo, "Bo K")
    (name, is_free): (UserName, Bool) =
      each(("Bo  K", false), ("Bo K\u{200b}", false), ("B\u{43e} K", true))
    reply = namesake(name).post_call(Server.membership.join(invitation(ann, id)))
    expect reply.contains("already has your name") == not is_free
    expect ann.send(Server.circles.details(id)).players.size == if is_free { 5 } else { 4 }
    expect not renames(cy, name)
  })
}

test "someone whose name is taken changes it on the invitation's screen, and can't change it back" {
  play(() => {
    Party { id, ann, bo, .. } = party()
    other = namesake("bo")
    tab = other.open_tab("/join/{invitation(ann, id)}")
    expect tab.is_visible("Someone in this circle already has your name. Change yours to join.")
    expect tab.is_disabled("Join the circle")
    tab.type("The name that your friends see", "Bo K")
    tab.click("Change name")
    tab.click("Join the circle")
    expect tab.texts(css(".score-list .name")) == ["Ann", "Bo", "Cy", "Di", "Bo K"]

    expect not renames(other, "BO")
    expect renames(bo, "BO") and renames(joined("Ed"), "BO")
  })
}

test "a new name is compared with those in each of the player's circles" {
  play(() => {
    ed = joined("Ed")
    _ = ed.send(Server.circles.create("Older"))
    Party { id, ann, cy, .. } = party()
    _ = ed.send(Server.membership.join(invitation(ann, id)))
    _ = ed.send(Server.circles.create("Newer"))
    expect renames(cy, "Émile") and not renames(ed, " éMILE ")
    ed.send(Server.membership.leave(id))
    expect renames(ed, "émile")
  })
}

test "of three people who race for one name, by joining or by changing theirs, one gets it" {
  play(() => {
    Party { id, ann, bo, cy, .. } = party()
    (ed, link) = (joined("Ed"), invitation(ann, id))
    simulate(only: [], () => {
      replies = tasks.map_index(3, i => match i {
        0 => ed.post_call(Server.membership.join(link))
        1 => bo.post_call(renaming("Bo", "ED"))
        else => cy.post_call(renaming("Cy", "ed"))
      })

      expect replies.count(reply => reply.contains("already has")) == 2
      players = ann.send(Server.circles.details(id)).players
      expect players.count(player => player.name.lower_ascii() == "ed") == 1
    })
  })
}
