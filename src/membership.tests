import tasks
import test_tabs { css, open_tab }
import server/scenarios { TestClient, anonymous, becomes_true }
import ./circles
import ./helpers/parties { Party, party }
import ./helpers/players { id_of, invitation, invited, joined }
import ./helpers/tabs { join_by_form }
import ./main { play }

with scenarios

fn names(member: TestClient, circle_id: Str) -> List<Text> {
  member.send(Server.circles.details(circle_id)).players.map(player => player.name)
}

test "a stranger can only get in by the invitation, and joining twice gives one seat" {
  play(() => {
    (Party { id, ann, .. }, ed) = (party(), joined("Ed"))
    expect ed.send(Server.circles.details(id)) fails e and e.kind is :not_found
    expect ed.send(Server.membership.join(id)) fails e and e.kind is :not_found

    link = invitation(ann, id)
    expect anonymous().send(Server.membership.peek(link)) fails e and e.kind is :signed_out
    expect ed.send(Server.membership.peek(link)).my_circle is none
    for _ in 0..2 { expect ed.send(Server.membership.join(link)) == id }
    expect names(ed, id) == ["Ann", "Bo", "Cy", "Di", "Ed"]
  })
}

test "only the host removes someone, and their link then stops working" {
  play(() => {
    Party { id, ann, bo, cy, .. } = party()
    (link, removal) = (invitation(cy, id), Server.membership.remove(id, id_of(cy, id)))
    expect bo.send(removal) fails e and e.kind is :forbidden
    ann.send(removal)
    expect names(bo, id) == ["Ann", "Bo", "Di"] and cy.send(Server.circles.mine()).is_empty()
    expect cy.send(Server.membership.join(link)) fails e and e.message.contains("no longer works")
    expect ann.send(removal) fails e and e.message.contains("already left")
  })
}

test "when the host leaves, the next member takes over and can replace the link" {
  play(() => {
    Party { id, ann, bo, cy, .. } = party()
    link = invitation(ann, id)
    ann.send(Server.membership.leave(id))
    expect cy.send(Server.membership.replace_invitation(id)) fails e and e.kind is :forbidden
    bo.send(Server.membership.replace_invitation(id))
    expect ann.send(Server.membership.join(link)) fails e and e.kind is :not_found
  })
}

test "nobody gets into a circle that everyone has left" {
  play(() => {
    ann = joined("Ann")
    id = ann.send(Server.circles.create("Just me"))
    link = invitation(ann, id)
    ann.send(Server.membership.leave(id))
    expect ann.send(Server.membership.join(link)) fails e and e.kind is :not_found
  })
}

test "of three people who race for the last seat, one gets it" {
  set_time_limit(2m)
  play(() => {
    Party { id, ann, .. } = party()
    for number in 5..=11 { _ = invited(ann, id, "player{number}") }
    (racers, link) = (["Ed", "Flo", "Gus"].map(name => joined(name)), invitation(ann, id))
    replies = tasks.map_index(racers.size, i => racers[i].post_call(Server.membership.join(link)))
    expect replies.count(reply => reply.contains("This circle is full")) == 2
    expect names(ann, id).size == 12
  })
}

// ## Through the page

test "a friend with no account follows a copied link into the circle" with test_tabs {
  play(() => {
    Party { id, ann, .. } = party()
    host = ann.open_tab("/circles/{id}/players")
    host.click("Copy link")
    path = "/join/{invitation(ann, id)}"
    expect host.copied()?.ends_with(path) == true and host.copied()?.starts_with("http") == true

    guest = open_tab(path, browser: "phone")
    expect guest.screen().contains("A friend has invited you")
    join_by_form(guest, "Ed")
    expect guest.is_visible("Ann, Bo, Cy, Di")
    guest.click("Join the circle")
    expect guest.texts(css("h1")) == ["Sunday Sphinxes"]
    expect becomes_true(
      5s,
      () => host.texts(css(".members .name")) == ["Ann", "Bo", "Cy", "Di", "Ed"],
    )
  })
}

test "the host removes a member, whose open page then shows nothing of the circle" with test_tabs {
  play(() => {
    Party { id, ann, bo, .. } = party()
    (host, member) = (ann.open_tab("/circles/{id}/players"), bo.open_tab("/circles/{id}/players"))
    expect not member.is_visible("Remove Cy") and not member.is_visible("Replace the link")
    host.click("Remove Bo")
    host.click(css("dialog button", text: "Remove"))
    expect host.texts(css(".members .name")) == ["Ann", "Cy", "Di"]
    expect becomes_true(5s, () => member.has_text(css("h1"), "You aren't in this circle"))
    expect not member.screen().contains("Sphinxes")
  })
}

test "the host replaces the link, and then only the new one works" with test_tabs {
  play(() => {
    Party { id, ann, bo, .. } = party()
    (host, old_link) = (ann.open_tab("/circles/{id}/players"), invitation(ann, id))
    host.click("Replace the link")
    expect host.is_visible("The old one will stop working.")
    host.click("Replace")
    new_link = invitation(ann, id)
    expect host.value("Invitation link").ends_with("/join/{new_link}")
    expect bo.open_tab("/join/{old_link}")
      .is_visible("This invitation no longer works. Ask your friend for a new link.")
    expect bo.open_tab("/join/{new_link}").is_visible("You're in. Go and play")
  })
}

test "a member leaves, and is back at their own circles" with test_tabs {
  play(() => {
    Party { id, bo, .. } = party()
    tab = bo.open_tab("/circles/{id}/players")
    tab.click("Leave this circle")
    tab.click("Leave")
    expect tab.address() == "/" and tab.count(css(".circle")) == 0
  })
}
