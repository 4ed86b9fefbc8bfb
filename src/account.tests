import test_tabs { open_tab }
import server/scenarios { anonymous }
import ./helpers/moves { board_of }
import ./helpers/parties { towel_party }
import ./helpers/players { joined }
import ./helpers/tabs { join_by_form, sign_in_by_form }
import ./main { play }
import ./state { two_bos }

test "signing in takes the right password, which its owner can change" with scenarios, test_tabs {
  play(() => {
    (_, tab) = (joined("ann"), open_tab("/"))
    sign_in_by_form(tab, "ann", "a-wrong-one")
    expect tab.is_visible("Those details don't match an account.")
    sign_in_by_form(tab, "ann", "a-password")
    tab.visit("/account")
    tab.type("Current password", "a-password")
    tab.type("New password", "another-password")
    tab.click("Change password")
    expect tab.is_visible("Your password has been changed.")
  })
}

test "someone joins by the form, and a sign-out clears every tab" with scenarios, test_tabs {
  play(() => {
    tab = open_tab("/")
    tab.click("Create an account")
    join_by_form(tab, "Ann")
    expect tab.is_visible("Your circles")
    open_tab("/").click("Sign out")
    expect tab.is_visible("Sign in") and not tab.is_visible("Your circles")
  })
}

test "nobody can join with an address that already has an account" with scenarios {
  play(() => {
    _ = joined("Ann")
    expect anonymous()
      .send(Server.account.join("Mal", "ANN@example.com", "another-password")) fails _
    expect anonymous().send(Server.account.sign_in("ann@example.com", "another-password")) fails _
  })
}

test "the rules are there for a visitor, and a press away for a player" with scenarios, test_tabs {
  play(() => {
    expect open_tab("/").is_visible("Vote on what fits")
    tab = joined("Ann").open_tab("/account", browser: "phone")
    tab.click("How to play")
    expect tab.is_visible("Vote on what fits")
    tab.click("Got it")
    expect not tab.is_visible("Vote on what fits")
  })
}

test "a player changes their name, and their friends see it" with scenarios, test_tabs {
  play(() => {
    friends = towel_party()
    tab = friends.ann.open_tab("/account")
    tab.type("The name that your friends see", "Annie")
    tab.click("Change name")
    expect board_of(friends.bo, friends.id).riddler == "Annie"
  })
}

test "one of two members who already have one name can rewrite it, or give it up for good" {
  var db = two_bos()
  bo = backend.fake_user("bo2")
  expect rename(bo, edit db, Edit.of<UserName>("Bo", "BO")) == "BO"
  expect rename(bo, edit db, Edit.of<UserName>("BO", "Bo K")) == "Bo K"
  expect rename(bo, edit db, Edit.of<UserName>("Bo K", "Bo")) fails calls.CallError(e)
    and e.message == "Someone in Sphinxes already has that name."
}
