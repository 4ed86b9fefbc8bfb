// Scenes get their users from `joined`.
import test_tabs { BrowserTab, open_tab }
import server/scenarios { Checkpoint, TestClient, anonymous, as_user, becomes_true, last_as_reply }
import ./main { play }
import ./rounds { board_of, towel_party }
import ./state { two_bos }

// `Server.FILE.NAME(…)` makes the call that the page would. A client's `send` sends it and returns
// the result, or fails as it would on the page. `post_call` returns the whole reply.
pub fn joined(name: Str) -> TestClient {
  joining = Server.account.join(name, "{name}@example.com", "a-password")
  as_user(name).with_login(anonymous().post_call(joining))
}

// Returns the code at the end of the link in the newest mail to them.
pub fn mailed_code(name: Str, since: Checkpoint) -> Text {
  to_them: Text = "MAIL {name.lower_ascii()}@example.com"
  expect becomes_true(20s, () => not since.outgoing_calls(to_them).is_empty())
  line = copy last_as_reply(since.outgoing_calls(to_them)).body.lines()[0]
  Text(line.cut('#').1 else line)
}

pub fn join_by_form(tab: BrowserTab, name: Str) {
  tab.type("Name", name)
  tab.type("Email", "{name}@example.com")
  tab.type("Password", "a-password")
  tab.click("Join")
}

pub fn sign_in_by_form(tab: BrowserTab, name: Str, password: Str) {
  tab.type("Email", "{name}@example.com")
  tab.type("Password", password)
  tab.click("Sign in")
}

test "signing in takes the right password, which its owner can change" with scenarios, test_tabs {
  play(() => {
    (_, tab) = (joined("ann"), open_tab("/"))
    sign_in_by_form(tab, "ann", "a-wrong-one")
    expect tab.is_visible("Those details don't match an account.")
    sign_in_by_form(tab, "ann", "a-password")
    tab.visit("/account")
    tab.type("Current password", "a-password")
    tab.type("New password", "another-password")
    tab.click("Change password")
    expect tab.is_visible("Your password has been changed.")
  })
}

test "someone joins by the form, and a sign-out clears every tab" with scenarios, test_tabs {
  play(() => {
    tab = open_tab("/")
    tab.click("Create an account")
    join_by_form(tab, "Ann")
    expect tab.is_visible("Your circles")
    open_tab("/").click("Sign out")
    expect tab.is_visible("Sign in") and not tab.is_visible("Your circles")
  })
}

test "nobody can join with an address that already has an account" with scenarios {
  play(() => {
    _ = joined("Ann")
    expect anonymous()
      .send(Server.account.join("Mal", "ANN@example.com", "another-password")) fails _
    expect anonymous().send(Server.account.sign_in("ann@example.com", "another-password")) fails _
  })
}

test "the rules are there for a visitor, and a press away for a player" with scenarios, test_tabs {
  play(() => {
    expect open_tab("/").is_visible("Vote on what fits")
    tab = joined("Ann").open_tab("/account", browser: "phone")
    tab.click("How to play")
    expect tab.is_visible("Vote on what fits")
    tab.click("Got it")
    expect not tab.is_visible("Vote on what fits")
  })
}

test "a player changes their name, and their friends see it" with scenarios, test_tabs {
  play(() => {
    friends = towel_party()
    tab = friends.ann.open_tab("/account")
    tab.type("The name that your friends see", "Annie")
    tab.click("Change name")
    expect board_of(friends.bo, friends.id).riddler == "Annie"
  })
}

test "one of two members who already have one name can rewrite it, or give it up for good" {
  var db = two_bos()
  bo = backend.fake_user("bo2")
  expect rename(bo, edit db, Edit.of<UserName>("Bo", "BO")) == "BO"
  expect rename(bo, edit db, Edit.of<UserName>("BO", "Bo K")) == "Bo K"
  expect rename(bo, edit db, Edit.of<UserName>("Bo K", "Bo")) fails calls.CallError(e)
    and e.message == "Someone in Sphinxes already has that name."
}
