// Accounts and invitations, for scenes.
import calls { Edit }
import server/scenarios { Checkpoint, TestClient, anonymous, as_user, becomes_true, last_as_reply }
import ../../share/text_types { UserName }
import ../account
import ../circles
import ../membership

// `Server.FILE.NAME(…)` makes the call that the page would. A client's `send` sends it and returns
// the result, or fails as it would on the page. `post_call` returns the whole reply.
pub fn joined(name: Str) -> TestClient {
  joining = Server.account.join(name, "{name}@example.com", "a-password")
  as_user(name).with_login(anonymous().post_call(joining))
}

// The call that changes a player's name.
pub fn renaming(was: UserName, name: UserName) -> calls.ExportCall<UserName> {
  Server.account.rename(Edit.of<UserName>(was, name))
}

pub fn rename(player: TestClient, was: UserName, name: UserName) {
  _ = player.send(renaming(was, name))
}

// Makes an account, and has it join the circle by the link that `friend` has.
pub fn invited(friend: TestClient, circle_id: Str, name: Str) -> TestClient {
  newcomer = joined(name)
  _ = newcomer.send(Server.membership.join(invitation(friend, circle_id)))
  newcomer
}

pub fn invitation(member: TestClient, circle_id: Str) -> Text {
  member.send(Server.circles.details(circle_id)).invitation
}

pub fn id_of(member: TestClient, circle_id: Str) -> Text {
  players = member.send(Server.circles.details(circle_id)).players
  (players.first_where(player => player.is_me) else panic("a member is listed")).id
}

// Returns the code at the end of the link in the newest mail to them.
pub fn mailed_code(name: Str, since: Checkpoint) -> Text {
  to_them: Text = "MAIL {name.lower_ascii()}@example.com"
  expect becomes_true(20s, () => not since.outgoing_calls(to_them).is_empty())
  line = copy last_as_reply(since.outgoing_calls(to_them)).body.lines()[0]
  Text(line.cut('#').1 else line)
}
