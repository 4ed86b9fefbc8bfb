// Scenes that start the server on old_data/, which the build of commit 7413ab8 saved in a scene.
//
// Ann's circle has Bo, Cy, Di and Ed, whose name is just U+200B. An hour ago Bo went on without Di,
// and his "£5" solved Ann's "-£5".
//
// Flo's circle has Gus, Hal, whose name is U+202E and "suG", and Ivy, whose name is just U+202E.
// The circle's name is just U+200B, and so are its first answer, line and guess, Gus's reason for
// challenging that line, and Flo's reply. In riddle 2, Gus guessed U+200B and went on without Hal.
import test_tabs { css }
import server/scenarios { TestClient, anonymous, as_user, start, wait }
import ./account
import ./circles
import ./hearings
import ./helpers/moves { agree, board_of, come_back, disagree, send_challenge, send_votes, totals }
import ./helpers/tabs { table_tab }
import ./main
import ./repeats

with scenarios, test_tabs

const journal: [u8] = embed "old_data/state.0"
const spare_journal: [u8] = embed "old_data/state.1"
const journal_end: [u8] = embed "old_data/state.end"

fn play_on_old_data(scene: fn()) {
  files: [(Str, [u8])] = [
    ("data/state.0", journal),
    ("data/state.1", spare_journal),
    ("data/state.end", journal_end),
  ]

  scenarios.run(main.main, autostart: false, files: files, () => {
    wait(63m)
    start([])
    scene()
  })
}

// A client's idempotency keys follow from its name, and the data has those that the first one used.
fn signed_in(name: Str) -> TestClient {
  signing_in = Server.account.sign_in("{name}@example.com", "a-password")
  as_user("{name} again").with_login(anonymous().post_call(signing_in))
}

fn circle_of(member: TestClient) -> Text { member.send(Server.circles.mine())[0].id }

test "an old round keeps its points, and whoever was sitting out counts as having chosen to" {
  play_on_old_data(() => {
    (bo, cy, di, nameless) = (signed_in("Bo"), signed_in("Cy"), signed_in("Di"), signed_in("Ed"))
    id = circle_of(bo)
    expect board_of(bo, id).turn.stage == :solved
    expect totals(bo, id) == "Bo 6, Ann 2, Cy 0, Di 0, \u{200b} 0"

    expect send_challenge(di, id, :line(1)) fails e and e.message.contains("You're sitting out")
    challenge = send_challenge(bo, id, :line(1))
    expect bo.send(Server.hearings.open(id))[0].awaited == ["Cy", "\u{200b}"]
    expect agree(nameless, challenge) is none

    tab = nameless.open_tab("/account")
    tab.type("The name that your friends see", "Ed")
    tab.click("Change name")
    expect table_tab(cy, id).texts(css(".score-list .name")) == ["Bo", "Ann", "Cy", "Di", "Ed"]
    expect disagree(cy, challenge)?.outcome == :upheld
  })
}

test "old texts that show as nothing still open, and their round and challenge go on" {
  play_on_old_data(() => {
    (gus, hal, ivy) = (signed_in("Gus"), signed_in("Hal"), signed_in("Ivy"))
    id = circle_of(gus)
    expect gus.send(Server.repeats.find(id, "\u{200b}")) == :answer(1)
    expect gus.send(Server.repeats.find(id, " ")) is none

    send_votes(ivy, id, [1])
    expect board_of(gus, id).rows.map(row => row.points) == [1]

    expect table_tab(gus, id).texts(css(".score-list .name"))[2..] == ["suG", ""]

    // Hal was on this jury before he was made to sit out, so he still is.
    challenge = gus.send(Server.hearings.open(id))[0].id
    expect agree(ivy, challenge) is none and disagree(hal, challenge)?.voted == 3
    expect ivy.open_tab("/circles/{id}/riddles/1").texts(css(".ruling")) == ["Upheld, 2 of 3"]

    come_back(hal, id)
    expect hal.send(Server.circles.details(id)).players.all(it => it.is_playing)
  })
}
