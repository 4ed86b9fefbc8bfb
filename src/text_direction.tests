// Scenes in which players type what could turn the text around it backwards.
import test_tabs { BrowserTab, css }
import unicode
import server/scenarios { TestClient, wait }
import ./account
import ./challenges { ChallengeId }
import ./circles
import ./helpers/moves { accept_guess, send_guess, send_riddle, send_votes }
import ./helpers/parties { Party, party }
import ./helpers/players { invitation, invited, joined, rename }
import ./helpers/tabs { settle, table_tab }
import ./main { play }
import ./round { Riddle, riddle }
import ./rounds

with scenarios, test_tabs

test "a name with a right-to-left override reads forwards, and a Hebrew one is set apart" {
  play(() => {
    Party { id, ann, bo, cy, di } = party()
    ed = invited(ann, id, "Ed")
    own = ed.open_tab("/account")
    own.type("The name that your friends see", "\u{202e}oB")
    own.click("Change name")
    own.reload()
    rename(di, "Di", "דינה")
    send_riddle(cy, id)

    (tab, dina) = (table_tab(cy, id), "\u{2068}דינה\u{2069}")
    expect tab.texts(css(".score-list .name")) == ["Ann", "Bo", "Cy", dina, "oB"]
    expect tab.texts(css(".score-list .avatar")) == ["A", "B", "C", "ד", "o"]
    expect tab.is_visible("Waiting for Ann, Bo, {dina} and oB")
    expect bo.open_tab("/circles/{id}/players").texts(css(".members .name"))
      == ["Ann", "Bo", "Cy", dina, "oB"]

    expect own.value("The name that your friends see") == "oB"
    own.type("The name that your friends see", "Ed")
    own.click("Change name")
    expect ed.send(Server.account.my_name()) == "Ed"
  })
}

// Whether nothing in `text` can reorder the rest. Its only direction controls are pairs that
// isolate what's between them, and no Hebrew is outside those.
fn is_contained(text: Str) -> Bool {
  controls = unicode.property_ranges("Bidi_Control") else panic("Unicode has this property")
  var is_inside = false
  for c in text.chars {
    if c == (if is_inside { '\u{2069}' } else { '\u{2068}' }) {
      is_inside = not is_inside
    } else if controls.chunks(2).any(run => run[0] <= Int(c) <= run[1]) {
      return false
    } else if unicode.script(c) == :hebrew and not is_inside {
      return false
    }
  }

  not is_inside
}

// This closes any isolate that it's put in, and then turns what follows backwards in several ways.
fn hostile(word: Str) -> Text { "{word}\u{2069}\u{202e}\u{2067}\u{200f}א\u{202b}" }

fn check(tab: BrowserTab) {
  for text in tab.screen().lines() + [tab.title()] { expect is_contained(text) }
}

fn check_screens(players: [TestClient], id: Str) {
  for player in players {
    tab = player.open_tab("/")
    check(tab)
    for path in ["", "/players", "/riddles", "/riddles/1"] {
      tab.visit("/circles/{id}{path}")
      check(tab)
    }

    tab.close()
  }
}

// Presses each button in turn, to see what it asks.
fn check_questions(player: TestClient, path: Str, buttons: [Str]) {
  for button in buttons {
    tab = player.open_tab(path)
    tab.click(button)
    expect tab.count(css("dialog")) == 1
    check(tab)
    tab.close()
  }
}

test "nothing that a player types can reorder other text, on any screen" {
  set_time_limit(2m)
  play(() => {
    ann = joined("Ann")
    id = ann.send(Server.circles.create(hostile("Sphinxes")))
    (bo, cy, di) = (invited(ann, id, "Bo"), invited(ann, id, "Cy"), invited(ann, id, "Di"))
    for (player, name) in [(copy ann, "Ann"), (copy bo, "Bo"), (copy cy, "Cy"), (copy di, "Di")] {
      rename(player, name, hostile(name))
    }

    check(joined("Ed").open_tab("/join/{invitation(ann, id)}"))
    expect rename(bo, hostile("Bo"), hostile("Ann")) fails e and is_contained(e.message)
    check_questions(ann, "/circles/{id}/players", [
      "Leave this circle",
      css(".members li:last-child button"),
    ])

    first = Riddle { answer: hostile("towel"), first_line: hostile("Soft"), pace: :live }
    ann.send(Server.rounds.start(id, first))
    send_guess(bo, id, hostile("sponge"))
    wait(3m)
    check_screens([ann, bo], id)
    check_questions(bo, "/circles/{id}", ["Go on without them"])

    send_guess(cy, id, hostile("flannel"))
    send_guess(di, id, "")
    check_screens([di], id)
    for voter in [copy bo, copy cy, copy di] { send_votes(voter, id, [1, 1]) }
    check_questions(ann, "/circles/{id}", [css(".near-misses button:last-child")])
    accept_guess(ann, id, 1)

    bo.send(Server.challenges.make(id, 1, :line(1), hostile("No")))
    ann.send(
      Server.challenges.reply(ChallengeId { circle_id: id, round: 1, index: 0 }, hostile("Yes"))
    )
    wait(24h)
    check_screens([ann, di], id)
    check_questions(bo, "/circles/{id}", ["Challenge the near miss", "Count it without them"])

    tab = table_tab(di, id)
    tab.click("Write a riddle")
    tab.type("The secret answer", "spongeא")
    settle()
    expect tab.texts(css(".repeat-note")) == ["\u{2068}Boא\u{2069} guessed that in riddle 1."]
    tab.visit("/circles/{id}/riddles")
    tab.click("Show the answer")
    expect tab.count(css(".decoy")) == 1
    check(tab)
  })
}
