// Scenes that try a text which shows as nothing in each place where a player can type.
import test_tabs { BrowserTab, css, open_tab }
import server/scenarios
import ./helpers/moves { send_challenge }
import ./helpers/parties { play_line, towel_party, wheels_party }
import ./helpers/tabs { table_tab }
import ./main { play }

with scenarios, test_tabs

// `others` are the form's other fields, with something to put in each.
data Box { tab: BrowserTab, label: Text, button: Text, others: List<(Text, Text)> = [] }

type Place = joining | renaming | circle | answer | first_line | next_line | guess | reason | reply

table refusal(place: Place) -> Str {
  :joining or :renaming     => "Enter a name of up to 30 characters."
  :circle                   => "Enter a name of up to 40 characters."
  :answer or :guess         => "Enter a word or a few, of up to 60 characters."
  :first_line or :next_line => "Write a line of up to 140 characters."
  :reason or :reply         => "Write up to 140 characters."
}

fn box_at(place: Place) -> Box {
  friends = if place is :guess | :next_line { towel_party() } else { wheels_party() }
  (id, ann, bo) = (friends.id, friends.ann, friends.bo)
  match place {
    :joining => {
      tab = open_tab("/")
      tab.click("Create an account")
      others: List<(Text, Text)> = [("Email", "ed@example.com"), ("Password", "a-password")]
      Box { tab, label: "Name", button: "Join", others }
    }
    :renaming => Box {
      tab: bo.open_tab("/account"),
      label: "The name that your friends see",
      button: "Change name",
    }
    :circle => Box { tab: bo.open_tab("/"), label: "Circle name", button: "Start the circle" }
    :answer | :first_line => {
      (tab, labels) = (table_tab(bo, id), ["The secret answer", "The first line"])
      tab.click("Write a riddle")
      at = if place == :answer { 0 } else { 1 }
      Box { tab, label: labels[at], button: "Lock it in", others: [(labels[1 - at], "a kite")] }
    }
    :next_line => {
      play_line(friends, ["", "", ""])
      Box { tab: table_tab(ann, id), label: "Your next line", button: "Post line 2" }
    }
    :guess => Box { tab: table_tab(bo, id), label: "Your guess", button: "Seal it" }
    :reason => {
      tab = table_tab(bo, id)
      tab.click("Challenge line 2")
      Box { tab, label: "Why is it untrue?", button: "Send the challenge" }
    }
    :reply => {
      _ = send_challenge(bo, id, :line(2))
      Box { tab: table_tab(ann, id), label: "Your reply", button: "Send my reply" }
    }
  }
}

// Returns the messages that the form then shows.
fn Box.send(self, text: Str) -> List<Text> {
  for (label, other) in @others { @tab.type(label, other) }
  @tab.type(@label, text)
  @tab.click(@button)
  @tab.texts(css(".field-error, .form-error"))
}

test "a text that shows as nothing is refused as an empty one is, and a joined emoji is taken" {
  place = Place.all[each(0..Place.all.size)]
  play(() => {
    box = box_at(place)
    for blank in ["", "\u{200b}", " \u{0} "] { expect box.send(blank) == [refusal(place)] }

    // Most of these can only be sent once, so this also shows that the others changed nothing.
    astronaut = "👩\u{200d}🚀"
    expect box.send(astronaut).is_empty()
    if place is :joining | :renaming { box.tab.visit("/account") }
    expect box.tab.screen().contains(astronaut)
  })
}

test "the server refuses one in the same words, whatever the page does" {
  play(() => {
    friends = towel_party()
    turn = `{CIRCLE,"round":1,"line":1,"stage":"guessing"}`
    circle = `"circle_id":"ID"`.replace("ID", friends.id)
    for (path, body) in [
      ("account/join", `{"name":TEXT,"email":"ed@example.com","password":"a-password"}`),
      ("account/rename", `{"name":{"was":"Bo","now":TEXT}}`),
      ("circles/create", `{"name":TEXT}`),
      ("rounds/start", `{CIRCLE,"riddle":{"answer":TEXT,"first_line":"Hm.","pace":"live"}}`),
      ("rounds/start", `{CIRCLE,"riddle":{"answer":"kite","first_line":TEXT,"pace":"live"}}`),
      ("rounds/guess", `{"turn":TURN,"text":TEXT}`),
      ("rounds/add_line", `{"turn":TURN,"line":TEXT}`),
      ("challenges/make", `{CIRCLE,"number":1,"target":{"line":1},"reason":TEXT}`),
      ("challenges/reply", `{"id":{CIRCLE,"round":1,"index":0},"text":TEXT}`),
    ] {
      request = body.replace("TURN", turn).replace("CIRCLE", circle)
      replies = [`""`, `"\u200b"`, `" \u0000 "`].map(
        text => friends.bo.post("/_calls/{path}", request.replace("TEXT", text))
      )
      expect replies[0].status() == 400 and replies[0].contains("characters.")
      expect replies.all(
        reply => reply.status() == 400 and reply.text_at("message") == replies[0].text_at("message")
      )
    }
  })
}
