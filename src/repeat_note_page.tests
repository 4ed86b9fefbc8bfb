// Scenes that type into the guess box and the secret answer box, and read the note under them.
import test_tabs { BrowserTab, css }
import server/scenarios { wait }
import ../share/text_types { Phrase, UserName }
import ./helpers/moves { board_of, call_off, send_guess, send_riddle, send_votes, turn_of }
import ./helpers/parties { Party, sponge_party }
import ./helpers/players { rename }
import ./helpers/tabs { settle, table_tab }
import ./main { play }
import ./rounds

with scenarios, test_tabs

const answer_box = "The secret answer"
const guess_box = "Your guess"

fn note(tab: BrowserTab) -> Text { tab.texts(css(".repeat-note")).join("") }

fn note_for(tab: BrowserTab, box: Str, text: Str) -> Text {
  tab.type(box, text)
  wait(500ms)
  note(tab)
}

fn writing_tab(friends: Party) -> BrowserTab {
  tab = table_tab(friends.bo, friends.id)
  tab.click("Write a riddle")
  tab
}

test "the answer box has a note for an old answer or guess, which can be locked in all the same" {
  play(() => {
    tab = writing_tab(sponge_party())
    expect note(tab) == ""
    expect note_for(tab, answer_box, "The Towel!") == "That was the answer to riddle 1."
    for text in ["towels", "tow", ""] { expect note_for(tab, answer_box, text) == "" }
    expect note_for(tab, answer_box, "sponge") == "Bo guessed that in riddle 1."
    tab.type("The first line", "I'm full of holes.")
    tab.click("Lock it in")
    expect tab.is_visible("Riddle 2, by Bo") and tab.texts(css(".secret strong")) == ["sponge"]
  })
}

test "the note follows what Inspire me puts in the box" {
  play(() => {
    friends = sponge_party()
    tab = writing_tab(friends)
    expect note_for(tab, answer_box, "sponge") == "Bo guessed that in riddle 1."
    tab.click("Inspire me")
    wait(500ms)
    idea = Phrase.of(tab.value(answer_box)) else panic("an idea can be an answer")
    expect note(tab) == ""

    send_riddle(friends.cy, friends.id, answer: idea)
    call_off(friends.cy, friends.id)
    later = writing_tab(friends)
    for _ in 0..1000 {
      later.click("Inspire me")
      if later.value(answer_box) == idea { break }
    }

    wait(500ms)
    expect note(later) == "That was the answer to riddle 2."
  })
}

test "an old answer can be sealed, and earns what any guess does" {
  play(() => {
    Party { id, ann, bo, cy, di } = sponge_party()
    (answer, points): (Phrase, Int) = each(("a candle", 1), ("a towel", 6))
    send_riddle(bo, id, answer: answer)
    tab = table_tab(cy, id)
    expect note_for(tab, guess_box, "candle") == ""
    expect note_for(tab, guess_box, "towel") == "That was the answer to riddle 1."
    tab.click("Seal it")
    expect tab.is_visible("Your guess, “towel”, stays sealed until all are in.")
    expect not tab.screen().contains("You had typed")
    for passer in [copy ann, copy di] { send_guess(passer, id, "") }
    for voter in [copy ann, copy di] { send_votes(voter, id, [1]) }
    expect board_of(cy, id).rows.map(row => row.points) == [points]
  })
}

test "a guess that's on this riddle's grid has a note, and is still refused" {
  play(() => {
    Party { id, ann, bo, cy, di } = sponge_party()
    send_riddle(bo, id, answer: "a candle")
    send_guess(cy, id, "sponge")
    for passer in [copy ann, copy di] { send_guess(passer, id, "") }
    for voter in [copy ann, copy di] { send_votes(voter, id, [0]) }
    bo.send(Server.rounds.add_line(turn_of(bo, id), "I'm tall when I'm young."))
    tab = table_tab(di, id)
    expect note_for(tab, guess_box, "a sponge") == "Cy guessed that in riddle 2."
    tab.click("Seal it")
    expect tab.is_visible("That's already on the grid. Try something new.")

    rename(cy, "Cy", "Cyril")
    settle()
    expect note(tab) == "Cyril guessed that in riddle 2." and tab.value(guess_box) == "a sponge"
  })
}

test "a guess and its note aren't carried into the next line" {
  play(() => {
    Party { id, ann, bo, cy, di } = sponge_party()
    send_riddle(bo, id, answer: "a candle")
    for passer in [copy ann, copy di] { send_guess(passer, id, "") }
    tab = table_tab(cy, id)
    expect note_for(tab, guess_box, "towel") != ""
    tab.click("Pass")
    bo.send(Server.rounds.add_line(turn_of(bo, id), "I'm tall when I'm young."))
    settle()
    expect tab.value(guess_box) == "" and note(tab) == ""
  })
}

test "a note is never about what was in the box earlier, however late the server answers" {
  play(() => {
    tab = writing_tab(sponge_party())
    expect note_for(tab, answer_box, "sponge") == "Bo guessed that in riddle 1."
    tab.set_network(:late_reply(1s), only: "repeats/find")
    tab.type(answer_box, "towel")
    expect note(tab) == ""
    wait(500ms)
    expect note_for(tab, answer_box, "towels") == ""
    settle()
    expect note(tab) == "" and tab.value(answer_box) == "towels" and tab.is_focused(answer_box)
  })
}

test "no move waits for a note that doesn't come" {
  play(() => {
    friends = sponge_party()
    riddler = writing_tab(friends)
    riddler.type("The first line", "I'm full of holes.")
    riddler.set_network(:lost_request(1000), only: "repeats/find")
    expect note_for(riddler, answer_box, "sponge") == ""
    riddler.click("Lock it in")
    expect riddler.is_visible("Riddle 2, by Bo")

    guesser = table_tab(friends.cy, friends.id)
    guesser.set_network(:lost_request(1000), only: "repeats/find")
    expect note_for(guesser, guess_box, "towel") == ""
    guesser.click("Seal it")
    expect board_of(friends.cy, friends.id).own_guess == :sealed("towel")
  })
}

test "a guess comes back after a reload with its note, and a long paste doesn't stop a pass" {
  play(() => {
    Party { id, bo, cy, .. } = sponge_party()
    send_riddle(bo, id, answer: "a candle")
    tab = table_tab(cy, id)
    _ = note_for(tab, guess_box, "towel")
    tab.reload()
    settle()
    expect tab.value(guess_box) == "towel" and note(tab) == "That was the answer to riddle 1."
    tab.paste(guess_box, "1".repeat(each(100, 300_000)))
    settle()
    expect note(tab) == ""
    tab.click("Pass")
    expect tab.is_visible("You've passed on this line. You'll still get to vote.")
    expect not tab.screen().contains("You had typed")
  })
}

test "on a phone the note is just under its box, and fits even with the longest name" {
  play(() => {
    friends = sponge_party()
    name = UserName.of("W".repeat(30)) else panic("that's the longest")
    rename(friends.bo, "Bo", name)
    box = each(answer_box, guess_box)
    if box == guess_box { send_riddle(friends.ann, friends.id, answer: "a candle") }
    tab = if box == guess_box { table_tab(friends.bo, friends.id) } else { writing_tab(friends) }
    tab.resize(320, 800)
    height = tab.bounding_box(css(".turn")).height
    expect note_for(tab, box, "towel") != "" and tab.bounding_box(css(".turn")).height == height

    expect note_for(tab, box, "sponge") == "{name} guessed that in riddle 1."
    (field, shown) = (tab.bounding_box(box), tab.bounding_box(css(".repeat-note")))
    expect 0.0 <= shown.y - (field.y + field.height) <= 8.0 and shown.width <= field.width
    expect not tab.overflows_horizontally(css(".repeat-note"))
  })
}
