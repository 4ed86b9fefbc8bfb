// Scenes in which a guess is, or isn't, the same words as the answer or an earlier guess.
// wording.tests tries the rule itself on many more spellings.
import server/scenarios
import ../share/stage { Stage }
import ../share/text_types { Phrase }
import ./helpers/moves { board_of, call_off, note_about, send_guess, send_riddle }
import ./helpers/parties { Party, party, play_line, send_line }
import ./main { play }

with scenarios

// Ann locks in `answer`, Bo guesses `typed`, and the others pass.
fn party_guessing(answer: Phrase, typed: Str) -> Party {
  friends = party()
  send_riddle(friends.ann, friends.id, answer: answer)
  play_line(friends, [typed, "", ""])
  friends
}

test "a different number goes to a vote, and its note says that it was a guess" {
  (answer, typed): (Phrase, Text) = each(
    ("-£5", "£5"),
    ("１．５", "１５"),
    ("－４０", "４０"),
    ("１０：３０", "１０３０"),
    ("۱.۵", "۱۵"),
    ("3·14", "314"),
  )

  play(() => {
    friends = party_guessing(answer, typed)
    Party { id, ann, cy, .. } = friends
    expect board_of(ann, id).turn.stage == :voting
    play_line(friends, [], [1])
    call_off(ann, id)
    expect note_about(cy, id, typed) == :guess("Bo", 1) and note_about(cy, id, answer) == :answer(1)
  })
}

test "the same number solves the riddle" {
  (answer, typed): (Phrase, Text) = each(("1,000", "1000"), ("Catch-22", "catch 22"))
  play(() => {
    Party { id, ann, .. } = party_guessing(answer, typed)
    expect board_of(ann, id).turn.stage == :solved
  })
}

const spellings: List<(Phrase, Text)> = [
  ("Rubik´s cube", "Rubik's cube"),
  ("Hawaiʻi", "Hawai'i"),
  ("м’яч", "мʼяч"),
  ("ג׳ירפה", "ג'ירפה"),
  ("アイス・クリーム", "アイスクリーム"),
  ("Łódź", "Lodz"),
  ("smørrebrød", "smorrebrod"),
  ("ışık", "Işık"),
]

test "another spelling solves the riddle, and its note says that it was the answer" {
  (answer, typed) = spellings[each(0..spellings.size)]
  play(() => {
    Party { id, ann, .. } = party_guessing(answer, typed)
    board = board_of(ann, id)
    expect board.rows.map(row => row.points) == [6] and board.riddler_points == 2
    expect note_about(ann, id, typed) == :answer(1)
  })
}

test "another spelling of a guess is a repeat on the grid, and another number isn't" {
  (first, second) = spellings[each(0..spellings.size)]
  play(() => {
    friends = party_guessing("a towel", first)
    play_line(friends, [], [1])
    send_line(friends, "I get wetter as I dry.")
    expect send_guess(friends.cy, friends.id, second) fails e
      and e.message.contains("already on the grid")
    play_line(friends, ["-£5", "", ""], [2, 2])
    send_line(friends, "Boxers throw me in.")
    send_guess(friends.cy, friends.id, "£5")
  })
}

test "another word goes to a vote" {
  (answer, typed): (Phrase, Text) = each(("かき", "かぎ"), ("acorn", "corn"), ("C++", "C"))
  play(() => {
    Party { id, ann, .. } = party_guessing(answer, typed)
    expect board_of(ann, id).turn.stage == :voting
  })
}

test "a zero-width space or a direction control doesn't matter, but other unseen characters do" {
  (typed, stage): (Text, Stage) = each(
    ("tow\u{200b}el", :solved),
    ("\u{202e}towel", :solved),
    ("towel\u{fffc}", :voting),
    ("towel\u{2800}", :voting),
    ("tow\u{1}el", :voting),
  )

  play(() => {
    Party { id, ann, .. } = party_guessing("a towel", typed)
    expect board_of(ann, id).turn.stage == stage
  })
}
