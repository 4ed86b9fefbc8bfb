// Scenes that ask the server whether a word has come up before.
import server/scenarios { TestClient, anonymous, kill, start }
import ./circles
import ./guess { Phrase }
import ./helpers/moves {
  accept_guess, agree, board_of, call_off, send_challenge, send_guess, send_riddle, send_votes,
  sit_out,
}
import ./helpers/parties { Party, mop_party, party, play_line, send_line, sponge_party }
import ./helpers/players { id_of, invitation, joined, rename }
import ./main { play }
import ./membership

with scenarios

fn note(player: TestClient, circle_id: Str, text: Str) -> Repeat? {
  player.send(Server.repeats.find(circle_id, text))
}

test "an accepted near miss is a guess, and an answer outranks a newer guess" {
  play(() => {
    Party { id, ann, bo, cy, di } = sponge_party()
    send_riddle(bo, id, answer: "a candle")
    send_guess(cy, id, "torch")
    send_guess(di, id, "towel")
    send_guess(ann, id, "")
    for voter in [copy ann, copy cy, copy di] { send_votes(voter, id, [1, 0]) }
    expect note(di, id, "towel") == :answer(1)
    accept_guess(bo, id, 0)
    expect note(cy, id, "torch") == :guess("Cy", 2)
    expect note(cy, id, "candle") == :answer(2) and note(cy, id, "towel") == :answer(1)
  })
}

test "a ruling changes no note" {
  play(() => {
    Party { id, bo, di, .. } = mop_party()
    expect agree(di, send_challenge(bo, id, :near_miss))?.outcome == :upheld
    expect note(bo, id, "mop") == :guess("Cy", 1) and note(bo, id, "towel") == :answer(1)
  })
}

test "the newest riddle is named, with the first friend who guessed it there" {
  play(() => {
    Party { id, ann, bo, cy, di } = sponge_party()
    send_riddle(bo, id, answer: "Towel")
    for guesser in [copy di, copy ann, copy cy] { send_guess(guesser, id, "the sponge") }
    expect note(cy, id, "sponge") == :guess("Di", 2)
    for voter in [copy ann, copy cy, copy di] { send_votes(voter, id, [0, 0, 0]) }
    call_off(bo, id)
    expect note(cy, id, "sponge") == :guess("Di", 2) and note(cy, id, "towel") == :answer(2)
  })
}

test "an answer only counts once its round is over, and a guess once it's been opened" {
  play(() => {
    Party { id, ann, bo, cy, .. } = sponge_party()
    send_riddle(bo, id, answer: "a candle")
    send_guess(cy, id, "torch")
    send_guess(ann, id, "sponge")
    for player in [copy ann, copy bo, copy cy] {
      expect note(player, id, "candle") is none and note(player, id, "torch") is none
      expect note(player, id, "sponge") == :guess("Bo", 1)
    }

    call_off(bo, id)
    expect note(cy, id, "candle") == :answer(2) and note(cy, id, "torch") is none
    expect note(cy, id, "sponge") == :guess("Bo", 1)
  })
}

test "an old guess has its author's present name, and only in its own circle" {
  play(() => {
    Party { id, ann, bo, cy, di } = sponge_party()
    rename(bo, "Bo", "Bob")
    bo.send(Server.membership.leave(id))
    for number in 1..=30 {
      send_riddle(cy, id, answer: "word {number}")
      for guesser in [copy ann, copy di] { send_guess(guesser, id, "word {number}") }
    }

    kill()
    start([])
    expect note(ann, id, "sponge") == :guess("Bob", 1) and note(ann, id, "word 30") == :answer(31)

    other = ann.send(Server.circles.create("Another"))
    for friend in [cy, di] {
      _ = friend.send(Server.membership.join(invitation(ann, other)))
    }

    expect note(ann, other, "sponge") is none and note(ann, other, "towel") is none
  })
}

test "only a member is told, even about an empty box" {
  play(() => {
    Party { id, ann, bo, cy, di } = sponge_party()
    bo.send(Server.membership.leave(id))
    ann.send(Server.membership.remove(id, id_of(cy, id)))
    sit_out(di, id)
    expect note(di, id, "towel") == :answer(1)
    expect note(anonymous(), id, "towel") fails e and e.kind is :signed_out
    for outsider in [bo, cy, joined("Mal")] {
      for text in ["towel", "moon", ""] {
        expect note(outsider, id, text) fails e and e.kind is :not_found
      }
    }
  })
}

test "odd words match as a guess would, and a blank box matches nothing" {
  play(() => {
    Party { id, ann, .. } = sponge_party()

    // Folding makes the last of these eighteen times as long.
    answers: List<Phrase> = ["?", "-40", "a\u{0}b", "\u{fdfa}".repeat(60)]
    for i, answer in answers {
      send_riddle(ann, id, answer: answer)
      call_off(ann, id)
      expect note(ann, id, answer) == :answer(i + 2)
    }

    for text in ["", " ", "!", "40", "a", "towel ".repeat(2), "x".repeat(20_000)] {
      expect note(ann, id, text) is none
    }

    expect note(ann, id, "towel" + "!".repeat(60)) == :answer(1)
  })
}

// ## Which words match

// Ann locks in `answer`, Bo guesses `typed`, and the others pass.
fn party_guessing(answer: Phrase, typed: Str) -> Party {
  friends = party()
  send_riddle(friends.ann, friends.id, answer: answer)
  play_line(friends, [typed, "", ""])
  friends
}

test "a different number goes to a vote, and its note says that it was a guess" {
  (answer, typed): (Phrase, Text) = each(
    ("-£5", "£5"),
    ("１．５", "１５"),
    ("－４０", "４０"),
    ("１０：３０", "１０３０"),
    ("۱.۵", "۱۵"),
    ("3·14", "314"),
  )

  play(() => {
    friends = party_guessing(answer, typed)
    Party { id, ann, cy, .. } = friends
    expect board_of(ann, id).turn.stage == :voting
    play_line(friends, [], [1])
    call_off(ann, id)
    expect note(cy, id, typed) == :guess("Bo", 1) and note(cy, id, answer) == :answer(1)
  })
}

test "the same number solves the riddle" {
  (answer, typed): (Phrase, Text) = each(("1,000", "1000"), ("Catch-22", "catch 22"))
  play(() => {
    Party { id, ann, .. } = party_guessing(answer, typed)
    expect board_of(ann, id).turn.stage == :solved
  })
}

const spellings: List<(Phrase, Text)> = [
  ("Rubik´s cube", "Rubik's cube"),
  ("Hawaiʻi", "Hawai'i"),
  ("м’яч", "мʼяч"),
  ("ג׳ירפה", "ג'ירפה"),
  ("アイス・クリーム", "アイスクリーム"),
  ("Łódź", "Lodz"),
  ("smørrebrød", "smorrebrod"),
  ("ışık", "Işık"),
]

test "another spelling solves the riddle, and its note says that it was the answer" {
  (answer, typed) = spellings[each(0..spellings.size)]
  play(() => {
    Party { id, ann, .. } = party_guessing(answer, typed)
    board = board_of(ann, id)
    expect board.rows.map(row => row.points) == [6] and board.riddler_points == 2
    expect note(ann, id, typed) == :answer(1)
  })
}

test "another spelling of a guess is a repeat on the grid, and another number isn't" {
  (first, second) = spellings[each(0..spellings.size)]
  play(() => {
    friends = party_guessing("a towel", first)
    play_line(friends, [], [1])
    send_line(friends, "I get wetter as I dry.")
    expect send_guess(friends.cy, friends.id, second) fails e
      and e.message.contains("already on the grid")
    play_line(friends, ["-£5", "", ""], [2, 2])
    send_line(friends, "Boxers throw me in.")
    send_guess(friends.cy, friends.id, "£5")
  })
}

test "another word goes to a vote" {
  (answer, typed): (Phrase, Text) = each(("かき", "かぎ"), ("acorn", "corn"), ("C++", "C"))
  play(() => {
    Party { id, ann, .. } = party_guessing(answer, typed)
    expect board_of(ann, id).turn.stage == :voting
  })
}
