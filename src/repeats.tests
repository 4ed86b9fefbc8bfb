// Scenes that ask the server whether a word has come up before.
import server/scenarios { anonymous, kill, start }
import ../share/text_types { Phrase }
import ./circles
import ./helpers/moves {
  accept_guess, agree, call_off, note_about, send_challenge, send_guess, send_riddle, send_votes,
  sit_out,
}
import ./helpers/parties { Party, mop_party, sponge_party }
import ./helpers/players { id_of, invitation, joined, rename }
import ./main { play }
import ./membership

with scenarios

test "an accepted near miss is a guess, and an answer outranks a newer guess" {
  play(() => {
    Party { id, ann, bo, cy, di } = sponge_party()
    send_riddle(bo, id, answer: "a candle")
    send_guess(cy, id, "torch")
    send_guess(di, id, "towel")
    send_guess(ann, id, "")
    for voter in [copy ann, copy cy, copy di] { send_votes(voter, id, [1, 0]) }
    expect note_about(di, id, "towel") == :answer(1)
    accept_guess(bo, id, 0)
    expect note_about(cy, id, "torch") == :guess("Cy", 2)
    expect note_about(cy, id, "candle") == :answer(2) and note_about(cy, id, "towel") == :answer(1)
  })
}

test "a ruling changes no note" {
  play(() => {
    Party { id, bo, di, .. } = mop_party()
    expect agree(di, send_challenge(bo, id, :near_miss))?.outcome == :upheld
    expect note_about(bo, id, "mop") == :guess("Cy", 1)
      and note_about(bo, id, "towel") == :answer(1)
  })
}

test "the newest riddle is named, with the first friend who guessed it there" {
  play(() => {
    Party { id, ann, bo, cy, di } = sponge_party()
    send_riddle(bo, id, answer: "Towel")
    for guesser in [copy di, copy ann, copy cy] { send_guess(guesser, id, "the sponge") }
    expect note_about(cy, id, "sponge") == :guess("Di", 2)
    for voter in [copy ann, copy cy, copy di] { send_votes(voter, id, [0, 0, 0]) }
    call_off(bo, id)
    expect note_about(cy, id, "sponge") == :guess("Di", 2)
      and note_about(cy, id, "towel") == :answer(2)
  })
}

test "an answer only counts once its round is over, and a guess once it's been opened" {
  play(() => {
    Party { id, ann, bo, cy, .. } = sponge_party()
    send_riddle(bo, id, answer: "a candle")
    send_guess(cy, id, "torch")
    send_guess(ann, id, "sponge")
    for player in [copy ann, copy bo, copy cy] {
      expect note_about(player, id, "candle") is none and note_about(player, id, "torch") is none
      expect note_about(player, id, "sponge") == :guess("Bo", 1)
    }

    call_off(bo, id)
    expect note_about(cy, id, "candle") == :answer(2) and note_about(cy, id, "torch") is none
    expect note_about(cy, id, "sponge") == :guess("Bo", 1)
  })
}

test "an old guess has its author's present name, and only in its own circle" {
  play(() => {
    Party { id, ann, bo, cy, di } = sponge_party()
    rename(bo, "Bo", "Bob")
    bo.send(Server.membership.leave(id))
    for number in 1..=30 {
      send_riddle(cy, id, answer: "word {number}")
      for guesser in [copy ann, copy di] { send_guess(guesser, id, "word {number}") }
    }

    kill()
    start([])
    expect note_about(ann, id, "sponge") == :guess("Bob", 1)
      and note_about(ann, id, "word 30") == :answer(31)

    other = ann.send(Server.circles.create("Another"))
    for friend in [cy, di] {
      _ = friend.send(Server.membership.join(invitation(ann, other)))
    }

    expect note_about(ann, other, "sponge") is none and note_about(ann, other, "towel") is none
  })
}

test "only a member is told, even about an empty box" {
  play(() => {
    Party { id, ann, bo, cy, di } = sponge_party()
    bo.send(Server.membership.leave(id))
    ann.send(Server.membership.remove(id, id_of(cy, id)))
    sit_out(di, id)
    expect note_about(di, id, "towel") == :answer(1)
    expect note_about(anonymous(), id, "towel") fails e and e.kind is :signed_out
    for outsider in [bo, cy, joined("Mal")] {
      for text in ["towel", "moon", ""] {
        expect note_about(outsider, id, text) fails e and e.kind is :not_found
      }
    }
  })
}

test "odd words match as a guess would, and a blank box matches nothing" {
  play(() => {
    Party { id, ann, .. } = sponge_party()

    // Folding makes the last of these eighteen times as long.
    answers: List<Phrase> = ["?", "-40", "a\u{0}b", "\u{fdfa}".repeat(60)]
    for i, answer in answers {
      send_riddle(ann, id, answer: answer)
      call_off(ann, id)
      expect note_about(ann, id, answer) == :answer(i + 2)
    }

    for text in ["", " ", "!", "40", "a", "towel ".repeat(2), "x".repeat(20_000)] {
      expect note_about(ann, id, text) is none
    }

    expect note_about(ann, id, "towel" + "!".repeat(60)) == :answer(1)
  })
}
