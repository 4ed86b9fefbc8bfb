// The four friends whom most scenes are about, and the points in a game that scenes start from.
import server/scenarios { TestClient }
import ../../share/text_types { LineInput }
import ../circles
import ../rounds
import ./moves { accept_guess, send_guess, send_riddle, send_votes, turn_of }
import ./players { invited, joined }

// Ann hosts a circle, which Bo, Cy and Di have joined in that order.
pub data Party { id: Text, ann: TestClient, bo: TestClient, cy: TestClient, di: TestClient }

// ## Playing Ann's riddle

// Has Bo, Cy and Di guess, and then all vote alike if there's a vote.
pub fn play_line(friends: Party, texts: [Str], fits: [Int] = []) {
  guessers = [copy friends.bo, copy friends.cy, copy friends.di]
  for i, text in texts { send_guess(guessers[i], friends.id, text) }
  if fits.is_empty() { return }
  for guesser in guessers { send_votes(guesser, friends.id, fits) }
}

pub fn send_line(friends: Party, line: LineInput) {
  friends.ann.send(Server.rounds.add_line(turn_of(friends.ann, friends.id), line))
}

// ## Where a scene can start

pub fn party() -> Party {
  ann = joined("Ann")
  id = ann.send(Server.circles.create("Sunday Sphinxes"))
  Party {
    id,
    ann,
    bo: invited(ann, id, "Bo"),
    cy: invited(ann, id, "Cy"),
    di: invited(ann, id, "Di"),
  }
}

// A party at which Ann has posted the first line about a towel.
pub fn towel_party() -> Party {
  friends = party()
  send_riddle(friends.ann, friends.id)
  friends
}

// Bo's sponge fits line 1, and Cy gets the towel on line 2. So Cy has 6, Ann 4, Bo 1 and Di 0.
pub fn wheels_party() -> Party {
  friends = towel_party()
  play_line(friends, ["sponge", "", ""], [1])
  send_line(friends, "I have wheels")
  play_line(friends, ["", "towel", ""])
  friends
}

// The same, but Di also guessed the sponge, just after Bo.
pub fn sponge_party() -> Party {
  friends = towel_party()
  play_line(friends, ["sponge", "", "Sponge"], [1, 1])
  send_line(friends, "I get wetter as I dry.")
  play_line(friends, ["", "towel", ""])
  friends
}

// Ann's riddle is solved on its third line, which gives her 6. Bo has 2 for his sponge,
// Cy has 1 and then 6 for the answer, and Di has nothing.
pub fn solved_party() -> Party {
  friends = towel_party()
  play_line(friends, ["sponge", "robe", "moon"], [1, 1, 0])
  send_line(friends, "I get wetter as I dry.")
  play_line(friends, ["mop", "", ""], [2, 1, 0, 0])
  send_line(friends, "You throw me in when you give up.")
  play_line(friends, ["hat", "towel", ""])
  friends
}

// Everyone has passed on four lines, and Ann has posted the fifth.
pub fn last_line_party() -> Party {
  friends = towel_party()
  for number in 2..=5 {
    play_line(friends, ["", "", ""])
    send_line(friends, "Line {number}")
  }

  friends
}

// On that fifth line, Bo's sponge and Cy's mop are up for a vote.
pub fn last_vote_party() -> Party {
  friends = last_line_party()
  play_line(friends, ["sponge", "mop", ""])
  friends
}

// The sponge fitted four lines, and the mop all five. Ann has accepted the mop, so she has 10, Cy 6
// and Bo 4.
pub fn mop_party() -> Party {
  friends = last_vote_party()
  play_line(friends, [], [4, 5])
  accept_guess(friends.ann, friends.id, 1)
  friends
}
