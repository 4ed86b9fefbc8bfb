// What one player can look at or do in a scene, by calling the server as the page would.
import calls
import server/scenarios { TestClient, wait }
import ../../share/text_types { Phrase, PhraseInput }
import ../board { Board }
import ../challenge { Ruling, Target }
import ../challenges { ChallengeId }
import ../guess { Vote }
import ../hearings
import ../membership
import ../repeats { Repeat }
import ../round { Riddle, riddle }
import ../rounds { Turn }
import ../scores

// ## Looking

pub fn board_of(player: TestClient, circle_id: Str) -> Board {
  player.send(Server.board.latest(circle_id)) else panic("a round has been started")
}

pub fn turn_of(player: TestClient, circle_id: Str) -> Turn { board_of(player, circle_id).turn }

// The scoreboard from the top down, as in "Cy 6, Ann 4, Bo 1, Di 0".
pub fn totals(viewer: TestClient, circle_id: Str) -> Text {
  standings = viewer.send(Server.scores.scoreboard(circle_id)).standings
  standings.map(it => "{it.name} {it.points}").join(", ")
}

pub fn note_about(player: TestClient, circle_id: Str, text: Str) -> Repeat? {
  player.send(Server.repeats.find(circle_id, text))
}

// ## Playing a round

pub fn send_riddle(riddler: TestClient, circle_id: Str, answer: Phrase = riddle.answer) {
  riddler.send(Server.rounds.start(circle_id, Riddle { ..riddle, answer }))
}

// Guesses, or passes if `text` is "".
pub fn send_guess(player: TestClient, circle_id: Str, text: Str) {
  turn = turn_of(player, circle_id)
  player.send(match PhraseInput.of(text) {
    some(phrase) => Server.rounds.guess(turn, phrase)
    none => Server.rounds.pass(turn)
  })
}

// Says that each guess on their ballot fits through the line at its row of `fits`.
pub fn send_votes(player: TestClient, circle_id: Str, fits: [Int]) {
  board = board_of(player, circle_id)
  :vote(rows) = board.task else return
  votes = rows.map(row => Vote { row, fits_through: fits[row] })
  player.send(Server.rounds.vote(board.turn, votes))
}

pub fn accept_guess(riddler: TestClient, circle_id: Str, row: Int) {
  riddler.send(Server.rounds.accept(turn_of(riddler, circle_id), row))
}

pub fn call_off(riddler: TestClient, circle_id: Str) {
  riddler.send(Server.rounds.reveal_answer(turn_of(riddler, circle_id)))
}

// ## Coming, going and being late

pub fn sit_out(player: TestClient, circle_id: Str) {
  player.send(Server.membership.set_playing(circle_id, false))
}

pub fn come_back(player: TestClient, circle_id: Str) {
  player.send(Server.membership.set_playing(circle_id, true))
}

// The call that goes on without whoever the round is waiting for now.
pub fn going_on(player: TestClient, circle_id: Str) -> calls.ExportCall<()> {
  board = board_of(player, circle_id)
  Server.rounds.move_on(board.turn, board.awaited_ids)
}

pub fn go_on(player: TestClient, circle_id: Str) { player.send(going_on(player, circle_id)) }

// Has `riddler` start a round in which only `passers` act. Once time is up, `player` goes on
// without the other guessers, or without the riddler if there are none.
pub fn make_the_rest_sit_out(
  player: TestClient,
  circle_id: Str,
  riddler: TestClient,
  passers: [TestClient],
) {
  send_riddle(riddler, circle_id)
  for passer in passers { send_guess(passer, circle_id, "") }
  wait(3m)
  go_on(player, circle_id)
}

// ## Challenges

// Challenges part of the first riddle.
pub fn send_challenge(player: TestClient, circle_id: Str, target: Target) -> ChallengeId {
  player.send(Server.challenges.make(circle_id, 1, target, "That's not so."))
  player.send(Server.hearings.open(circle_id)).last()?.id else panic("it's open")
}

pub fn agree(juror: TestClient, id: ChallengeId) -> Ruling? {
  juror.send(Server.challenges.vote(id, true))
}

pub fn disagree(juror: TestClient, id: ChallengeId) -> Ruling? {
  juror.send(Server.challenges.vote(id, false))
}
