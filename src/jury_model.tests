// Challenges a round in generated ways, through the server, and compares each reply and score with
// what the rules in NOTES.md and README.md give.
import calls
import server/scenarios { TestClient, wait }
import ./challenge { Target }
import ./challenges { ChallengeId }
import ./hearings
import ./helpers/moves { call_off, come_back, make_the_rest_sit_out, sit_out }
import ./helpers/parties { Party, mop_party }
import ./helpers/players { invited }
import ./main { play }
import ./scores

// Ann has 10 for her riddle, Bo 4 for his sponge, and Cy 6 for the mop, which fitted five lines.
type Who = ann | bo | cy | di | ed
type Part = first_line | last_line | mop

// A vote or a count is about the newest challenge to that part. `all_vote` has everyone try.
type Event =
  | challenge(Who, Part)
  | vote(Who, Part, agrees: Bool)
  | all_vote(Part, agrees: [Bool; 5])
  | count(Who, Part)
  | sit_out(Who)
  | make_sit_out(Who)
  | come_back(Who)
  | thirteen_hours

data Case { challenger: Who, about: Part, hour: Int, late: List<Who>, ayes: Int = 1, noes: Int = 0 }

// `away` has everyone who is sitting out, and `by_choice` those of them who chose to.
data Model {
  hour: Int = 0,
  away: List<Who> = [],
  by_choice: List<Who> = [],
  cases: List<Case> = [],
  is_newest: Bool = true,
}

fn Case.has_lapsed(self) -> Bool { @late.is_empty() and @ayes + @noes == 1 }

fn Case.is_upheld(self) -> Bool { @late.is_empty() and not @has_lapsed() and @ayes > @noes }

fn Case.has_failed(self) -> Bool { @late.is_empty() and @ayes <= @noes }

fn Model.newest(self, about: Part) -> Int? { @cases.find_last_where(it => it.about == about) }

fn Model.challenge(edit self, who: Who, about: Part) -> Bool {
  jury = Who.all.filter(
    it => it != :ann and not @by_choice.has(it) and not (about == :mop and it == :cy)
  )
  is_taken = @cases.any(it => it.about == about and not it.has_lapsed())
  if @hour >= 48 or is_taken or not jury.has(who) or jury.size < 2 { return false }
  @cases.push(Case { challenger: who, about, hour: @hour, late: jury.filter(it => it != who) })
  true
}

fn Model.vote(edit self, who: Who, about: Part, agrees: Bool) -> Bool {
  index = @newest(about) else return false
  edit case = @cases[index]
  if not case.late.has(who) { return false }
  case.late.retain(it => it != who)
  if agrees { case.ayes += 1 } else { case.noes += 1 }
  true
}

fn Model.count(edit self, who: Who, about: Part) -> Bool {
  index = @newest(about) else return false
  case = @cases[index]
  if case.late.is_empty() or case.late.has(who) or @hour - case.hour < 24 { return false }
  @cases[index].late.clear()
  true
}

// A player's Fits, Solves, Riddles and Challenges.
fn Model.points(self, who: Who) -> List<Int> {
  lost = -Int(@cases.count(it => it.challenger == who and it.has_failed()))
  match who {
    :ann => [0, 0, if @cases.any(it => it.is_upheld()) { -3 } else { 10 }, lost]
    :bo => [4, 0, 0, lost]
    :cy if @cases.any(it => it.about == :mop and it.is_upheld()) => [5, 0, 0, lost]
    :cy => [0, 6, 0, lost]
    else => [0, 0, 0, lost]
  }
}

table target_of(about: Part) -> Target {
  :first_line => :line(1)
  :last_line  => :line(5)
  :mop        => :near_miss
}

fn id_in(model: Model, circle_id: Str, about: Part) -> ChallengeId {
  ChallengeId { circle_id, round: 1, index: model.newest(about) else -1 }
}

fn works(attempt: fn() fails calls.CallError) -> Bool {
  attempt() catch e {
    expect e.kind is :invalid | :forbidden | :not_found
    return false
  }

  true
}

fn play_out(edit model: Model, id: Str, players: [TestClient], event: Event) {
  match event {
    :challenge(who, about) => {
      making = Server.challenges.make(id, 1, target_of(about), "That's not so.")
      expect works(() => players[Int(who)].send(making)) == model.challenge(who, about)
    }
    :vote(who, about, agrees) => {
      voting = Server.challenges.vote(id_in(model, id, about), agrees)
      expect works(() => { _ = players[Int(who)].send(voting) }) == model.vote(who, about, agrees)
    }
    :all_vote(about, agrees) => for who in Who.all {
      play_out(edit model, id, players, :vote(who, about, agrees[Int(who)]))
    }
    :count(who, about) => {
      counting = Server.challenges.count(id_in(model, id, about))
      expect works(() => { _ = players[Int(who)].send(counting) }) == model.count(who, about)
    }
    :sit_out(who) => {
      sit_out(players[Int(who)], id)
      model.away.push(who)
      model.by_choice.push(who)
      for edit case in model.cases { case.late.retain(it => it != who) }
    }
    :make_sit_out(who) => {
      guessers = Who.all.filter(it => it != :ann and not model.away.has(it))
      if guessers.size < 2 or not guessers.has(who) { return }

      // This round earns nobody anything.
      ann = players[Int(Who.ann)]
      passers = guessers.filter(it => it != who).map(it => copy players[Int(it)])
      make_the_rest_sit_out(ann, id, ann, passers)
      call_off(ann, id)
      model.away.push(who)
      model.is_newest = false
    }
    :come_back(who) => {
      come_back(players[Int(who)], id)
      model.away.retain(it => it != who)
      model.by_choice.retain(it => it != who)
    }
    :thirteen_hours => {
      wait(13h)
      model.hour += 13
    }
  }
}

test "however a round is challenged, the juries and the scores are as the rules say" (
  events: [Event; 30],
) with scenarios {
  set_time_limit(5m)
  play(() => {
    Party { id, ann, bo, cy, di } = mop_party()
    players = [copy ann, bo, cy, di, invited(ann, id, "Ed")]
    var model = Model {}
    for event in events {
      play_out(edit model, id, players, event)
      expect ann.send(Server.hearings.open(id)).map(it => it.awaited.join(" ").lower_ascii())
        == model.cases
          .filter(it => not it.late.is_empty())
          .map(it => it.late.map(who => who.name).join(" "))

      for it in ann.send(Server.scores.scoreboard(id)).standings {
        expected = model.points(Who.from_name(it.name.lower_ascii()) else never)
        expect [it.from_fits, it.from_answers, it.from_riddles, it.from_challenges] == expected
        expect it.points == expected.sum()
          and it.latest == if model.is_newest { it.points } else { 0 }
      }
    }
  })
}
