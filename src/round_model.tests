// Plays generated games, and compares them with what the spec's own words give.
import ./guess { Vote }
import ./round { Round, riddle, start }

// Five guessers give each guess four voters, so that ties come up. There can be as few as two.
type GuesserCount = Int where 2 <= it <= 5
type Attempt = pass | wrong | another_wrong | right

// One line of a game. `opinions` is read round and round, for each voter, guess and line.
data Script { attempts: [Attempt; 5], opinions: [u8; 7], skips_vote: [Bool; 5] }

const guessers: List<Text> = ["bo", "cy", "di", "ed", "flo"]

// Whether a voter thinks that a guess fits a line. Most do, so that guesses last a while.
fn thinks_it_fits(scripts: [Script], voter: Int, author: Int, made_on: Int, line: Int) -> Bool {
  scripts[made_on - 1].opinions[(voter + 2 * author + 3 * line) % 7] % 5 != 1
}

fn fits_through(scripts: [Script], voter: Int, author: Int, made_on: Int, line_count: Int) -> Int {
  for line in 1..=line_count {
    if not thinks_it_fits(scripts, voter, author, made_on, line) { return line - 1 }
  }

  line_count
}

fn voters_for(author: Int, script: Script, count: Int) -> List<Int> {
  List.filled_by(count, i => i).filter(voter => voter != author and not script.skips_vote[voter])
}

// A guess is judged on a line at the first vote, once both exist, at which anyone else votes. A
// voter stops at the first line that they doubt.
fn expected_points(scripts: [Script], count: Int, author: Int) -> Int {
  solved_on = scripts.find_where(script => script.attempts[..count].has(:right)).map(i => i + 1)
  last_voted = if solved_on is some(line) { line - 1 } else { 5 }
  var points = 0
  if solved_on is some(line) and scripts[line - 1].attempts[author] == :right { points += 6 }

  for made_on in 1..=last_voted {
    if scripts[made_on - 1].attempts[author] == :pass { continue }
    for line in 1..=last_voted {
      votes = scripts[max(line, made_on) - 1..last_voted].map(it => voters_for(author, it, count))
      voters = votes.first_where(it => not it.is_empty()) else break
      var yes = 0, no = 0
      for voter in voters {
        if fits_through(scripts, voter, author, made_on, line) == line { yes += 1 } else { no += 1 }
      }

      if yes <= no { break }
      points += 1
    }
  }

  points
}

fn play_line(edit round: Round, scripts: [Script], count: Int) {
  line = round.lines.size
  for i in 0..count {
    match scripts[line - 1].attempts[i] {
      :pass => round.guess(guessers[i], none, start)
      :wrong => round.guess(guessers[i], "sponge {line}", start)
      :another_wrong => round.guess(guessers[i], "robe {line}", start)
      :right => round.guess(guessers[i], "Towel", start)
    }
  }

  if round.stage != :voting { return }
  for name in round.awaited() {
    voter = guessers.find(name) else never
    if scripts[line - 1].skips_vote[voter] {
      round.deal_out(name, start)
      continue
    }

    votes = round.rows_to_judge(name).map(row => {
      guess = round.guesses[row]
      author = guessers.find(guess.author) else never
      Vote { row, fits_through: fits_through(scripts, voter, author, guess.line, line) }
    })

    round.vote(name, votes, start)
  }
}

// A right guess would end most generated games at once, so only one line keeps its own.
fn solvable_only_on(line: Int, scripts: [Script]) -> List<Script> {
  var kept = copy scripts
  for i in 0..kept.size {
    for edit attempt in kept[i].attempts {
      if attempt == :right and i + 1 != line { attempt = :wrong }
    }
  }

  kept
}

test "each guesser earns what the spec says" (
  count: GuesserCount,
  drawn: [Script; 5],
  lucky_line: u8,
) {
  scripts = solvable_only_on(lucky_line % 7, drawn)
  var round = Round("ann", riddle, guessers[..count], start)
  play_line(edit round, scripts, count)
  while not round.stage.is_over() and round.lines.size < 5 {
    round.add_line("ann", "Another line.", guessers[..count], start)
    play_line(edit round, scripts, count)
  }

  for i in 0..count {
    earned = round.guesses.filter(it => it.author == guessers[i]).sum(it => it.points())
    expect earned == expected_points(scripts, count, i)
  }
}

// ## Games in any order

type Who = bo | cy | di

type Event =
  | guess(Who)
  | pass(Who)
  | vote(Who, fits: Bool)
  | add_line
  | go(Who)
  | come(Who)
  | move_on

fn play_out(edit round: Round, event: Event, now: Moment) {
  match event {
    :guess(who) => round.guess(who.name, "guess {round.lines.size}", now)
    :pass(who) => round.guess(who.name, none, now)
    :vote(who, fits) => {
      fits_through = if fits { round.lines.size } else { 0 }
      round.vote(
        who.name,
        round.rows_to_judge(who.name).map(row => Vote { row, fits_through }),
        now,
      )
    }
    :add_line => round.add_line("ann", "Another line.", guessers[..3], now)
    :go(who) => round.deal_out(who.name, now)
    :come(who) => round.deal_in(who.name, now)
    :move_on => _ = round.move_on("ann", round.awaited(), now)
  }
}

test "however players come and go, a round never gets stuck, stalls or takes points back" (
  events: List<Event>,
) {
  var round = Round("ann", riddle, guessers[..3], start)
  for i, event in events {
    earlier = copy round
    play_out(edit round, event, start + 2m * i) catch _ { expect round == earlier }
    expect not round.awaited().is_empty()
    for row, guess in earlier.guesses { expect round.guesses[row].points() >= guess.points() }
    expect round.guesses.all(it => it.points() <= round.lines.size)

    // All three are there when each line is posted, so none of them is ever a newcomer.
    is_same_step = round.lines.size == earlier.lines.size and round.stage == earlier.stage
    expect not is_same_step or round.deadline() == earlier.deadline()
  }
}
