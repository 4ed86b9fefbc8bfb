// A docket has the challenges to one round. It's kept beside the round, which never changes.
import calls
import server/store
import ../share/game { cost_of_failed_challenge, riddler_points_if_upheld, time_to_challenge }
import ../share/text_types { RemarkInput }
import ./challenge { Challenge, Target }
import ./fair_challenge { may_have_a_stake, surely_has_a_stake }
import ./guess { Guess }
import ./round { Round }

// The oldest comes first, and those that lapsed stay.
pub data Docket { challenges: List<Challenge> = [] }

pub Docket is store.Row

// Makes a challenge. `jury_pool` has the circle's members who may judge.
pub fn Docket.add(
  edit self,
  round: Round,
  player: Str,
  target: Target,
  reason: RemarkInput,
  jury_pool: [Text],
  now: Moment,
) {
  claim succeeds
    == (round.stage.is_over()
      and now < round.since + 48h
      and is_part_of(round, target)
      and (old @challenges).all(it => it.target != target or it.ruling()?.outcome == :lapsed)
      and jury_pool.has(player)
      and not has_a_stake(round, target, player)
      and jury_pool.any(other => other != player and not has_a_stake(round, target, other)))

  claim if fails { identical(self, old self) }
  claim if succeeds {
    added = @challenges[@challenges.size - 1]
    @challenges == old @challenges + [added]
      and added.challenger == player
      and added.target == target
      and added.reason == reason
      and added.made == now
      and added.is_untouched()
      and every other: Text {
        added.awaited.has(other)
          == (jury_pool.has(other) and other != player and not has_a_stake(round, target, other))
      }
  }

  // Nobody judges their own riddle or their own near miss.
  claim if succeeds {
    not surely_has_a_stake(round, target, player)
      and every juror in @challenges[@challenges.size - 1].awaited {
        jury_pool.has(juror) and not surely_has_a_stake(round, target, juror)
      }
  }

  claim if succeeds {
    every other in jury_pool {
      other == player
        or @challenges[@challenges.size - 1].awaited.has(other)
        or may_have_a_stake(round, target, other)
    }
  }

  if @objection(round, player, target, now) is some(why) { fail calls.invalid(why) }
  jury = jury_pool.filter(it => not has_a_stake(round, target, it))
  @challenges.push(Challenge(player, target, reason, jury, now))
}

// Why a player can't challenge this, whoever may judge.
fn Docket.objection(self, round: Round, player: Str, target: Target, now: Moment) -> Text? {
  if not round.stage.is_over() { return "A round can't be challenged while it's in play." }
  if now >= closing_time(round) { return "A round can only be challenged for two days." }
  if not is_part_of(round, target) { return "That isn't part of this riddle." }
  if player == round.riddler { return "You can't challenge your own riddle." }
  if has_a_stake(round, target, player) { return "You can't challenge your own near miss." }
  if @challenges.any(it => it.target == target and it.ruling()?.outcome != :lapsed) {
    return "That has already been challenged."
  }

  none
}

// What a player can challenge, once they and a second juror may judge.
pub fn Docket.targets_for(self, round: Round, player: Str, now: Moment) -> List<Target> {
  targets = List.filled_by(round.lines.size, i => Target.line(i + 1)) + [Target.near_miss]
  targets.filter(target => @objection(round, player, target, now) is none)
}

pub fn closing_time(round: Round) -> Moment { round.since + time_to_challenge }

fn is_part_of(round: Round, target: Target) -> Bool {
  claim if target is :line(number) { result == (1 <= number <= round.lines.size) }
  claim if target == :near_miss {
    result == any guess in round.guesses { guess.verdict == :accepted }
  }

  match target {
    :line(number) => number >= 1 and number <= round.lines.size
    :near_miss => round.has_accepted()
  }
}

// Whether it's this player's own riddle, or their own near miss. This is what picks a jury. The
// store's rule checks that by two looser tests, and fair_challenge.stet says why.
fn has_a_stake(round: Round, target: Target, player: Str) -> Bool {
  claim if surely_has_a_stake(round, target, player) { result }
  claim if result { may_have_a_stake(round, target, player) }

  player == round.riddler or (target == :near_miss and made_the_near_miss(round, player))
}

// This goes by the words, since an earlier build may have accepted just one of two such rows.
fn made_the_near_miss(round: Round, player: Str) -> Bool {
  round.guesses.any(own => {
    own.author == player and round.guesses.any(it => it.verdict == :accepted and it.is_twin_of(own))
  })
}

pub fn Docket.has_open_challenge(self) -> Bool { @challenges.any(it => it.is_open()) }

pub fn Docket.waits_for(self, juror: Str) -> Bool { @challenges.any(it => it.awaited.has(juror)) }

// Takes one player, and nobody else, off each jury that's still waiting for them.
pub fn Docket.excuse(edit self, leaver: Str) {
  claim @has_excused(old self, leaver)

  for edit challenge in @challenges { challenge.excuse(leaver) }
}

pub spec fn Docket.has_excused(self, earlier: Docket, leaver: Str) -> Bool {
  opaque

  @challenges.size == earlier.challenges.size and every i, was in earlier.challenges {
    @challenges[i].differs_only_in_awaited(was) and every juror: Text {
      @challenges[i].awaited.has(juror) == (was.awaited.has(juror) and juror != leaver)
    }
  }
}

// No challenge is taken out, and each continues what it was.
pub fn Docket.continues(self, earlier: Docket) -> Bool {
  @challenges.size >= earlier.challenges.size
    and every i, was in earlier.challenges { @challenges[i].continues(was) }
}

// ## What the rulings change

pub fn Docket.has_upheld(self, target: Target) -> Bool {
  @challenges.any(it => it.target == target and it.ruling()?.outcome == :upheld)
}

pub fn Docket.untrue_lines(self, round: Round) -> List<Int> {
  claim every number: Int {
    result.has(number) == (1 <= number <= round.lines.size and @has_upheld(:line(number)))
  }

  List.filled_by(round.lines.size, i => i + 1).filter(number => @has_upheld(:line(number)))
}

pub fn Docket.overturns(self, guess: Guess) -> Bool {
  guess.verdict == :accepted and @has_upheld(:near_miss)
}

pub fn Docket.counts_as_wrong(self, guess: Guess) -> Bool {
  guess.verdict == :wrong or @overturns(guess)
}

// An overturned near miss earns as a wrong guess does.
pub fn Docket.points_for(self, guess: Guess) -> Size {
  claim result
    == if guess.verdict == :accepted
        and @challenges.any(it => it.target == :near_miss and it.ruling()?.outcome == :upheld) {
          Guess { ..guess, verdict: :wrong }.points()
        } else {
          guess.points()
        }

  if @overturns(guess) { guess.lines_fitted() } else { guess.points() }
}

pub fn Docket.riddler_points(self, round: Round) -> Int {
  claim result
    == if @challenges.any(it => it.ruling()?.outcome == :upheld) {
      -3
    } else {
      round.riddler_points()
    }

  is_upheld = @challenges.any(it => it.ruling()?.outcome == :upheld)
  if is_upheld { riddler_points_if_upheld } else { round.riddler_points() }
}

// What a player's failed challenges have cost them.
pub fn Docket.cost_to(self, player: Str) -> Size {
  claim result
    == @challenges.count(it => it.challenger == player and it.ruling()?.outcome == :failed)

  failed = @challenges.count(it => it.challenger == player and it.ruling()?.outcome == :failed)
  failed * cost_of_failed_challenge
}

// While a challenge is open, or if it lapses, everyone has the points that they'd have without it.
pub proof fn only_a_ruling_moves_points(docket: Docket, at: Int, without: Docket) {
  require 0 <= at < docket.challenges.size
  require docket.challenges[at].is_open() or docket.challenges[at].ruling()?.outcome == :lapsed
  require without.challenges == docket.challenges[..at] + docket.challenges[at + 1..]
  claim every round: Round {
    without.riddler_points(round) == docket.riddler_points(round)
  }

  claim every guess: Guess { without.points_for(guess) == docket.points_for(guess) }
  claim every player: Text { without.cost_to(player) == docket.cost_to(player) }
}
