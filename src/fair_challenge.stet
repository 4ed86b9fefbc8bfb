// Who may do what to a round's challenges, judged only by how its docket differs once they've done
// it. `State.rules` asks these of every change, whichever route made it.
import ./challenge { Challenge, Target }
import ./circle { Circle }
import ./round { Round }

// `earlier` is none for a challenge that has just been made. `circle` and `round` are as the change
// leaves them.
pub data ChallengeChange {
  circle: read Circle,
  round: read Round?,
  earlier: read Challenge?,
  later: read Challenge,
}

// A challenge is made in the two days after its round ends, and its own day starts then.
pub fn ChallengeChange.is_in_time(self, now: Moment) -> Bool {
  @earlier is not none
    or (@round is some(round)
      and round.stage.is_over()
      and now < round.since + 48h
      and @later.made == now)
}

// A new jury has nobody whose riddle or near miss it is, and `Challenge.continues` adds nobody. It
// has everyone else who may judge, unless they may have made the same guess.
pub fn ChallengeChange.has_a_fair_jury(self) -> Bool {
  if @earlier is not none { return true }
  round = @round else return false
  (challenger, target) = (@later.challenger, @later.target)
  @circle.may_judge(challenger)
    and not surely_has_a_stake(round, target, challenger)
    and @later.awaited.all(
      juror => @circle.may_judge(juror) and not surely_has_a_stake(round, target, juror)
    )
    and @circle.seats.all(seat => {
      is_on_it = seat.player == challenger or @later.awaited.has(seat.player)
      is_on_it or not seat.may_judge() or may_have_a_stake(round, target, seat.player)
    })
}

// Nobody challenges or votes in someone else's name, and only the riddler replies.
pub fn ChallengeChange.speaks_only_for(self, player: Str) -> Bool {
  earlier = @earlier else return @later.challenger == player and @later.is_untouched()
  @later.adds_votes_only_from(earlier, player)
    and (@later.reply == earlier.reply or @round?.riddler == player)
}

// Until the day is up, a challenge waits for each juror who hasn't voted or given up their vote.
pub fn ChallengeChange.drops_only_those_who_go(self, player: Str, now: Moment) -> Bool {
  earlier = @earlier else return true
  now >= earlier.made + 24h or earlier.awaited.all(juror => {
    @later.awaited.has(juror)
      or @later.has_vote_from(juror)
      or has_given_up_their_vote(@circle, juror, player)
  })
}

// Whether `player`'s change leaves a juror out of the circle, or sitting out by their own doing.
pub fn has_given_up_their_vote(circle: Circle, juror: Str, player: Str) -> Bool {
  not circle.has(juror) or (juror == player and not circle.may_judge(juror))
}

// ## Who has a stake
// `docket.has_a_stake` has the exact answer. It compares words, and the proof of a store's rule
// can't rely on that to return. So the rule goes by these two, which only read verdicts and lines,
// and `has_a_stake` claims to lie between them.

// Whether it's their riddle, or their own row was accepted. They mustn't be on the jury.
pub fn surely_has_a_stake(round: Round, target: Target, player: Str) -> Bool {
  player == round.riddler
    or (target == :near_miss
      and round.guesses.any(it => it.author == player and it.verdict == :accepted))
}

// Whether it's their riddle, or they guessed on the near miss's line, in whatever words. Nobody
// else who may judge can be left off the jury.
pub fn may_have_a_stake(round: Round, target: Target, player: Str) -> Bool {
  player == round.riddler
    or (target == :near_miss and round.guesses.any(own => {
      own.author == player
        and round.guesses.any(it => it.verdict == :accepted and it.line == own.line)
    }))
}
