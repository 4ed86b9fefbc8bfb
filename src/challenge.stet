// One challenge to a finished round, from its reason to its ruling. The votes are private to this
// module, so other code only learns their count, and only from the ruling.
part jury_secrecy

import calls
import server/store
import ../share/game { min_jurors, time_to_judge }
import ../share/text_types { Remark, RemarkInput }
import ./challenges { ChallengeId }
import ./hearings
import ./round { Round }
import ./state { State }

// What's disputed. Lines count from 1.
pub type Target = line(Int) | near_miss

pub type Outcome = upheld | failed | lapsed

// Both counts include the challenger.
pub data Ruling { outcome: Outcome, agreed: Int, voted: Int }

data JurorVote { juror: Text, agrees: Bool }

// `awaited` has the jurors who have yet to vote, and the challenge is open for as long as there are
// any. The challenger counts as agreeing, and isn't in `awaited` or `votes`.
pub type Challenge {
  pub readonly challenger: Text,
  pub readonly target: Target,
  pub readonly reason: Remark,
  pub readonly made: Moment,
  pub readonly awaited: List<Text>,
  pub readonly reply: Remark? = none,
  votes: List<JurorVote> = [],
}
  claim every method { @continues(old self) }
  claim every method { succeeds or identical(self, old self) }
  claim every method except [vote] { @votes == old @votes }
  claim every method except [add_reply] { @reply == old @reply }
  // Nobody is counted twice, so two votes are two people's word.
  claim not @awaited.has(@challenger)
  // allow(slow-guard): a jury has about a dozen people at most.
  claim every i, vote in @votes {
    vote.juror != @challenger
      and not @awaited.has(vote.juror)
      and every j in 0..i { @votes[j].juror != vote.juror }
  }

pub Challenge is store.Row

pub fn Challenge.new(
  challenger: Str,
  target: Target,
  reason: RemarkInput,
  jury: [Text],
  now: Moment,
) -> Challenge {
  claim succeeds == (jury.has(challenger) and jury.any(juror => juror != challenger))
  claim if succeeds {
    result.challenger == challenger
      and result.target == target
      and result.reason == reason
      and result.made == now
      and result.is_untouched()
      and every player: Text {
        result.awaited.has(player) == (jury.has(player) and player != challenger)
      }
  }

  if not jury.has(challenger) {
    fail calls.invalid("You're sitting out. Come back in to make a challenge.")
  }

  awaited = jury.filter(juror => juror != challenger)
  if 1 + awaited.size < min_jurors {
    fail calls.invalid(
      "A challenge needs a second juror, and nobody else who is playing can be one."
    )
  }

  Challenge { challenger, target, reason, made: now, awaited }
}

pub fn Challenge.is_open(self) -> Bool { not @awaited.is_empty() }

pub fn Challenge.has_vote_from(self, player: Str) -> Bool { @votes.any(it => it.juror == player) }

pub fn Challenge.deadline(self) -> Moment { @made + time_to_judge }

pub fn Challenge.ruling(self) -> Ruling? {
  claim (result is none) == @awaited.any(_ => true)
  claim if result is some(ruling) {
    (others_for, against) = (@votes.count(it => it.agrees), @votes.count(it => not it.agrees))
    ruling.agreed == 1 + others_for
      and ruling.voted == 1 + others_for + against
      and (ruling.outcome == :lapsed) == @votes.is_empty()
      and (ruling.outcome == :upheld) == (not @votes.is_empty() and 1 + others_for > against)
  }

  // It's never upheld on one person's word, and never costs a point unless someone disagreed.
  claim if result?.outcome == :upheld { @votes.any(it => it.agrees and it.juror != @challenger) }
  claim if result?.outcome == :failed { @votes.any(it => not it.agrees) }

  if @is_open() { return none }
  (agreed, voted) = (1 + @votes.count(it => it.agrees), 1 + @votes.size)
  outcome: Outcome = if voted == 1 {
    :lapsed
  } else if agreed > voted / 2 {
    :upheld
  } else {
    :failed
  }

  Ruling { outcome, agreed, voted }
}

// ## Moves

pub fn Challenge.add_reply(edit self, player: Str, riddler: Str, reply: RemarkInput) {
  claim succeeds == (player == riddler and old @is_open() and old @reply is none)
  claim if succeeds { identical(self, Challenge { ..old self, reply }) }

  if player != riddler {
    fail calls.forbidden("Only the riddler can reply to a challenge.")
  }

  @check_is_open()
  if @reply is not none {
    fail calls.invalid("You've already replied to this challenge.")
  }

  @reply = reply
}

pub fn Challenge.vote(edit self, player: Str, agrees: Bool) {
  claim succeeds == (old @awaited).has(player)
  claim @adds_votes_only_from(old self, player)
  claim if succeeds {
    @votes == old @votes + [JurorVote { juror: player, agrees }] and every juror: Text {
      @awaited.has(juror) == ((old @awaited).has(juror) and juror != player)
    }
  }

  @check_is_open()
  if player == @challenger or @has_vote_from(player) {
    fail calls.invalid("Your vote on this challenge is already in.")
  }

  if not @awaited.has(player) { fail calls.forbidden("You aren't on this challenge's jury.") }
  @awaited.retain(juror => juror != player)
  @votes.push(JurorVote { juror: player, agrees })
}

// Stops waiting for one juror. A vote that they've handed in still counts.
pub fn Challenge.excuse(edit self, leaver: Str) {
  claim @differs_only_in_awaited(old self)
  claim every juror: Text {
    @awaited.has(juror) == ((old @awaited).has(juror) and juror != leaver)
  }

  @awaited.retain(juror => juror != leaver)
}

pub spec fn Challenge.differs_only_in_awaited(self, earlier: Challenge) -> Bool {
  identical(self, Challenge { ..earlier, awaited: @awaited })
}

pub fn Challenge.count_without_the_late(edit self, player: Str, now: Moment) {
  claim succeeds == (old @is_open() and not (old @awaited).has(player) and now >= @made + 24h)
  claim if succeeds { not @is_open() }

  @check_is_open()
  if @awaited.has(player) { fail calls.invalid("The others are waiting for you too.") }
  if now < @deadline() { fail calls.invalid("The jury still has time.") }
  @awaited.clear()
}

fn Challenge.check_is_open(self) {
  if not @is_open() {
    fail calls.invalid("This challenge has already had its ruling.")
  }
}

// ## What no change may undo

// Nothing is edited or withdrawn, nobody is added to the jury, and a ruling is final.
pub fn Challenge.continues(self, earlier: Challenge) -> Bool {
  if not earlier.is_open() { return self == earlier }
  @challenger == earlier.challenger
    and @target == earlier.target
    and @reason == earlier.reason
    and @made == earlier.made
    and (earlier.reply is none or @reply == earlier.reply)
    and @awaited.all(juror => earlier.awaited.has(juror))
    and @votes.size >= earlier.votes.size
    and every i, vote in @votes {
      if i < earlier.votes.size {
        vote == earlier.votes[i]
      } else {
        earlier.awaited.has(vote.juror)
      }
    }
}

// Whether it's open, with no reply and no vote but the challenger's.
pub fn Challenge.is_untouched(self) -> Bool { @is_open() and @reply is none and @votes.is_empty() }

// Whether each vote that `earlier` didn't have is this player's.
pub fn Challenge.adds_votes_only_from(self, earlier: Challenge, player: Str) -> Bool {
  every i in earlier.votes.size..@votes.size { @votes[i].juror == player }
}
