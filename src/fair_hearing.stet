// Who may do what to a round's challenges, judged only by how its docket differs once they've done
// it. `State.rules` asks these of every change, whichever route made it.
import ./challenge { Challenge }
import ./circle { Circle }
import ./round { Round }
import ./wording

// `earlier` is none for a challenge that has just been made. `circle` and `round` are as the change
// leaves them.
pub data Step { circle: read Circle, round: read Round, earlier: read Challenge?, later: read Challenge }

// A challenge is made in the two days after its round ends, and its own day starts then.
pub fn Step.is_in_time(self, now: Moment) -> Bool {
  @earlier is not none or (@round.stage.is_over() and now < @round.since + 48h and @later.made == now)
}

// A new jury is everyone who is playing and has no stake in it. `Challenge.continues` adds nobody.
pub fn Step.has_a_fair_jury(self) -> Bool {
  if @earlier is not none { return true }
  @may_judge(@later.challenger)
    and @later.awaited.all(juror => @may_judge(juror))
    and @circle.seats.all(seat => {
      seat.player == @later.challenger or @later.awaited.has(seat.player) or not @may_judge(seat.player)
    })
}

fn Step.may_judge(self, player: Str) -> Bool {
  made_the_near_miss = @round.guesses.any(own => {
    own.author == player
      and @round.guesses.any(it => it.verdict == :accepted and wording.is_same(it.text, own.text))
  })

  @circle.is_playing(player)
    and player != @round.riddler
    and not (@later.target == :near_miss and made_the_near_miss)
}

// Nobody challenges or votes in someone else's name, and only the riddler replies.
pub fn Step.speaks_only_for(self, player: Str) -> Bool {
  earlier = @earlier else return @later.challenger == player and @later.is_untouched()
  @later.adds_votes_only_from(earlier, player)
    and (@later.reply == earlier.reply or player == @round.riddler)
}

// Nobody loses their vote to someone else, unless they've stopped playing or the day is up.
pub fn Step.drops_only_the_absent(self, player: Str, now: Moment) -> Bool {
  earlier = @earlier else return true
  now >= earlier.made + 24h or earlier.awaited.all(juror => {
    @later.awaited.has(juror) or juror == player or not @circle.is_playing(juror)
  })
}
