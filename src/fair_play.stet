// Who may do what to a round, judged only by how it differs once they've done it. `State.rules`
// asks these of every change, whichever route made it.
import ./circle { Circle }
import ./round { Round }

// `earlier` is none for a round that has just been started. `circle` is as the change leaves it.
pub data Move { circle: read Circle, earlier: read Round?, later: read Round }

fn Move.posts_a_line(self) -> Bool { @earlier?.lines.size != @later.lines.size }

// Whoever starts a round is its riddler, and nobody else adds a line or accepts a near miss.
pub fn Move.leaves_the_riddle_to_its_riddler(self, player: Str) -> Bool {
  accepts = @later.has_accepted() and @earlier?.has_accepted() != true
  player == @later.riddler or not (@posts_a_line() or accepts)
}

// A round only ends unsolved by its riddler's choice, or once they're out of the circle or of time.
pub fn Move.ends_fairly(self, player: Str, now: Moment) -> Bool {
  not @later.stage.is_unsolved() or player == @later.riddler or @is_absent(@later.riddler, now)
}

// Once its riddler is out of the circle, a round only goes on for as long as its vote does.
pub fn Move.ends_without_its_riddler(self) -> Bool {
  @circle.has(@later.riddler) or @later.stage == :voting or @later.stage.is_over()
}

// Nobody guesses or votes in someone else's name, and a new line starts with neither.
pub fn Move.speaks_only_for(self, player: Str) -> Bool {
  if @posts_a_line() { return @later.has_nothing_handed_in() }
  @earlier is some(earlier) and @later.adds_only_from(earlier, player)
}

// A new line waits for everyone who is playing, and goes on waiting for as long as they are.
pub fn Move.waits_for_all_who_play(self) -> Bool {
  @circle.seats.all(seat => {
    is_due = if @posts_a_line() {
      seat.player != @later.riddler
    } else {
      @earlier?.guessers.has(seat.player) == true
    }

    not (seat.is_playing and is_due) or @later.guessers.has(seat.player)
  })
}

// Nobody is taken off a line by someone else, unless they're out of the circle or out of time.
pub fn Move.drops_only_the_absent(self, player: Str, now: Moment) -> Bool {
  earlier = @earlier else return true
  @posts_a_line() or earlier.guessers.all(guesser => {
    @later.guessers.has(guesser) or guesser == player or @is_absent(guesser, now)
  })
}

// Each step's clock starts when the step does, and is never set back, so nobody is late too soon.
pub fn Move.gives_full_time(self, now: Moment) -> Bool {
  is_same_step = not @posts_a_line() and @earlier?.stage == @later.stage
  @later.since == now or (is_same_step and @earlier?.since == @later.since)
}

fn Move.is_absent(self, player: Str, now: Moment) -> Bool {
  not @circle.has(player)
    or (@earlier is some(earlier) and now >= earlier.deadline() and earlier.awaited().has(player))
}
