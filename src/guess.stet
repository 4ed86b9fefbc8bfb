// A guess is one row of the grid. This file counts the votes on it, and works out what it earns.
import ../share/game { points_for_answer }
import ../share/text_types { Phrase }
import ./wording

// One cell of the grid: how many of the other guessers say that a guess fits a line.
pub data Tally { yes: Size, voters: Size }

// `accepted` is a near miss that the riddler has counted as the answer.
pub type Verdict = wrong | correct | accepted

// `line` is the one that it was made on, counting from 1. The tallies begin at the first line.
pub data Guess {
  author: Text,
  text: Phrase,
  line: Int,
  verdict: Verdict = :wrong,
  tallies: List<Tally> = [],
}

// Says that the guess in `row` of the grid fits every line up to `fits_through`, which may be 0.
pub data Vote { row: Int, fits_through: Int }

pub data Ballot { voter: Text, votes: List<Vote> }

pub fn Tally.is_majority(self) -> Bool {
  // Those who say that it fits outnumber those who don't, so a tie isn't enough.
  claim result == (@yes > @voters - @yes)

  @yes > @voters / 2
}

// How many lines it fits, from the first up to one that shuts it out.
pub fn Guess.lines_fitted(self) -> Size {
  claim result <= @tallies.size
  claim every i in 0..result { @tallies[i].is_majority() }
  claim result == @tallies.size or not @tallies[result].is_majority()

  @tallies.find_where(tally => not tally.is_majority()) else @tallies.size
}

// Whether it's a wrong guess that no line has shut out yet.
pub fn Guess.is_standing(self) -> Bool {
  claim result == (@verdict == :wrong and @tallies.all(tally => tally.is_majority()))

  @verdict == :wrong and @lines_fitted() == @tallies.size
}

// Whether they're the same words on the same line. Every guess is its own twin.
pub fn Guess.is_twin_of(self, other: Guess) -> Bool {
  @line == other.line and wording.is_same(@text, other.text)
}

pub fn Guess.points(self) -> Size {
  claim if @verdict != :wrong { result == points_for_answer }

  // A wrong guess earns a point for a line just when it fits that line and all those before it.
  claim if @verdict == :wrong {
    result <= @tallies.size and every line in 1..=@tallies.size {
      (result >= line) == every i in 0..line { @tallies[i].is_majority() }
    }
  }

  if @verdict == :wrong { @lines_fitted() } else { points_for_answer }
}

pub fn Ballot.says_fits(self, row: Int, line: Int) -> Bool {
  // A ballot says yes only if it has a vote on that very guess, which reaches as far as the line.
  claim result == any vote in @votes { vote.row == row and line <= vote.fits_through }

  @votes.any(vote => vote.row == row and vote.fits_through >= line)
}

// Counts the votes on whether this guess, which is in `row` of the grid, fits a line.
pub fn Guess.tally(self, row: Int, line: Int, ballots: [Ballot]) -> Tally {
  claim result.voters == ballots.count(ballot => ballot.voter != @author)
  claim result.yes
    == ballots.count(ballot => ballot.voter != @author and ballot.says_fits(row, line))

  // Nobody can vote their own guess through.
  claim if ballots.all(ballot => ballot.voter == @author or not ballot.says_fits(row, line)) {
    not result.is_majority()
  }

  others = ballots.filter(ballot => ballot.voter != @author)
  Tally { yes: others.count(ballot => ballot.says_fits(row, line)), voters: others.size }
}

// Fills in the cells that a standing guess lacks, now that there are `line_count` lines. If nobody
// else has voted, they wait for the next vote.
pub fn Guess.judge(edit self, row: Int, line_count: Size, ballots: [Ballot]) {
  if not @is_standing() or ballots.all(ballot => ballot.voter == @author) { return }
  for i in @tallies.size..line_count { @tallies.push(@tally(row, i + 1, ballots)) }
}
