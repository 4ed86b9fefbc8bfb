# Notes

## Open questions about the spec
- **Does a guess that's made late earn points for the lines before it?** Here it does. It's judged
  against every line from the first, so one that's made on line 3 and fits all three earns 3.
- **What does the right answer earn, and the riddler?** The spec scores only wrong guesses. Here the
  right answer earns 6, which is more than any wrong guess can. The riddler earns 2 for each line if
  the riddle is solved, and nothing if it isn't.
- **Is the last line voted on?** The fifth is: it's guessed at and voted on, and then the riddler
  reveals the answer. A line on which someone guesses the answer isn't, since that ends the round.
- **Who says that a guess is right?** The app does, if it's the same words. The riddler can also
  accept a near miss, such as "bath towel". Everyone then sees that, beside the real answer.
- **Should the guessers have a say in a near miss?** Here they don't. A riddler whom nobody has
  solved can accept any guess on line 5, even one that was voted out, and earn 10 and give 6. It
  could take a majority, or earn the riddler nothing.
- **What if someone never hands in a guess or a vote?** Once time is up, the others can go on
  without them. They're then no longer one of that line's guessers, for "all are in" or for a
  majority, and nor is someone who sits out or is removed first. So one yes can be a majority, and a
  guess with no voters is shut out for good. They could count as a no, or the guess could wait.
- **May a round be ended in the middle of a vote?** Here the riddler can end it, and so can the host
  by removing the riddler. Nobody then earns anything from that line. The vote could finish first.
- **Should the riddler's clock run while too few are playing to post a line?** Here it does, so the
  one guesser who is left can end the round when it runs out. It could wait for a second guesser.
- **Should the host approve who joins?** Here whoever has the link gets in, under any name, even
  another member's. So one person with several accounts can guess at their own riddle, outvote the
  others, or restart the clock and add a row to the grid with each account. Someone who leaves
  before they can be removed keeps a working link, until the host replaces it.
- **Should an account have limits?** It has none on circles, rounds or requests, and nothing is ever
  deleted, so a stranger with a script could in time fill the server's memory.
- **Should a half-filled ballot be kept on the device?** Here it isn't, so a reload or a visit to
  another screen clears it. Keeping it would leave how someone voted in their browser.

## Rules that must always hold
Who may see and do what:
- A visitor can create an account, sign in, reset a password and read how to play, and nothing else.
- Friends play in a circle. Only its members see its name, players, riddles and scores, except that
  whoever has its invitation link sees its name and who is in it, and can join.
- Only a circle's host can remove someone else from it. Nobody is in charge of the whole site.
- Only the riddler adds lines or accepts a near miss. The riddler never guesses or votes.
- Only the riddler ends a round early, unless they've left, been removed or run out of time.
- Nobody guesses or votes in someone else's name.

The game:
- A circle plays one round at a time.
- The answer can never be edited, and nor can a line that has been posted.
- A line waits for everyone who was playing when it was posted, until they go or are late.
- Nobody but the riddler sees the answer until the round is over.
- Nobody sees another's guess until all the guesses for that line are in, not even the riddler.
- Nobody sees how a vote is going until all the votes are in.
- Each guesser gets one guess and one vote for each line, and can't take either back.
- Nobody's vote counts for or against their own guess.
- A wrong guess earns a point for each consecutive line that more than half of the other guessers
  say it fits. Once a line has shut it out, it earns no more.
- A round ends on a correct answer or the fifth line. It never has a sixth.
- A round that's over never changes.

## Other rules that a player would notice
- A circle has up to 12 members. Any of them can start the next round.
- A line can only be posted while at least two others are playing, since someone has to vote.
- A tied vote isn't a majority, and a guess that nobody is left to vote on is shut out.
- A guesser may pass on a line, and still votes on it.
- Case, accents, spaces, any language's everyday punctuation, invisible characters and a leading
  "a", "an" or "the" don't matter in a guess. A plural is a different word, which the riddler can
  accept as a near miss.
- A number's minus, decimal point or colon does matter, so "-40" isn't "40", and "1.5" isn't "15".
  A comma in a number is a decimal point, unless just three digits follow it.
- A guess that's already on the grid can't be made again. If two people make the same one at the
  same time, each gets a row, and each row is voted on.
- A near miss can be accepted only from the latest line, after its vote. It then counts for everyone
  who made it.
- The riddler sets the pace: 3 minutes or a day for each step. Nothing happens by itself when time
  is up, and a late guess or vote still counts until someone goes on without it.
- Going on without a player makes them sit out until they come back. Going on without the riddler
  also ends the round.
- Someone who joins or comes back while guesses are sealed plays that line. Its clock starts again,
  unless they've been on that line before. At any other time they play from the next line.
- A guess or a vote that's been handed in still counts if its player then sits out or leaves.
- The riddler can end a round early, and it ends if they leave or are removed. The answer is shown,
  points that were earned are kept, and guesses that were still sealed are never opened.
- Removing someone replaces the invitation link, so that they can't use it to come back.
- The host can also replace the link at any time.
- The scoreboard lists current members, and someone who comes back gets their points back. Whoever
  has gone longest without a riddle is shown as up next.
- If the host leaves, whoever has been in the circle longest takes over. Once everyone has left,
  nobody can get back in.
