# Notes

## Rules that must always hold
Who may see and do what:
- A visitor can create an account, sign in, reset a password and read how to play, and nothing else.
- Friends play in a circle. Only its members see its name, players, riddles and scores, except that
  whoever has its invitation link sees its name and who is in it, and can join without approval.
- Only a circle's host can remove someone else from it. Nobody is in charge of the whole site.
- Only the riddler adds lines or accepts a near miss. The riddler never guesses or votes.
- Only the riddler ends a round early, unless they've left, been removed or run out of time.
- Nobody guesses, votes, challenges or replies in someone else's name.
- No joining or change of name gives two members of a circle the same name.
- Nothing that a player types turns other text backwards.
- Everything that's already saved still opens, and an upgrade changes no finished round's result or
  points.

The game:
- A circle plays one round at a time.
- The answer can never be edited, and nor can a line that has been posted.
- A line waits for everyone who was playing when it was posted, until they go or are late.
- Nobody is made to sit out unless the player who went on was asked about them.
- Nobody but the riddler sees the answer until the round is over.
- Nobody sees another's guess until all the guesses for that line are in, not even the riddler.
- Nobody sees how a vote is going until all the votes are in.
- A vote that has begun is always counted before the round ends.
- Each guesser gets one guess and one vote for each line, and can't take either back.
- Nobody's vote counts for or against their own guess.
- A wrong guess earns a point for each consecutive line that more than half of the other guessers
  who voted say it fits, even if that's one person. Once a line has shut it out, it earns no more.
- No guess is newly shut out without a vote against it.
- No guess is accepted unless a majority said that it fits every line so far.
- A round ends on a correct answer or the fifth line. It never has a sixth.
- A round that's over never changes. A ruling changes only what it earns and how it's marked.

Challenges:
- A challenge never alters what was played: the answer, lines, guesses and cells stay, and so does
  any round in play.
- A challenge moves no points before its ruling, and a ruling never changes.
- No challenge, reply or juror's vote is edited or withdrawn.
- Nobody votes on their own riddle or their own near miss.
- No challenge is upheld on one person's word.
- Being made to sit out never keeps someone off a jury, old or new. No juror loses their vote before
  the challenge is a day old, unless they choose to sit out, leave or are removed.
- Nobody sees how a challenge's vote is going until its ruling, and then only the count.

Notes on words that have come up before:
- A note never changes what can be played, or what it earns.
- A note speaks only of this circle, and only to its members.
- A note gives away no sealed guess, and no answer of a round that's in play.

## Other rules that a player would notice
Circles:
- The host can replace the invitation link at any time. Removing someone replaces it too, so that
  they can't use it to come back.
- If the host leaves, whoever has been in the circle longest takes over.
- The scoreboard lists current members, and someone who comes back gets their points back. Any
  member can start the next round, but whoever has gone longest without a riddle is up next.

Names and other typed text:
- Case, invisible characters, and surrounding or repeated spaces don't make a name different. An
  accent or a punctuation mark does, and so does a letter from another alphabet.
- A name is free once its member has left, so they may have to change theirs to come back. The
  invitation's screen lets someone whose name is taken change it there.
- Two members who already have one name play on, and either can change its case or spaces.
- A name has up to 30 characters, a circle's name 40, an answer or a guess 60, and a line, a reason
  or a reply 140. A new one with only spaces and invisible characters is refused as an empty one is.
- Unicode's direction controls are left out of whatever a player typed when it's shown, however old
  it is. Hebrew and Arabic read from right to left, and don't change the order of what's around them.

Which words match:
- Case, accents, spaces, any language's everyday punctuation, most invisible characters and a
  leading "a", "an" or "the" don't matter in a guess. A plural is a different word.
- Whatever is commonly typed as an apostrophe is punctuation, and so is the Japanese middle dot. A
  stroke through a Latin letter is an accent, so ł, ø and ð are l, o and d. Dotted and dotless i are
  one letter.
- A number's minus, decimal point or colon does matter, so "-40" isn't "40", and "1.5" isn't "15".
  That goes for any script's digits, and beside a currency sign, as in "-£5" or "-US$ 5".
- A comma in a number is a decimal point, unless just three digits follow it. So is a middle dot, or
  a Chinese, Japanese or Urdu full stop, between two digits.

Playing a round:
- A line can only be posted while at least two others are playing, since someone has to vote. The
  riddler's clock runs meanwhile, so that a stranded round can be ended.
- A guesser may pass on a line, and still votes on it.
- A guess that's already on the grid can't be made again. If two people make the same one at the
  same time, each gets a row, and each row is voted on.
- A guess is judged against every line from the first, so one that's made on line 3 and fits all
  three earns 3.
- A guess that nobody else voted on waits. It gets no new cells, keeps its points and stays standing,
  and the grid says that it hasn't been voted on. The next vote judges it on every line that it
  lacks. If the round ends first, it earns nothing more.
- A half-filled ballot isn't kept, so a reload or a visit to another screen clears it.
- A near miss can be accepted only from the latest line, after its vote, so one that had to wait for
  a vote never can be. If several friends made it, one row that fits every line is enough, and it
  counts for them all. The page offers just such rows, and then shows it beside the real answer.
- The fifth line is guessed at and voted on, and then the riddler reveals the answer.
- Outside a vote, the riddler can end a round early, and it ends if they leave or are removed. The
  answer is shown, points that were earned are kept, and sealed guesses are never opened. If they go
  during a vote, it keeps its deadline, and the round ends as soon as it's counted, unless they've
  rejoined by then.

Coming, going and being late:
- The riddler sets the pace: 3 minutes or a day for each step. Nothing happens by itself when time
  is up, and a late guess or vote still counts until someone goes on without it.
- Going on without a player makes them sit out until they come back, and going on without the
  riddler also ends the round. If the step has come to wait for anyone whom "Go on without…?" didn't
  name, going on changes nothing, and says why. If it waits for fewer, it goes on without just them.
- Someone who joins or comes back while guesses are sealed plays that line. Its clock starts again,
  unless they've been on that line before. At any other time they play from the next line. Starting
  a riddle also brings someone back in.
- A guess, a ballot or a juror's vote that's been handed in still counts if its player then goes.

Challenges:
- A round can be challenged however it ended, and at exactly 48 hours it's too late. Each line, and
  the near miss, can be challenged once. Several challenges can be open together, and play goes on.
- The challenger gives a reason, and the riddler can reply once while it's open. It goes on if
  either of them goes.
- The jury is the members when the challenge is made, apart from that round's riddler and, for a
  near miss, everyone who made that guess. Nobody is added later. The challenger has to be on it,
  with at least one other, and each other juror votes once.
- Choosing to sit out, leaving or being removed takes someone off each jury for good, and keeps them
  off new ones until they're back. Someone who was made to sit out is told when it's their move, and
  can vote or challenge, neither of which brings them back in. Anyone who has been sitting out since
  before the app recorded why is left off new juries, but stays on any that they were on.
- The ruling comes as soon as no juror is left to vote. From 24 hours after the challenge was made,
  whatever the pace, any member whom it isn't waiting for can have it counted without the late.
  Until then a late vote counts. Nobody is made to sit out.
- If a challenge lapses, anyone on a new jury can make it again within the two days. The lapsed one
  stays with its round, and so does its reply.
- If a line is ruled untrue, the riddle stays solved, and every guess keeps its points. If a near
  miss is overturned, the riddle counts as unsolved. Each of its rows earns by its own cells, and
  can be the book's best wrong guess.
- Totals can go below zero. The −3 is under Riddles, an overturned near miss under Fits, and failed
  challenges under Challenges. They count toward "this riddle" only while their round is the newest.

Notes on words that have come up before:
- Under the guess box and the secret answer box, a note follows the whole of what's in the box,
  whether it was typed or put there by "Inspire me". It goes as soon as the box changes, and the next
  comes once typing has paused for 200 ms.
- If it was an answer in this circle, the note is "That was the answer to riddle 3." Otherwise, if it
  was guessed, it's "Bo guessed that in riddle 2." Otherwise there's none, and a blank box has none.
- Every riddle counts, however old and however it ended, and the newest is named. The riddle in play
  counts by the guesses on its grid, and an accepted near miss is a guess.
- Of several friends who guessed it in that riddle, the first to seal it is named, by their present
  name, even if they've left.
