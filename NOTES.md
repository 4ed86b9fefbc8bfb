# Notes

## Open questions about the spec
- **What about a round that's in play when the matching changes?** A guess that its grid already
  calls wrong stays wrong, since no guess is edited, and its other spellings are then repeats. So if
  "Rubik's cube" is on the grid and the answer is "Rubik´s cube", only a near miss can solve it.
  Letting just the answer through would give it away. It's best to upgrade between rounds.

## Rules that must always hold
Who may see and do what:
- A visitor can create an account, sign in, reset a password and read how to play, and nothing else.
- Friends play in a circle. Only its members see its name, players, riddles and scores, except that
  whoever has its invitation link sees its name and who is in it, and can join.
- Only a circle's host can remove someone else from it. Nobody is in charge of the whole site.
- Only the riddler adds lines or accepts a near miss. The riddler never guesses or votes.
- Only the riddler ends a round early, unless they've left, been removed or run out of time.
- Nobody guesses or votes in someone else's name.
- No joining or change of name gives two members of a circle the same name.
- Nothing that a player types turns other text backwards.
- Everything that's already saved still opens, and an upgrade changes no finished round's result or
  points.

The game:
- A circle plays one round at a time.
- The answer can never be edited, and nor can a line that has been posted.
- A line waits for everyone who was playing when it was posted, until they go or are late.
- Nobody is made to sit out unless the player who went on was asked about them.
- Nobody but the riddler sees the answer until the round is over.
- Nobody sees another's guess until all the guesses for that line are in, not even the riddler.
- Nobody sees how a vote is going until all the votes are in.
- A vote that has begun is always counted before the round ends.
- Each guesser gets one guess and one vote for each line, and can't take either back.
- Nobody's vote counts for or against their own guess.
- A wrong guess earns a point for each consecutive line that more than half of the other guessers
  who voted say it fits, even if that's one person. Once a line has shut it out, it earns no more.
- No guess is newly shut out without a vote against it.
- No guess is accepted unless a majority said that it fits every line so far.
- A round ends on a correct answer or the fifth line. It never has a sixth.
- A round that's over never changes. A ruling changes only what it earns and how it's marked.

Challenges:
- A challenge never alters what was played: the answer, lines, guesses and cells stay, and so does
  any round in play.
- A challenge moves no points before its ruling, and a ruling never changes.
- Nobody votes on their own riddle or their own near miss.
- No challenge is upheld on one person's word.
- No juror loses their vote before the challenge is a day old, unless they choose to go or are
  removed.
- Going on without someone never keeps them off a jury, whether it's before the challenge or after.
- Nobody sees how a challenge's vote is going until its ruling, and then only the count.
- No challenge, reply or juror's vote is edited or withdrawn, or made in someone else's name.

Notes on words that have come up before:
- A note never changes what can be played, or what it earns.
- A note speaks only of this circle, and only to its members.
- A note gives away no sealed guess, and no answer of a round that's in play.

## Other rules that a player would notice
- A circle has up to 12 members. Any of them can start the next round.
- Whoever has the link may join, without the host's approval.
- Nobody can join under a current member's name, or change theirs to that of someone in any of their
  circles. The invitation's screen lets someone whose name is taken change it there.
- Case, invisible characters, and surrounding or repeated spaces don't make a name different. An
  accent does, and so does a letter from another alphabet.
- Unicode's direction controls are left out of whatever a player typed when it's shown, however old
  it is. Hebrew and Arabic read from right to left, and don't change the order of what's around them.
- A new name, circle's name, answer, line, guess, reason or reply that has only spaces and invisible
  characters is refused as an empty one is. One that's already saved stays, and shows as nothing.
- A name is free once its member has left, so they may have to change theirs to come back.
- Two members who already have one name play on, and either can change its case or spaces.
- An account has no limit on its circles, rounds or requests.
- A line can only be posted while at least two others are playing, since someone has to vote. The
  riddler's clock runs meanwhile, so that a stranded round can be ended.
- A guess is judged against every line from the first, so one that's made on line 3 and fits all
  three earns 3.
- The right answer earns 6. The riddler earns 2 for each line if the riddle is solved, and nothing
  if it isn't.
- The fifth line is guessed at and voted on, and then the riddler reveals the answer. A line on which
  someone guesses the answer isn't voted on, since that ends the round.
- A tied vote isn't a majority.
- A guess that nobody else voted on waits. It gets no new cells, keeps its points and stays standing,
  and the grid says that it hasn't been voted on. The next vote judges it on every line that it
  lacks. If the round ends first, it earns nothing more. A saved cell of 0 of 0 still shuts it out.
- A half-filled ballot isn't kept, so a reload or a visit to another screen clears it.
- A guesser may pass on a line, and still votes on it.
- Case, accents, spaces, any language's everyday punctuation, invisible characters and a leading
  "a", "an" or "the" don't matter in a guess. A plural is a different word, which the riddler can
  accept as a near miss.
- Whatever is commonly typed as an apostrophe is punctuation, and so is the Japanese middle dot. A
  stroke through a Latin letter is an accent, so ł, ø and ð are l, o and d. Dotted and dotless i are
  one letter. None of this applies to names.
- A number's minus, decimal point or colon does matter, so "-40" isn't "40", and "1.5" isn't "15".
  That goes for any script's digits, and beside a currency sign, as in "-£5" or "-US$ 5".
- A comma in a number is a decimal point, unless just three digits follow it. So is a middle dot, or
  a Chinese, Japanese or Urdu full stop, between two digits.
- A guess that's already on the grid can't be made again. If two people make the same one at the
  same time, each gets a row, and each row is voted on.
- The app says that a guess is right if it's the same words. A near miss that fits every line, such
  as "bath towel", is the riddler's call, and everyone then sees it beside the real answer.
- A near miss can be accepted only from the latest line, after its vote. If several friends made it,
  one row that fits every line is enough. The page offers just such rows, and it counts for them all.
- A near miss that had to wait for a vote can't be accepted later. It earns as a wrong guess does.
- The riddler sets the pace: 3 minutes or a day for each step. Nothing happens by itself when time
  is up, and a late guess or vote still counts until someone goes on without it.
- Going on without a player makes them sit out until they come back. Going on without the riddler
  also ends the round.
- If the step has come to wait for anyone whom "Go on without…?" didn't name, going on changes
  nothing, and says why. If it waits for only some of those named, it goes on without just them.
- Someone who joins or comes back while guesses are sealed plays that line. Its clock starts again,
  unless they've been on that line before. At any other time they play from the next line.
- A guess or a vote that's been handed in still counts if its player then sits out or leaves.
- Outside a vote, the riddler can end a round early, and it ends if they leave or are removed. The
  answer is shown, points that were earned are kept, and sealed guesses are never opened.
- If the riddler leaves or is removed during a vote, it goes on, with the same deadline. The round
  ends as soon as it's counted, unless they've rejoined by then, when it's their turn as usual.
- Removing someone replaces the invitation link, so that they can't use it to come back.
- The host can also replace the link at any time.
- The scoreboard lists current members, and someone who comes back gets their points back. Whoever
  has gone longest without a riddle is shown as up next.
- If the host leaves, whoever has been in the circle longest takes over. Once everyone has left,
  nobody can get back in.

Challenges:
- For two days after a round ends, however it ended, a member can challenge one of its lines as
  untrue, or its accepted near miss as too far off. At exactly 48 hours it's too late.
- Each line, and the near miss, can be challenged once. Several challenges can be open together, and
  play goes on meanwhile.
- The challenger gives a reason, and the riddler can reply once while it's open. Each is up to 140
  characters, and can't be blank.
- The jury is everyone who is playing or was made to sit out when the challenge is made, apart from
  that round's riddler and, for a near miss, everyone who made that guess. Nobody is added later.
- Someone who chose to sit out is left off new juries. So is someone who has been sitting out since
  before the app recorded why, though they stay on any jury that they were on.
- The challenger has to be on the jury, with at least one other, and counts as agreeing. Each other
  juror agrees or disagrees, once.
- A juror who chooses to sit out, leaves or is removed is off the jury for good, though a vote that
  they've handed in counts. The challenge goes on if its challenger or the riddler goes.
- A juror who is made to sit out keeps their place on every jury, is told that it's their move, and
  can vote or challenge without coming back in. Neither brings them back in.
- The ruling comes as soon as no juror is left to vote. From 24 hours after the challenge was made,
  whatever the pace, any member whom it isn't waiting for can have it counted without the late.
  Until then a late vote counts. Nobody is made to sit out.
- If only the challenger voted, it lapses. That costs nothing, and anyone on a new jury can make it
  again within the two days. The lapsed one stays with its round, and so does its reply.
- Otherwise it's upheld if more than half of those who voted agree. If not, it fails, and costs the
  challenger 1 point.
- Once any challenge to a round is upheld, its riddler gets −3 in place of what they earned. If it
  was to a line, the riddle stays solved, and every guess keeps its points.
- An overturned near miss earns as a wrong guess, each row by its own cells, and the riddle counts
  as unsolved. It can then be the book's best wrong guess.
- Totals can go below zero. The −3 is under Riddles, an overturned near miss under Fits, and failed
  challenges under Challenges. They count toward "this riddle" only while their round is the newest.

Notes on words that have come up before:
- Under the guess box and the secret answer box, a note follows the whole of what's in the box,
  whether it was typed or put there by "Inspire me". Words match as a guess does the answer.
- A note goes as soon as the box changes, and the next comes once typing has paused for 200 ms.
- If it was an answer in this circle, the note is "That was the answer to riddle 3." Otherwise, if it
  was guessed, it's "Bo guessed that in riddle 2." Otherwise there's none, and a blank box has none.
- Every riddle counts, however old and however it ended, and the newest is named. An accepted near
  miss is a guess.
- The riddle in play counts by the guesses on its grid. Its answer counts once it's over, and a
  sealed guess that's never opened never does.
- Of several friends who guessed it in that riddle, the first to seal it is named, by their present
  name, even if they've left.
