# Reviews

## 2027-01-09, at fb78758

### What I tried
- On the built server, six players acted at once for 1,207 rounds and 1,530 challenges, with repeated requests, leaving, removals and four kills. The scores and notes matched a separate tally before and after each restart, and nothing gave a 500.
- About 85 pairs of answer and guess, the longest texts, a stranger, and numbers far out of range.
- On the page: reloading, going offline, a huge paste, a double press, another riddle starting during typing, and both notes on a phone 360 px wide.

I found no leaked secret, lost data or crash. All three bugs are in which words match, which decides both who solves a riddle and what a note says.

### Bugs
In each, Ann locks in the first text, Bo guesses the second, and Cy passes.

1. **A right guess is called wrong if it begins with the letter A and is spaced differently.** Try "A. A. Milne" and "A.A. Milne", "ABC" and "A B C", "A&E" and "A & E", or "A-frame" and "A frame".
   - Right: Bo solves it and earns 6, since NOTES.md says that spaces and punctuation don't matter.
   - Seen: the guess is wrong and goes to a vote, so Bo only gets his 6 if it's voted through and Ann accepts it. After a riddle whose answer was "A. A. Milne", "A.A. Milne" gets no note. With "A. A. Milne" on the grid, "A.A. Milne" is taken as a new guess.
2. **A different number is called right, if its digits aren't 0 to 9 or it has a currency sign.** Try "-£5" and "£5", or the full-width digits of a Japanese keyboard: "１．５" and "１５", "－４０" and "４０", or "１０：３０" and "１０３０". Arabic, Persian and Devanagari digits do it too, as in "۱.۵" and "۱۵".
   - Right: the guess is wrong, since NOTES.md says that a number's minus, point or colon matters.
   - Seen: the round ends as solved, Bo gets 6 and Ann 2, and only a line or a near miss can be challenged. Afterwards "£5" gets the note "That was the answer to riddle 1."
3. **Case, accents or everyday punctuation make a right guess wrong in some languages.** Try Turkish "ışık" and "Işık", which only has a capital first letter, "Łódź" and "Lodz", "アイス・クリーム" and "アイスクリーム", or Hebrew "ג׳ירפה" and "ג'ירפה".
   - Right: Bo solves it, since NOTES.md says that case, accents and any language's everyday punctuation don't matter.
   - Seen: each is wrong and goes to a vote, and the second spelling gets no note that it was an answer.

### For the owner to decide
README.md or NOTES.md allows each of these. I saw each happen, and it could hurt a player.
- **Two friends can still get a final ruling in three minutes,** which is the open question in NOTES.md. In a circle of six, Bo started a live round, went on without all but Cy, and only then challenged Ann's riddle. It was upheld, 2 of 2, so Ann's 2 became −3, and three friends had no vote.
- **A host can remove the jury on their own riddle.** Ann removed both awaited jurors, the challenge lapsed at once, and Bo couldn't make it again. In a larger circle she kept just the juror who disagreed, so it failed and cost Bo 1.
- **"Sit out for now" gives up a juror's vote for good, with no warning.** Di sat out, came straight back in, and was refused her vote. The button doesn't ask first, and "How to play" doesn't mention it.
- **A riddler can wipe out a right guess that's still sealed.** Bo had sealed the answer when Ann ended the round, and he got nothing.
- **A wrong guess on the line that solves the riddle earns nothing,** though the guess box says what one that fits would earn.
- **One vote can be a majority.** In a circle of six, Bo went on without three voters, and his guess earned its point by 1 of 1. A count of one also shows how that person voted.
- **A second account can win the riddler's own round.** One joined by the link during line 1, guessed the answer, and earned 6 for itself and 2 for the riddler.
- **Accounts have no limits.** One made 2,000 circles in a second.
