# Reviews

## 2027-01-09, at fb78758

### What I tried
- On the built server, six players acted at once for 1,207 rounds and 1,530 challenges, with repeated requests, leaving, removals and four kills. The scores and notes matched a separate tally before and after each restart, and nothing gave a 500.
- About 85 pairs of answer and guess, the longest texts, a stranger, and numbers far out of range.
- On the page: reloading, going offline, a huge paste, a double press, another riddle starting during typing, and both notes on a phone 360 px wide.

I found no leaked secret, lost data or crash. All three bugs are in which words match, which decides both who solves a riddle and what a note says.

### Bugs
In each, Ann locks in the first text, Bo guesses the second, and Cy passes.

1. **A right guess is called wrong if it begins with the letter A and is spaced differently.** Try "A. A. Milne" and "A.A. Milne", "ABC" and "A B C", "A&E" and "A & E", or "A-frame" and "A frame".
   - Right: Bo solves it and earns 6, since NOTES.md says that spaces and punctuation don't matter.
   - Seen: the guess is wrong and goes to a vote, so Bo only gets his 6 if it's voted through and Ann accepts it. After a riddle whose answer was "A. A. Milne", "A.A. Milne" gets no note. With "A. A. Milne" on the grid, "A.A. Milne" is taken as a new guess.
2. **A different number is called right, if its digits aren't 0 to 9 or it has a currency sign.** Try "-£5" and "£5", or the full-width digits of a Japanese keyboard: "１．５" and "１５", "－４０" and "４０", or "１０：３０" and "１０３０". Arabic, Persian and Devanagari digits do it too, as in "۱.۵" and "۱۵".
   - Right: the guess is wrong, since NOTES.md says that a number's minus, point or colon matters.
   - Seen: the round ends as solved, Bo gets 6 and Ann 2, and only a line or a near miss can be challenged. Afterwards "£5" gets the note "That was the answer to riddle 1."
3. **Case, accents or everyday punctuation make a right guess wrong in some languages.** Try Turkish "ışık" and "Işık", which only has a capital first letter, "Łódź" and "Lodz", "アイス・クリーム" and "アイスクリーム", or Hebrew "ג׳ירפה" and "ג'ירפה".
   - Right: Bo solves it, since NOTES.md says that case, accents and any language's everyday punctuation don't matter.
   - Seen: each is wrong and goes to a vote, and the second spelling gets no note that it was an answer.

### For the owner to decide
README.md or NOTES.md allows each of these. I saw each happen, and it could hurt a player.
- **Two friends can still get a final ruling in three minutes,** which is the open question in NOTES.md. In a circle of six, Bo started a live round, went on without all but Cy, and only then challenged Ann's riddle. It was upheld, 2 of 2, so Ann's 2 became −3, and three friends had no vote.
- **A host can remove the jury on their own riddle.** Ann removed both awaited jurors, the challenge lapsed at once, and Bo couldn't make it again. In a larger circle she kept just the juror who disagreed, so it failed and cost Bo 1.
- **"Sit out for now" gives up a juror's vote for good, with no warning.** Di sat out, came straight back in, and was refused her vote. The button doesn't ask first, and "How to play" doesn't mention it.
- **A riddler can wipe out a right guess that's still sealed.** Bo had sealed the answer when Ann ended the round, and he got nothing.
- **A wrong guess on the line that solves the riddle earns nothing,** though the guess box says what one that fits would earn.
- **One vote can be a majority.** In a circle of six, Bo went on without three voters, and his guess earned its point by 1 of 1. A count of one also shows how that person voted.
- **A second account can win the riddler's own round.** One joined by the link during line 1, guessed the answer, and earned 6 for itself and 2 for the riddler.
- **Accounts have no limits.** One made 2,000 circles in a second.

## 2027-01-09, at 9a662cc

### What I tried
This looked where the review above didn't. Its three bugs are still open.
- Data from four older builds, with random play before and after each upgrade, and going back to each. Scores and grids were kept, every old word got a note, and a build that would drop data didn't start.
- A saved file that was cut short, damaged, missing or reached through a link, and two servers on one folder. Each start was refused or had the latest move.
- Password resets through a mail relay, a used link, and a link from before a change of password.
- In Chromium: plain HTTP under a local name, eight tabs, a page left open over an upgrade, signing in over the riddler's screen, dialogs left open while others act, odd names, and a phone 320 px wide. In a scene, a page left open for two days.
- A circle with 500 of the largest rounds and 2,500 open challenges. The five calls that I timed took under 40 ms each.

I found no leaked secret, lost data, wrong total or crash. I couldn't try `stet deploy docker`, out/backup or the check that `--verify` adds, since this toolchain lacks their tools.

### Bugs
1. **"Go on without Di?" also puts out a player whom it didn't name.** In a live round, Bo guesses, Cy sits out and Di does nothing. After 3 minutes Bo presses "Go on without them", and is asked "Go on without Di?" Cy presses "Come back in", and two seconds later Bo presses "Go on".
   - Right: Cy stays in, or Bo is asked again, since he only agreed to go on without Di.
   - Seen: the dialog still names only Di, and both Di and Cy are made to sit out. Cy loses his guess and his vote on that line, so Bo's guess has no voter. Bo isn't warned.
2. **More words are matched wrongly.** These are like bugs 2 and 3 above, with other characters. Ann locks in the first text, and Bo guesses the second.
   - Right: "3·14" isn't "314", since a number's decimal point matters, and "≠" isn't "=". "Rubik´s cube", as it's often typed on a German keyboard, is "Rubik's cube", since neither accents nor punctuation matter. The same goes for "Hawaiʻi" and "Hawai'i", and for the two Ukrainian apostrophes in "м’яч" and "мʼяч".
   - Seen: the first two pairs solve the riddle, and the last three are called wrong and go to a vote.
3. **One invisible character gives a circle two Bos, and turns other players' text backwards.** With Bo in the circle, someone joins whose name is U+202E, the right-to-left override, followed by "oB". It takes a player who means to do it.
   - Right: the name is refused, or shows as "oB". NOTES.md says that no two members have the same name, and that invisible characters don't make one different.
   - Seen: the scores and the members both list "Bo" twice. Cy's screen says "txen pu si Bo", "1 enil no ,Bo" and "Waiting for yC dna Bo".

### For the owner to decide
README.md or NOTES.md allows each of these, or is silent. I saw each happen, and it could hurt a player.
- **Someone who has left can put their words in a member's mouth.** Bo challenged with the reason "Ann is a cheat", left, and changed his name to Cy. Di then saw "Cy says that line 1 is untrue", with that as "Cy's reason", and Bo's guess got the note "Cy guessed that in riddle 1."
- **The last member to leave loses the riddle book for good, and is told otherwise.** The dialog says "You'll need an invitation to come back", but the invitation then stops working.
- **A riddler can be ruled against unheard.** Ann's list of circles didn't mention the challenge, and the jury finished while she was typing her reply. The next riddle had begun, so the challenge just left her play screen, and her 2 became −3 with no word of why.
- **The riddle book doesn't say that it's your move.** A live round began while Di was reading it, and neither the page nor its title changed, though her 3 minutes were running.
- **Marks between digits are dropped,** apart from those that NOTES.md lists. So "21" solves the score "2-1", "511" solves 5'11", and "11/2" solves "1 1/2". A slash is always kept, so "ACDC" doesn't solve "AC/DC".
- **A name or a line can look blank.** One zero-width space is taken as either, so the board can wait for someone with no name.
