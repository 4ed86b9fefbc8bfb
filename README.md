# That Fits Too

That Fits Too is a riddle game that 3 to 12 friends play in their browsers, and in it a wrong answer that fits earns points. One friend locks in an answer and posts the first line of a riddle. The others seal a guess each, and then vote on which wrong guesses honestly fit. The riddler adds a line to shut those out, until someone gets it or five lines are up.

A wrong guess earns a point for each line in a row that it fits, counting from the first, and the right answer earns 6. If the riddle is solved, the riddler earns 2 for each line, and otherwise nothing. A guess is right if it's the same words as the answer. The riddler can also accept a near miss, such as "bath towel" for "towel".

For two days after a round, the guessers can challenge a line as untrue, or a near miss as too far off. A jury of the players rules on it, and the challenger counts as agreeing. If nobody else votes, it lapses and costs nothing. Otherwise, if more than half of those who vote agree, the riddler gets −3 for the round in place of what they earned, and an overturned near miss earns as a wrong guess. If not, the challenger loses a point.

Friends play in a private circle, which has an invitation link, a scoreboard and a book of its past riddles. As someone types a guess or an answer, a note says if it has come up in that circle before. NOTES.md has the finer rules.

## Running it
You need Stet, and the tests also need Node 22.15 or later. Run these from the top of the project.

    stet run --watch    # serves the app at http://127.0.0.1:8081, with no settings
    stet test           # runs the tests
    stet prove          # proves the claims

## A first round
Ann, Bo and Cy each need a browser or a browser profile of their own, since tabs share a sign-in. No mail is sent, so any addresses will do, such as ann@example.com.

1. Start the server with `stet run --watch`.
2. Ann opens http://127.0.0.1:8081 and presses **Create an account**. She enters her name, an address and a password, such as `wetter-as-it-dries`, and presses **Join**.
3. Under "Start a circle", she types `Sunday Sphinxes` and presses **Start the circle**. She then presses **Copy link**, and sends the link to Bo and Cy.
4. Bo and Cy each open the link, fill in the same form, and press **Join** and then **Join the circle**.
5. Ann types `a towel` as the secret answer and `I hang around the bathroom.` as the first line, and presses **Lock it in**.
6. Bo guesses `sponge` and Cy guesses `mirror`, and each presses **Seal it**.
7. Each is now shown the other's guess, and presses **That fits too** and then **Send my votes**.
8. Ann types `I get wetter as I dry.` as her next line, and presses **Post line 2**.
9. Bo guesses `towel` and presses **Seal it**, and Cy presses **Pass**.

All three now see "Bo got it on line 2, so Ann earns 4 points.", and these scores.

| Player | Points | Why |
|-|-|-|
| Bo | 7 | "sponge" fitted one line, and the answer earns 6. |
| Ann | 4 | Her riddle was solved, and had two lines. |
| Cy | 1 | "mirror" fitted one line. |

## Limits
Nothing can check that a line is true, that a vote is honest, or that an accepted guess was close. A challenge only puts that to the players. Anyone can make an account, and addresses aren't confirmed, so a circle trusts whoever has its link. Every rule is about accounts, and one person can have several. A vote shows only as a count, but in a small circle that can give a voter away. The game also allows these things:
- A host can remove the jurors on their own riddle, and sitting out gives up a juror's vote with no warning.
- A riddler can be ruled against before they've replied, and can end a round while a right guess is still sealed.
- One vote can be a majority. The line that solves a riddle isn't voted on, so a wrong guess on it earns nothing.
- Someone who has left can take a member's name, and their old words then show as that member's.
- The last member to leave loses the riddle book, since nobody can get back into an empty circle.
- The riddle book doesn't say when it's your move.

### Which words match
One rule decides whether a guess is the answer, whether it's already on the grid, and what a note says. NOTES.md has it. No rule gets every spelling right, and this one has these limits:
- A lone leading "A" is always taken for the article, so "A B C" isn't "ABC", and "A frame" isn't "A-frame". Other languages' articles count as words.
- Most marks between digits are dropped, so "2-1" is "21", and 5'11" is "511". Spaces are too, so "1 1/2" is "11/2".
- A minus only counts if it touches its number or its currency sign, and doesn't follow a letter. So "- 5" is "5", and "x-5" is "x5".
- Numbers are compared as they're written, so "１５" isn't "15", and "-£5" isn't "£-5". Fractions such as ½, and numerals such as 五, aren't digits, so a minus or a point beside one is dropped.
- Symbols and slashes are kept, so "AC/DC" isn't "ACDC". But a line through a symbol is dropped, so "≠" is "=".
- A letter that's really two, or is one of its own, isn't spelled out, so "æ" isn't "ae". Hebrew and Arabic vowel marks count.
- A control character, U+2800 or U+FFFC makes a guess different, though it doesn't show.

## What's proved
`stet prove` shows that the server keeps the rules below, whatever it's sent. The proofs take the word of Stet's store and sign-in, and say nothing of a call that panics. They also rest on four things that are only tested:
- The right words match each other, and the right names count as the same.
- Each route hands on what the player sent, and the page shows what the server replied.
- The answer that's shown to players, or looked up for a note, is the one that was locked in.
- A step's time is 3 minutes or a day, as its pace says.

**Nobody acts for someone else.** Nobody is put in a circle by someone else, and only its host removes someone else. Nobody sets another's name, or takes the name of a fellow member. Only members can change a circle's rounds and challenges, and nobody guesses, votes or challenges in another's name. Only the riddler posts a line, accepts a near miss or replies to a challenge.

**Nothing is rewritten.** No request can edit an answer, a posted line, a guess, a ballot or a cell of the grid, or change a round that's over. Nor can one edit or withdraw a challenge, a reply or a juror's vote, or change a ruling. These rules and those above hold for every route that saves, including any that's added later, and each save checks them too.

**A round waits for its players.** A new line waits for everyone who is playing, and nobody is taken off it by someone else unless they're out of the circle or late. No guess reaches the grid until everyone who is still on the line has guessed or passed, and a vote is counted with the last ballot that's owed. Going on makes nobody sit out whom its request didn't name. No move leaves a round waiting for nobody, and no round ends during a vote or has a sixth line.

**Guesses are judged by the others.** Each cell counts the ballots of everyone but the guess's author, and no guess is shut out unless someone else voted against it. A near miss can only be accepted once a majority has said that it fits every line. A round is solved just when a guess on its grid matches the answer or has been accepted.

**A challenge gets its jury.** A jury never has the riddler on it or, for a near miss, anyone whose guess was accepted. Short of removing them from the circle, nobody can keep another member off new juries, or take away their vote before the challenge is a day old. A challenge is only made in the 48 hours after its round ends, and is never upheld unless someone other than the challenger agreed.

**The points add up.** Guesses, riddles and rulings earn what the top of this page says, and a challenge that's open or has lapsed moves no points. The scoreboard lists every member, from the highest down, with all that they've earned in that circle.

**Views keep secrets.** A player's view of a round is the same whatever the others have sealed, and whatever is on the uncounted ballots. Unless they're the riddler or the round is over, it's also the same whatever the answer is. Their view of a challenge shows nothing of how the jurors voted until the ruling, and then only the count. That's proved of the two functions that build those views, and of the refusals of the moves that src/secrecy.stet and src/jury_secrecy.stet list.

**Notes give nothing away.** Only a circle's members get its notes, and a note only names an answer of one of its finished rounds or a guess on one of its grids. Unless the box is blank, a reply never misses such an answer or guess.

## What's only tested
Everything on the page is only tested, and so are accounts, invitations, who may see a circle, the book's contents, and refusing a move from a stale screen. So are these:
- The routes that send a view add no secret to it, and no other reply has one.
- A request to go on names those whom the page's question did, and only the late are made to sit out.
- A newcomer is added to a line that's still sealed, and a riddler's going ends the round outside a vote.
- A near miss's jury includes those who guessed something else on its line.
- A saved challenge is shown, and the right lines and near misses are marked as ruled against.
- The right player is shown as up next, and the right round counts as "this riddle".
- A member who asks for a note gets a reply, and no move waits for a note or is refused because of one.
- A free name is allowed, the right characters count as invisible, and typed text can't reorder other text.

Most tests are scenes, which run the real server and page on a simulated network, disk and clock. They try stale screens, races, lost replies, strangers and crashes, and compare generated games and challenges with simple models of the scoring and the juries. src/secrets.tests plays the whole server twice with one secret changed, and compares what the others are sent by every route but the one that sets a forgotten password. src/upgrading.tests starts the server on data that an earlier build saved, and src/first_round.tests follows the example above. test/full_circle.py plays the largest round through the built server.

## The code
The server is in src/, the page is in site/src/, and share/ has what both use. Start with src/round.stet, which is the game. src/challenge.stet is one challenge, src/docket.stet has a round's challenges and what their rulings change, and src/scores.stet adds the points up. src/state.stet has what's saved and the rules for every change, and src/access.stet says who may see it. Read AGENTS.md before you change anything.

The page uses Stet's look, icons, avatars, dialogs, toasts, relative times and data table. The grid of guesses is a plain table, since extra/data_table turns rows into cards on a phone or scrolls them, and has no row headings or cells that span columns. A circle's sections are links, and not widgets/tabs, so that each has an address.

## Putting it online
Stet's pages are experimental.

**Accounts have no limits.** Anyone who can reach the server can make accounts, and each can start any number of circles and rounds, and send any number of requests. Nothing is ever deleted, and it's all held in memory, so a stranger with a script could fill the server's memory and disk. Run it where only people you trust can reach it, or behind a proxy that limits requests, and watch how it grows.

**Upgrade between rounds.** A round that's in play stays as it is, so if a new build matches words differently, a guess that its grid calls wrong stays wrong. The answer may then be refused as a repeat of that guess, and only a near miss can solve the riddle.

For a hosting service, run `stet release --verify --target x86_64-linux-gnu` and then `stet deploy docker`, which adds a Dockerfile and out/backup. Ship everything in out/, and give it these settings. `stet doc DEPLOY BACKUPS` has the rest.
- HOST=0.0.0.0 serves other machines, and PORT is 8080 by default. HOSTS lists the names that people call it by, separated by commas, such as riddles.example.com or a router's nas.lan or nas.fritz.box. The server refuses any other, apart from an address or a local name such as localhost.
- STET_BEHIND_PROXY=https says that a proxy in front of it handles TLS. With no proxy, as on a local network, set it to `none`. Passwords and cookies then travel unencrypted.
- DATA is the folder that it saves in, which has to be on a disk that lasts. After the first start, set DATA_THERE=1, so that it won't start empty if that disk is missing. Back it up with `out/backup --from FOLDER --to NEW_FOLDER`, and never with cp. Once a round has been challenged, a build from before challenges won't start on that data unless it's told to drop them. Nor will a build from before it recorded who was made to sit out, once someone has been.
- Mail is optional, and is only for forgotten passwords, which can't be reset without it. SMTP is the mail relay's HOST:PORT, and SMTP_LOGIN is user:password@HOST if it needs a login. MAIL_FROM is the sender's address, and SITE_URL is where a mail's links lead.
