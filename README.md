# That Fits Too

A riddle game for 3 to 12 friends, in which wrong answers that fit earn points. One friend locks in an answer and posts a line. The others seal a guess each, and then vote on which wrong guesses honestly fit. The riddler adds a line to shut those out, until someone gets it or five lines are up. For two days afterwards, the guessers can challenge a line or an accepted near miss, and a jury of the players rules on it. Friends play in a private circle, which has an invitation link, a scoreboard and a book of its past riddles. As someone types a guess or an answer, a note says if it has come up in that circle before.

    stet run --watch    # serves it at http://127.0.0.1:8081, with no settings
    stet test           # runs the tests, which need Node 22.15 or later
    stet prove          # proves the claims

Create an account, start a circle, and send its link to two friends. To try it alone, open the link in two other browsers or profiles. NOTES.md has the rules, and what was decided where SPEC.md is silent.

## Which words match
One rule decides whether a guess is the answer, whether it's already on the grid, and what a note says. NOTES.md has it. No rule gets every spelling right, and this one has these limits:
- A lone leading "A" is always taken for the article, so "A B C" isn't "ABC", and "A frame" isn't "A-frame". Other languages' articles count as words.
- Most marks between digits are dropped, so "2-1" is "21", and 5'11" is "511". Spaces are too, so "1 1/2" is "11/2".
- A minus only counts if it touches its number or its currency sign, and doesn't follow a letter. So "- 5" is "5", and "x-5" is "x5".
- Numbers are compared as they're written, so "１５" isn't "15", and "-£5" isn't "£-5". Fractions such as ½, and numerals such as 五, aren't digits, so a minus or a point beside one is dropped.
- Symbols and slashes are kept, so "AC/DC" isn't "ACDC". But a line through a symbol is dropped, so "≠" is "=".
- A letter that's really two, or is one of its own, isn't spelled out, so "æ" isn't "ae". Hebrew and Arabic vowel marks count.
- A control character, U+2800 or U+FFFC makes a guess different, though it doesn't show.

## Other limits
- A host can remove the jurors on their own riddle, and sitting out gives up a juror's vote with no warning.
- A riddler can be ruled against before they've replied, and can end a round while a right guess is still sealed.
- One vote can be a majority. The line that solves a riddle isn't voted on, so a wrong guess on it earns nothing.
- Someone who has left can take a member's name, and their old words then show as that member's.
- The last member to leave loses the riddle book, since nobody can get back into an empty circle.
- The riddle book doesn't say when it's your move.

## What's proved
These rules share four gaps, which are only tested:
- Which words match, and which names count as the same.
- That each route hands on what the player sent, and that the page shows what the server replied.
- That the answer which is shown to players, or looked up for a note, is the one that was locked in.
- That a step's time is 3 minutes or a day, as its pace says.

The proofs also take the word of Stet's store and sign-in, and say nothing of a call that panics.

### Who can change what
These hold for every route that saves, including any that's added later. Each save checks them too.

Circles:
- Nobody is put in a circle by someone else. Only its host removes someone else, and a host stays the host until they leave.
- Nobody sets someone else's name, joins a circle under a member's name, or takes the name of someone in one of their circles. That a free name is allowed is only tested.
- No new name of a player or a circle has only spaces and invisible characters. For answers, lines, guesses, reasons and replies, that's checked on every call. Which characters are invisible is only tested.

Rounds:
- No request can edit an answer, a pace, a posted line, a guess, a ballot or a cell of the grid, or change a round that's over. A wrong guess only becomes right by being accepted, on the latest line and after its vote.
- Only a circle's members can change its rounds, and nobody guesses or votes in someone else's name.
- Only the riddler posts a line or accepts a near miss. Only they can end a round unsolved, unless they're out of the circle, or their own turn's time is up.
- If the riddler goes during a vote, the round ends once it's counted. That their going ends it at other times is only tested.
- A new line waits for everyone who is playing. Nobody is taken off it by someone else, unless they're out of the circle or late. That a newcomer is added to a sealed line, and that only the late are made to sit out, are only tested.
- Each step's clock starts when the step does, and is never set back.
- Only a circle's newest round can be in play, so the riddle book never has one that is. Rounds that another build saved are checked for this when the server starts.

Challenges:
- Only a circle's members can change its challenges. Nobody challenges or votes in someone else's name, and only the riddler replies.
- No request can edit or withdraw a challenge, a reply or a juror's vote, add someone to a jury, or change a challenge that has its ruling.
- A challenge is only made in the 48 hours after its round ends. None of its jurors has chosen to sit out. They never include the riddler or, for a near miss, anyone whose guess was accepted.
- Until a challenge is a day old, nobody can take away another's vote, except by removing them from the circle. Making a juror sit out doesn't, and nor does any later move of that juror's but leaving or choosing to sit out.
- Nobody can keep another member off new juries, except by removing them. So someone who was made to sit out is on them, just as if they were playing.
- A juror who leaves, is removed or chooses to sit out is off every jury at once.
- Someone who has been sitting out since before the app recorded why counts as having chosen to. If they're still on an older jury, what their own moves do to that place isn't proved.

### Playing a round
A line's guessers are those who are playing it, and not any who have gone or been made to sit out.
- A guesser who is being waited for can always pass, or make a guess that isn't on the grid. No guess reaches the grid until every guesser has handed one in. Then they all do, each once, and nothing else does.
- During a vote, any guesser who hasn't voted can. Their ballot needs one vote on each of the others' standing guesses, and is kept as it was sent. The count comes with the last ballot that's owed, and no sooner.
- Nobody hands in two guesses or two ballots for a line, and the riddler hands in none. A new line starts with none.
- Only a count fills in cells. It judges each standing guess on every line that it lacks, by the ballots of everyone but its author. If there are no such ballots, that guess gets no new cells. No guess is shut out unless someone else voted against it.
- No round ends during a vote. The riddler's going changes nothing in a vote, not even its deadline.
- The riddler can reveal the answer at any time in a round, except during a vote. On their turn they can add a line if two others are playing. A round has at most five lines.
- On their turn, the riddler can accept a guess from the latest line if a majority has said that it fits every line. If several friends made it, one such row is enough. No other guess can be accepted.
- A round is solved just when a guess on the grid matches the answer or has been accepted. Friends who make the same guess on a line are all right or all wrong.
- Nobody can go on without a guesser before time is up, or without one who has done their part. A guesser who sits out or leaves takes nobody else off the line.
- Once time is up, anyone whom the step isn't waiting for can go on, just when their request names everyone whom it is waiting for. Going on makes nobody else sit out. That the request names those whom the page's question did is only tested.
- A step's deadline is only put off when someone joins a sealed line for the first time. Going out and coming back doesn't move it.
- No move leaves a round waiting for nobody, and one that's refused changes nothing.

### Judging a challenge
- Making a challenge, replying, voting and having it counted change no round, and make nobody sit out. Going on without someone in a round changes no challenge.
- A member can challenge a line or the accepted near miss just when it's in time, any earlier challenge to it has lapsed, and they and at least one other are on its jury.
- The jury is everyone who is playing or was made to sit out, apart from the riddler and, for a near miss, those who made it. That it includes those who guessed something else on the near miss's line is only tested.
- The riddler can reply just once, while it's open. Each juror who is awaited can vote, and nobody is counted twice. After 24 hours, and no sooner, any member whom it isn't waiting for can have it counted.
- It has a ruling just when no juror is left to vote. It lapses if only the challenger voted. Otherwise it's upheld if more agree than disagree, counting the challenger, and fails if not. So it's never upheld unless someone else agreed, and never fails unless someone disagreed.

### Notes on words that have come up before
- Only a circle's members get its notes. A note only names an answer of that circle's finished rounds, or a guess on one of its grids, so it never gives away a sealed guess or the answer in play.
- Unless the box is blank, no reply misses such an answer or guess. An answer outranks any guess, and otherwise the newest riddle is named. A guess has the present name of whoever has the first such row. That a member always gets a reply is only tested.
- Asking for a note saves nothing. That no move waits for a note, or is refused because of one, is only tested.

### Points
- A wrong guess earns a point for each line in a row, from the first, that more than half of the others who voted say it fits. The answer earns 6. The riddler earns 2 a line if the riddle is solved, and otherwise nothing.
- Once any challenge to a round is upheld, its riddler gets −3 instead. An overturned near miss earns as a wrong guess, and no other guess changes. Each failed challenge costs its challenger 1. One that's open or has lapsed moves no points.
- A round's grid is sent with those cells and points. Which lines and near misses are marked as ruled against is only tested.
- The scoreboard lists every member, with all that they've earned in that circle, in total and by how it was earned. The highest comes first, and those who are level share a rank. Who is up next, and which round counts as "this riddle", are only tested.

### Secrets
- A player's view of a round is the same whatever the others have sealed, and whatever is on the uncounted ballots. Unless they're the riddler or the round is over, it's also the same whatever the answer is.
- Their view of a challenge is the same whichever way its jurors voted, until the ruling, and then depends only on the count.
- A refusal gives away none of these secrets either, for the moves that are listed in src/secrecy.stet and src/jury_secrecy.stet.

That's proved of the two functions that build those views. That the routes which send them add no secret, and that no other reply has one, are only tested, except for a note.

## What's only tested
Who may see a circle, invitations, accounts, the book's contents, showing a challenge once it's saved, refusing a move from a stale screen, that typed text can't reorder other text, and everything on the page. The tests compare generated games with a model of the scoring, and generated challenges with a model of the juries, and try stale screens, races, lost replies, strangers and crashes. src/secrets.tests plays the whole server twice, with a different answer, sealed guess, ballot or juror's vote, and compares what the others are sent by every route but the one that sets a forgotten password. src/upgrading.tests starts the server on data that an earlier build saved. test/full_circle.py plays the largest round through the built server, looks up each of its words, and challenges every line of it.

Nothing can check that a line is true, that a vote is honest, or that an accepted guess was close. A challenge only puts that to the players. Anyone can make an account, and addresses aren't confirmed, so a circle trusts whoever has its link. Every rule above is about accounts, and one person can have several. A vote shows only as a count, but in a small circle that can give a voter away.

## The code
Start with src/round.stet, which is the game, and its parts: moves, absences, history, grid and secrecy. src/challenge.stet is one challenge, src/docket.stet has a round's challenges and what their rulings change, src/guess.stet scores a guess, src/scores.stet adds the points up, and src/repeats.stet finds a word that has come up before. src/state.stet has what's saved and the rules for every change, with src/*_rules.stet, src/fair_play.stet, src/fair_challenge.stet, src/sequence.stet and src/word_index.stet, and src/access.stet says who may see it. The page is in site/src/, and share/ has what both sides use. Whatever a player typed is sent through `shown`, in share/typed_text.stet.

The page uses Stet's look, icons, avatars, dialogs, toasts, relative times and data table. The grid of guesses is a plain table, since extra/data_table turns rows into cards on a phone or scrolls them, and has no row headings or cells that span columns. A circle's sections are links, and not widgets/tabs, so that each has an address.

## Putting it online
Stet's pages are experimental.

**Accounts have no limits.** Anyone who can reach the server can make accounts, and each can start any number of circles and rounds, and send any number of requests. Nothing is ever deleted, and it's all held in memory, so a stranger with a script could fill the server's memory and disk. Run it where only people you trust can reach it, or behind a proxy that limits requests, and watch how it grows.

**Upgrade between rounds.** A round that's in play stays as it is, so if a new build matches words differently, a guess that its grid calls wrong stays wrong. The answer may then be refused as a repeat of that guess, and only a near miss can solve the riddle.

For a hosting service, run `stet release --verify --target x86_64-linux-gnu` and then `stet deploy docker`, which adds a Dockerfile and out/backup. Ship everything in out/, and give it these settings. `stet doc DEPLOY BACKUPS` has the rest.
- HOST=0.0.0.0 serves other machines, and PORT is 8080 by default. HOSTS lists the names that people call it by, separated by commas, such as riddles.example.com or a router's nas.lan or nas.fritz.box. The server refuses any other, apart from an address or a local name such as localhost.
- STET_BEHIND_PROXY=https says that a proxy in front of it handles TLS. With no proxy, as on a local network, set it to `none`. Passwords and cookies then travel unencrypted.
- DATA is the folder that it saves in, which has to be on a disk that lasts. After the first start, set DATA_THERE=1, so that it won't start empty if that disk is missing. Back it up with `out/backup --from FOLDER --to NEW_FOLDER`, and never with cp. Once a round has been challenged, a build from before challenges won't start on that data unless it's told to drop them. Nor will a build from before it recorded who was made to sit out, once someone has been.
- Mail is optional, and is only for forgotten passwords, which can't be reset without it. SMTP is the mail relay's HOST:PORT, and SMTP_LOGIN is user:password@HOST if it needs a login. MAIL_FROM is the sender's address, and SITE_URL is where a mail's links lead.
