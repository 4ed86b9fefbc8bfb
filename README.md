# That Fits Too

A riddle game for 3 to 12 friends, in which wrong answers that fit earn points. One friend locks in an answer and posts a line. The others seal a guess each, and then vote on which wrong guesses honestly fit. The riddler adds a line to shut those out, until someone gets it or five lines are up. For two days afterwards, the guessers can challenge a line or an accepted near miss, and a jury of the players rules on it. Friends play in a private circle, which has an invitation link, a scoreboard and a book of its past riddles. As someone types a guess or an answer, a note says if it has come up in that circle before.

    stet run --watch    # serves it at http://127.0.0.1:8081, with no settings
    stet test           # runs the tests, which need Node 22.15 or later
    stet prove          # proves the claims

Create an account, start a circle, and send its link to two friends. To try it alone, open the link in two other browsers or profiles. NOTES.md has the rules, and what was decided where SPEC.md is silent.

## What's proved
These hold for every route that saves, including any that's added later. Each save checks them too.
- No request can edit an answer, a pace, a posted line, a guess, a ballot or a cell of the grid, or change a round that's over. A verdict only changes when a guess on the latest line is accepted, after its vote.
- Only a circle's members can change its rounds, and nobody guesses or votes in someone else's name.
- Only the riddler posts a line or accepts a near miss. Only they can end a round unsolved, unless they're out of the circle, or their own turn's time is up.
- If the riddler is out of the circle, any change that finishes a vote ends the round too. That their going ends it at other times is only tested.
- A new line waits for everyone who is playing. Nobody is taken off it by someone else, unless they're out of the circle, or still haven't done their part when time is up. That a newcomer is added to a sealed line, and that nobody else is made to sit out, are only tested.
- Each step's clock starts when the step does, and is never restarted from an earlier time.
- Only a circle's newest round can be in play, so the riddle book is never asked to show one that is. Rounds that another build saved are checked for this when the server starts.
- Nobody is put in a circle by someone else, only its host removes someone else, and a host stays the host until they leave. Nobody sets someone else's name.
- Nobody joins a circle under a current member's name, or changes their name to that of someone in one of their circles. Which names count as the same, and that a free name is allowed, are only tested.
- Only a circle's members can touch its challenges. Nobody challenges or votes in someone else's name, and only the riddler replies.
- No request can edit or withdraw a challenge, a reply or a juror's vote, add someone to a jury, or change a challenge that has its ruling.
- A challenge is only made once its round is over, and less than 48 hours after that. Its jury has only members who are playing, and never the riddler or, for a near miss, anyone whose row was accepted.
- Until a challenge is a day old, a juror only loses their vote if they're out of the circle, or by a request of their own that leaves them sitting out. Whoever leaves, is removed, or is playing and chooses to sit out is off every jury in the same change. That someone who is already sitting out can choose it too is only tested.

These hold for the game's moves. That each route hands a move what the player sent is only tested.
- A guesser who is being waited for can always pass, or make a new guess. No guess reaches the grid until every guesser on its line has handed one in. Then they all do, each once, and nothing else does.
- During a vote, any guesser who hasn't voted can. Their ballot has to have one vote on each of the others' standing guesses, and is kept as it was sent. It says that a guess fits just the lines that its vote reaches. The last ballot that's owed starts the count, and no earlier one does.
- Nobody hands in two guesses or two ballots for a line, and the riddler hands in none. A new line starts with none.
- A count fills in a cell for each line of each guess that's still standing, from the ballots of everyone but its author. If there are none, that guess gets no new cells. The count waits until all the line's other guessers have voted, apart from any who have gone or been left behind. No cell is filled in any other way, and no move shuts a guess out unless someone else's ballot is against it.
- The only way out of a vote is its count, so no move ends a round during one. The riddler's going changes nothing in a vote, not even its deadline.
- The riddler can reveal the answer of a round that's in play, except during a vote. On their turn they can add a line if two others are playing. A round has at most five lines.
- On their turn, the riddler can accept a guess from the latest line just when a majority has said that it fits every line, in the row of at least one friend who made it. No move accepts any other.
- A round is solved just when a guess on the grid matches the answer or has been accepted. Friends who make the same guess on a line are all right or all wrong. Which words match is only tested.
- Going on without late guessers works only once their time is up, and never drops one who has done their part. A guesser who sits out or leaves takes nobody else off the line.
- A step's deadline is only put off when someone joins a sealed line that they haven't been on before. Going out and coming back doesn't move it.
- No move leaves a round waiting for nobody, and one that's refused changes nothing.

These hold for challenges. That each route hands on what the player sent, and that a challenge that's saved is then shown, are only tested.
- Making a challenge, replying, voting and having it counted change no round, whether finished or in play, and make nobody sit out. Going on without someone in a round changes no challenge.
- A member can challenge a line or the accepted near miss just when it's in time, any earlier challenge to it has lapsed, and they and at least one other are on its jury. The jury is everyone who is playing, apart from the riddler and, for a near miss, those who made it. Which words are the same guess is only tested.
- The riddler can reply just once, while it's open. Each juror who is awaited can vote, and nobody is counted twice. Anyone it isn't waiting for can have it counted just when it's still open after 24 hours.
- It has a ruling just when no juror is left to vote. It lapses if only the challenger voted, is upheld if more agree than disagree, and otherwise fails. It's never upheld unless someone besides the challenger agreed, and never fails unless someone disagreed.

These hold for the server's reply about a word. Which words match, that a member always gets a reply, and how the page follows its box and words the note, are only tested.
- Only a circle's member gets a reply. It only names an answer of that circle's finished rounds, or a guess on one of its grids, so it never has a sealed guess or the answer of a round that's in play.
- Unless the box is blank, no such answer or guess is missed. An answer outranks any guess, and otherwise the newest riddle is named. A guess has the present name of whoever has the first such row.
- Asking changes nothing, since a query can't save. That no move waits for a note, or is refused because of one, is only tested.

Points:
- A wrong guess earns a point for each consecutive cell, from the first, that has a majority. The answer earns 6. The riddler earns 2 a line if the riddle is solved, and otherwise nothing.
- Once any challenge to a round is upheld, its riddler gets −3 instead. An overturned near miss earns as a wrong guess, and no other guess changes. Each failed challenge costs its challenger 1. One that's open or has lapsed moves no points.
- The board has those cells and points, and lists just the lines that were ruled untrue. How an overturned near miss is marked is only tested.
- The scoreboard lists every member, with the sum of what they've earned in each of that circle's rounds, and its four parts. The highest comes first, and those who are level share a rank. Who is up next, and which round counts as "this riddle", are only tested.

Secrets:
- The board that a player is sent is the same whatever the others have sealed and whatever is on the ballots. Unless they're the riddler or the round is over, it's also the same whatever the answer is. So is whether their move is refused, and in what words. That's proved of the function that builds the board, and of the moves that are listed in src/secrecy.stet. That every other reply, apart from a note, keeps these secrets is only tested.
- What a player is shown of a challenge is the same whichever way its jurors voted, until the ruling, and then depends only on the count. So is whether their reply, vote or count is refused, and in what words. That's proved of the function that shows one challenge, and of the moves that are listed in src/jury_secrecy.stet. The other replies are only tested.

The proofs take the word of Stet's store and sign-in, and say nothing of a call that panics.

## What's only tested
Who may see a circle, invitations, accounts, the book's contents, refusing a move from a stale screen, and everything on the page. The tests compare generated games with a model of the scoring, and generated challenges with a model of the juries, and try stale screens, races, lost replies, strangers and crashes. src/secrets.tests plays the whole server twice, with a different answer, sealed guess, ballot or juror's vote, and compares what the others are sent by every route but the one that sets a forgotten password. test/full_circle.py plays the largest round through the built server, looks up each of its words, and challenges every line of it.

Nothing can check that a line is true, that a vote is honest, or that an accepted guess was close. A challenge only puts that to the players. Anyone can make an account, and addresses aren't confirmed, so a circle trusts whoever has its link. Every rule above is about accounts, and one person can have several. A vote shows only as a count, but in a small circle that can give a voter away.

## The code
Start with src/round.stet, which is the game, and its parts: moves, absences, history, grid and secrecy. src/challenge.stet is one challenge, src/docket.stet has a round's challenges and what their rulings change, src/guess.stet scores a guess, src/scores.stet adds the points up, and src/repeats.stet finds a word that has come up before. src/state.stet has what's saved and the rules for every change, with src/fair_play.stet, src/fair_hearing.stet, src/juries.stet, src/namesakes.stet, src/sequence.stet and src/word_index.stet, and src/access.stet says who may see it. The page is in site/src/, and share/ has what both sides use.

The page uses Stet's look, icons, avatars, dialogs, toasts, relative times and data table. The grid of guesses is a plain table, since extra/data_table turns rows into cards on a phone or scrolls them, and has no row headings or cells that span columns. A circle's sections are links, and not widgets/tabs, so that each has an address.

## Putting it online
Stet's pages are experimental.

**Accounts have no limits.** Anyone who can reach the server can make accounts, and each can start any number of circles and rounds, and send any number of requests. Nothing is ever deleted, and it's all held in memory, so a stranger with a script could fill the server's memory and disk. Run it where only people you trust can reach it, or behind a proxy that limits requests, and watch how it grows.

For a hosting service, run `stet release --verify --target x86_64-linux-gnu` and then `stet deploy docker`, which adds a Dockerfile and out/backup. Ship everything in out/, and give it these settings. `stet doc DEPLOY BACKUPS` has the rest.
- HOST=0.0.0.0 serves other machines, and PORT is 8080 by default. HOSTS lists the names that people call it by, separated by commas, such as riddles.example.com or a router's nas.lan or nas.fritz.box. The server refuses any other, apart from an address or a local name such as localhost.
- STET_BEHIND_PROXY=https says that a proxy in front of it handles TLS. With no proxy, as on a local network, set it to `none`. Passwords and cookies then travel unencrypted.
- DATA is the folder that it saves in, which has to be on a disk that lasts. After the first start, set DATA_THERE=1, so that it won't start empty if that disk is missing. Back it up with `out/backup --from FOLDER --to NEW_FOLDER`, and never with cp. Once a round has been challenged, a build from before challenges won't start on that data unless it's told to drop them.
- Mail is optional, and is only for forgotten passwords, which can't be reset without it. SMTP is the mail relay's HOST:PORT, and SMTP_LOGIN is user:password@HOST if it needs a login. MAIL_FROM is the sender's address, and SITE_URL is where a mail's links lead.
