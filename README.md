# That Fits Too

A riddle game for 3 to 12 friends, in which wrong answers that fit earn points. One friend locks in an answer and posts a line. The others seal a guess each, and then vote on which wrong guesses honestly fit. The riddler adds a line to shut those out, until someone gets it or five lines are up. Friends play in a private circle, which has an invitation link, a scoreboard and a book of its past riddles.

    stet run --watch    # serves it at http://127.0.0.1:8081, with no settings
    stet test           # runs the tests, which need Node 22.15 or later
    stet prove          # proves the claims

Create an account, start a circle, and send its link to two friends. To try it alone, open the link in two other browsers or profiles. NOTES.md has the rules, and what was decided where SPEC.md is silent.

## What's proved
- No request can edit an answer, a posted line, a guess or a ballot, or change a round that's over. Only a circle's members can change its rounds.
- No guess reaches the grid until every guesser on its line has handed one in, and then they all do. A guesser who is being waited for can always pass, or make a new guess.
- The board that a player is sent is the same whatever the others have sealed and whatever is on the ballots. Unless they're the riddler or the round is over, it's also the same whatever the answer is. That's proved of the function that builds the board. That every reply keeps the answer and the guesses secret is only tested.
- A round has at most five lines. It's solved just when a guess on the grid matches the answer or has been accepted. Which words match is only tested.
- Nobody hands in two guesses or two ballots for a line, and the riddler hands in none.
- A vote fills in a cell for each line of each guess that's still standing, from the ballots of everyone but its author. A wrong guess earns a point for each consecutive cell, from the first, that has a majority. Reading each ballot, waiting for them all, and adding up the scoreboard are only tested.
- Going on without late guessers works only once their time is up, and never drops one who has done their part.

The proofs take the word of Stet's store and sign-in, and say nothing of a call that panics.

## What's only tested
Every save also checks that nobody is put in a circle by someone else, and that only its host removes anyone. The rest is only tested: who may make each move, who may see a circle, invitations, accounts, and everything on the page. The tests compare generated games with a model of the scoring, and try stale screens, races, lost replies, strangers and crashes. test/full_circle.py plays the largest round through the built server.

Nothing can check that a line is true, or that a vote is honest. Anyone can make an account, and addresses aren't confirmed, so a circle trusts whoever has its link. A vote shows only as a count, but in a small circle that can give a voter away.

## The code
Start with src/round.stet, which is the game, and its parts: moves, absences, history and secrecy. src/guess.stet scores a guess, src/state.stet has what's saved, and src/access.stet says who may see it. The page is in site/src/, and share/ has what both sides use.

The page uses Stet's look, icons, avatars, dialogs, toasts, relative times and data table. The grid of guesses is a plain table, since extra/data_table turns rows into cards on a phone or scrolls them, and has no row headings or cells that span columns. A circle's sections are links, and not widgets/tabs, so that each has an address.

## Putting it online
Stet's pages are experimental.

For a hosting service, run `stet release --verify --target x86_64-linux-gnu` and then `stet deploy docker`, which adds a Dockerfile and out/backup. Ship everything in out/, and give it these settings. `stet doc DEPLOY BACKUPS` has the rest.
- HOST=0.0.0.0 serves other machines, and PORT is 8080 by default. HOSTS lists the names that people call it by, separated by commas, such as riddles.example.com or a router's nas.lan or nas.fritz.box. The server refuses any other, apart from an address or a local name such as localhost.
- STET_BEHIND_PROXY=https says that a proxy in front of it handles TLS. With no proxy, as on a local network, set it to `none`. Passwords and cookies then travel unencrypted.
- DATA is the folder that it saves in, which has to be on a disk that lasts. After the first start, set DATA_THERE=1, so that it won't start empty if that disk is missing. Back it up with `out/backup --from FOLDER --to NEW_FOLDER`, and never with cp.
- Mail is optional, and is only for forgotten passwords, which can't be reset without it. SMTP is the mail relay's HOST:PORT, and SMTP_LOGIN is user:password@HOST if it needs a login. MAIL_FROM is the sender's address, and SITE_URL is where a mail's links lead.
