# Whose Ruler Is Longer

A game for two to four friends, who shape one coastline and each measure it with a different secret ruler. After eight rounds they score for their average wiggle, and for guessing who held which ruler. Games can be played live or over days, and computer players can fill seats. [SPEC.md](SPEC.md) is the brief, and [NOTES.md](NOTES.md) has the rules and what was decided where the brief is silent.

    stet run --watch    # serves it at http://127.0.0.1:8081
    stet test           # needs Node 22.15 or later, and Chromium
    stet prove

It needs no settings. Create an account with the code that `stet run` prints in place of mail, host a game, and send its link to a friend or add a computer player. A built server needs the mail settings below before anyone can join, or SMTP=log to try it on your own machine.

## What's proved

For every mutation and job, including any that's added later (src/rules.stet):
- Only the player whose turn it is can move, and nobody undoes the previous move.
- The coast changes only by one recorded push of one point by one step, and no move is taken back.
- Nobody is seated by someone else, only the host starts a game, and the players don't change after that.
- Only the host calls a game off, unless it has been quiet for a day, and a game that's over never changes.
- A deal never changes. A player saves only their own guesses, only once, and only after the last round.

About secrets (src/secrecy.stet, src/access.stet):
- Until a game is finished, what the server sends for its screen is the same whatever rulers the other players hold, and whatever they've guessed. A game is finished only when every guess is locked.
- Only three functions can unlock a saved ruler or guess. One gives a player their own, one gives everyone's for a finished game, and one is the computer players' job. That the other replies and refusals give nothing away is only tested, and only for guesses.

About the game (share/, src/game.stet, src/scoring.stet):
- Each ruler's wiggle is the sum that the brief describes, and two averages compare just as their exact fractions do. Turning those comparisons and the guesses into points is only tested.
- The winners are exactly those with the most points.
- The turn comes to each player once in a round, and some push is always allowed. A push that stays on the chart is refused for undoing only if it would put the coast back as it was.
- No two seats are dealt the same ruler, and no starting shore gives one ruler a higher average than another.

Each deal is checked for repeats as it's made, and the proofs take Stet's store on trust.

## What's only tested

Everything on the page, whose figures and drawing are read back and compared with answers worked out by hand. That the server accepts what it should, and says why when it doesn't. That the deal is fair, and that computer players play sensibly. Races, lost replies, screens that are behind, crashes and restarts.

Nothing stops players from showing each other their rulers, or one person from sitting down with two accounts. Games are never deleted, and there's no limit on how many someone can create.

## Where things are

- share/ has what both sides use: the coast, the rulers and the shores.
- src/ is the server. Start with game.stet, then access.stet for who may see and do what, and rules.stet. The page's tests are src/*_page.tests and src/games.tests.
- site/src/ is the page, and game_screen.stet is its center.

The page uses Stet's look, data_table, dialog, toasts, avatar, icons and relative_time. It leaves out tabs, since all four rulers show at once, and shortcuts, since the points are radio buttons and already take the arrow keys.

## Putting it online
Stet's pages are experimental. For a hosting service, run `stet release --verify --target x86_64-linux-gnu` and then `stet deploy docker`, which adds a Dockerfile and out/backup. Ship everything in out/, and give it these settings. `stet doc DEPLOY BACKUPS` has the rest.
- HOST=0.0.0.0 serves other machines, and PORT is 8080 by default. HOSTS lists the names that people call it by, separated by commas, such as coast.example.com or a router's nas.lan or nas.fritz.box. The server refuses any other, apart from an address or a local name such as localhost.
- STET_BEHIND_PROXY=https says that a proxy in front of it handles TLS. With no proxy, as on a local network, set it to `none`. Passwords and cookies then travel unencrypted.
- DATA is the folder that it saves in, which has to be on a disk that lasts. After the first start, set DATA_THERE=1, so that it won't start empty if that disk is missing. Back it up with `out/backup --from FOLDER --to NEW_FOLDER`, and never with cp.
- SMTP is the mail relay's HOST:PORT, and SMTP_LOGIN is user:password@HOST if it needs a login. MAIL_FROM is the sender's address, and SITE_URL is where a mail's links lead.
