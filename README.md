# Whose Ruler Is Longer

A game for two to four friends, who shape one coastline and each measure it with a different secret ruler. After eight rounds they score for their average wiggle, and for guessing who held which ruler. Games can be played live or over days, with or without a turn clock, and computer players can fill seats. [SPEC.md](SPEC.md) is the brief, and [NOTES.md](NOTES.md) has the rules and what was decided where the brief is silent.

    stet run --watch    # serves it at http://127.0.0.1:8081
    stet test           # needs Node 22.15 or later, and Chromium
    stet test --scripts # also needs Python 3.10 or later
    stet prove

It needs no settings. Create an account with the code that `stet run` prints in place of mail, host a game, and send its link to a friend or add a computer player. A built server needs the mail settings below before anyone can join, or SMTP=log to try it on your own machine.

## The clock, and outages

A game has no clock, or gives 2 minutes or 48 hours for each turn and for the guessing. A stand-in makes a missed push, and plays on for someone who forfeits.

Clocks run while the server is down. **An outage costs at most the turn, or the guessing, that was under way.** Once the server is back, a stand-in makes the one push that's overdue, and the next player gets their whole time from then. That still counts as a miss, so it forfeits someone who had also missed their previous turn. An outage that outlasts the guessing forfeits everyone who hadn't locked in. A restart that ends before a deadline leaves it as it was.

The countdown goes by the server's clock, and never reads the device's. While one is showing, the page asks the server the time every 8 seconds, and counts on from the answer with the device's stopwatch. **A slow answer can make it show too little time, by at most as long as that answer took, but not too much.** An answer that takes over 8 seconds is dropped. While none comes, it counts on from the last, and before the first it reads "Checking…". The exception is a device that has been asleep, whose stopwatch may have stopped. That may show too much until its next quick answer.

## Names

Players whose names look alike are numbered, as in "Sam (2)". **A character counts only if Unicode calls it a letter, an accent, a number, punctuation or a symbol, and doesn't mean it to be invisible or blank.** So case and spaces don't count, and nor do private or unassigned characters, though some fonts draw them. A name with nothing that counts shows as "Someone".

The rule doesn't know what a font draws. Letters that only resemble each other, such as a Latin and a Cyrillic "a", make names different. So does an accent that's hard to see, or a letter that a device has no picture for. Of the game's own words only "You" and "Yours" are numbered, so a name such as "Nobody" or "Your stand-in" isn't.

## What's proved

The proofs are about the server. What the page draws from its replies is only tested. Below, a *query* is a request that reads, a *mutation* is one that saves, and the *jobs* play for computer players and stand-ins. A *quiet day* is 24 hours in which nothing has happened in a game.

No mutation or job can break these rules, even one that's added later (src/rules.stet, src/invariants.stet):
- Only the player whose turn it is can move, and nobody undoes the previous move. Only the jobs move or guess for a computer player.
- A stand-in pushes for a person only once their time has run out or they've forfeited, and guesses for them only after a forfeit. Its pushes are marked as its own, and no others are. Nobody pushes or guesses for themselves from the deadline on, or after a forfeit.
- A game's pace never changes. Only the start or a push sets a deadline, which is then 2 minutes or 48 hours away, and a game with no clock has none.
- A person forfeits only by missing two of their turns in a row, by missing the deadline for guesses, or by resigning from a game under way before they've locked in. A second missed turn in a row always forfeits them, and a forfeit is final.
- The coast changes only by one recorded push of one point by one step, and no move is taken back.
- No person is seated by someone else or holds two seats, and the host keeps the first. Only the host starts a game, and the players don't change after that.
- An account that the host removed never sits in that game again. Someone who left by choice isn't recorded as removed.
- Once a game with two or more people has started, it's never called off if it has a clock. With no clock, only a player whom it isn't waiting for can call it off, after a quiet day.
- Any other game is only called off by its host, or by another player after a quiet day. Nobody calls a game off after forfeiting, and a quiet day can't be cut short, or restarted when nothing has happened.
- A game that's over never changes.
- Nobody creates a game once 200 of theirs are counted for that day. Which games are counted is only tested.
- A rematch is a new game, hosted by one of the finished game's players, with the same shore, pace and computer players. It follows only that one game, and isn't replaced until it starts or is called off. Play again leads nowhere else (src/rematch.stet).
- The rulers are dealt at the moment that a game starts, and never change.
- A seat's guesses are saved only by its player or their stand-in, only once, and only after the last round. They name a ruler for each rival and never the guesser's own. A seat counts as locked in exactly when they're saved.

The server does what it's asked (src/turns.stet, src/lobby.stet):
- Joining, removing, starting, pushing, locking in guesses, resigning and calling off are refused exactly when the rules say so. Otherwise they're saved as they were given, and a new game is saved with the pace that it's given.

A game with a clock always has a next step, and only so many (src/game.stet, src/computer_players.stet):
- While it's under way, it's always waiting for a computer player, a stand-in or a deadline. Each time that a job acts, it uses up one of the game's pushes, locks or forfeits, of which there are at most 40. At the deadline for guesses, it forfeits every person who hasn't locked in.
- That the jobs do run when they're due, and so that the game does finish, is only tested.

Rulers and guesses stay secret until every guess is locked (src/secrecy*.stet):
- No reply or refusal depends on another player's ruler or guesses. That covers the queries, and the mutations of a game.
- What those mutations save for everyone to see depends on no ruler or guess, not even the sender's own. None of them copies a secret to another seat or game.
- A computer player's or a stand-in's pushes and guesses don't depend on any other seat's ruler or guesses.
- A player's game screen is sent the ruler and guesses that are saved for their seat. Each game in their list comes with the same coast as its screen, and with that ruler exactly while it's under way. That the list leaves none of their games out is only tested.
- Only four functions can read a saved ruler or guess (src/main.stet). One gives a player their own, one gives everyone's for a finished game, one runs the jobs, and one checks the rows before they're saved. Other code can't get at a secret through an index, or by comparing it with a row of its own making.

The scores are right (share/rulers.stet, src/scoring.stet, src/board.stet, src/games.stet):
- Each ruler's wiggle is the sum that the brief describes, and two averages compare just as their exact fractions do.
- A ruler's place is one more than the number of rulers with a higher average, and is joint exactly when another's is equal. So a higher average always has the better place.
- A player gets 2 points for each rival with a lower average, 1 for each with the same, and 3 for each right guess. So a higher average always earns more wiggle points than a lower one, unless its player forfeited.
- Someone who forfeited gets 0, and never wins. Among the rest, the winners are exactly those with the most points, so there's no winner only if every seat forfeited.
- The scores that the server sends, for a game's screen and for a person's list of games, come from the game's last coast, the rulers that were dealt, the guesses that were locked and the forfeits that were saved.

About the game (share/, src/game.stet, src/names.stet):
- The turn comes to each player once in a round, and some push is always allowed. A push that stays on the chart is refused for undoing only if it would put the coast back as it was.
- No starting shore gives one ruler a higher average than another.
- No two seats on a game's screen have names that the server counts as alike, and none has one that it counts as "You" or "Yours". That it counts the right names as alike, and gives each seat its own player's name, is only tested. One test tries every character that Chromium draws as nothing, with the fonts of the machine that it runs on (test/names.py).

### Where the proofs stop

- They end at what the server's functions return. They take Stet's store, its sign-in and the machine's clock on trust, and say nothing about how long a reply takes, or a call that panics.
- Creating, starting and playing again first draw something at random: a game's code, or the deal and the first player. What's proved about their replies, and about saving what was asked for, begins after that draw. That the request is passed on unchanged is only tested, and so is the fairness of the deal.
- The proofs about secrets name today's queries and the mutations of a game, so a new one has to be added to them. The mutations for accounts and passwords aren't among them, and nor is the query for the server's time, which is given no data.
- A player's moves, and a computer player's or a stand-in's, do hint at their own ruler, which is the game.
- Being removed bars an account, and not a person. Someone who was removed before the app began to record removals isn't barred.
- The rules would let a new mutation reorder the guests before the start, or forfeit its own sender as Resign does. None does today.
- Someone who has just missed a deadline that forfeits them can't call the game off, even before the forfeit is saved. The proof takes the code's own word for when that is.

## What's checked as it runs

- Each deal is checked to hold all four rulers, from which it's proved that no two seats share one. Each game is checked to have one to four players, and at most eight moves for each.
- Each game in a person's list is checked to have a seat of theirs.
- The saved rules are also checked at every change. Rows that another build saved are checked against src/invariants.stet as the server starts, and it won't start if one fails.

## What's only tested

- Everything on the page, whose figures and drawing are read back and compared with answers worked out by hand, and whose game screens and cards are measured with the widest names. So is the rest of what a query sends, such as whose turn it is, the deadline and which actions are offered, and so is a person's record.
- That the countdown is right within ten seconds of a changed clock, a sleep, or slow or lost answers. The compiler does check that it never reads the device's date (site/src/countdown.stet).
- That Cover lasts, and that a covered game or list of games looks the same whatever the player holds and guesses. The server can't see Cover, so it draws a first screen uncovered, and Stet hides that on a device that has Cover saved. No test covers that moment, which was checked by hand in Chromium for both screens.
- That in a high-contrast theme, light or dark, every screen's words can be read and each choice is plainly marked (test/contrast.py). That goes by the pixels, in Chromium's emulation of forced colors, and not in a real theme or another browser. A covered game is also the same picture whatever the player holds and guesses, in those themes and with large text (test/cover.py).
- That every screen fits and can be read with the browser's text at up to 150%, in a window 360 pixels wide or more (test/large_text.py). No page scrolls sideways, and no word overlaps another, is cut off, or is split unless it's a very long name. That's checked in Chromium alone, with ordinary names and the widest: at 360 pixels with 100%, 113%, 125% and 150%, and with 150% at six more widths up to 1280. Larger text, a narrower phone with large text, and a phone's own way of enlarging text aren't checked.
- That creating, leaving, adding a computer player and playing again are accepted when they should be, and that a refusal says why.
- That a visitor is refused everything but the ways to sign in, that no query or mutation, for accounts too, gives away a ruler or a guess, and that no request panics. These tests find each route by themselves, so they cover a new one too.
- That a game which everyone leaves does finish, that a stand-in acts within five seconds, and what an outage costs. Drawn games are also compared with a plain model of who forfeits.
- That games from before there were clocks carry on, using a small store that the older build saved (src/before_clocks/).
- That the deal is fair and has nothing to do with who goes first, and that computer players play sensibly.
- Races, in a few orders each. Lost replies, screens that are behind, crashes and restarts.

## What it doesn't keep out

A game's code keeps out someone who tries a few, but not a script that keeps trying. There are about 850 billion codes, anyone can get an account, and wrong tries aren't limited. With 1,000 games saved, 50,000 tries a second find one of them about every five hours. Whoever finds it sees what any onlooker does, such as the names, the moves and a finished game's results, and can take a free seat. They see no ruler or guess that's still secret.

Nothing stops players from showing each other their rulers, or one person from sitting down with two accounts. Games are never deleted, and the limit on creating them is for each account, so many accounts could together fill the store.

## Where things are

- share/ has what both sides use: the coast, the rulers, the shores and the paces.
- src/ is the server. Start with game.stet, then access.stet for who may see and do what, and rules.stet and invariants.stet for what may be saved. The page's tests are src/*_page.tests and src/games.tests.
- site/src/ is the page, and game_screen.stet is its center.
- test/ has scripts that open the built server's page in Chromium, for what a scene's tabs can't do: contrast themes, large text and fonts.

The page uses Stet's look, data_table, dialog, toasts, avatar, icons and relative_time. It leaves out tabs, since all four rulers show at once, and shortcuts, since the points are radio buttons and already take the arrow keys. The countdown doesn't use relative_time, which doesn't count minutes and seconds, and goes by the device's clock.

## Putting it online
Stet's pages are experimental. For a hosting service, run `stet release --verify --target x86_64-linux-gnu` and then `stet deploy docker`, which adds a Dockerfile and out/backup. Ship everything in out/, and give it these settings. `stet doc DEPLOY BACKUPS` has the rest.
- HOST=0.0.0.0 serves other machines, and PORT is 8080 by default. HOSTS lists the names that people call it by, separated by commas, such as coast.example.com or a router's nas.lan or nas.fritz.box. The server refuses any other, apart from an address or a local name such as localhost.
- STET_BEHIND_PROXY=https says that a proxy in front of it handles TLS. With no proxy, as on a local network, set it to `none`. Passwords and cookies then travel unencrypted.
- DATA is the folder that it saves in, which has to be on a disk that lasts. After the first start, set DATA_THERE=1, so that it won't start empty if that disk is missing. Back it up with `out/backup --from FOLDER --to NEW_FOLDER`, and never with cp.
- SMTP is the mail relay's HOST:PORT, and SMTP_LOGIN is user:password@HOST if it needs a login. MAIL_FROM is the sender's address, and SITE_URL is where a mail's links lead.
