# Whose Ruler Is Longer

This is a web game for two to four friends, who shape one coastline and each measure it with a different secret ruler. The coast has thirteen points, and a ruler checks every point, or every second, third or fourth. Your *wiggle* is the sum of the differences between the points that your ruler checks, so one person's bay is invisible to another.

On your turn you push one point a step in or out, and you may not undo the previous move. After eight rounds, you score for beating your rivals' average wiggle, and for guessing their rulers. You can play live or over days, and computer players can fill seats. [SPEC.md](SPEC.md) is the brief, and [NOTES.md](NOTES.md) has the full rules.

## Play a first game

Run this in the project's folder, and open http://127.0.0.1:8081 when it tells you to. It needs no settings, and saves your games in data/.

    stet run --watch

1. Scroll down to "Try it", which needs no account. Ruler 3 checks the points A, D, G, K and N, which are 6, 3, 2, 4 and 6 steps out to sea. Their differences add up to 8 over four gaps, so it reads "wiggle 8 ÷ 4 = 2".
2. Press **Push G out**. Ruler 3 now reads "wiggle 6 ÷ 4 = 1 1/2". Ruler 4 skips G, so it still reads "wiggle 6 ÷ 3 = 2".
3. Press **Create an account**, enter any email address, a name and a password, and press **Join**. No mail is sent, so copy the code from your terminal, where it follows "Your code to join". Then press **Join** again.
4. Press **Create game**, then **Add a computer player**, and then **Deal rulers and start**. Your rival is called Gull. To play with friends instead, send them the game's link before you start, from a server that they can reach.
5. Whenever the heading says "Your turn", pick a point on the chart and push it. Each button shows what it would do to each ruler's wiggle. Try to raise your own, without making it plain which one that is.
6. After your eighth push, choose the ruler that you think Gull holds, and press **Lock in guesses**. You get 2 points if your average is the higher, 1 if it's equal, and 3 more if you guessed right.

If a rival can see your screen, press **Cover** to hide your ruler and your guesses.

## What's proved

The proofs are about the server, and cover every input. Here a *query* is a request that reads, a *mutation* is one that saves, and the *jobs* play for computer players and stand-ins. A *stand-in* plays for a person who is out of time or has forfeited, and a *quiet day* is 24 hours in which nothing has happened in a game.

**Nobody can break the rules,** even by a mutation or a job that's added later (src/rules.stet, src/invariants.stet).
- Nobody is seated by someone else or holds two seats, and an account that the host removed never sits in that game again. Only the host starts a game. Its players and their rulers are fixed from then on, and its pace never changes.
- Only the player whose turn it is can move, by one recorded step of one point. Nobody undoes the previous move or takes one back, and a game that's over never changes.
- A seat's guesses are saved once, after the last round. They name a ruler for each rival, and never the guesser's own.
- Only the start or a push sets a deadline, and nobody pushes or guesses for themselves from then on, or after a forfeit. A stand-in acts only for someone who is out of time or has forfeited, and its pushes are marked.
- A person forfeits, and a game is called off, only in the ways that NOTES.md gives. A second missed turn in a row always forfeits, a forfeit is final, and a quiet day can't be cut short or restarted for nothing.
- Play again leads only to a game that was created to follow that one, with the same shore, pace and computer players (src/rematch.stet).
- Nobody creates a game once 200 of theirs are counted for that day. Which games are counted is only tested.

**The server does what it's asked** (src/turns.stet, src/lobby.stet). Joining, removing, starting, pushing, locking in, resigning and calling off are refused exactly when the rules say so, and are otherwise saved as they were given.

**Rulers and guesses stay secret** until every guess is locked (src/secrecy*.stet, src/main.stet).
- No reply or refusal depends on another player's ruler or guesses, and nor does a computer player's or a stand-in's choice. What a mutation saves for everyone to see depends on no secret at all.
- A player's game screen is sent their own ruler and guesses. Each game in their list comes with the same coast, and with that ruler exactly while it's under way. That the list leaves none of their games out is only tested.
- Only four functions can read a saved ruler or guess.

**The scores are right** (share/rulers.stet, src/scoring.stet, src/board.stet, src/games.stet).
- Each wiggle is the sum that the brief describes, and averages are compared and placed as exact fractions. No starting shore gives one ruler a higher average than another.
- The points and the winners that the server sends are those that NOTES.md gives for the game's last coast, rulers, guesses and forfeits.

**There's always a next step** (share/coast.stet, src/game.stet, src/computer_players.stet). The turn comes to each player once in a round, and some push is always allowed. A game with a clock that's under way is always waiting for a job or a deadline, and its jobs can act at most 40 times. That they do run when they're due, and so that the game does finish, is only tested.

**No two seats have names that the server counts as alike,** and none has one that it counts as "You" or "Yours" (src/names.stet). That it counts the right names as alike, and gives each seat its own player's name, is only tested.

### Where the proofs stop

- They end at what the server's functions return. They take Stet's store, its sign-in and the machine's clock on trust, and say nothing about how long a reply takes, or a call that panics.
- Creating, starting and playing again first draw a code, or the deal and the first player, at random. What's proved about their replies, and about saving what was asked for, begins after that draw.
- The proofs about secrets name today's queries and the mutations of a game, so a new one has to be added to them. They leave out the mutations for accounts and passwords, and the query for the server's time, which is given no data. Moves do hint at their player's ruler, which is the game.
- The rules would let a new mutation reorder the guests before the start, or forfeit its own sender as Resign does. None does today.
- Someone who has just missed a deadline that forfeits them can't call the game off, even before the forfeit is saved. The proof takes the code's own word for when that is.

A few things are checked as the server runs instead. Each deal holds all four rulers, each game has one to four players and at most eight moves for each, and each game in a person's list has a seat of theirs. The server also checks the rules at every change, and won't start on rows that break src/invariants.stet.

## What's only tested

- Everything on the page is only tested, against answers that were worked out by hand. So is the rest of what a query sends, such as whose turn it is, the deadline, the actions on offer and a person's record.
- Tests show that the countdown is right within ten seconds of a changed clock, a sleep, or slow or lost answers. The compiler checks just one thing about it: none of the page's code calls `Clock.now()`, apart from the widget that gives a game's age (site/src/app.stet).
- Tests show that Cover lasts, and that a covered screen looks the same whatever the player holds and guesses. The server can't see Cover, so it draws a first screen uncovered, which Stet hides on a device that has Cover saved. No test covers that moment, which was checked by hand in Chromium.
- Scripts check that every screen can be read, and marks its choices, in light and dark high-contrast themes. They use Chromium's emulation, and not a real theme or another browser.
- Scripts check that every screen fits with the browser's text at up to 150%, at seven widths from 360 to 1280 pixels, in Chromium alone. Larger text, a narrower phone with large text, and a phone's own way of enlarging text aren't checked.
- Tests show that creating, leaving, adding a computer player and playing again are accepted when they should be, and that a refusal gives the right reason. They also show that a request is passed on unchanged after its random draw, that the deal is fair, and that computer players play sensibly.
- Tests that find each route by themselves show that a visitor is refused everything but the ways to sign in, that no route gives a secret away, and that no request panics.
- Tests cover stand-ins, outages, lost replies, crashes, restarts, and races in a few orders each. They compare drawn games with a plain model of who forfeits, and open a store from before there were clocks, whose games go on with no clock.

## Limits

**Clocks run while the server is down.** An outage costs at most the turn, or the guessing, that was under way. Once the server is back, a stand-in makes the one push that's overdue, and the next player gets their whole time. That still counts as a miss, so it forfeits someone who had also missed their previous turn. An outage that outlasts the guessing forfeits everyone who hadn't locked in.

**The countdown can show too little time.** The page asks the server the time every 8 seconds, and counts on with the device's stopwatch. A slow answer can make it fall short by as long as that answer took, and one that takes over 8 seconds is dropped. Before the first answer it reads "Checking…". Only a device that has been asleep may show too much, until its next quick answer.

**Names can still look alike.** Those that differ only in characters that don't count are numbered, as in "Sam (2)", and a name with nothing that counts shows as "Someone". A character counts only if Unicode calls it a letter, an accent, a number, punctuation or a symbol, and doesn't mean it to be invisible or blank. So case and spaces don't count, and nor do private or unassigned characters, though some fonts draw them. But a Latin and a Cyrillic "a" make names different, and so does an accent that's hard to see, or a letter that a device can't draw. Of the game's own words only "You" and "Yours" are numbered, so "Nobody" and "Your stand-in" aren't. A script tries every character that Chromium draws as nothing, but only with the fonts of the machine that it runs on.

**A game's code doesn't keep out a script.** There are about 850 billion codes, and wrong tries aren't limited. With 1,000 games saved, 50,000 tries a second find one about every five hours. Whoever finds it can take a free seat, and sees what any onlooker does, but no ruler or guess that's still secret.

**Anyone with an email address can have an account,** and nobody can be barred from the site. Removal from a game bars an account and not a person, and doesn't bar someone who was removed before the app began to record removals. Nothing stops players from showing each other their rulers, or one person from sitting down with two accounts. Games are never deleted, so many accounts could together fill the store.

## Working on it

    stet test             # needs Node 22.15 or later, and Chromium
    stet test --scripts   # also needs Python 3.10 or later
    stet prove

- The server is in src/. Start with game.stet, and then read access.stet for who may see and do what.
- The page is in site/src/, and game_screen.stet is its center. What both sides use is in share/.
- Most tests are in src/, including the page's, and the helpers that they share are in src/helpers/. The scripts in test/ open the built server in Chromium, for contrast themes, large text and fonts. test/play.sh starts Chromium through scripts/chromium_for_play.sh, which avoids a race in cleaning up.
- [AGENTS.md](AGENTS.md) says what to keep in mind when you change something.

The page uses Stet's look, data_table, dialog, toasts, avatar, icons and relative_time. It leaves out tabs, since all four rulers show at once, and shortcuts, since the points are radio buttons and already take the arrow keys. The countdown doesn't use relative_time, which doesn't count minutes and seconds, and goes by the device's clock.

## Putting it online

Stet's pages are experimental. For a hosting service, run `stet release --verify --target x86_64-linux-gnu` and then `stet deploy docker`, which adds a Dockerfile and out/backup. `stet help deploy` lists the other kinds of host. Ship everything in out/, and give it these settings.
- HOST=0.0.0.0 serves other machines, and PORT is 8080 by default. HOSTS lists the names that people call it by, separated by commas, such as coast.example.com. The server refuses any other, apart from an address or a local name such as localhost.
- STET_BEHIND_PROXY=https says that a proxy in front of it handles TLS. With no proxy, as on a local network, set it to `none`. Passwords and cookies then travel unencrypted.
- DATA is the folder that it saves in, which has to be on a disk that lasts. After the first start, set DATA_THERE=1, so that it won't start empty if that disk is missing. Back it up with `out/backup --from FOLDER --to NEW_FOLDER`, and never with cp.
- SMTP is the mail relay's HOST:PORT, and SMTP_LOGIN is user:password@HOST if it needs a login. MAIL_FROM is the sender's address, and SITE_URL is where a mail's links lead. Nobody can join a built server without these, though SMTP=log prints each mail, for trying it on your own machine.
