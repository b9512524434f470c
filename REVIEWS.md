# Reviews

Each review describes the commit that it names. The three bugs below have since been fixed, and so have large text and "Rows per page". The owner has left the other matters as they are.

## 2027-01-09, at fb9900c

Two bugs, both small. I found no leaked ruler or guess, wrong score, lost data or panic.

### Bugs

**1. The countdown can stay wrong for a whole turn, so a player misses it with time showing.** NOTES.md says that the time left "goes by the server's clock, even on a device whose own is wrong". Both cases are a Live game on the built server, in Chromium.

- *One slow reply.* Open the game, hold the replies to `/_calls/board/server_time` for the first 7 seconds, and then let the network run normally. Ten seconds later the server had 1:24 left, which is the right answer. The page read "1:31 left".
- *The device's clock is corrected.* Open the game on your own turn, on a device that's 10 minutes fast, and set its clock right 5 seconds later (I shifted `Date.now`). With about 3 seconds left, the page read "Your turn" and "10:03 left", and then the stand-in pushed. That's a miss, and two in a row forfeit. Correcting a clock that was 10 minutes slow gave "0:00 left" when there was 1:46.

A clock that's wrong and stays wrong gives the right countdown. But its test, "the time left goes by the server's clock, and not the device's", doesn't show that: it still passed in a scratch copy whose countdown went by the device's clock alone.

**2. Some invisible characters give two players the same name, or make a rival "You".** NOTES.md says that invisible characters don't make a name different, that anyone called "You" is numbered, and that an invisible name shows as "Someone".

- Seat four accounts named `Sam`, `Sam` + U+FFF9, `Sam` + U+FFFC and `You` + U+FFF9, and play to the guessing. They should show as Sam, Sam (2), Sam (3) and You (2). In Chromium, the first Sam's form reads "Sam holds ruler", "Sam holds ruler" and "You holds ruler". The clues list You, Sam, Sam and You, and the moves don't say which Sam pushed, so a guess can be made about the wrong one.
- The Braille blank, U+2800, does it too. `Sam` + U+2800 is a second unnumbered Sam. A name of just U+2800 should show as "Someone", and shows as nothing, as in " pushed B in".

### For the owner to decide

README.md or NOTES.md allows each of these. I tried them, and they could hurt a player.

- **A game with no clock can stay in someone's list for good.** Ann resigns, and Bo never comes back. She can't call it off or leave, and nobody else can end it. Should she be able to put its card away?
- **Removal doesn't keep a person out.** Bo was removed, made a second account called Bo, and took a seat in the same game at once. The game's code can't be changed.
- **Wrong codes aren't limited.** One account tried 20,000 in 5 seconds, and wasn't slowed. A hit shows a game's names and moves, and any free seat can be taken.
- **Someone who plays only computer players need never lose.** Calling off was accepted after the eighth round, when all four averages were showing. That game then counts in no record, though wins against computer players do.

Also, NOTES.md calls the longest ruler the strongest. In 200 games among computer players and a stand-in, rulers 1 to 4 had or shared the highest average 64, 63, 57 and 37 times. People may play differently.

### What I tried

All of this was on the built server, and the page was in Chromium alone.

- **Scores and secrets:** 300 random games of two to four people, six at a time, against exact fractions worked out separately. An onlooker was sent no ruler or guess before the last lock.
- **Races and restarts:** every player pressing Play again twice at once, and `kill -9` with games saved and with a list open.
- **The clock, in real time:** 150 Live games that ran out together, whose stand-ins were at most 11 ms late. Then a four-minute outage, which cost each game one push, a missed deadline for guesses, and everyone resigning.
- **Cover:** two tabs, Back, a reload, a script that's slow or never comes, signing in again after a session ends, and storage that's full or blocked. No ruler showed.
- **The page:** changing a guess from two tabs, Back and Forward between finished games of different sizes, sorting the scores, odd codes and links, and wide, right-to-left and HTML-like names at 320 pixels.
- **Size:** the 201st game in a day, and a list of 2,400 games, which loaded in 1.6 seconds.

I didn't try a real mail relay, a password reset, or the waits of 24 and 48 hours.

## 2027-01-09, at 7be269f

A second review of the same code, which looked where the first didn't. The two bugs above are still open. I found one more, which only affects people who use a high-contrast theme, and no leaked secret, lost data or panic.

### Bugs

**1. In a high-contrast theme, a player can't see which guesses they're about to lock, or read their own average.** Turn on forced colors, as Windows' contrast themes do. I used Chromium's emulation of `forced-colors: active`, both light and dark. Play a game of two to the guessing, holding ruler 1.

- Click 2, then 3, then 4 beside "Bo holds ruler". The chosen one should be marked, as it is in ordinary colors, since locking in is final and a right guess is worth 3 points. Each click did change the choice, but nothing marked it. In the light theme, the three screenshots were identical.
- Look at the four rulers under the chart, at any time after the start. The player's own should be as easy to read as the other three. Its average and its differences were white on near-white in the light theme, and black on near-black in the dark one, so its sum seemed to end at "wiggle 19 ÷ 12 =".

### For the owner to decide

I saw each of these, and no rule plainly forbids it.

- **A guest can forfeit a game that they never saw start.** Bo takes a seat in a Live game and closes the page. Ann starts it later, and four minutes after that he has forfeited, which counts in his record. Nothing asks whether he's there, or tells him. Should a start need that?
- **A name can pass for the game's own words.** Only "You" and "Yours" are numbered. A rival called `Your stand-in` shows in Ann's list of moves as "Your stand-in pushed M in", though she had missed no turn. When a player called `Nobody` won, the heading read "Nobody wins".
- **Large text makes a phone scroll sideways.** At 360 pixels with the browser's text at 150%, the account button is pushed off the edge, and a game's screen is up to 481 pixels wide. At 125%, the list and a new game's screen fit.
- **"Rows per page" can remove itself.** With 30 past games, choose 100. The chooser goes with the page numbers, so there's no control to set it back.

### What I tried

This was on the built server and in Chromium, apart from the long waits. Nothing else went wrong.

- **Accounts and mail,** through a small SMTP relay on this machine: addresses that bounce, are deferred or hang among good ones, and `kill -9` with a mail unsent. Joining twice, a reload while waiting for the code, a reset link used twice, and a reset or a new password while another device has a covered game open.
- **Upgrades:** stores saved by the builds at d9df5ee, 71890ee and b50a0d8, with games at every stage, an open rematch, and pages left open. Every game carried on. Cover and chosen guesses survived from the two builds that kept them.
- **The store:** writes refused for over two minutes of a Live game, as on a full disk, which cost one push. A file cut short and a second server on the same folder were both refused, and a folder reached through a link worked.
- **Waits,** on a simulated clock: a minute before and just after 24 and 48 hours, and a Relaxed game that both players abandon, as far as both forfeits.
- **The page:** a push by keyboard alone, double clicks in the lobby, Back with Resign's question open, locking in or signing out while offline and covered, and plain http under a local name with an Arabic locale. Pages that stayed open through a three-minute outage caught up within about 8 seconds.
- **Names** that hold NUL, line breaks, stacked accents, `</script>` or the page's own `%SCRIPTS%`.
- **Load:** with 2,000 finished games and 300 requests waiting for changes to lists, a push took under 10 ms.

I didn't try other browsers, a real contrast theme or screen reader, a relay with TLS or a login, or `stet release` and backups.
