# Notes

## Open questions about the spec

- **How many points is anything worth?** The spec says what players score for, but not how much. Today a player gets 2 points for each rival whose average wiggle is lower than theirs, 1 for each whose average is exactly equal, and 3 for each ruler that they guess. The most points wins, and a tie is a shared win.
- **Is the longest ruler meant to be the strongest?** One push can move ruler 4's average by 2/3, and ruler 1's by only 1/6. That follows from the spec, so it stays. A long ruler is just as easy for rivals to spoil, though, and soon runs out of sea, and a right guess is worth more than out-wiggling a rival.
- **May two players hold the same ruler?** The spec says "a different secret ruler", so they may not, and a game has two to four players.
- **What does "measures the coast each way" mean?** It's taken to mean once with each ruler. Every ruler starts at the first point and ends at the last, and its average is its wiggle divided by the number of gaps that it spans: 12, 6, 4 or 3.
- **May someone call a game off to avoid losing it?** Today they may, and it counts in nobody's record. The host can do so even while the others are guessing, and any player can by sitting on their own turn for a day. The alternative is to let only those who are kept waiting call off a started game, or to count it as a loss for whoever does.
- **Is a game's code enough to keep strangers out?** Today it's all that does. Someone whom the host removes can sit down again, and wrong codes aren't limited: with 1,000 games saved, a script that tries 50,000 codes a second finds one about every five hours. It shows the names and the coast, and any free seat, but no secret. The alternatives are to bar a removed player, to limit wrong codes, or to lengthen them.
- **Who may have an account?** Today anyone with an email address may, and nobody can be barred. So one person can take two seats and see two rulers, and many accounts could together fill the store, since games are never deleted. The alternatives are invitations, an administrator, or deleting old games.
- **Is 200 games a day the right limit for a host?** The spec has none, but without one a single account could fill the store in minutes, and then nobody could move.

## Rules that must always hold

Who may see and do what:

- A visitor who hasn't signed in sees only how to play.
- Anyone signed in who has a game's link or code may watch it, and may take a free seat before it starts. Nobody can list other people's games.
- Nobody is put in a game by someone else. Before the start a player may leave, and only the host may remove someone or add a computer player.
- Nobody creates more than 200 games in a day.
- Nobody holds two seats, and the host keeps the first.
- Only the host starts the game, and the players don't change after that.
- The host may call off an unfinished game. Another player may do so only after a day in which nothing has happened. That day is counted from the last real change to the game.

Secrets:

- Everyone is dealt a different ruler as the game starts, and keeps it for the whole game.
- Nobody learns another player's ruler or guesses until all guesses are locked. That includes the host, onlookers and computer players. A game that's called off never reveals them.

Play:

- Players take turns, and nobody moves for anyone else.
- A turn pushes one of the thirteen points in or out by one step. The coast changes in no other way, and no move is taken back or made twice.
- Nobody may undo the previous move.
- Everyone gets exactly eight turns, unless the game is called off.
- Guesses are locked only after the eighth round, only by their owner, and only once. They name a ruler for every rival, and never the guesser's own.
- A game that's finished or called off never changes.

Scores:

- A ruler's wiggle is the sum of the differences between the successive points that it checks.
- Averages are compared without rounding.

## Other rules that a user would notice

- A point is always 1 to 7 steps out to sea. There's no passing.
- The host chooses the starting shore. On each one, all four rulers have the same average wiggle.
- The first player is drawn at random, and turns then go round in the order that people sat down.
- Only the very last move is protected, so an earlier one may be reversed.
- All four measurements show throughout the game, since anyone could work them out from the chart.
- A player may name one ruler for several rivals.
- Guesses that are chosen but not locked are kept on that device, until the player signs out.
- Cover hides a player's ruler and locked guesses only until they reload or leave the screen. It doesn't hide the guesses that they're choosing.
- A move from a screen that's behind is refused, even if it would be legal now.
- The host may fill seats with computer players. Each waits a second and a half before it acts, and sometimes bluffs.
- After a finished game, the first player to press Play again hosts the next, on the same shore and with the same computer players. The others join it by pressing that too, or watch if it's full. Once it has started or been called off, the next press hosts another.
- Players whose names look alike are numbered, as in "Sam (2)". Case, spacing and invisible characters don't make a name different, but accents and another alphabet's letters do. Anyone called "You" or "Yours" is numbered too, and an invisible name shows as "Someone".
- The limit of 200 goes by the day in UTC. It counts every game that someone hosts in which anything has happened that day, even one that's older or called off. At the limit they can still play, and join other people's games.
- A game that's called off counts in nobody's record, and isn't listed at all if it never started.
- The host can't leave a game, but can call it off. Someone who was removed can sit down again if they still have the link.
