# Notes

## Open questions about the spec

None.

## Rules that must always hold

Who may see and do what:

- A visitor who hasn't signed in sees only how to play.
- Anyone signed in who has a game's link or code may watch it, and may take a free seat before it starts unless its host has removed them. Nobody can list other people's games.
- Nobody is put in a game by someone else. Before the start a player may leave, and only the host may remove someone or add a computer player.
- Someone whom the host removed never sits in that game again, whether they come by its link, its code or Play again.
- Nobody creates more than 200 games in a day.
- Nobody holds two seats, and the host keeps the first.
- Play again only leads to a game that was created by pressing Play again on that finished game.
- Only the host starts the game, and the players don't change after that.

Calling a game off:

- Before the start, the host may call a game off at any time, and another player after a quiet day. A quiet day is 24 hours from the last real change to the game.
- Once a game with two or more people has started, only a player who has been kept waiting for a day can call it off. So it takes a quiet day, and the game mustn't be waiting for them, as it is on their turn, and during the guessing until they've locked in. The host is no exception.
- A host whose rivals are all computer players may call the game off at any time until it's over.

Secrets:

- Everyone is dealt a different ruler as the game starts, and keeps it for the whole game. So a game has two to four players.
- Nobody learns another player's ruler or guesses until all guesses are locked. That includes the host, onlookers and computer players. A game that's called off never reveals them.
- A covered screen gives away neither the player's ruler nor their guesses, even for a moment as a page loads.

Play:

- Players take turns, and nobody moves for anyone else.
- A turn pushes one of the thirteen points in or out by one step. The coast changes in no other way, and no move is taken back or made twice.
- Nobody may undo the previous move.
- Everyone gets exactly eight turns, unless the game is called off.
- Guesses are locked only after the eighth round, only by their owner, and only once. They name a ruler for every rival, and never the guesser's own.
- A game that's finished or called off never changes.

Scores:

- A ruler's wiggle is the sum of the differences between the successive points that it checks.
- The coast is measured "each way", which means once with each ruler. Every ruler starts at the first point and ends at the last, and its average is its wiggle divided by the number of gaps that it spans: 12, 6, 4 or 3.
- Averages are compared without rounding.
- A player gets 2 points for each rival whose average is lower than theirs, 1 for each whose average is exactly equal, and 3 for each ruler that they guess. The most points wins, and a tie is a shared win.

## Other rules that a user would notice

- Anyone with an email address may have an account, and nobody can be barred from the site.
- Wrong tries at a game's code aren't limited.
- A point is always 1 to 7 steps out to sea. There's no passing.
- The host chooses the starting shore. On each one, all four rulers have the same average wiggle.
- The longest ruler is the strongest, and nothing makes up for that. One push can move ruler 4's average by 2/3, and ruler 1's by only 1/6.
- The first player is drawn at random, and turns then go round in the order that people sat down.
- Only the very last move is protected, so an earlier one may be reversed.
- All four measurements show throughout the game, since anyone could work them out from the chart.
- A player may name one ruler for several rivals.
- Guesses that are chosen but not locked are kept on that device, until the player signs out.
- Cover lasts on that device, in every tab and in all of that player's games, until they press Show or sign out. On a device that can store nothing, it holds only in that tab, until a reload.
- Under Cover, the guessing form gives way to a line that says to press Show, and what was chosen is kept. Any ruler that was laid on the chart is lifted, though the player may lay one again. A finished game's results show in full.
- A move from a screen that's behind is refused, even if it would be legal now.
- The host may fill seats with computer players. Each waits a second and a half before it acts, and sometimes bluffs.
- After a finished game, the first player to press Play again hosts the next, on the same shore and with the same computer players. The others join it by pressing that too, or watch if it's full or they've been removed from it. Once it has started or been called off, the next press hosts another.
- Players whose names look alike are numbered, as in "Sam (2)". Case, spacing and invisible characters don't make a name different, but accents and another alphabet's letters do. Anyone called "You" or "Yours" is numbered too, and an invisible name shows as "Someone".
- The limit of 200 goes by the day in UTC. It counts every game that someone hosts in which anything has happened that day, even one that's older or called off. At the limit they can still play, and join other people's games.
- A game that's called off counts in nobody's record, and isn't listed at all if it never started.
- Nobody forfeits. If a player stops moving or never locks in, the game stays unfinished until they go on or a rival calls it off.
- The button that calls a game off shows just when it would work, and a refusal says why.
- The host can't leave a game. Anyone else who leaves by choice may come back, and removing someone who has already left does nothing.
- The host is asked to confirm before a person is removed. That person may still watch, and reads "The host has removed you from this game." in place of Take a seat, even if the game is full. It bars them from no other game.
- A computer player is removed with no question, and may be added again.
