# Notes

## Open questions about the spec

None.

## Rules that must always hold

Who may see and do what:

- A visitor who hasn't signed in sees only how to play.
- Anyone signed in who has a game's link or code may watch it, and may take a free seat before it starts. Nobody can list other people's games.
- Nobody is put in a game by someone else or holds two seats, and the host keeps the first.
- Only the host adds a computer player, removes a player or starts the game. Any other player may leave before the start, and the players don't change after it.
- Someone whom the host removed never sits in that game again, whether they come by its link, its code or Play again.
- Nobody creates more than 200 games in a day.
- No invisible character makes two players look the same, or makes a rival "You". README.md has the rule, and its limit.
- Play again only leads to a game that was created by pressing Play again on that finished game, and that has its shore, pace and computer players.

Play:

- Players take turns, and each gets exactly eight unless the game is called off. Nobody but a stand-in moves for anyone else.
- A turn pushes one of the thirteen points in or out by one step, and never undoes the previous move. The coast changes in no other way, and no move is taken back or made twice.
- Guesses are locked only after the eighth round, only by their owner or that person's stand-in, and only once. They name a ruler for every rival, and never the guesser's own.
- A game that's finished or called off never changes.

Secrets:

- Everyone is dealt a different ruler as the game starts, and keeps it for the whole game. So a game has two to four players.
- Nobody learns another player's ruler or guesses, from any screen, until all guesses are locked. That includes the host, onlookers, computer players and stand-ins. A forfeit reveals nothing sooner, and a game that's called off never reveals them.
- A ruler or an average on a card in someone's list of games is their own, and is the one that the game's screen gives.
- A covered screen gives away neither the player's ruler nor their guesses, in any theme or size of text, and even for a moment as a page loads. That includes their list of games.

Scores:

- A ruler's wiggle is the sum of the differences between the successive points that it checks. The coast is measured "each way", which means once with each ruler.
- Every ruler starts at the first point and ends at the last, and its average is its wiggle divided by the number of gaps that it spans: 12, 6, 4 or 3. Averages are compared without rounding.
- A player gets 2 points for each rival whose average is lower than theirs, 1 for each whose average is exactly equal, and 3 for each ruler that they guess.
- Someone who forfeited gets 0 points and never wins, though rivals still score against their ruler. Among the rest, computer players included, the most points wins, and a tie is a shared win. If every seat forfeited, nobody wins.

The clock and forfeits:

- A game's pace is No clock, Live (2 minutes) or Relaxed (48 hours). The host chooses it in creating the game, and it never changes.
- A person has that long for each turn, from the start or the previous push, and everyone has that long for the guessing, from the last push. From the deadline on, their push or guesses are refused.
- Once someone's clock is running, nothing moves their deadline. Clocks run with no page open, and while the server is down, but an outage costs at most the turn, or the guessing, that was under way.
- The time left that someone sees goes by the server's clock, whatever their device's does. It's right to within two seconds, within ten seconds of the device's clock changing or of the network recovering. README.md gives the limit while answers are slow.
- A stand-in acts for someone only when their time has run out or they've forfeited. Its pushes are marked as its own.
- A person forfeits only by missing two of their own turns in a row, by missing the deadline for guesses, or by resigning, which they may do in any game under way until they've locked in.
- A forfeit is final. That person keeps their seat and sees their own ruler, but can't push, guess or call the game off.
- A started game with a clock and two or more people always finishes, even if everyone walks away. With no clock, nobody forfeits for being slow, so the game waits until they go on or resign, or it's called off.

Calling a game off:

- A quiet day is 24 hours from the last real change to the game, such as a push or a resignation.
- Before the start, the host may call a game off at any time, and another player after a quiet day.
- A host whose rivals are all computer players may call it off at any time until it's over. Someone who has forfeited still counts as a person.
- Once a game with two or more people has started, nobody can call it off if it has a clock. With no clock, a player can after a quiet day, unless the game is waiting for them, as it is on their turn, and during the guessing until they've locked in. The host is no exception.
- A game that's called off counts in nobody's record, even after a forfeit.

## Other rules that a user would notice

Setting a game up:

- The host chooses the starting shore. A game's pace shows before anyone takes a seat.
- The host can't leave. Anyone else who leaves by choice may come back, and removing someone who has already left does nothing.
- The host is asked to confirm before a person is removed. That person may still watch, and reads "The host has removed you from this game." in place of Take a seat, even if the game is full. It bars them from no other game. A computer player is removed with no question, and may be added again.
- The limit of 200 goes by the day in UTC. It counts every game that someone hosts in which anything has happened that day, even one that's older or called off. At the limit they can still play, and join other people's games.
- In a game, a name loses the characters that don't count, apart from single spaces and invisible ones such as an emoji's joiner. The account keeps it as it was typed.
- After a finished game, the first player to press Play again hosts the next, even if they forfeited. The others join it by pressing that too, or watch if it's full or they've been removed from it. Once it has started or been called off, the next press hosts another.

Playing:

- The first player is drawn at random, and turns then go round in the order that people sat down.
- A point is always 1 to 7 steps out to sea, and there's no passing. Only the very last move is protected, so an earlier one may be reversed.
- One push can move ruler 4's average by 2/3, and ruler 1's by only 1/6.
- A move from a screen that's behind is refused, even if it would be legal now.
- All four measurements show throughout the game, since anyone could work them out from the chart.
- A player may name one ruler for several rivals. Guesses that are chosen but not locked are kept on that device, until the player signs out.
- A computer player waits a second and a half before it acts, and sometimes bluffs. A stand-in plays as one with that person's ruler would, and after a forfeit it waits as long. It makes a missed push within five seconds.
- Everyone who misses the deadline for guesses forfeits at once, and their stand-ins then lock in one after another. A stand-in's guesses show only in the results, where they're marked as its own.
- Everyone watching sees the time left, and "Forfeited" by the name of anyone who has forfeited.
- Resign asks first. The button that calls a game off shows just when it would work, and a refusal says why.

The list of games:

- In "Your games", the card of each game under way has a line such as "Ruler 3 · average 1 3/4 · 4th of 4", through the guessing and after a forfeit too. It has the player's own ruler in its color, and that ruler's exact average on the coast as it is now. A card also shows the time left, if the game is waiting for that player.
- The place in that line is among all four rulers, held or not. It's one more than the number of rulers with a higher average, and says "joint" if another ruler's is exactly equal.
- In past games, one that was called off reads "Called off", even for someone who forfeited, and isn't listed at all if it never started. A finished one reads "Forfeited" for whoever forfeited it. For them it counts as finished and not won, and adds to neither number in "Rulers guessed".
- Past games come 25 to a page. With more than 25, "Rows per page" shows, and stays whatever is chosen.

Cover, contrast themes and large text:

- Cover lasts on that device, in every tab and in all of that player's games, until they press Show on a game's screen or sign out. On a device that can store nothing, it holds only in that tab, until a reload.
- Under Cover, a card's whole line about the ruler reads "Your ruler is covered up". The guessing form gives way to a line that says to press Show, and what was chosen is kept. Any ruler that was laid on the chart is lifted, though the player may lay one again. A finished game's results show in full.
- In a high-contrast theme, a chosen guess is filled with the theme's highlight, and the laid ruler and the picked point are framed. Every ruler's figures are in the theme's own colors.
- Where large text leaves a phone too little room, parts that are usually side by side go one above the other, such as a name and its figures.
