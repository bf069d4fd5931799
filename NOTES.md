# Notes

## Rules that must always hold
1. No grain is ever lost, added or recolored.
2. The same pulse on the same bed always settles the same way.
3. A grain rises only if the force left after the grains beneath it is enough for its weight.
4. Heavy grains drop first: a pulse never lays a grain on a lighter one that rose with it.
5. Every puzzle can be solved by its hidden pulses, and none starts out solved.
6. Every number gives a puzzle, and always the same one, since it's my only way back to it.
7. A replay shows what really happened, and changes nothing.
8. Undo gives me back exactly the bed that I had. If I have pulses, x and then u gives me back exactly the game that I had.
9. A refused pulse leaves my game exactly as it was.
10. No pulse takes me round in a circle unannounced: it's refused, or I'm warned. Either way, the undos named give exactly the bed that the pulse makes, or would have made.
11. When a hint says that I can finish in N pulses, following the hints solves the puzzle in exactly N, and no fewer would do without undoing.
12. Following the hints from any bed that I can reach solves the puzzle.
13. A best always really solves its puzzle, and never gets worse. One that was forged along with its checksum may count in the list, but only until its puzzle is opened.
14. No two kinds of grain look alike, and no shot makes a resting grain look like another kind at rest, with or without color, however few colors the terminal has.
15. A puzzle's bed and pulses stay as I left them until the program ends, whether or not the game is saving.
16. While the game is saving, starting again gives me back every puzzle exactly as I left it. Killing it at any moment loses at most the last key's change.
17. Whatever a save holds, I never get a bed that pulses couldn't reach.
18. A save that couldn't be read is never overwritten, and a damaged one is kept unchanged.
19. A terminal that's too small never costs me the news of a damaged save.

## Other rules

### Grains and puzzles
- Rising grains pass through those that stay, which keep their order. A place that two grains share never looks like a single grain, whether resting, moving or aimed at.
- Among lifted grains of one weight, the lowest drops first. The forecast lists the lifted grains in the order that they'll drop, each with where it will land.
- A column holds ten grains. A grain that spills against a full column or a bank slides back to the vent's column, and has still used its turn.
- A picture is matched by color, and not just by weight.
- Every third puzzle has from one to three garnets, which are heavy. All have to be on top of their columns at once.
- Puzzles grow to seven columns, and to a par of eight for pictures and five for garnets. None is locked, and two numbers may give the same one.
- If 200 tries made no puzzle for a number, it would get puzzle 2, or puzzle 3 in place of one with garnets, though the list would give the title and par that were meant. No such number is known.

### Play
- This attempt's beds are the first one and those after each pulse in my count, and not those that I've undone or left by starting over. Beds are the same if every column has the same colors in the same order.
- A refusal gives the first reason that applies: a solved puzzle, an empty column, no change, or an earlier bed, for which it names the fewest undos. No grains move, and my aim stays.
- A hint uses only pulses that would be counted. If several begin a shortest finish, it takes the leftmost vent, and then the lowest strength.
- A hint to undo names the fewest undos to a bed that a hidden pulse was run on. If I'm there and that pulse would be refused, it names the fewest to the bed that the pulse would make, even straight after another hint to undo.
- A refused pulse, a warning, and a hint that's refused because the puzzle is solved aren't help.
- A tie keeps the earlier best. Beating a best says "New best!", and a first solution doesn't.
- With no pulses played, x does nothing.
- A key pressed while a pulse is settling skips to the end, and then does what it usually does.
- Opening a puzzle, or coming back to one in this run or a later one, aims at its middle vent with a strength of 1. Leaving the list by Esc keeps the aim.

### Messages
- Any key clears the messages that are showing, unless it skips a pulse.
- "New best!" and the warning of a circle show once the grains settle or a key skips them. They wait while a replay, the rules or the list is open, and go if I change my bed or go to another puzzle. The skipping key's own message replaces the warning, but "New best!" shows in place of the refusal that Space, Enter or h would get.
- "A damaged save was set aside." shows at once, even while grains move or in a replay. It replaces the welcome. With any other message both show, in place of the forecast or "Press n for the next puzzle."

### Screens
- My replay opens at my latest pulse, and the others at their first. ↑ and ↓ play the earlier or later pulse from its start. If there's none, they change nothing, whether it's paused or playing.
- The list opens with the open puzzle selected, in pages of 15. ↑ and ↓ move by one, and ← and → by 15, or as far as the first or last puzzle.
- A row says "under par" if its best beats par, and "in progress" if it has pulses and its bed is unsolved. The totals count every best, on any page.
- While the terminal is too small, the game waits: nothing moves, and the only key that works is q.
- The heading leaves out the game's name when a long number needs the room.

### Saves
- A save is damaged if it's unreadable as one, or holds a pulse under an empty or missing column or on a solved bed, or a best that doesn't solve its puzzle. One that was forged along with its checksum is set aside only once its puzzle is open.
- Pulses that changed nothing or made an earlier bed don't make a save damaged, since earlier versions counted them. They stay in its count, its dropped attempt and its best.
- While one save can't be read or written, the others are still saved, and "Not saving" shows until all are. A failed write is tried again at the next change, and not on quitting.
- If a save couldn't be read and its puzzle is opened without it, that puzzle isn't saved until the game is started again. One that can be read before then is loaded at the next change. The file that says which puzzle is open is replaced only once it can be read.
- A folder of saves that's removed during a game is made again at the next change, with all my progress. Files that are deleted from it during play aren't restored.
- A second copy loads my saves, but writes nothing until it ends, not even that I had help. It leaves a damaged save where it is, and doesn't mention it.
- A HOME that doesn't begin with `/` counts as unset, just as such an XDG_STATE_HOME does. Saves that an earlier version made under either are neither read nor changed.
