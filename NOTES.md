# Notes

## Open questions
None.

## Rules that must always hold
1. No grain is ever lost, added or recolored.
2. The same pulse on the same bed always settles the same way.
3. A grain rises only if the force left after the grains beneath it is enough for its weight.
4. Heavy grains drop first: a pulse never lays a grain on a lighter one that rose with it.
5. Every puzzle can be solved by its hidden pulses, and none starts out solved.
6. A replay shows what really happened, and changes nothing.
7. Undo gives me back exactly the bed that I had.
8. Every number gives a puzzle, and always the same one, since it's my only way back to it.
9. A puzzle's bed and pulses stay as I left them until the program ends, whether or not the game is saving.
10. No two kinds of grain look alike, with or without color, however few colors the terminal has.
11. When a hint says that I can finish in N pulses, following the hints solves the puzzle in exactly N, and no fewer would do.
12. Following the hints from any bed that I can reach solves the puzzle.
13. If I have pulses, x and then u gives me back exactly the game that I had.
14. While the game is saving, starting again gives me back every puzzle exactly as I left it. Killing it at any moment loses at most the last key's change.
15. A best always really solves its puzzle, and never gets worse. The owner has settled that a checksum is enough for the list: a best that was forged along with its checksum may count there until its puzzle is opened.
16. Whatever a save holds, I never get a bed that pulses couldn't reach.
17. A save that couldn't be read is never overwritten, and a damaged one is kept unchanged.
18. A refused pulse leaves my game exactly as it was.
19. When a refusal tells me to undo N, doing so gives exactly the bed that the pulse would have made.
20. No pulse takes me round in a circle unannounced: it's refused, or I'm warned, and the undos named give exactly that bed.
21. However few colors I have, no shot makes a resting grain look like another kind at rest.
22. A terminal that's too small never costs me the news of a damaged save.

## Other rules
- Rising grains pass through those that stay, which sink to the floor in their old order.
- A place that a moving grain shares with a resting one never looks like a single grain, whether resting, moving or aimed at. The moving grain's face stays visible.
- A garnet is heavy.
- Among lifted grains of one weight, the lowest drops first.
- A column holds ten grains. A grain that spills against a full column or a bank slides back to the vent's column, and has still used its turn.
- A picture is matched by color, and not just by weight.
- Every third puzzle has garnets, from one to three of them. All have to be on top of their columns at once.
- Puzzles grow to seven columns, and to a par of eight for pictures and five for garnets. None is locked. Puzzles may repeat, or share a solution.
- Par is the number of hidden pulses, even where some of them go round in a circle, as in puzzle 43.
- There's no limit on pulses. Par or better earns three stars, up to two over earns two, and any other solution one.
- A hint never aims a pulse that would be refused, and its finishes use only pulses that would be counted. If the next hidden pulse would be refused, it says how many to undo to get to the bed that this would make, even straight after another hint to undo.
- If several pulses begin a shortest finish, a hint takes the leftmost vent, and then the lowest strength. It doesn't weigh undoing against a finish.
- Undo, hints and watching the hidden pulses cost no stars.
- A puzzle's best is my solution with the fewest pulses, and a tie keeps the earlier one. Undo and starting over never remove it.
- A pulse that beats an earlier best says "New best!". A first solution doesn't.
- A best is marked "with help" if I'd had a hint or opened the hidden pulses on that puzzle before I set it. A refused hint isn't help.
- The list opens with the open puzzle selected, in pages of 15. ↑ and ↓ move by one, and ← and → by 15, or as far as the first or last puzzle. Once Enter has opened a puzzle, another Enter sends a pulse.
- A row says "under par" if its best beats par, and "in progress" if it has pulses and its bed is unsolved. The totals count every best, on any page.
- A pulse is refused, and isn't counted, if the puzzle is solved, its column is empty, it would leave the bed as it is, or it would make an earlier bed of this attempt. The first of these that applies gives the message, and the last says the fewest undos that get to that bed.
- The next hidden pulse is always counted while my attempt is exactly the hidden pulses before it. If it makes a bed that this attempt has had, it says "That counts, but you've had this bed. Undo 3 to have it in fewer pulses." The number goes back to the first time. The warning isn't help.
- That warning shows once the grains settle or a key skips them, unless that key changes my game, leaves the bed or has its own message. If the key opens a replay, the rules or the list, the warning waits until I'm back.
- Beds are the same if every column has the same colors in the same order. This attempt's beds are the first one and those after each pulse in my count, and not those that I've undone or left by starting over.
- A refusal shows no moving grains, keeps my aim and any dropped attempt, and isn't help.
- With no pulses played, x does nothing. Like any key, it clears the last message.
- A key pressed while a pulse is settling skips to the end, and then does what it usually does. "New best!" then still shows, unless that key leaves the solution. It takes the place of the refusal that Space, Enter or h would get, and waits while a replay, the rules or the list is open.
- In a replay, ↑ and ↓ play the earlier or later pulse from its start. If there's none, they change nothing, whether it's paused or playing.
- While the terminal is too small, the game waits: nothing moves, and the only key that works is q.
- Opening a puzzle, or coming back to one, aims at its middle vent with a strength of 1. Leaving the list by Esc keeps the aim.
- The heading leaves out the game's name when a long number needs the room.
- Each puzzle's pulses, dropped attempt, best and use of help are saved as they change, and so is which puzzle is open. The aim isn't.
- A save is damaged if it's unreadable as one, or holds pulses that couldn't have been played or a best that doesn't solve its puzzle. What it held starts afresh.
- A damaged save stays where it is until the terminal is large enough, in that run or a later one. The first such screen says "A damaged save was set aside." One that was forged along with its checksum also waits for its puzzle to be open.
- Damage that's found during play is announced at once, even while grains move or in a replay. If there's another message too, both show, in place of the forecast or "Press n for the next puzzle."
- Pulses that got nowhere don't make a save damaged, since earlier versions counted them. They stay in its count, its dropped attempt and its best.
- "Not saving" shows for as long as any save can't be read or written, or there's no folder for them. A failed write is tried again at the next change, and not on quitting. A save needn't work as a link.
- While one save can't be read or written, the others are still saved.
- If a save couldn't be read and its puzzle is opened without it, that puzzle isn't saved until the game is started again. One that can be read before then is loaded at the next change. The note of which puzzle is open is replaced only once it can be read.
- A folder of saves that's removed during a game is made again at the next change, with all my progress. Files that are deleted from it during play aren't restored.
- A second copy loads my saves, but writes nothing and shows "Not saving" until it ends. It leaves a damaged save where it is, and doesn't mention it. Help that's taken there isn't recorded.
- A HOME that doesn't begin with `/` counts as unset, just as such an XDG_STATE_HOME does. Saves that an earlier version made under either are neither read nor changed.
- If 200 tries made no puzzle for a number, it would get puzzle 2, or puzzle 3 in place of one with garnets, though the list would give the title and par that were meant. No such number is known.
