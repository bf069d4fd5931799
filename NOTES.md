# Notes

## Open questions
None.

## Rules that must always hold
1. No grain is ever lost, added or recolored.
2. The same pulse on the same bed always settles the same way.
3. A grain rises only if the force left after the grains beneath it is enough for its weight.
4. Heavy grains drop first: a pulse never lays a grain on a lighter one that rose with it.
5. Every puzzle can be solved by its hidden pulses, and none starts out solved.
6. A replay shows what really happened, and changes nothing.
7. Undo gives me back exactly the bed that I had.
8. Every number gives a puzzle, and always the same one, since it's my only way back to it.
9. A puzzle's bed and pulses stay as I left them until the program ends.
10. No two kinds of grain look alike, with or without color, however few colors the terminal has.
11. When a hint says that I can finish in N pulses, following the hints solves the puzzle in exactly N, and no fewer would do.
12. Following the hints from any bed that I can reach solves the puzzle.
13. If I have pulses, x and then u gives me back exactly the game that I had.

## Other rules
- Rising grains pass through those that stay, which sink to the floor in their old order.
- A garnet is heavy.
- Among lifted grains of one weight, the lowest drops first.
- A column holds ten grains. A grain that spills against a full column or a bank slides back to the vent's column, and has still used its turn.
- A picture is matched by color, and not just by weight.
- Every third puzzle has garnets, from one to three of them. All have to be on top of their columns at once.
- Puzzles grow to seven columns, and to a par of eight for pictures and five for garnets. None is locked.
- Par is the number of hidden pulses, even where some of them go round in a circle, as in puzzle 43.
- There's no limit on pulses. Par or better earns three stars, up to two over earns two, and any other solution one.
- If several pulses begin a shortest finish, a hint takes the leftmost vent, and then the lowest strength.
- Undo, hints and watching the hidden pulses cost nothing.
- A pulse under an empty column, or on a solved puzzle, is refused and isn't counted.
- With no pulses played, x does nothing. Like any key, it clears the last message.
- A key pressed while a pulse is settling skips to the end, and then does what it usually does.
- In a replay, ↑ and ↓ play the earlier or later pulse from its start. If there's none, they change nothing, whether it's paused or playing.
- While the terminal is too small, the game waits: nothing moves, and the only key that works is q.
- Opening a puzzle, or coming back to one, aims at its middle vent with a strength of 1.
- Nothing is saved between runs, for now.
- If 200 tries made no puzzle for a number, it would get puzzle 2, or puzzle 3 in place of one with garnets. No such number is known.
