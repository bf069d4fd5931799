# Notes

## Open questions
- The force is spent from the bottom of a column up, so it's the lowest grains that rise. The spec doesn't say what becomes of those above them. Here the rising grains pass through them, and they sink to the floor in their old order.
- The spec gives three weights, and doesn't say what a garnet weighs. Here it's heavy.
- The spec doesn't ask for progress to be kept, so nothing is saved.

## Rules that must always hold
1. No grain is ever lost, added or recolored.
2. The same pulse on the same bed always settles the same way.
3. A grain rises only if the force left after the grains beneath it is enough for its weight.
4. Heavy grains drop first: a pulse never lays a grain on a lighter one that rose with it.
5. Every puzzle can be solved by its hidden pulses, and none starts out solved.
6. A replay shows what really happened, and changes nothing.
7. Undo gives me back exactly the bed that I had.
