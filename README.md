# Sand in the Spring

A sorting puzzle for the terminal. Pulses of water lift mixed grains, and the heavy ones drop first.
Use them to make a picture of bands, or to bring garnets to the surface.

    stet build
    tmp/main        # starts at the first puzzle
    tmp/main 12     # starts at puzzle 12

It needs a terminal of at least 80 by 24, and can be played without color.

## How to play

      1  ▐•••▌
      3  ↑• •↑      The dots are a grain's weight.
      6  ↑•••↑      The numbers are the force that's left.
           ▲

Choose a vent and a strength from 1 to 5. Each step of strength is a force of 3. A grain rises if the
force left after the grains beneath it is enough for its weight, and the others sink to the floor.
The lifted grains drop heaviest first, taking turns: straight down, one column left, one column right.

Each puzzle is made by running hidden pulses, and their number is its par.

| Key | What it does |
|-|-|
| ← → or a digit | Choose a vent |
| ↑ ↓ | Choose a strength |
| Space or Enter | Send the pulse |
| u, x | Undo a pulse, or start over |
| r | Replay your pulses slowly: ← → step, ↑ ↓ choose a pulse, Space pauses, Esc goes back |
| h, s | Get a hint, or watch the hidden pulses in the same kind of replay |
| n, p | Go to the next or the previous puzzle |
| ?, q | Read the rules, or quit |

## What you can rely on

**Proved,** for every bed and pulse:
- No grain is lost, added or recolored, however many pulses are sent or undone.
- The same pulse on the same bed always settles the same way.
- A grain above the vent rises if, and only if, the force left after those beneath it is enough for its weight. All other grains keep their column and their order.
- A pulse never lays a grain on a lighter one that rose with it, beyond the vent's neighbors, or above the rim.
- Undoing a pulse gives back exactly the bed that was there before it.
- Opening, playing, stepping and closing a replay don't change the game.

**Checked each time a puzzle is made:** its hidden pulses solve it, and it isn't solved before the last of them. It's proved that every puzzle has passed this check.

**Only tested:**
- Which of the three columns each grain lands on, and the order of equal weights. These are compared with a plain model.
- That every number gives a puzzle, and always the same one.
- That a replay has every grain in every shot, and ends as the pulse did.
- The forecast, hints, stars, keys and all that's drawn.
