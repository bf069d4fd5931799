# Sand in the Spring

A sorting puzzle for the terminal. Pulses of water lift mixed grains, and the heavy ones drop first.
Use them to make a picture of bands, or to bring garnets to the surface.

    stet build
    tmp/main        # starts at the first puzzle
    tmp/main 12     # starts at puzzle 12

It needs a terminal of at least 80 by 24, and can be played without color.

## How to play

      1  ▐•••▌
      3  ↑• •↑      The dots are a grain's weight.
      6  ↑•••↑      The numbers are the force that's left.
           ▲

Choose a vent and a strength from 1 to 5. Each step of strength is a force of 3. A grain rises if the
force left after the grains beneath it is enough for its weight, and the others sink to the floor.
The lifted grains drop heaviest first, taking turns: straight down, one column left, one column right.

Each puzzle is made by running hidden pulses, and their number is its par. Par can sometimes be beaten.

If your bed can be solved in three pulses or fewer, a hint aims the first pulse of a shortest solution.
It looks no further than three. Otherwise it aims the next hidden pulse, or says how many to undo to rejoin them.

After you start over, u brings back the whole attempt, until you send a counted pulse on that puzzle.
Then the attempt is gone, even if you undo that pulse. Each puzzle keeps its own.

| Key | What it does |
|-|-|
| ← → or a digit | Choose a vent |
| ↑ ↓ | Choose a strength |
| Space or Enter | Send the pulse |
| u, x | Undo, or start over |
| r | Replay your pulses slowly: ← → step, ↑ ↓ choose a pulse, Space pauses, Esc goes back |
| h, s | Get a hint, or watch the hidden pulses in the same kind of replay |
| n, p | Go to the next or the previous puzzle |
| ?, q | Read the rules, or quit |

## What you can rely on

**Proved,** for every bed, pulse and puzzle number:

*Pulses*
- No grain is lost, added or recolored, however many pulses are sent or undone.
- The same pulse on the same bed always settles the same way.
- A grain above the vent rises if, and only if, the force left after those beneath it is enough for its weight. All other grains keep their column and their order.
- The lifted grains drop heaviest first, and among equals lowest first. They land straight down, left and right in turn, and one that meets a bank or a full column slides back. The forecast lists the same grains and columns.
- A pulse never lays a grain on a lighter one that rose with it, beyond the vent's neighbors, or above the rim.

*Play*
- Undoing a pulse gives back exactly the beds and pulses that there were before it.
- Starting over gives back the first bed, and undoing that gives back exactly the game that there was. With no pulses, starting over changes nothing.
- An attempt that was dropped by starting over is kept until it's brought back, or a counted pulse is sent on that puzzle.
- A puzzle's bed, pulses and dropped attempt are as they were left, whatever is played on other puzzles in between. One that's opened for the first time is its number's puzzle, with no pulses.
- Any vent and strength can be aimed. Aiming, hints, the rules and replays don't change the game.

*Hints*
- On an unsolved bed, a hint offers a finish if, and only if, there's one in three pulses or fewer. It aims the leftmost pulse, and then the weakest, that begins a shortest one.
- When it offers a finish in N pulses, following the hints solves the puzzle in exactly N, and no fewer would do.
- Otherwise it says how few pulses to undo to reach a bed that a hidden pulse was run on. If that's none, it aims that pulse.
- Following the hints from any bed that you can reach solves the puzzle, and none of their pulses is refused. The proof assumes that there's enough memory, and stack for a search that goes three pulses deep.

*Replays*
- A replay's shot is always from the film of one of this game's played or hidden pulses, on the bed that it was sent on.
- Sending a pulse shows that pulse. Your replay opens at your latest, and that of the hidden pulses at the first.
- Choosing a pulse plays it from its start, and asking for one before the first or after the last changes nothing.
- A film starts with the bed before its pulse, ends with the bed after it, and has every grain in every shot. Making one never hangs or panics.

*Puzzles*
- Every number gives a puzzle, without hanging or panicking. The proof assumes that there's enough memory, and stack for a search that goes five pulses deep.
- A player who sends a puzzle's hidden pulses is never refused, and solves it with three stars. That rests on the check below.

The proofs stop short of the terminal. They cover the actions that the keys call and the shots that the screen is given.

**Checked each time a puzzle is made:** each of its hidden pulses has grains to lift, they solve it, and it isn't solved before the last of them. It's proved that every puzzle has passed this check.

**Only tested:**
- Which action each key calls. Generated moves are typed, and the screen is compared with a plain model of the game.
- All that's drawn. Tests read the grains back from the screen by face and color, and check every screen of a replay, with its caption and the goal's ticks, against a plain telling of the pulse.
- That the game waits while the terminal is too small.
- Where the grains are in the middle of a film, the order in which a replay shows its shots, where a step leads, and its pace, including that a paused one stands still.
- What each kind of grain weighs, and that it has a face and a color of its own, with 16 colors, 256 or more.
- That a number keeps its puzzle from one version to the next. Three hundred numbers are pinned: the first 150, the last 50, and two runs between.
- That a number doesn't get the spare puzzle for a maker that gives up, and how long making one takes. Two numbers can still come to the same bed and goal by chance.
- What a hint says on the screen, and that it comes quickly on the widest beds.
- The stars for solutions other than the hidden one.
