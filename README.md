# Sand in the Spring

This is a sorting puzzle for the terminal. You send pulses of water up through a bed of mixed grains, and the
heavy ones drop first. Your goal is to make a picture of bands, or to bring garnets to the surface.

Build it with the Stet toolchain, and then start it:

    stet build
    tmp/main        # starts at the puzzle that was open last, or else the first
    tmp/main 12     # starts at puzzle 12

It needs a terminal of at least 80 by 24, and can be played without color.

## Your first pulse

With no saves, run `tmp/main 1`. Press ↑ to raise the strength to 2, and the bed looks like the one on the left.
Press Space to send the pulse, and it settles into the one on the right.

    ░░░░░     ▐•••▌     ░░░░░        ░░░░░               ░░░░░
    ░░░░░     ▐ • ▌     ░░░░░        ░░░░░               ░░░░░
      1       ▐•••▌     ░░░░░        ░░░░░     ▐•••▌     ░░░░░
      2       ↑ • ↑     ░░░░░          2       ▐•••▌     ░░░░░
      5       ↑•••↑     ░░░░░          3       ↑ • ↑     ░░░░░
      6       ↑ • ↑     ░░░░░          6  ▐ • ▌↑•••↑▐ • ▌░░░░░
    ░░░░░░ △ ░░ ▲ ░░ △ ░░░░░░        ░░░░░░ △ ░░ ▲ ░░ △ ░░░░░░

The dots on a grain are its weight, and ▲ is the vent that you've chosen. Arrows mark the grains that the next
pulse would lift, and the numbers are the force that's left for each. Press u to take your pulse back, or q to quit.

## How to play

Choose a vent and a strength from 1 to 5. Each step of strength is a force of 3. A grain rises if the
force left after the grains beneath it is enough for its weight, and the others sink to the floor.
The lifted grains drop heaviest first, taking turns: straight down, one column left, one column right.
A rising grain covers the face of each grain that it passes. That place then has shaded edges, as in `▒• •▒`.

| Key | What it does |
|-|-|
| ← → or a digit | Choose a vent |
| ↑ ↓ | Choose a strength |
| Space or Enter | Send the pulse |
| u, x | Undo, or start over |
| r | Replay your pulses slowly: ← → step, ↑ ↓ choose a pulse, Space pauses, Esc goes back |
| b | Replay your best solution |
| h, s | Get a hint, or watch the hidden pulses in the same kind of replay |
| n, p | Go to the next or the previous puzzle |
| l | List the puzzles: ↑ ↓ select, ← → turn the page, Enter opens, Esc goes back |
| ?, q | Read the rules, or quit |

Each puzzle is made by running hidden pulses, and their number is its par. Par can sometimes be beaten.
Par or better earns three stars, up to two over earns two, and any other solution earns one.
There's no limit on pulses. Undoing, hints and watching the hidden pulses cost no stars.

Your best on a puzzle is your solution with the fewest pulses. It's marked "with help" if you set it
after a hint on that puzzle, or after watching its hidden pulses.

A pulse that gets you nowhere is refused, and isn't counted: one that would lift nothing, change nothing, or make
a bed that you've had in this attempt. For the last, you're told how many to undo to get back to it. A few puzzles,
such as 43, have hidden pulses that go round in a circle. Sent exactly as they are from the first bed, those all count, as they do in par.
You're then warned, and told how many to undo to get back to the first time that you had that bed.

If your bed can be solved in three counted pulses or fewer, a hint aims the first pulse of a shortest solution.
It looks no further than three. Otherwise it aims the next hidden pulse, or says how many to undo to rejoin them.

After you start over, u brings back the whole attempt, until you send a counted pulse on that puzzle.
Then the attempt is gone, even if you undo that pulse. Each puzzle keeps its own.

## Your progress

The game remembers which puzzle is open. For each puzzle it keeps your pulses, your best, any attempt that u could
bring back, and whether you've had help.
Every change is saved at once, in `$XDG_STATE_HOME/sand`, or in `~/.local/state/sand` if that isn't set.
A value that doesn't begin with `/`, such as `rel` or an unexpanded `~/.state`, counts as unset.

**To erase your progress,** quit the game and remove that folder:

    case "$XDG_STATE_HOME" in
      /*) rm -r "$XDG_STATE_HOME/sand" ;;
      *) rm -r "$HOME/.local/state/sand" ;;
    esac

To erase just puzzle 12, quit and remove the file `puzzle-12` there.

A damaged save is kept under a name such as `puzzle-12.damaged-1`, and its puzzle starts afresh.
The game says so when it sets one aside, and waits to do that until the terminal is large enough.
"Not saving" means that a save can't be read or written, that there's no folder for them, or that
another copy of the game was running when this one started. You can still play.

## What you can rely on

**These are proved,** for every bed, pulse and puzzle number:
- No grain is ever lost, added or recolored, and the same pulse on the same bed always settles the same way.
- Grains rise, drop and land by the rules above.
- Undo gives back exactly the bed that you had, and undoing a start over gives back your whole attempt.
- A refused pulse leaves your game as it was, and a pulse that would solve the puzzle is never refused.
- A pulse that would make a bed that this attempt has had is refused or gives a warning. Any undos named lead to that bed.
- Following the hints always solves the puzzle. A promised finish takes exactly as many pulses as the hint says, and no fewer would do without undoing.
- The best on a puzzle that you've opened really solves it, and never gets worse while the game runs.
- Playing one puzzle never changes another. A replay changes no game, except that watching the hidden pulses counts as help.
- Whatever a save holds, you never get a bed that pulses couldn't reach.

The proofs assume that there's enough memory and stack. They stop short of the keyboard, the screen and the disk.

**Two things are checked as the game runs.** Each puzzle is checked as it's made, so that its hidden pulses solve it and
it doesn't start out solved. Each save has its checksum checked at the start, and its pulses when you open its puzzle.

**These are only tested:**
- Each key does what the table says, and the screen shows the right grains, messages, stars, replays and list.
- No two kinds of grain look alike, with or without color.
- Your progress reaches the disk, and killing the game loses at most your last key's change.
- A damaged save is kept, one that can't be read isn't overwritten, and a second copy of the game doesn't save.
- A number keeps its puzzle from one version to the next.
- The game stays quick with 1,000 puzzles played, or 10,000 pulses on one.

To run the proofs and the tests yourself, use `stet prove --thorough` and `stet test --thorough --scripts`.
