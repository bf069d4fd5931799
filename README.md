# Sand in the Spring

A sorting puzzle for the terminal. Pulses of water lift mixed grains, and the heavy ones drop first.
Use them to make a picture of bands, or to bring garnets to the surface.

    stet build
    tmp/main        # starts at the puzzle that was open last, or else the first
    tmp/main 12     # starts at puzzle 12

It needs a terminal of at least 80 by 24, and can be played without color.

## How to play

      1  ▐•••▌
      3  ↑• •↑      The dots are a grain's weight.
      6  ↑•••↑      The numbers are the force that's left.
           ▲

Choose a vent and a strength from 1 to 5. Each step of strength is a force of 3. A grain rises if the
force left after the grains beneath it is enough for its weight, and the others sink to the floor.
The lifted grains drop heaviest first, taking turns: straight down, one column left, one column right.
A rising grain covers the face of each grain that it passes. That place then has shaded edges, as in `▒• •▒`.

Each puzzle is made by running hidden pulses, and their number is its par. Par can sometimes be beaten.

A pulse that gets you nowhere is refused, and isn't counted: one that would lift nothing, change nothing, or make
a bed that you've had in this attempt. For the last, you're told how many to undo to get back to it. A few puzzles,
such as 43, have hidden pulses that go round in a circle. Sent exactly as they are from the first bed, those all count, as they do in par.
You're then warned, and told how many to undo to get back to the first time that you had that bed.

If your bed can be solved in three counted pulses or fewer, a hint aims the first pulse of a shortest solution.
It looks no further than three. Otherwise it aims the next hidden pulse, or says how many to undo to rejoin them.

After you start over, u brings back the whole attempt, until you send a counted pulse on that puzzle.
Then the attempt is gone, even if you undo that pulse. Each puzzle keeps its own.

| Key | What it does |
|-|-|
| ← → or a digit | Choose a vent |
| ↑ ↓ | Choose a strength |
| Space or Enter | Send the pulse |
| u, x | Undo, or start over |
| r | Replay your pulses slowly: ← → step, ↑ ↓ choose a pulse, Space pauses, Esc goes back |
| b | Replay your best solution |
| h, s | Get a hint, or watch the hidden pulses in the same kind of replay |
| n, p | Go to the next or the previous puzzle |
| l | List the puzzles: ↑ ↓ select, ← → turn the page, Enter opens, Esc goes back |
| ?, q | Read the rules, or quit |

Your best on a puzzle is your solution with the fewest pulses. It's marked "with help" if you set it
after a hint on that puzzle, or after watching its hidden pulses.

## Your progress

Every change is saved at once, in `$XDG_STATE_HOME/sand`, or in `~/.local/state/sand` if that isn't set.
A value that doesn't begin with `/`, such as `rel` or an unexpanded `~/.state`, counts as unset.

**To erase your progress,** quit the game and remove that folder:

    case "$XDG_STATE_HOME" in
      /*) rm -r "$XDG_STATE_HOME/sand" ;;
      *) rm -r "$HOME/.local/state/sand" ;;
    esac

To erase just puzzle 12, quit and remove the file `puzzle-12` there.

A damaged save is kept under a name such as `puzzle-12.damaged-1`, and its puzzle starts afresh.
The game says so when it sets one aside, and waits to do that until the terminal is large enough.
"Not saving" means that a save can't be read or written, that there's no folder for them, or that
another copy of the game was running when this one started. You can still play.

## What you can rely on

**Proved,** for every bed, pulse and puzzle number:

*Pulses*
- No grain is lost, added or recolored, however many pulses are sent or undone.
- The same pulse on the same bed always settles the same way.
- A grain above the vent rises if, and only if, the force left after those beneath it is enough for its weight. All other grains keep their column and their order.
- The lifted grains drop heaviest first, and among equals lowest first. They land straight down, left and right in turn, and one that meets a bank or a full column slides back. The forecast lists the same grains and columns.
- A pulse never lays a grain on a lighter one that rose with it, beyond the vent's neighbors, or above the rim.

*Play*
- Undoing a pulse gives back exactly the beds and pulses that there were before it. A best that it set stays.
- Starting over gives back the first bed, and undoing that gives back exactly the game that there was. With no pulses, starting over changes nothing.
- An attempt that was dropped by starting over is kept until it's brought back, or a counted pulse is sent on that puzzle.
- A puzzle's bed, pulses and dropped attempt are as they were left, whatever is played on other puzzles in between. One that's opened for the first time is its number's puzzle, as it was saved, or else with no pulses.
- Any vent and strength can be aimed. Aiming, hints, the rules, replays and browsing the list don't change the game, except to record help.

*Refusals*
- A pulse is refused if, and only if, the puzzle is solved, its column is empty, or it would make this bed or an earlier one of this attempt. The one exception is the next hidden pulse, when your attempt is exactly the hidden pulses before it.
- A pulse that's counted by that exception leaves your count within par at that moment. It can still cost you stars, if you then finish another way.
- A pulse that would solve the puzzle is never refused.
- A refused pulse changes nothing but the message. Your game, dropped attempt, record of help and aim stay as they were, and no grains move.
- The reason that's given is true. If several apply, a solved puzzle comes first, and an empty column next.
- When a refusal says to undo N, that gives exactly the bed that the pulse would have made, and no fewer undos do.
- A counted pulse gives the warning if, and only if, it makes a bed that this attempt has had. The undos that it names lead back to the first time that you had that bed, and a warning never stays once it's untrue.

*Bests*
- An opened puzzle's best is a run of pulses that you could have sent from its first bed, in this version or an earlier one, and that solves it. While the game runs, nothing that you do in it removes that best or makes it longer.
- A solution becomes the best unless an earlier one was as short. It's marked "with help" if, and only if, help had been recorded on that puzzle by then.
- Once a pulse has earned "New best!", the message outlasts skipping that pulse, and whatever that key goes on to do, unless it leaves the solution.
- A hint that's given, or opening the hidden pulses, is recorded as help. A refused hint isn't. Nor is ordinary play, such as sending a counted pulse, but that's only tested.

*Saves*
- Any game that's turned into the bytes of a save and read back is exactly as it was: its pulses, dropped attempt, best and use of help. Getting those bytes to the disk and back is only tested.
- Whatever a save holds, every bed that you get is reached from the first by pulses that had grains to lift, on an unsolved bed. Pulses that got nowhere are accepted in a save, since earlier versions counted them.
- Once a copy of the game has noted that another is running, it never writes or renames a save. That it does note this is only tested.
- No save is set aside until the game has noted that the terminal is large enough. When it notes that, and that the screen then gives the news, are only tested.

*Hints*
- On an unsolved bed, a hint offers a finish if, and only if, there's one in three counted pulses or fewer. It aims the leftmost pulse, and then the weakest, that begins a shortest one.
- When it offers a finish in N pulses, following the hints solves the puzzle in exactly N, and no fewer would do without undoing.
- Otherwise it gives the fewest undos to a bed that a hidden pulse was run on, or aims that pulse if you're already there. If the pulse would be refused, it gives the fewest undos to the bed that the pulse would make.
- Following the hints from any bed that you can reach solves the puzzle, and none of their pulses is refused.

*Replays*
- A pulse is shown as a film of still shots. A replay shows only the films of this game's played, hidden or best pulses, each on the bed that it was sent on.
- Sending a pulse shows that pulse. Your replay opens at your latest, and those of your best and the hidden pulses at the first.
- Choosing a pulse plays it from its start, and asking for one before the first or after the last changes nothing.
- A film starts with the bed before its pulse, ends with the bed after it, and has every grain in every shot. Making one never hangs or panics.

*Puzzles*
- Every number gives a puzzle, without hanging or panicking.
- A player who sends a puzzle's hidden pulses is never refused, and solves it with three stars. That rests on the check below.

The proofs stop short of the terminal. They cover the actions that the keys call and the shots that the screen is given.
They assume that there's enough memory, and enough stack for a search that goes five pulses deep.

**Checked each time a puzzle is made:** each of its hidden pulses has grains to lift, they solve it, and it isn't solved before the last of them. It's proved that every puzzle has passed this check.

**Checked each time a save is used:** its checksum, at the start, and that its pulses could have been played and its best solves the puzzle, when that's opened. Until then the list relies on the checksum, so it would count a best that was forged along with one.

**Only tested:**
- That each change reaches the disk before it's shown, and that a kill loses at most the last key's. The program is run on a simulated machine, with kills, power cuts, and full or failing disks.
- That a damaged save is set aside, that one which couldn't be read isn't overwritten, that a second copy finds the lock, and when "Not saving" shows.
- What the list shows, including its titles, pars and totals, and which pulses earn "New best!".
- That starting and paging through the list are quick with 1,000 puzzles played.
- Which action each key calls. Generated moves are typed, and the screen is compared with a plain model of the game.
- All that's drawn. Tests read the grains back from the screen by face and color, and check every screen of a replay, with its caption and the goal's ticks, against a plain telling of the pulse.
- That the game waits while the terminal is too small.
- Where the grains are in the middle of a film, the order in which a replay shows its shots, where a step leads, and its pace, including that a paused one stands still.
- What each kind of grain weighs, and that it has a face and a color of its own, with 16 colors, 256 or more.
- That without color, no shot makes a resting grain look like another kind, or a place that two grains share look like one.
- That a number keeps its puzzle from one version to the next. Three hundred numbers are pinned: the first 150, the last 50, and two runs between.
- How long a puzzle takes to make, and that making it succeeds. If it didn't, the number would get puzzle 2 or 3. Two numbers can also come to the same bed and goal by chance, as 3526 and 4106 do.
- What a hint, a refusal or a warning says on the screen, and which keys leave a warning there. That hints and refusals come quickly on the widest beds and after 10,000 pulses.
- The stars for solutions other than the hidden one.
