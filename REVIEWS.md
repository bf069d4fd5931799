# Reviews

## 2027-01-08, at ceb90e6

A pulse is written vent/strength. Each case starts with no saves, and was seen in the built program.

### What was tried
- 11,400 random moves on a terminal, with 440 kills and restarts, against a separate model of the rules in NOTES.md. Beds, counts, refusals, hints, bests and the list's totals all agreed.
- Puzzles 1 to 10,000 and the last 30. Each is solved by its hidden pulses and no sooner, and has the title and par that the list gives.
- A save cut at every length, doubled, forged, copied to another number, replaced during play, or reached by a link. Odd folder names, a removed folder, failing writes and a second copy.
- An old save of 10,000 pulses, 1,000 puzzles played in one sitting, bad arguments, no terminal, and resizing.

### Bugs
1. **A circle of hidden pulses costs stars, with no warning.**
   - Input: open puzzle 43 and press Space three times, without moving the aim from 4/1. The third makes the first bed again. Then send 7/1, 4/3, 7/3, 2/3, 2/3 and 5/4.
   - Right answer: the circle costs no stars. The ticket has the third pulse refused with "You've had that bed. Undo 2 to get back to it." NOTES.md makes an exception for hidden pulses, but says that it "costs no stars". Those six pulses alone earn three.
   - What it did: counted all three with no message, and ended with "Solved in 9 pulses!" and two stars. With 4/3, 7/1, 7/1, 7/1, 7/3, 2/3, 2/3 and 5/4 after the circle, three stars become one. Of the puzzles tried, 95 have a circle. This bears on the open question in NOTES.md.
2. **"New best!" is never said if Space, Enter or h skips its pulse.** This is minor, since the best is kept.
   - Input: solve puzzle 1 by 2/1 and 2/4, and press x. Send 2/4, and press Space again while the grains are moving.
   - Right answer: "New best!". NOTES.md says that it still shows after a key skips the pulse, "unless that key leaves the solution", and these keys don't.
   - What it did: said only "The spring is at rest. To play this one again, press u or x."

### For the owner to decide
- **Should a hint mention an undo that beats its finish?** On puzzle 4, send 3/5, 2/1, 2/1 and 2/1. The hint says "You can finish in 3 pulses", and following it takes 7 in all, for one star. After one undo, 1/3 solves it in 4, for two stars. Rule 11's "no fewer would do" holds only without undoing.
- **Should quitting try a failed write again?** Solve puzzle 4 while writes fail, let them work again, and press q. The solution and its best are lost, since a write is retried only at the next change. "Not saving" does show until the end.
- **Should the game notice saves that vanish during play?** Solve puzzle 4, open puzzle 5, and delete the files in the folder of saves, but not the folder. Send a pulse and quit. "Not saving" never shows, yet the game reopens at puzzle 1, and puzzle 4's best is gone. If the folder itself is removed, everything is written again.
- **Should a save that's a symbolic link work?** If `puzzle-4` links to a good save outside the folder, the puzzle opens with no progress and "Not saving". Linking the whole folder works.
- **Does a repeated puzzle matter?** README.md allows for it, and 3526 and 4106 do have the same bed and goal. They're the only such pair among those tried.

## 2027-01-08, a second review, at 67f7f4e

This looked where the first didn't. The code is the same, so its two bugs stand. Each case starts with no saves, and was seen in the built program.

### What was tried
- 920 replayed pulses, 549 of them on a bed with a full column, stepped forward and back without color. Each began and ended on the beds that a separate model gave. Every grain showed in every shot, except as in the first question below.
- Terminals with no color, 16 colors and 256, of up to 1,000 by 1,000. Pasted text, function and keypad keys, Esc followed at once by another key, and a byte that isn't UTF-8.
- Ctrl-Z and resuming, Ctrl-C, and four signals or closing the terminal while grains move. No pulse was lost, and no copy was left running.
- A save written by the version before the ticket, a backup put back before and during play, and the folder moved away and back.
- Hints partway round a hidden circle, and a search of 9,500 puzzles for a picture of par 5 or more that two pulses solve. There was none.
- An attempt of 2,000 typed pulses, with its replay, undo and hint, and 36,000 steps in one replay. Keys stayed quick, and memory stayed at about 10 MB or less.

### Bugs
1. **A damaged save can be set aside with no message, ever.** This is minor, since its bytes are kept.
   - Input: solve puzzle 4 by 1/1 and 3/5, quit, and overwrite `puzzle-4` with the word "sand". Start in a terminal of 80 by 23, and press q, as it suggests. Start again at 80 by 24.
   - Right answer: one of the two runs says "A damaged save was set aside." The ticket that added saves (386eaca) asks for that, and NOTES.md says that the game waits while the terminal is too small.
   - What it did: the first run renamed the save, and showed only "Enlarge the terminal". The second showed puzzle 4 with no pulses, no best and the usual welcome. Enlarging the first terminal, in place of quitting, does show the message.

### For the owner to decide
- **Should a rising grain hide the one that it passes, when there's no color?** With NO_COLOR=1, send 4/1 on puzzle 3, press r, and step forward. For one shot each, two chalks and a shell look exactly like amber at rest, `▐• •▌`, so a grain seems lost or recolored. Only the color of the edges would tell them apart. About one shot in 13 of those tried hid a grain.
- **Should a relative XDG_STATE_HOME be ignored,** as the XDG convention has it? Set it to `rel`, or to `~/.state` in quotes, send a pulse on puzzle 4, and start again from another folder. It opens puzzle 1, with no progress and no warning. The second value also makes a folder named `~` wherever the game is started.
- **Should a second Enter be able to end a dropped attempt?** On puzzle 4, send 1/1, and press x, l and Enter twice. The first Enter opens the puzzle and the second sends a counted pulse, so u no longer brings the attempt back.
- **Should help in a second copy count?** Open puzzle 4 in two copies, press s in the second, and solve it in the first. The best isn't marked "with help".
- **Does it matter that many puzzles share a short solution?** 3/2, 7/3, 2/5 and 5/5 solve puzzles 71, 97 and 152, each of par 8. By the model, they solve 69 of par 8 among the first 10,000.
