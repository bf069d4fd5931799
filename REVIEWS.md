# Reviews

## 2027-01-08, at ceb90e6

A pulse is written vent/strength. Each case starts with no saves, and was seen in the built program.

### What was tried
- 11,400 random moves on a terminal, with 440 kills and restarts, against a separate model of the rules in NOTES.md. Beds, counts, refusals, hints, bests and the list's totals all agreed.
- Puzzles 1 to 10,000 and the last 30. Each is solved by its hidden pulses and no sooner, and has the title and par that the list gives.
- A save cut at every length, doubled, forged, copied to another number, replaced during play, or reached by a link. Odd folder names, a removed folder, failing writes and a second copy.
- An old save of 10,000 pulses, 1,000 puzzles played in one sitting, bad arguments, no terminal, and resizing.

### Bugs
1. **A circle of hidden pulses costs stars, with no warning.**
   - Input: open puzzle 43 and press Space three times, without moving the aim from 4/1. The third makes the first bed again. Then send 7/1, 4/3, 7/3, 2/3, 2/3 and 5/4.
   - Right answer: the circle costs no stars. The ticket has the third pulse refused with "You've had that bed. Undo 2 to get back to it." NOTES.md makes an exception for hidden pulses, but says that it "costs no stars". Those six pulses alone earn three.
   - What it did: counted all three with no message, and ended with "Solved in 9 pulses!" and two stars. With 4/3, 7/1, 7/1, 7/1, 7/3, 2/3, 2/3 and 5/4 after the circle, three stars become one. Of the puzzles tried, 95 have a circle. This bears on the open question in NOTES.md.
2. **"New best!" is never said if Space, Enter or h skips its pulse.** This is minor, since the best is kept.
   - Input: solve puzzle 1 by 2/1 and 2/4, and press x. Send 2/4, and press Space again while the grains are moving.
   - Right answer: "New best!". NOTES.md says that it still shows after a key skips the pulse, "unless that key leaves the solution", and these keys don't.
   - What it did: said only "The spring is at rest. To play this one again, press u or x."

### For the owner to decide
- **Should a hint mention an undo that beats its finish?** On puzzle 4, send 3/5, 2/1, 2/1 and 2/1. The hint says "You can finish in 3 pulses", and following it takes 7 in all, for one star. After one undo, 1/3 solves it in 4, for two stars. Rule 11's "no fewer would do" holds only without undoing.
- **Should quitting try a failed write again?** Solve puzzle 4 while writes fail, let them work again, and press q. The solution and its best are lost, since a write is retried only at the next change. "Not saving" does show until the end.
- **Should the game notice saves that vanish during play?** Solve puzzle 4, open puzzle 5, and delete the files in the folder of saves, but not the folder. Send a pulse and quit. "Not saving" never shows, yet the game reopens at puzzle 1, and puzzle 4's best is gone. If the folder itself is removed, everything is written again.
- **Should a save that's a symbolic link work?** If `puzzle-4` links to a good save outside the folder, the puzzle opens with no progress and "Not saving". Linking the whole folder works.
- **Does a repeated puzzle matter?** README.md allows for it, and 3526 and 4106 do have the same bed and goal. They're the only such pair among those tried.
