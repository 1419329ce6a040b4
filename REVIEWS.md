# Reviews

## 2027-01-06, at 7a99d39
I played the built program on a terminal. Moves are written as in a save, where `/` is Enter.

- **Play:** all eight solutions at 80 by 17, the ticket's six cases, a stolen key, Tab at a changed
  deed, and a takeover at midnight. Replaying the whole Clock Tower at 400 by 120 took a second.
- **Random keys:** 600 runs of moves, rewinds, takeovers, Tab, `x` and `t`, in every gallery and at
  five sizes. None panicked, and each unfinished attempt looked the same after a restart.
- **Timing:** Enter, alone or behind other keys, while a playing solution was held up. It never took
  a move that I hadn't seen.
- **Saves:** a file that's removed, emptied or linked, odd names, two copies at once, four signals, a
  closed terminal, and a kill while typing.

I found one bug, in saving, and none in the rules of the game.

### Bug: every win is lost if the save's folder is removed during play
- **Input:** Start without `--save`, in a new home folder, and clear the Cloakroom. With the game
  still running, remove `~/.local/state/timeloop`, which the game made and which holds only the save.
  Clear the Portrait Gallery, press `q`, and start again.
- **Right answer:** Both galleries are cleared. NOTES.md says that if the save file is removed while
  the game runs, "the next save puts back every win that the game knows of", and rule 6 says that a
  cleared gallery is never lost. That's what happens if the file alone is removed.
- **What it did:** Every later save failed. It showed `Not saved: "…/progress.json": no such …`, and
  `q` exited with 1 and `can't save your progress`. At the next start nothing was cleared, and the
  Portrait Gallery was locked.

### For the owner to decide
I saw each of these. Most are deliberate, but each could cost a player something.

1. **Should `q` ask first when progress can't be saved?** With `--save` in a folder that doesn't
   exist, the game starts, shows `Not saved`, and loses every win at `q`. If the save is emptied
   during play, it's left alone as unreadable, so the wins that the game still knows of are lost at
   `q`, and it then won't start until the file is removed.
2. **Should a second takeover of the solution drop my own attempt?** In the Cloakroom, play `>>..^^`,
   watch 2 moves and press Enter, then watch 4 and press Enter. The takes are now `>>^^` and `>>`,
   and mine is gone with no warning. The ticket says so, but it's the natural way to ask for a little
   more of a hint, and rule 8 says that taking over loses nothing.
3. **Should an idle copy of the game overwrite newer work?** Leave one copy in the lobby. In another,
   make 100 moves in the Clock Tower and quit. The first still opens that gallery at turn 0, and one
   wait there replaces the 100 moves, with no warning. NOTES.md says that the later save stays.
4. **Should a rewind be recoverable?** After the Clock Tower solution's first 100 moves, `r` `r`
   drops 64 of them, and neither `u` nor `t` brings them back. `r` is next to `t`.
5. **Should the usual save be allowed to be a link?** If `~/.local/state/timeloop/progress.json` is a
   symbolic link to another folder, as for syncing, the game won't start, and tells the player to
   edit package.stet. Linking the whole folder works, and so does giving a link to `--save`.
6. **Should Enter say why it does nothing after a solution's last move?** The screen reads "Now it's
   your turn" above "Enter take over". Nothing is lost. This is the open question in NOTES.md.
