# Reviews

## 2027-01-06, at 7a99d39
I played the built program on a terminal. Moves are written as in a save, where `/` is Enter.

- **Play:** all eight solutions at 80 by 17, the ticket's six cases, a stolen key, Tab at a changed
  deed, and a takeover at midnight. Replaying the whole Clock Tower at 400 by 120 took a second.
- **Random keys:** 600 runs of moves, rewinds, takeovers, Tab, `x` and `t`, in every gallery and at
  five sizes. None panicked, and each unfinished attempt looked the same after a restart.
- **Timing:** Enter, alone or behind other keys, while a playing solution was held up. It never took
  a move that I hadn't seen.
- **Saves:** a file that's removed, emptied or linked, odd names, two copies at once, four signals, a
  closed terminal, and a kill while typing.

I found one bug, in saving, and none in the rules of the game.

### Bug: every win is lost if the save's folder is removed during play
- **Input:** Start without `--save`, in a new home folder, and clear the Cloakroom. With the game
  still running, remove `~/.local/state/timeloop`, which the game made and which holds only the save.
  Clear the Portrait Gallery, press `q`, and start again.
- **Right answer:** Both galleries are cleared. NOTES.md says that if the save file is removed while
  the game runs, "the next save puts back every win that the game knows of", and rule 6 says that a
  cleared gallery is never lost. That's what happens if the file alone is removed.
- **What it did:** Every later save failed. It showed `Not saved: "…/progress.json": no such …`, and
  `q` exited with 1 and `can't save your progress`. At the next start nothing was cleared, and the
  Portrait Gallery was locked.

### For the owner to decide
I saw each of these. Most are deliberate, but each could cost a player something.

1. **Should `q` ask first when progress can't be saved?** With `--save` in a folder that doesn't
   exist, the game starts, shows `Not saved`, and loses every win at `q`. If the save is emptied
   during play, it's left alone as unreadable, so the wins that the game still knows of are lost at
   `q`, and it then won't start until the file is removed.
2. **Should a second takeover of the solution drop my own attempt?** In the Cloakroom, play `>>..^^`,
   watch 2 moves and press Enter, then watch 4 and press Enter. The takes are now `>>^^` and `>>`,
   and mine is gone with no warning. The ticket says so, but it's the natural way to ask for a little
   more of a hint, and rule 8 says that taking over loses nothing.
3. **Should an idle copy of the game overwrite newer work?** Leave one copy in the lobby. In another,
   make 100 moves in the Clock Tower and quit. The first still opens that gallery at turn 0, and one
   wait there replaces the 100 moves, with no warning. NOTES.md says that the later save stays.
4. **Should a rewind be recoverable?** After the Clock Tower solution's first 100 moves, `r` `r`
   drops 64 of them, and neither `u` nor `t` brings them back. `r` is next to `t`.
5. **Should the usual save be allowed to be a link?** If `~/.local/state/timeloop/progress.json` is a
   symbolic link to another folder, as for syncing, the game won't start, and tells the player to
   edit package.stet. Linking the whole folder works, and so does giving a link to `--save`.
6. **Should Enter say why it does nothing after a solution's last move?** The screen reads "Now it's
   your turn" above "Enter take over". Nothing is lost. This is the open question in NOTES.md.

## 2027-01-06, at 85ab596
I played the built program on a terminal, and looked where the review above didn't. The code hasn't
changed since, so its bug and its questions still stand.

- **Guards:** I searched random play in every gallery with a throwaway model, for guards who pace or
  go the wrong way, and tried such cases in the game. I also set whistles against cameras.
- **Tab:** 160 attempts that branch from the solutions, each taken over at a random loop and turn.
  Tab repeated every one.
- **The terminal:** other terminals' codes for keys, a paste, bad UTF-8, keys typed behind the help,
  Ctrl-Z, no color, pipes, and resizing six screens down to 1 by 1 and back.
- **Saves:** one that's cut short, doubled, from a newer version or another program's JSON. Each was
  refused and left alone. Also odd values of `XDG_STATE_HOME`, and a copy stopped while it saves.

I found two small bugs. Neither loses progress.

### Bug: a guard sets off for a door that another guard opens only in passing
- **Input:** In the Egyptian Wing, play `...^^..<<<<..>v.`. At turn 16 Rudi, on his way to a camera's
  alarm, is crossing switch A, and nothing else holds door A open. Nell is two steps from that door,
  and as near to the alarm as she can get. Wait two more turns.
- **Right answer:** Nell stays on her cell. NOTES.md says that a guard "doesn't set off for a door
  that's open only because a guard on an errand is crossing its switch, unless that door is one step
  away".
- **What it did:** At turn 17 she stepped south, toward the door, which shut. At turn 18 she walked
  back.

### Bug: Backspace doesn't undo on a terminal that sends it as Ctrl-H
- **Input:** Use a terminal whose Backspace sends byte 8, with `stty erase ^H`. In the Cloakroom,
  with the moves `>>`, press Backspace.
- **Right answer:** The moves are `>`. README.md says that `u` or Backspace undoes a move.
- **What it did:** Nothing. Backspace works where it sends byte 127, as most terminals do.

### For the owner to decide
I saw each of these. They're numbered on from those above.

7. **Should the game tell me to press Enter when that gets me caught?** In the Egyptian Wing, after
   `vv<<>>^^^^<<>>>>>`, it says "Press Enter to stay here until midnight, and loop back". Enter gives
   "CAUGHT by Rudi" at turn 21. Only the timeline's X warns of it, though a coming paradox is told
   in words.
8. **Should the screen offer "rewind to here" where `r` goes elsewhere?** After that capture, `[`
   shows turn 20 and "Press r to rewind to here", but `r` goes to turn 17, as README.md allows. The
   row of keys offers it in the forecast too, where `r` only returns to the present.
9. **Should a whistle's message name a guard in headphones?** In the Egyptian Wing,
   `vv<<>>^^^^>>>/.^^>>>>>>vv>>>>^>>.<w` gives "A whistle! Rudi and Nell will come to look". Rudi is
   15 steps away, and the briefing says that no whistle shifts him. He's coming, but for a camera.
10. **Should one stopped copy freeze another?** I stopped one copy by a signal in the instant that it
    was saving. Another with the same save took one move, and then answered no key, even `q` or
    Ctrl-C, with nothing on the screen to say why. It caught up, and lost nothing, when I let the
    first go on 15 seconds later.
11. **Should `x` drop kept moves once the attempt has ended?** After a capture Tab does nothing, but
    three presses of `x` took my 15 kept moves down to 12, and `u` doesn't restore kept moves.
