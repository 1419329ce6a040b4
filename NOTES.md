# Notes

## Rules that must always hold
1. The same moves always play out the same way.
2. My earlier selves do exactly what they did before, or the attempt ends in a paradox.
3. A paradox is called only when an earlier self really can't do what it did, and I'm told who,
   when and why.
4. Every gallery can be beaten within its loops, and the solution that I can watch does beat it.
5. Rewinding puts the heist back exactly as it was, and leaves my kept moves alone. Scrubbing, or
   watching the solution, changes nothing in my attempt.
6. I never lose a gallery that I've cleared.
7. Tab never gets anyone caught or causes a paradox, and leaves the heist exactly as making those
   moves by hand would.
8. Taking over loses nothing: `t` brings back the attempt exactly as it stood, even after I quit.
   However many times in a row I take over the solution, it brings back the attempt of my own that I
   had before.
9. Taking over and then pressing Tab, with no change, repeats every loop's deeds, short of closing
   waits and a move that failed.
10. When I take over a solution, the heist is exactly the one that was on the screen, as if I'd made
    those moves by hand.
11. Taking over a solution never plays or shows me a move that comes later in it.
12. A single `q` never loses my progress.
13. The game touches none of my files but its save and its own folder.

## Other rules
A turn:
- A turn is five seconds. The selves act, earliest first and you last. Then the guards move, the
  doors follow their switches, and anyone in a guard's sight or a beam is caught.
- The guards move one after another, in the order that their gallery lists them: Otto and then Nell
  in the Portrait Gallery, Rudi and then Nell in the Egyptian Wing, Moss, Bram and then Ines in the
  Aquarium, and Otto and then Rudi in the Clock Tower. Each goes by what the earlier ones just did.
- An earlier self that's held up gets another try after the others have acted.
- A step that's blocked still takes its turn, and is replayed as a wait.
- Selves pass through one another, and so do guards. Stepping onto a guard gets you caught.
- If you and an earlier self are caught in the same turn, it's told as a paradox.

Loops:
- Every self lives until midnight, so looping back early means standing still until then.
- It's a paradox if a crate now stands where an earlier self walked, even one that could be shoved
  aside, since that self never pushed it.
- If you'd be caught, or cause a paradox, while you wait for midnight, the loop back doesn't happen.
- An escape counts only once your earlier selves have got through to midnight.
- Only you can escape. Nothing can be put down or handed over.
- Enter does nothing before a loop's first turn. A move, an undo, Tab, `x` or `t` while you're
  scrubbing only returns to the present.

Taking over:
- An earlier loop can be taken over at any turn on the screen, even in the forecast or after a
  capture or a paradox. Your own loop's number needs a cursor in the past, and goes back as `r`
  does. A loop that you haven't reached does nothing, nor does any number after a win.
- The rest of that loop, and each later one up to yours, is kept as the deeds that it was, less its
  closing waits. So a step that was blocked is kept as a wait.
- If you take over again, the moves still kept for your loop follow its deeds, and later loops keep
  theirs. Moves that Enter passed over in a loop that's now kept afresh are left in the other take.
- Your own moves go in ahead of the kept ones, and use none up. Enter, `u` and `r` leave them alone.
- Taking over a loop sets aside the attempt as it stood, with its kept moves, in place of any other
  take. A win discards the kept moves and the other take, and undoing it doesn't bring them back.

Taking over a solution:
- Enter ends the watching, playing or paused, and makes no move itself, even just before a loop back.
- It's a takeover like any other, even if your attempt has failed or is being scrubbed. You land in
  the present, with no kept moves.
- There's one exception to setting your attempt aside. If it's only the solution's opening moves, or
  no moves, and has nothing kept, an existing other take is left alone, even if you typed those moves.
- Enter does nothing before the solution's first move, after its last, or if your attempt has won.
  The row of keys shows it all the same. A gallery that was cleared earlier doesn't stop it.

Tab:
- It plays this loop's kept moves, and loops back for as long as a later loop has any. In a loop
  that has none it waits one turn and loops back, as you'd have to by hand.
- It stops before a move or a loop back that would be blocked, come out as a different deed, cause
  a paradox or get you caught, and gives the first of those reasons that applies, with its turn.
  The move stays kept. A step to the exit is refused if a paradox would follow before midnight.
- It stops at midnight if this loop still has kept moves. It does nothing once the attempt has ended.
- Until then the screen counts the moves kept for this loop and the later ones, even while Tab is
  held up by an obstacle or by midnight.

The museum:
- A gallery may be beaten with no earlier self. The Portrait Gallery can be, by whistling Otto onto
  its switch.
- A door is open while a self, a guard or a crate is on its switch or in the doorway. The locked
  door opens when the key's holder walks into it, and stays open.
- Guards and crates can't enter the entrance, the exit or a curtain, and nothing sees into them.
- A guard sees five cells straight ahead. Walls, statues, shut doors and crates block sight and beams.
- A guard goes as near to an alarm as they can, looks each way, and takes up their round where they
  left it. A guard whose round is blocked waits, and one who's shut out of it waits as near as they
  can get.
- A guard doesn't set off for a door that's open only because a guard on an errand is crossing its
  switch, whichever guard that is, unless that door is one step away.
- A whistle's six steps are counted to where a guard is after their move in that turn.
- A camera catches nobody, and calls every guard. That outranks a whistle in the same turn, and a
  guard in headphones hears only that. A later alarm of either kind replaces an earlier one.

Progress:
- A gallery opens when the one before it is cleared. Watching a solution clears nothing, but a win
  that you go on to after taking one over counts like any other.
- Each gallery keeps its fewest loops and its unfinished attempt, with its kept moves and its other
  take. If two copies of the game play the same gallery, the later save's are the ones that stay.
- An attempt is under way, and opens without its briefing, even if kept moves or another take are
  all that it has.
- If the save file is removed or replaced while the game runs, the next save puts back every win
  that the game knows of. To start afresh, quit first.
- A save makes the usual folder again if it's gone. A folder that `--save` names is never made, and
  nor is one that a broken link leads to.
- Saved moves that win, as they might once a gallery has been changed, clear it when it's entered,
  or for the other take, when it's swapped in. Moves kept for a loop that it no longer has are dropped.
- A save file that can't be read stops the game from starting, and is left alone. A save that fails
  is shown and tried again.
- Saving is still tried while `q`'s question is open. If it works, the question says so, and waits
  for its key all the same. A solution that's playing goes on behind it.
- Ctrl-C is the only key that gets past the question. Even Ctrl-Z only withdraws it.
