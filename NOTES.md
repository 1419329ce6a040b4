# Notes
README.md explains the words "attempt", "deed", "take" and "kept move".

## Rules that must always hold
1. The same moves always play out the same way.
2. My earlier selves do exactly what they did before, or the attempt ends in a paradox.
3. A paradox is called only when an earlier self really can't do what it did, and I'm told who,
   when and why.
4. Every gallery can be beaten within its loops, and the solution that I can watch does beat it.
5. Rewinding puts the heist back exactly as it was, and leaves my kept moves alone. Scrubbing, or
   watching the solution, changes nothing in my attempt.
6. I never lose a gallery that I've cleared, and a single `q` never loses my progress.
7. Taking over loses nothing: `t` brings back the attempt exactly as it stood, even after I quit.
   However many times in a row I take over the solution, it brings back the attempt of my own that I
   had before.
8. Taking over a solution gives exactly the heist that was on the screen, as if I'd made those moves
   by hand, and never plays or shows me a later move.
9. Tab never gets anyone caught or causes a paradox, and leaves the heist exactly as making those
   moves by hand would. If I've changed nothing since taking over, it repeats every loop's deeds,
   short of closing waits and a move that failed.
10. The game touches none of my files but its save and its own folder.

## Other rules
A turn:
- A turn is five seconds. The selves act, earliest first and you last, and one that's held up gets
  another try after the others.
- The guards move one after another, and each goes by what the earlier ones have just done. The order
  is the one that their gallery lists: Otto and then Nell in the Portrait Gallery, Rudi and then Nell
  in the Egyptian Wing, Moss, Bram and then Ines in the Aquarium, and Otto and then Rudi in the Clock
  Tower.
- A step that's blocked still takes its turn.
- Selves pass through one another, and so do guards.
- If you and an earlier self are caught in the same turn, it's told as a paradox.

Loops:
- Enter does nothing before a loop's first turn. If you'd be caught, or cause a paradox, while you
  wait for midnight, the loop back doesn't happen.
- It's a paradox if a crate now stands where an earlier self walked, even one that could be shoved
  aside, since that self never pushed it.
- Only you can escape. Nothing can be put down or handed over.

Taking over:
- An earlier loop can be taken over at any turn on the screen, even in the forecast, and your own
  only at a turn in the past. You can take over a loop or the solution after a capture or a paradox,
  or while you're scrubbing, and you land in the present.
- Each loop is kept less its closing waits. If you take over again, the moves still kept for your
  loop follow its deeds, and later loops keep theirs. Moves that Enter passed over in a loop that's
  now kept afresh are left in the other take.
- Your own moves go in ahead of the kept ones, and use none up.
- The attempt that's set aside has its kept moves with it, and replaces any other take. But taking
  over the solution leaves an existing other take alone if your attempt has nothing kept, and has no
  moves or only the solution's opening ones, even if you typed them.
- Undoing a win doesn't bring back the kept moves or the other take.
- Enter takes over a solution whether it's playing or paused, and makes no move itself, even just
  before a loop back. The row of keys shows it even when it would do nothing.

Tab:
- It plays this loop's kept moves, and loops back for as long as a later loop has any. In a loop
  that has none it waits one turn and loops back, as you'd have to by hand.
- It stops before a move or a loop back that would be blocked, come out as a different deed, cause
  a paradox or get you caught, and gives the first of those reasons that applies, with its turn.
  The move stays kept. A step to the exit is refused if a paradox would follow before midnight.
- It stops at midnight if this loop still has kept moves, and does nothing once the attempt has
  ended.
- Until the attempt ends, the screen counts the moves kept for this loop and the later ones, even
  while Tab is held up by an obstacle or by midnight.

The museum:
- A door is open while a self, a guard or a crate is on its switch or in the doorway. The locked
  door opens when the key's holder walks into it, and stays open.
- Guards and crates can't enter the entrance, the exit or a curtain, and nothing sees into them.
- A guard sees five cells straight ahead. Walls, statues, shut doors and crates block sight and beams.
- A guard goes as near to an alarm as they can, looks each way, and takes up their round where they
  left it. A guard whose round is blocked waits, and one who's shut out of it waits as near as they
  can get.
- A guard doesn't set off for a door that's open only because a guard on an errand is crossing its
  switch, whichever guard that is, unless that door is one step away.
- A whistle's six steps are counted to where a guard is after their move in that turn.
- A camera catches nobody, and calls every guard. That outranks a whistle in the same turn, and a
  guard in headphones hears only that. A later alarm of either kind replaces an earlier one.

Progress:
- A gallery opens when the one before it is cleared, and remembers the fewest loops that it took.
  Any win of your own clears it, even one after a hint or with no earlier self, but watching the
  solution doesn't.
- An attempt is under way, and opens without its briefing, even if kept moves or another take are
  all that it has.
- If the save file is removed or replaced while the game runs, the next save puts back every win
  that the game knows of.
- A save makes the usual folder again if it's gone. A folder that `--save` names is never made, and
  nor is one that a broken link leads to.
- Saved moves that win, as they might once a gallery has been changed, clear it when it's entered,
  or for the other take, when it's swapped in. Moves kept for a loop that it no longer has are dropped.
- A save file that can't be read stops the game from starting, and is left alone. A save that fails
  is shown and tried again.
- Saving is still tried while `q`'s question is open. If it works, the question says so, and waits
  for its key all the same. A solution that's playing goes on behind it.
- Ctrl-C is the only key that gets past the question. Even Ctrl-Z only withdraws it.
