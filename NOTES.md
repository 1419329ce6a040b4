# Notes

## Open questions
- What does an earlier self do after the moment at which you looped back? The brief doesn't say.
  Here every self lives until midnight: looping back early means standing still until then.
- Is it a paradox if a crate now stands where an earlier self walked, and could be shoved aside?
  Here it is, since that self never pushed it.
- May a gallery be beaten with no earlier self? The brief doesn't forbid it. Here the Portrait
  Gallery can be, by whistling Otto onto its switch: `kkkw.hlkllllllllllwlklllwhjhhhhjjjjllkllljllj`.
  Giving him headphones would stop that.

## Rules that must always hold
1. The same moves always play out the same way.
2. My earlier selves do exactly what they did before, or the attempt ends in a paradox.
3. A paradox is called only when an earlier self really can't do what it did, and I'm told who,
   when and why.
4. Every gallery can be beaten within its loops, and the solution that I can watch does beat it.
5. Rewinding puts everything back exactly as it was. Scrubbing, or watching the solution, changes
   nothing in my attempt.
6. I never lose a gallery that I've cleared.

## Other rules
A turn:
- A turn is five seconds. The selves act, earliest first and you last. Then the guards move, the
  doors follow their switches, and anyone in a guard's sight or a beam is caught.
- An earlier self that's held up gets another try after the others have acted.
- A step that's blocked still takes its turn, and is replayed as a wait.
- Selves pass through one another, and so do guards. Stepping onto a guard gets you caught.
- If you and an earlier self are caught in the same turn, it's told as a paradox.

Loops:
- If you'd be caught, or cause a paradox, while you wait for midnight, the loop back doesn't happen.
- An escape counts only once your earlier selves have got through to midnight.
- Only you can escape. Nothing can be put down or handed over.
- Enter does nothing before a loop's first turn. A move or an undo while you're scrubbing only
  returns to the present.

The museum:
- A door is open while a self, a guard or a crate is on its switch or in the doorway. The locked
  door opens when the key's holder walks into it, and stays open.
- Guards and crates can't enter the entrance, the exit or a curtain, and nothing sees into them.
- A guard sees five cells straight ahead. Walls, statues, shut doors and crates block sight and beams.
- A guard goes as near to an alarm as they can, looks each way, and takes up their round where they
  left it. A guard whose round is blocked waits, and one who's shut out of it waits as near as they
  can get.
- A guard doesn't set off for a door that's open only because a guard on an errand is crossing its
  switch, unless that door is one step away.
- A whistle's six steps are counted to where a guard is after their move in that turn.
- A camera catches nobody, and calls every guard. That outranks a whistle in the same turn, and a
  guard in headphones hears only that. A later alarm of either kind replaces an earlier one.

Progress:
- A gallery opens when the one before it is cleared. Watching a solution clears nothing.
- Each gallery keeps its fewest loops and its unfinished attempt. If two copies of the game play the
  same gallery, the later save's attempt is the one that's kept.
- If the save file is removed or replaced while the game runs, the next save puts back every win
  that the game knows of. To start afresh, quit first.
- Saved moves that win, as they might once a gallery has been changed, clear it when it's entered.
- A save file that can't be read stops the game from starting, and is left alone. A save that fails
  is shown and tried again.
