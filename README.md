# The Museum Time Loop

This is a puzzle game for the terminal, in which you rob a museum with the help of your earlier
selves. You have the last few minutes before midnight to steal a prize, and you can live them
several times. Each time that you loop back, your earlier selves repeat what they did, so one can
hold a door while another draws a guard away. If you make their past impossible, that's a paradox,
and you have to go back and try something else. There are eight galleries, with guards, lasers,
crates and cameras, and each has a solution that you can watch.

## Play the first gallery
You need a terminal of at least 80 columns by 17 rows, and the game looks best from 80 by 24 up.
Build it, and start it with a new save file:

    stet build
    tmp/main --save tmp/first-visit.json

1. Press Enter to break into the Cloakroom, and Enter again to close its briefing. You are the `@`.
   The prize, `$$`, is behind door A, which is open only while something stands on switch A.
2. Type `llkkll`, which is two steps right, two up and two right. The arrow keys work too. The game
   says "Switch A is down."
3. Press Enter to stay there until midnight, and loop back. You're at the entrance again, and so is
   Self 1, who is about to walk to the switch.
4. Press `l` 17 times. Self 1 opens the door, and you walk through it, over the prize and out of the
   exit. The game says "You're out with the golden cuckoo, and history holds."
5. Press Enter to read on, or `q` to quit.

## Going back and trying again
Four words come up in the game and on this page.

- An **attempt** is all that you've done so far in one gallery, over all of its loops. A capture or
  a paradox ends it, but you can undo that.
- A **deed** is what a move turned out to do: a walk, a push, a pickup, a whistle or a wait. Your
  earlier selves repeat your deeds, so a step that was blocked is repeated as a wait.
- A **kept move** is a deed that's waiting to be played again. You can take over an earlier loop at
  any turn, and the rest of that loop and the later loops are then kept for you. Kept moves are
  underlined on the timelines, as `^ > v <` for a step, `.` for a wait and `w` for a whistle.
- A **take** is one version of your attempt. When you take over, the attempt as it stood is set
  aside as the other take, so that you can swap back to it. There's only ever one other take.

| Key | What it does |
|-|-|
| Arrows, or `h` `j` `k` `l` | Step, push a crate or pick something up |
| Space or `.` | Wait a turn |
| `w` | Whistle, to draw the guards within six steps |
| Enter | Stay where you are until midnight, and loop back |
| `u` or Backspace | Undo a move |
| `[` `]`, `{` `}`, Home, End | Scrub: look at the past, or at the future in which you stand still |
| `r` | Rewind to the turn that you've scrubbed back to, or else to the start of the loop, or from there to the loop before |
| `1` to `4` | Take over that loop at the turn on the screen |
| Tab | Play the kept moves, until one wouldn't go as it did |
| `x` | Drop this loop's next kept move |
| `t` | Swap with the other take |
| `v` | Watch the solution |
| `?`, `b`, Esc, `q` | Show the help, show the briefing, go back to the present or the lobby, quit |

To retime an earlier self, scrub to the turn and press its number. Add moves, or drop some with `x`,
and press Tab to replay the rest.

While you watch the solution, Space pauses, `←` and `→` step, and Esc or `v` goes back to your
attempt as you left it. If you want only a hint, press Enter to take over the solution as far as
you've seen it. Its moves become your own, with none kept, and `t` brings back your old attempt,
even if you come back for a longer hint. Enter does nothing before the solution's first move or
after its last, or if your own attempt has won.

## Saving
Your progress is saved as you play. Without `--save`, it's in progress.json, in the folder
`$XDG_STATE_HOME/timeloop` or else `~/.local/state/timeloop`. If you remove the save and quit with
no move since, nothing is written, and you start afresh.

If `q` finds progress that it can't save, it says why and asks first. Another `q` tries once more
and quits either way, and any other key goes back. Ctrl-C never asks.

## Limits
- A rewind can't be undone.
- Two copies of the game that play the same gallery overwrite each other's attempt. No win is lost.
- The usual save file can't be a link into another folder. Link its whole folder, or use `--save`.

## What's proved
The compiler proves these promises for any gallery and any moves. They don't rule out a crash.

1. **The same moves always play out the same way.**
2. **Your earlier selves do just what you did,** and stand just where you stood, until a paradox.
3. **A paradox is real.** The earlier self that it names is caught in that turn, or can't do its
   deed because of an obstacle that's really there.
4. **A win is real.** You're at the exit with the prize, within the gallery's loops, and every
   earlier self did all of its deeds until midnight, with nobody caught.
5. **Going back is exact.** An undo drops the last move, and a rewind gives the loop just as it was
   at that turn. A rewind into the last move's wait for midnight drops just that move.
6. **Tab never gets anyone caught or causes a paradox.** It only adds moves that you could have
   made, and they play out just as they would by hand.
7. **No win is forgotten or made worse while the game runs,** and a new one waits to be saved until
   a save succeeds. Reading and writing the file itself is only tested.

Some finer points are proved too. The rules that the proofs use are in src/truth.stet and
src/truth/.

**A turn.** Each self does its deed once, unless there's a paradox. Then the guards move, the doors
follow their switches, and nothing else changes. Someone is caught exactly when a guard is on their
cell or sees them, or a lit beam reaches them. Nobody is caught at the entrance, at the exit or
behind a curtain, so long as no guard's round begins there. A guard takes the next place on their
round, or one step at most on an errand, and only onto open floor. They leave their round only for a
self that a camera sees, or else for a whistle that they hear. A paradox's message is made from that
paradox.

**Scrubbing.** It changes nothing in your attempt. A move, an undo, Tab, `x` or `t` while you're
scrubbing only returns to the present.

**Taking over a loop.** It sets your attempt aside exactly as it stood, and `t` swaps the two takes
without changing either. That leaves out a takeover or a swap that is itself a win, since a win
discards the kept moves and the other take. Short of a win, a move, an undo or a rewind leaves them
both alone. Taking over your own loop goes back as a rewind does. You can't take over a loop that
you haven't reached, or any loop after a win.

**Taking over the solution.** It's refused only before the solution's first move, once it has won,
or once you have, and then nothing changes. Otherwise you get the solution as far as it has played,
less any move that it makes at the very instant of your Enter, with no kept moves and never a win.
Your attempt is set aside, unless it's only the solution's opening moves with nothing kept and you
already have another take. So any number of hints in a row leaves the same other take.

**Saving.** Each change to an unfinished attempt is put in line for saving, and resuming from that
record gives back both takes as they were. Merging it with a save keeps every win from both, the
attempts that you've changed, and the save's other attempts. A first `q` tries to save, and quits
only if nothing is left waiting. When you quit, or the terminal fails, the game saves what's waiting
or exits with an error. After that error, whatever wasn't saved is lost, even a win.

## What's only tested
1. **Every gallery can be beaten,** since its solution wins. None can be beaten alone in silence,
   though the Portrait Gallery can be with whistles.
2. **The game opens where you left it.** Saving is tried with crashes, signals, a full disk, a
   removed folder and several copies of the game at once. Unless saving fails, a win is saved before
   it's shown, but a kill can lose the last quarter of a second's other moves.
3. **The screen and the keys work as this page says.** That covers the drawing, the wording of the
   messages, which moves are allowed when, and `q` and its question on every screen.

**The museum.** The proofs take each gallery's floor plan and rounds as given. Tests check how those
are read, and that a round goes a step at a time and doesn't begin where nobody can be caught. They
also check the order in which selves and guards act, and what your own step comes to. So too with
where a guard goes on an errand, which alarm they choose, when they doze, which doors they set off
for, and that they get back to their round.

**Taking over.** Tests compare the game with a slow model for where taking over an earlier self puts
you, which moves are kept, which one `x` drops, and that Tab plays those very deeds and stops no
sooner than it must. They also check that such a takeover is never a win, that watching the solution
plays its moves in order and leaves your attempt alone, and that a hint has just the moves that had
been drawn.

## The code
`stet prove --thorough` checks the proofs, and `stet test --thorough --scripts` runs the tests.
NOTES.md has the rules that must always hold, and the finer rules of play.

| In src/ | What's there |
|-|-|
| museum, story | The galleries, their solutions and their text |
| gallery, plan, rounds, devices, grid | What a gallery is made of |
| world, deeds, guards, passing, security, turns | The rules of one turn |
| moves, heist, attempt, playback | Loops, replay, rewinding, taking over and Tab |
| truth, truth/ | The terms that the claims use, and in truth/promises what they add up to |
| app, game, demo, progress, saves | The program's state, and saving it |
| view, the other views, key_row, board, palette, words | The screen |
| game_keys, quit_keys | The keys in a gallery, and those for quitting |
| main | Starting, saving as you play, and quitting |
