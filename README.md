# The Museum Time Loop

A turn-based heist for the terminal. You have the last few minutes before midnight to steal a prize,
and you can live them several times. Your earlier selves repeat what they did, so one can hold a
door while another draws a guard away. Make their past impossible, and the paradox ends the attempt.
There are eight galleries, with guards, lasers, crates and cameras.

    stet build
    tmp/main
    tmp/main --save my-progress.json

It needs a terminal of at least 80 by 17, and looks best from 80 by 24 up. Progress is saved as you
play, in `$XDG_STATE_HOME/timeloop` or else `~/.local/state/timeloop`, unless you pass `--save`.
If `q` finds progress that it can't save, it says why and asks first. Another `q` tries once more
and quits either way, and any other key goes back. Ctrl-C never asks. If you remove the save and
quit with no move since, nothing is written, and you start afresh.

| Key | What it does |
|-|-|
| Arrows, or `h` `j` `k` `l` | Step, push a crate or pick something up |
| Space or `.` | Wait a turn |
| `w` | Whistle, to draw the guards within six steps |
| Enter | Stay where you are until midnight, and loop back |
| `u` or Backspace | Undo a move |
| `[` `]`, `{` `}`, Home, End | Scrub through the past, and the future in which you stand still |
| `r` | Rewind to the cursor, or to the start of the loop, or from there to the loop before |
| `1` to `4` | Take over that loop at the turn on the screen, and keep the rest of it and the later loops |
| Tab | Play the kept moves, until one wouldn't go as it did |
| `x` | Drop this loop's next kept move |
| `t` | Swap with the take that the last takeover set aside |
| `v` | Watch a solution, which Enter takes over |
| `?`, `b`, Esc, `q` | Help, the briefing, the lobby, quit |

To clear the first gallery, press Enter twice, type `llkkll` to reach the switch, press Enter to
loop back, and walk right to the exit.

To retime an earlier self, scrub to the turn and press its number. Add moves, or drop some with `x`,
and press Tab to replay the rest. Kept moves are underlined on the timelines, as `^ > v <` for a
step, `.` for a wait and `w` for a whistle.

If you want only the start of a solution, press Enter while you watch it, playing or paused. Its
moves so far become your own, with none kept, and `t` brings back your old attempt. It still does
if you come back for a longer hint, since the solution's own opening never replaces your other take.
Enter does nothing before the solution's first move or after its last, or if your own attempt has
won. Space pauses, `←` and `→` step, and Esc or `v` goes back to your attempt as you left it.

## What's proved
These hold for any gallery and any moves. They're about calls that return, so they don't rule out a
crash. The game's rules are stated in src/truth.stet and src/truth/, apart from the code.

An attempt:
- The same moves at a gallery always play out the same way.
- Looping back gives the new earlier self exactly your deeds, and each turn gives it the deed of
  that turn. Until a paradox, it stands just where you stood.
- A paradox names an earlier self and the turn that has just been played. Either that self is
  caught, or it can't do its deed even after you've moved, and the obstacle that's named is really
  there. The message for the present turn is made from that paradox.
- A win means that you're at the exit with the prize, within the gallery's loops, and that every
  earlier self did all of its deeds until midnight, with nobody caught.

A turn:
- Each self does its deed once, unless there's a paradox. A push moves its crate, a whistle sounds,
  and what's picked up is held. Then the guards move and the doors follow their switches. Nothing
  else changes, and a turn that stops at a self that can't go on has changed only by the others'
  deeds.
- Someone is caught exactly when a guard is on their cell or sees them, or a lit beam reaches them.
  Nobody is caught in a shelter, so long as no guard's round begins in it.
- A guard takes the next place on their round, or one step at most on an errand, and only onto open
  floor. They set off for a self that a camera sees, or else for a whistle that they hear, and leave
  their round for nothing else.

Going back:
- An undo drops the last move. A rewind gives the same loop just as it was at the turn that was
  asked for. If that turn was part of the last move's wait for midnight, it drops just that move.
- Moving the cursor changes nothing in the attempt.

Taking over:
- Tab never gets anyone caught or causes a paradox. It only adds moves that you could have made, and
  leaves the heist just as making them by hand would.
- Taking over a loop sets your attempt aside exactly as it stood, as the other take, in place of any
  earlier one. A win discards that take. For an earlier self, this assumes that the takeover
  isn't itself a win, which is only tested.
- Unless you're scrubbing, `t` swaps the two takes. It changes neither, unless the one that comes in
  has already won.
- Taking over your own loop goes back as a rewind does, and needs a cursor in the past. You can't
  take over a loop that you haven't reached, or any loop after a win.
- Taking over a solution ends the watching. You get the heist as far as the solution has played it,
  with no kept moves, and never a win. If the solution moves at the very instant that you press
  Enter, that move is left out.
- It sets your attempt aside, unless you already have another take and your attempt is only the
  solution's opening moves, with nothing kept. However many more times in a row you take it over,
  the other take stays the same.
- You can take over a solution except before its first move, once it has won, or once you have. Then
  nothing changes.
- A move, an undo or a rewind leaves the kept moves alone, unless it wins. A won attempt has no kept
  moves and no other take.

Progress (reading and writing the save file itself is only tested):
- Your win is recorded when it's shown. While the game runs, no win is forgotten or made worse, and
  a new one stays queued for saving until a save succeeds.
- Each change to an unfinished attempt is queued for saving, with its kept moves and its other take.
  Resuming from that record gives back both takes as they were. That the change stays queued until
  it's saved is only tested.
- Merging your progress with a save keeps every win from both, the attempts that you've changed, and
  the save's other attempts.
- A first `q` tries to save, and quits only if nothing is left queued. Otherwise it opens its
  question, with a reason, and a `q` there quits. No screen has a way of its own to quit.
- When you quit, or the terminal fails, the game saves what's queued or exits with an error. After
  that error, whatever wasn't saved is lost, even a win.

## What's only tested
- Each gallery's solution wins, and no gallery can be beaten alone in silence. The galleries' rounds
  go a step at a time, and don't begin in a shelter.
- Reading a plan from its drawing, and a round from its habit. The proofs take both as given.
- The order in which selves act within a turn, and that your own step is refused only when it's
  blocked, or picks up what's there.
- Which way a guard goes on an errand, which of several alarms they choose, how they search, and
  that they ever get back to their round. Also when a guard on their round dozes, and that they
  don't set off for a door that's open only in passing.
- Which moves are allowed when, and that each key leads to its command. Watching a solution leaves
  your attempt alone.
- That watching plays the solution's moves in order, and that those which Enter takes over are just
  the ones that had been drawn.
- Where taking over an earlier self puts you, which moves are kept, and which one `x` drops. That
  Tab plays those very deeds and stops no sooner than it must, so that with no change it repeats
  every loop. These are compared with a slow model.
- That `q` works on every screen, that its question can be read, and that another key only withdraws
  it.
- The drawing of the screen, and the words in which a paradox is told, or Tab says why it stopped.
- That each save merges with what the file holds and writes the result, and that the game opens
  where you left it. This is tried with crashes, signals, a full disk and several copies of the game
  at once. Unless saving fails, a win is saved before it's shown, but a kill can lose the last
  quarter of a second's other moves.
- That a save makes the usual folder again if it's gone, and never one that `--save` names.

## The code
| In src/ | What's there |
|-|-|
| museum, story | The galleries, their solutions and their text |
| gallery, plan, rounds, devices, grid | What a gallery is made of |
| world, deeds, guards, security, turns | The rules of one turn |
| moves, heist, attempt, playback | Loops, replay, rewinding, taking over and Tab |
| truth, truth/ | The terms that the claims use, and in truth/promises what they add up to |
| app, game, demo, progress, saves | The program's state, and saving it |
| view, the other views, board, palette, words | The screen and the keys |
