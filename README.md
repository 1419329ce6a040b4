# The Museum Time Loop

A turn-based heist for the terminal. You have the last few minutes before midnight to steal a prize,
and you can live them several times. Your earlier selves repeat what they did, so one can hold a
door while another draws a guard away. Make their past impossible, and the paradox ends the attempt.
There are eight galleries, with guards, lasers, crates and cameras.

    stet build
    tmp/main
    tmp/main --save my-progress.json

It needs a terminal of at least 80 by 17, and looks best from 80 by 24 up. Progress is saved as you
play, in `$XDG_STATE_HOME/timeloop` or else `~/.local/state/timeloop`, unless you pass `--save`.

| Key | What it does |
|-|-|
| Arrows, or `h` `j` `k` `l` | Step, push a crate or pick something up |
| Space or `.` | Wait a turn |
| `w` | Whistle, to draw the guards within six steps |
| Enter | Stay where you are until midnight, and loop back |
| `u` or Backspace | Undo a move |
| `[` `]`, `{` `}`, Home, End | Scrub through the past, and the future in which you stand still |
| `r` | Rewind to the cursor, or to the start of the loop, or from there to the loop before |
| `v` | Watch a solution |
| `?`, `b`, Esc, `q` | Help, the briefing, the lobby, quit |

To clear the first gallery, press Enter twice, type `llkkll` to reach the switch, press Enter to
loop back, and walk right to the exit.

## What's proved
- The same moves at a gallery always play out the same way. Undoing or rewinding only drops moves
  from the end, so it leaves nothing behind, and moving the cursor changes nothing in the attempt.
- In a turn with no paradox, each earlier self ends up where its deed takes it, holds what it picked
  up and isn't caught.
- A paradox names an earlier self and the turn that's being played. Either that self is caught, or
  it can't do its deed even after you've moved, and the obstacle that's named is really there.
- Recording an attempt, or merging two sets of progress, never loses a win or makes it worse.

## What's only tested
- Each gallery's solution wins within its loops, and no gallery can be beaten alone in silence.
- What guards, lasers and cameras see, and so who counts as caught. How guards, doors and crates move.
- Each turn is given the deeds that were recorded for it, and a rewind stops at the right turn.
- The screen, the keys, and the words in which a paradox is told.
- The save file, through crashes, a full disk and two copies of the game at once.

## The code
| In src/ | What's there |
|-|-|
| museum, story | The galleries, their solutions and their text |
| gallery, plan, rounds, devices, grid | What a gallery is made of |
| world, deeds, guards, security, turns | The rules of one turn, which are claimed in the terms of truth.stet |
| moves, heist, attempt | Loops, replay and rewinding |
| app, game, demo, progress, saves | The program's state, and saving it |
| view, the other views, board, palette, words | The screen and the keys |
