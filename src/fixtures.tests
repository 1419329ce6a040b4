// Helpers that the tests share.
import ./attempt { Attempt }
import ./gallery { Gallery, Story }
import ./game { Game }
import ./heist { Heist }
import ./moves
import ./museum
import ./plan { Plan }

// Returns a gallery whose plan has these rows at its top left, and is solid wall elsewhere.
pub fn room(rows: [Str]) -> Gallery {
  var drawing = ""
  for y in 0..plan.height {
    drawing.add((rows.get(y) else "").pad_end(plan.width, '#') + "\n")
  }

  Gallery {
    id: "test",
    title: "Test",
    story: Story { prize: "the prize", briefing: "", epilogue: "" },
    loops: 4,
    turns: 24,
    plan: Plan(drawing),
  }
}

pub fn after(gallery: Gallery, written: Str) -> Heist {
  heist.replay(gallery, moves.literal(written))
}

pub fn attempt_after(gallery: Gallery, written: Str) -> Attempt {
  Attempt(gallery, moves.literal(written))
}

pub fn game_after(gallery: Gallery, written: Str) -> Game { Game(attempt_after(gallery, written)) }

// Returns the gallery that a generated number stands for.
pub fn pick_gallery(choice: u8) -> Gallery { museum.galleries[Int(choice) % museum.galleries.size] }

// Generated numbers lean toward small ones, so they're multiplied to reach the later loops too.
const opening_stride = 7

// Returns the solution's opening moves that a generated number stands for. They stop short of the
// win.
pub fn pick_opening(gallery: Gallery, choice: u8, min_moves: Size = 0) -> List<moves.Move> {
  count = min_moves + Int(choice) * opening_stride % (gallery.solution.size - min_moves)
  copy gallery.solution[..count]
}

// Writes each loop's kept moves as a save writes moves, with a slash between two loops.
pub fn written_kept(attempt: Attempt) -> Text {
  attempt.kept
    .map(deeds => moves.format(deeds.map(deed => moves.Move.act(deed.action()))))
    .join("/")
}

pub fn keys_for(solution: [moves.Move]) -> Text {
  written = moves.format(solution)
  written.replace("<", "h").replace("v", "j").replace("^", "k").replace(">", "l").replace("/", "\r")
}

// A key for each thing that can be done in a gallery, except quitting.
pub const every_key = [
  "h",
  "j",
  "k",
  "l",
  " ",
  "w",
  "\r",
  "u",
  "r",
  "[",
  "]",
  "\{",
  "}",
  "\x1b[H",
  "\x1b[F",
  "v",
  "?",
  "b",
  "1",
  "2",
  "3",
  "4",
  "\t",
  "x",
  "t",
  "\x1b",
]
