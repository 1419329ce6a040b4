import ./fixtures { room }

fn attempt_after(written: Str) -> Attempt { Attempt(room(["kS$E"]), moves.literal(written)) }

fn rewound(written: Str, turn: Size) -> Text {
  var attempt = attempt_after(written)
  attempt.rewind_to(turn)
  moves.format(attempt.moves)
}

test "a move after the end isn't kept" { expect attempt_after(">>.</") == attempt_after(">>") }

test "undo leaves a paradox, and goes back through a loop" {
  var attempt = attempt_after(".</<.")
  expect attempt.heist.status is :paradox(_)
  for expected in [".</<", ".</", ".<", ".", "", ""] {
    attempt.undo()
    expect attempt == attempt_after(expected)
  }
}

test "rewinding stays in this loop" {
  expect rewound("../.<>.", 2) == "../.<"
  expect rewound("../.<>.", 0) == "../"
  expect rewound("../.<>.", each(4, 9)) == "../.<>."
}

test "rewinding into a wait for midnight goes back to before it began" {
  expect rewound(">>", 10) == ">"
  expect rewound(".....</<./", 4) == ".....</<."
  expect rewound(".....</<./", 1) == ".....</<"
}

test "rewinding gives the world that the timeline showed" (moves: List<Move>, turn: u8) {
  before = Attempt(room(["kSK.", "a.A$"]), moves)
  var attempt = copy before
  attempt.rewind_to(turn)
  expect attempt.heist.turn() <= turn and attempt.heist.pasts == before.heist.pasts
  expect attempt.heist.frames == before.heist.frames[..attempt.heist.turn() + 1]
}
