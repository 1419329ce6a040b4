import ./fixtures { room, written_kept }

fn attempt_after(written: Str) -> Attempt { Attempt(room(["kS$E"]), moves.literal(written)) }

fn rewound(written: Str, turn: Size) -> Text {
  var attempt = attempt_after(written)
  attempt.rewind_to(turn)
  moves.format(attempt.moves)
}

test "a move after the end isn't kept" { expect attempt_after(">>.</") == attempt_after(">>") }

test "undo leaves a paradox, and goes back through a loop" {
  var attempt = attempt_after(".</<.")
  expect attempt.heist.status is :paradox(_)
  for expected in [".</<", ".</", ".<", ".", "", ""] {
    attempt.undo()
    expect attempt == attempt_after(expected)
  }
}

test "rewinding stays in this loop" {
  expect rewound("../.<>.", 2) == "../.<"
  expect rewound("../.<>.", 0) == "../"
  expect rewound("../.<>.", each(4, 9)) == "../.<>."
}

test "rewinding into a wait for midnight goes back to before it began" {
  expect rewound(">>", 10) == ">"
  expect rewound(".....</<./", 4) == ".....</<."
  expect rewound(".....</<./", 1) == ".....</<"
}

test "rewinding gives the world that the timeline showed" (moves: List<Move>, turn: u8) {
  before = Attempt(room(["kSK.", "a.A$"]), moves)
  var attempt = copy before
  attempt.rewind_to(turn)
  expect attempt.heist.turn() <= turn and attempt.heist.pasts == before.heist.pasts
  expect attempt.heist.frames == before.heist.frames[..attempt.heist.turn() + 1]
}

// Returns the moves that have been made, and then those that are kept.
fn written(attempt: Attempt) -> Text { "{moves.format(attempt.moves)} | {written_kept(attempt)}" }

fn taken_over(made: Str, who: Who, turn: Size) -> Text {
  var attempt = attempt_after(made)
  attempt.take_over(who, turn)
  written(attempt)
}

test taken_over {
  "<>w./.w/..w.", 0, 1 => "< | >w/.w/..w/"
  "<>w./.w/..w.", 1, 0 => "<>w./ | /.w/..w/"
  "<>w./.w/..w.", 2, 1 => "<>w./.w/. | //.w/"
  "<>w./.w/..w.", 1, 5 => "<>w./.w... | //..w/"
  "./w/", 0, 0         => " | /w//"
  // A step that was blocked is kept as the wait that it was.
  "^^w^/", 0, 1        => "^ | .w///"
  // The move that caused a paradox is kept too.
  ".</<w", 0, 2        => ".< | /<w//"
  // Your own loop goes back to before a wait for midnight, as a rewind does.
  ".....</<./", 1, 4   => ".....</<. | ///"
  ".....</>>", 1, 1    => ".....</> | />//"
}

test "a loop can be taken over at midnight" {
  var attempt = attempt_after("</w")
  attempt.take_over(0, 24)
  expect attempt.heist.status is :midnight and written_kept(attempt) == "/w//"
}

test "moves are kept as the deeds that they were" {
  var attempt = Attempt(room(["Skx."]), moves.literal(">></"))
  attempt.take_over(0, 0)
  expect attempt.kept[0] == [Deed.pick_up(:east, :key), :push(:east), :walk(:west)]
}

test "moves, Enter, undo and rewinding leave the kept moves alone" {
  var attempt = attempt_after("<>/w")
  attempt.take_over(0, 0)
  for move in moves.literal("<./.") { attempt.play(move) }
  expect written(attempt) == "<./. | <>/w//"
  attempt.rewind_to(0)
  attempt.undo()
  expect written(attempt) == "<. | <>/w//"
}

test "in a second takeover, my loop's kept moves follow its deeds, and later loops keep theirs" {
  var attempt = attempt_after("<>/w/.w")
  attempt.take_over(0, 0)
  for move in moves.literal(".w/..") { attempt.play(move) }

  // Enter has passed over the first loop's, which stay only while that loop does.
  (who, expected) = each((0, ". | w/..w/.w/"), (1, ".w/. | <>/.w/.w/"))
  attempt.take_over(who, 1)
  expect written(attempt) == expected
}
