import ./devices { Laser }
import ./fixtures { attempt_after, room, written_kept }
import ./grid { cell }
import ./turns { Paradox }

const hall = room(["kS$E"])

fn rewound(written: Str, turn: Size) -> Text {
  var attempt = attempt_after(hall, written)
  attempt.rewind_to(turn)
  moves.format(attempt.moves)
}

test "a move after the attempt has ended is ignored" {
  expect attempt_after(hall, ">>.</") == attempt_after(hall, ">>")
}

test "undo leaves a paradox, and goes back through a loop" {
  var attempt = attempt_after(hall, ".</<.")
  expect attempt.heist.status is :paradox(_)
  for expected in [".</<", ".</", ".<", ".", "", ""] {
    attempt.undo()
    expect attempt == attempt_after(hall, expected)
  }
}

test "rewinding stays in this loop" {
  expect rewound("../.<>.", 2) == "../.<"
  expect rewound("../.<>.", 0) == "../"
  expect rewound("../.<>.", each(4, 9)) == "../.<>."
}

test "rewinding into a wait for midnight goes back to before it began" {
  expect rewound(">>", 10) == ">"
  expect rewound(".....</<./", 4) == ".....</<."
  expect rewound(".....</<./", 1) == ".....</<"
}

test "rewinding gives the world that the timeline showed" (moves: List<Move>, turn: u8) {
  before = Attempt(room(["kSK.", "a.A$"]), moves)
  var attempt = copy before
  attempt.rewind_to(turn)
  expect attempt.heist.turn() <= turn and attempt.heist.pasts == before.heist.pasts
  expect attempt.heist.frames == before.heist.frames[..attempt.heist.turn() + 1]
}

// Returns the moves that have been made, and then those that are kept.
fn written(attempt: Attempt) -> Text { "{moves.format(attempt.moves)} | {written_kept(attempt)}" }

fn taken_over(made: Str, who: Who, turn: Size) -> Text {
  var attempt = attempt_after(hall, made)
  attempt.take_over(who, turn)
  written(attempt)
}

test taken_over {
  "<>w./.w/..w.", 0, 1 => "< | >w/.w/..w/"
  "<>w./.w/..w.", 1, 0 => "<>w./ | /.w/..w/"
  "<>w./.w/..w.", 2, 1 => "<>w./.w/. | //.w/"
  "<>w./.w/..w.", 1, 5 => "<>w./.w... | //..w/"
  "./w/", 0, 0         => " | /w//"
  // A step that was blocked is kept as the wait that it was.
  "^^w^/", 0, 1        => "^ | .w///"
  // The move that caused a paradox is kept too.
  ".</<w", 0, 2        => ".< | /<w//"
  // Your own loop goes back to before a wait for midnight, as a rewind does.
  ".....</<./", 1, 4   => ".....</<. | ///"
  ".....</>>", 1, 1    => ".....</> | />//"
}

test "a loop can be taken over at midnight" {
  var attempt = attempt_after(hall, "</w")
  attempt.take_over(0, 24)
  expect attempt.heist.status is :midnight and written_kept(attempt) == "/w//"
}

test "moves are kept as the deeds that they were" {
  var attempt = attempt_after(room(["Skx."]), ">></")
  attempt.take_over(0, 0)
  expect attempt.kept[0] == [Deed.pick_up(:east, :key), :push(:east), :walk(:west)]
}

test "moves, Enter, undo and rewinding leave the kept moves alone" {
  var attempt = attempt_after(hall, "<>/w")
  attempt.take_over(0, 0)
  for move in moves.literal("<./.") { attempt.play(move) }
  expect written(attempt) == "<./. | <>/w//"
  attempt.rewind_to(0)
  attempt.undo()
  expect written(attempt) == "<. | <>/w//"
}

test "in a second takeover, my loop's kept moves follow its deeds, and later loops keep theirs" {
  var attempt = attempt_after(hall, "<>/w/.w")
  attempt.take_over(0, 0)
  for move in moves.literal(".w/..") { attempt.play(move) }

  // Enter has passed over the first loop's, which stay only while that loop does.
  (who, expected) = each((0, ". | w/..w/.w/"), (1, ".w/. | <>/.w/.w/"))
  attempt.take_over(who, 1)
  expect written(attempt) == expected
}

// Takes over the first loop at its start, makes the `inserted` moves, and presses Tab.
fn retimed(gallery: Gallery, made: Str, inserted: Str) -> (Text, Stop?) {
  var attempt = attempt_after(gallery, made)
  attempt.take_over(0, 0)
  for move in moves.literal(inserted) { attempt.play(move) }
  stop = attempt.play_kept()
  (written(attempt), stop)
}

fn stop_at(turn: Size, trouble: playback.Trouble, is_loop_back: Bool = false) -> Stop? {
  Stop { turn, trouble, is_loop_back }
}

test "Tab loops back while a later loop has moves, and stands still through one that has none" {
  expect retimed(room(["S."]), "></../.w/..", "") == ("></./.w | ///", none)
  expect retimed(room(["S."]), "../w", "") == ("./w | ///", none)
}

test "Tab stops before a move that would be blocked" {
  expect retimed(room(["S.."]), ">>w/w", ">") == (">> | >w/w//", stop_at(3, :blocked(:wall)))
}

test "Tab stops before a move that would be a different deed" {
  expect retimed(room(["S.x."]), ">", ">")
    == ("> | >///", stop_at(2, :changed(:walk(:east), :push(:east))))
  expect retimed(room(["Sk"]), ">", "><")
    == (">< | >///", stop_at(3, :changed(:pick_up(:east, :key), :walk(:east))))
}

test "Tab stops before a move or a loop back that would get me caught" {
  laser = Laser { at: cell(2, 0), facing: :west, rhythm: "...*" }
  gallery = Gallery { ..room(["S.#"]), lasers: [laser] }
  expect retimed(gallery, "></w", "..") == (".. | ></w//", stop_at(3, :caught(:laser)))
  expect retimed(gallery, "w/w", ">") == (">w | /w//", stop_at(3, :caught(:laser), true))
}

test "Tab stops before a move, a loop back or an escape that would end in a paradox" {
  (made, inserted, expected, turn) = each(
    (".>/>w", "", ".>/> | /w//", 2),
    ("./w/w", "....>/>", "....>/>w | //w/", 5),
    ("....>/>>", "", "....>/> | />//", 5),
  )

  (left, stop) = retimed(room(["S$E"]), made, inserted)
  expect left == expected and stop?.turn == turn
  expect stop?.trouble is some(:paradox(Paradox { who: 0, cause: :stopped(_, _), .. }))
}

test "Tab stops at midnight if this loop has moves left, and loops back from there if it hasn't" {
  gallery = Gallery { ..room(["S."]), turns: 3 }
  expect retimed(gallery, "><w/w", ".") == (".>< | w/w//", none)
  expect retimed(gallery, "></w", ".") == (".></w | ///", none)
}

test "Tab does nothing once the attempt has ended" {
  expect retimed(room(["Sk"]), "w/w/w", ".>/>.") == (".>/>. | w/w/w/", none)
}

test "dropping takes this loop's next kept move, and no other loop's" {
  var attempt = attempt_after(hall, ".w/w")
  attempt.take_over(0, 0)
  for expected in [" | w/w//", " | /w//", " | /w//"] {
    attempt.drop_kept()
    expect written(attempt) == expected
  }
}
