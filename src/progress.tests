import ./fixtures { room }

const hall = room(["S$E"])

fn attempt_after(written: Str) -> Attempt { Attempt(hall, moves.literal(written)) }

test "an attempt is resumed where it was left, unless it was won" {
  var progress = Progress()
  progress.remember(attempt_after("./>"))
  expect progress.resume(hall) == attempt_after("./>") and progress.best(hall.id) is none
  progress.remember(attempt_after("./>>"))
  expect progress.resume(hall) == attempt_after("") and progress.best(hall.id) == 2
}

test "only a better win replaces the best" {
  var progress = Progress()
  for (written, best) in [("./>>", 2), ("././>>", 2), (".", 2), (">>", 1), ("./>>", 1)] {
    progress.remember(attempt_after(written))
    expect progress.best(hall.id) == best
  }
}
