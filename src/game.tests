import ./fixtures { room }

fn game_after(written: Str) -> Game { Game(Attempt(room(["Sk.."]), moves.literal(written))) }

test "the cursor stops at the start of the loop, and at midnight or a paradox" {
  var game = game_after(">>")
  game.scrub(-9)
  expect game.cursor == 0
  game.scrub(2)
  expect game.cursor is none
  game.scrub(99)
  expect game.cursor == 24

  game = game_after("....>/>")
  game.scrub(99)
  expect game.cursor == 5
}

test "a move or an undo while scrubbing only returns to the present" {
  var game = game_after(">>")
  game.scrub(each(-1, 1))
  if each(true, false) { game.play(:act(:wait)) } else { game.undo() }
  expect game == game_after(">>")
}

test "rewinding goes to the cursor, then the loop's start, then the start of the loop before" {
  var game = game_after("../>>>")
  game.scrub(-1)
  for expected in ["../>>", "../", "", ""] {
    game.rewind()
    expect game == game_after(expected)
  }
}

test "rewinding to the future changes nothing" {
  var game = game_after(">>")
  game.scrub(3)
  game.rewind()
  expect game == game_after(">>")
}
