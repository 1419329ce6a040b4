import ./fixtures { room, written_kept }

fn game_after(written: Str) -> Game { Game(Attempt(room(["Sk.."]), moves.literal(written))) }

test "the cursor stops at the start of the loop, and at midnight or a paradox" {
  var game = game_after(">>")
  game.scrub(-9)
  expect game.cursor == 0
  game.scrub(2)
  expect game.cursor is none
  game.scrub(99)
  expect game.cursor == 24

  game = game_after("....>/>")
  game.scrub(99)
  expect game.cursor == 5
}

test "a move or an undo while scrubbing only returns to the present" {
  var game = game_after(">>")
  game.scrub(each(-1, 1))
  if each(true, false) { game.play(:act(:wait)) } else { game.undo() }
  expect game == game_after(">>")
}

test "rewinding goes to the cursor, then the loop's start, then the start of the loop before" {
  var game = game_after("../>>>")
  game.scrub(-1)
  for expected in ["../>>", "../", "", ""] {
    game.rewind()
    expect game == game_after(expected)
  }
}

test "rewinding to the future changes nothing" {
  var game = game_after(">>")
  game.scrub(3)
  game.rewind()
  expect game == game_after(">>")
}

test "a takeover is at the turn on the screen, and sets the attempt aside" {
  var game = game_after("....>/..")
  (turns, expected) = each((-1, "."), (0, ".."), (4, "....>."))
  game.scrub(turns)
  game.take_over(0)
  expect moves.format(game.attempt.moves) == expected and game.cursor is none
  expect game.other == game_after("....>/..").attempt
}

test "my own loop's number needs a cursor in the past, and a later loop's does nothing" {
  var game = game_after("./>>")
  (turns, who) = each((0, 1), (1, 1), (0, 2), (-1, 2), (-1, 3))
  game.scrub(turns)
  before = copy game
  game.take_over(who)
  expect game == before
}

test "the takes swap, and a later takeover replaces the one that was set aside" {
  var game = game_after(">>>")
  game.swap_takes()
  expect game == game_after(">>>")
  for _ in 0..2 {
    game.scrub(-1)
    game.take_over(0)
  }

  game.swap_takes()
  expect moves.format(game.attempt.moves) == ">>" and written_kept(game.attempt) == ">///"
  game.swap_takes()
  expect moves.format(game.attempt.moves) == ">" and written_kept(game.attempt) == ">>///"
}

test "a win discards the kept moves and the other take, and no loop can be taken over after it" {
  gallery = room(["S$E"])
  var game = Game(Attempt(gallery, moves.literal("./w/")))
  game.take_over(1)
  for move in moves.literal(">>") { game.play(move) }
  won = Game(Attempt(gallery, moves.literal("./>>")))
  expect game == won
  game.scrub(-3)
  game.take_over(each(0, 1))
  game.return_to_present()
  expect game == won
}

test "Tab, x and t while scrubbing only return to the present" {
  var game = game_after(">>>")
  game.scrub(-2)
  game.take_over(0)
  before = copy game
  game.scrub(each(-1, 1))
  game.apply(each(Command.play_kept, :drop_kept, :swap_takes))
  expect game == before
}
