import ./fixtures { game_after, room }

const hall = room(["S$E"])

test "an attempt is resumed where it was left, unless it was won" {
  var progress = Progress()
  progress.remember(game_after(hall, "./>"))
  expect progress.resume(hall) == game_after(hall, "./>") and progress.best(hall.id) is none
  progress.remember(game_after(hall, "./>>"))
  expect progress.resume(hall) == game_after(hall, "") and progress.best(hall.id) == 2
}

test "only a better win replaces the best" {
  var progress = Progress()
  for (written, best) in [("./>>", 2), ("././>>", 2), (".", 2), (">>", 1), ("./>>", 1)] {
    progress.remember(game_after(hall, written))
    expect progress.best(hall.id) == best
  }
}

fn saved_and_loaded(game: Game) -> Progress {
  var progress = Progress()
  progress.remember(game)
  json.decode_saved<Progress>(json.encode(progress))
}

test "an attempt is under way, and resumes, even if kept moves or another take are all that it has" {
  kept = Attempt(hall, [], [[], [:wait, :pick_up(:east, :prize), :push(:north), :whistle]])
  game = each(Game(kept), Game(Attempt(hall), kept), Game(Attempt(hall), Attempt(hall)))
  progress = saved_and_loaded(game)
  expect progress.is_under_way(hall.id) and game.is_under_way()
  expect progress.resume(hall) == game
}

test "an attempt with nothing in it isn't under way" {
  expect not saved_and_loaded(game_after(hall, "")).is_under_way(hall.id)
}

test "a save from before there were takes still opens" {
  progress = json.decode_saved<Progress>(`{"galleries":{"test":{"best":3,"moves":"./>"}}}`)
  expect progress.resume(hall) == game_after(hall, "./>") and progress.best(hall.id) == 3
}

test "a save may leave out the current take's moves, but not the other take's" {
  progress = json.decode_saved<Progress>(`{"galleries":{"test":{"best":3}}}`)
  expect progress.resume(hall) == game_after(hall, "") and not progress.is_under_way(hall.id)
  expect json.decode_saved<Progress>(`{"galleries":{"test":{"other":{}}}}`) fails json.Error { .. }
}

test "moves that were kept for a loop that the gallery no longer has are dropped" {
  progress = saved_and_loaded(Game(Attempt(hall, [], [[:whistle], [], [:whistle]])))
  expect progress.resume(Gallery { ..hall, loops: 2 }).attempt.kept == [[Deed.whistle], []]
}

test "another take that turns out to win does so when it's swapped in" {
  written = `{"galleries":{"test":{"moves":".","other":{"moves":">>","kept":[["whistle"]]}}}}`
  var game = json.decode_saved<Progress>(written).resume(hall)
  expect game.attempt.heist.status is :playing
  game.apply(:swap_takes)
  expect game == game_after(hall, ">>")
}
