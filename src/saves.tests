import sim
import system { FakeDisk }
import tasks
import ./attempt { Attempt }
import ./gallery { Gallery }
import ./game { Game }
import ./museum

with Fs, Disk, FileInfo, FileControl = FakeDisk.new()

fn after_win(gallery: Gallery) -> Progress {
  var changes = Progress()
  changes.remember(Game(Attempt(gallery, gallery.solution)))
  changes
}

const save_file = SaveFile { path: "progress.json" }
const first_win = after_win(museum.cloakroom)
const second_win = after_win(museum.portraits)

test "whatever fails during a save, a gallery that was cleared stays cleared" {
  save(save_file, first_win, first_win)
  is_saved = simulate(() => sim.with_crashes(() => {
    save(save_file, second_win, second_win) catch _ { return false }
    true
  }))

  Disk.restart(Sim.below(9))

  loaded = load("progress.json")
  expect loaded.best("cloakroom") == 2
  expect loaded.best("portraits") == 2 or not is_saved
}

test "a file that's damaged while the game runs isn't written over" {
  Fs.files["progress.json"] = copy "shopping list".bytes
  expect save(save_file, first_win, first_win) fails json.Error { .. }
  expect Fs.files["progress.json"] == "shopping list"
}

test "copies of the game that save at the same moment keep one another's wins" {
  var half_played = Progress()
  half_played.remember(Game(Attempt(museum.cloakroom, [:act(:wait)])))
  simulate(only: [], () => {
    _ = tasks.map(
      [first_win, second_win, half_played],
      changes => save(save_file, changes, changes),
    )
  })

  loaded = load("progress.json")
  expect loaded.best("cloakroom") == 2 and loaded.best("portraits") == 2
}

test "a save that finds no file writes the earlier wins too" {
  save(save_file, first_win, Progress())
  expect load("progress.json") == first_win
}

test "a save leaves alone another copy's later attempt at a gallery that it hasn't changed" {
  Fs.files["progress.json"] = copy `{"galleries":{"cloakroom":{"moves":">>"}}}`.bytes
  save(save_file, first_win, second_win)
  expect Fs.files["progress.json"]
    == `{"galleries":{"cloakroom":{"best":2,"moves":">>"},"portraits":{"best":2,"moves":""}}}`
}
