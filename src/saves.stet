// The file that progress is kept in.
import io
import json
import settings
import ./progress { Progress }

// Returns where progress is kept if the player doesn't choose, and makes its folder.
pub fn usual_path() -> Path {
  folder = settings.path("XDG_STATE_HOME/timeloop")
    else settings.path("HOME/.local/state/timeloop")
    else fail settings.invalid("HOME", "it isn't set, so choose a file with --save")
  io.make_folders(folder)
  "{folder}/progress.json"
}

pub fn load(path: Path) -> Progress {
  contents = io.read(path) catch io.Error { reason: :missing, .. } { return Progress() }
  json.decode_saved<Progress>(contents)
}

// Adds the changes to whatever the file holds now, since another copy of the game may share it.
pub fn save(path: Path, changes: Progress) {
  io.update(path, contents => {
    var saved = if contents is some(bytes) {
      json.decode_saved<Progress>(bytes)
    } else {
      Progress()
    }

    saved.absorb(changes)
    json.encode(saved).into_bytes()
  })
}
