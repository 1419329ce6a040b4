// The file that progress is kept in.
import io
import json
import settings
import ./progress { Progress }

pub type SaveFile {
  pub readonly path: Path,
  // The folder that it's in, if that's the game's own. One that the player chose is never made.
  own_folder: Path? = none,
}

// Returns the file that the player chose, or else the usual one, whose folder it makes.
pub fn locate(chosen: Path?) -> SaveFile {
  if chosen is some(path) { return SaveFile { path } }
  folder = settings.path("XDG_STATE_HOME/timeloop")
    else settings.path("HOME/.local/state/timeloop")
    else fail settings.invalid("HOME", "it isn't set, so choose a file with --save")
  io.make_folders(folder)
  SaveFile { path: "{folder}/progress.json", own_folder: folder }
}

pub fn load(path: Path) -> Progress {
  contents = io.read(path) catch io.Error { reason: :missing, .. } { return Progress() }
  json.decode_saved<Progress>(contents)
}

// Adds the changes to whatever the file holds now, since another copy of the game may share it.
// `known` is all the progress that this copy has, and makes up for whatever the file has lost.
pub fn save(file: SaveFile, known: Progress, changes: Progress) {
  claim if succeeds {
    any io.update(target, _, _, _) returned _ { identical(target, file.path) }
  }

  claim before merged(_, older, newer) { identical(older, known) and identical(newer, changes) }

  // The folder may have been removed along with the file.
  if file.own_folder is some(folder) and not io.exists(file.path) { io.make_folders(folder) }
  io.update(file.path, contents => merged(contents, known, changes))
}

// Returns what the file should hold in place of `contents`.
fn merged(contents: [u8]?, known: Progress, changes: Progress) -> List<u8> {
  // It reads back with every win that this copy or the file has, with the changes' attempts, and
  // with the file's attempts at the other galleries.
  claim if succeeds {
    any saved: Progress {
      json.spells(result, saved)
        and progress.keeps_wins(known, saved)
        and progress.takes_in(saved, changes)
        and (contents is none
          or (contents is some(bytes)
            and progress.builds_on(saved, json.decode_saved<Progress>(bytes), changes)))
    }
  }

  var saved = copy known
  if contents is some(bytes) { saved.absorb(json.decode_saved<Progress>(bytes)) }
  saved.absorb(changes)
  json.encode(saved).into_bytes()
}
