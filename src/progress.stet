// What the player has achieved, and where they've got to in each gallery.
import json { Json }
import ./attempt { Attempt }
import ./deeds { Deed }
import ./gallery { Gallery }
import ./game { Game }
import ./moves

pub type WrittenMoves = Text where moves.parse(it) is not none, "isn't a list of moves"

// An attempt as it's saved: its moves, and if it has any kept moves, those for each loop.
pub data SavedTake { moves: WrittenMoves, kept: List<List<Deed>>? = none }

pub data Record {
  // The fewest loops in which the gallery has been cleared.
  best: Size? = none,
  // The file has the current take's fields here, where `moves` may be left out. Only `of_takes` and
  // `current` deal with these two, and everything else has a SavedTake.
  moves: WrittenMoves = "",
  kept: List<List<Deed>>? = none,
  other: SavedTake? = none,
}

fn Record.of_takes(take current: SavedTake, take other: SavedTake?) -> Record {
  SavedTake { moves: written, kept } = take current
  Record { moves: written, kept, other }
}

fn Record.current(self) -> SavedTake { SavedTake { moves: @moves, kept: @kept } }

// Each record is kept under its gallery's id.
pub type Progress { galleries: Map<Text, Record> = Map() }

pub Progress is Json { is_saved = true }

pub fn Progress.new() -> Progress { Progress {} }

pub fn Progress.is_empty(self) -> Bool { @galleries.is_empty() }

pub fn Progress.has_win(self) -> Bool { @galleries.any((_, record) => record.best is not none) }

pub fn Progress.best(self, id: Str) -> Size? { @galleries.get(id)?.best }

pub fn Progress.is_under_way(self, id: Str) -> Bool {
  @galleries.get(id) is some(record)
    and (record.other is not none or record.current() != SavedTake { moves: "" })
}

// Returns the attempt that's under way at a gallery, or a new one.
pub fn Progress.resume(self, gallery: Gallery) -> Game {
  claim identical(result.attempt.gallery, gallery)
  claim @galleries.has(gallery.id) or result.attempt.moves.size == 0

  // Both takes come back with the same moves and the same kept moves, and so just as they were.
  claim every left: Game {
    if identical(left.attempt.gallery, gallery) and has_attempt(self, left) {
      is_same_attempt(result.attempt, left.attempt)
        and if left.other is some(other) {
          result.other is some(resumed) and is_same_attempt(resumed, other)
        } else {
          result.other is none
        }
    }
  }

  record = @galleries.get(gallery.id) else return Game(Attempt(gallery))
  Game(read_take(gallery, record.current()), record.other.map(other => read_take(gallery, other)))
}

fn read_take(gallery: Gallery, saved: SavedTake) -> Attempt {
  made = moves.parse(saved.moves) else panic("a record's moves are valid")
  Attempt(gallery, made, saved.kept else [])
}

// Keeps both takes of an attempt, or if it has been won, how many loops it took.
pub fn Progress.remember(edit self, game: Game) {
  spec attempt = game.attempt
  claim keeps_wins(old self, self) and accounts_for(self, game)

  // Nothing but a win clears a gallery, and no other gallery's record is touched.
  claim @best(attempt.gallery.id) == (old self).best(attempt.gallery.id)
    or (attempt.heist.status is :won
      and @best(attempt.gallery.id) is some(loops)
      and loops == attempt.heist.pasts.size + 1)
  claim every id: Text {
    id == attempt.gallery.id or @galleries.get(id) == (old @galleries).get(id)
  }

  record = if game.attempt.heist.status is :won {
    Record { best: game.attempt.heist.pasts.size + 1 }
  } else {
    Record.of_takes(write_take(game.attempt), game.other.map(other => write_take(other)))
  }

  @put(game.attempt.gallery.id, record)
}

fn write_take(attempt: Attempt) -> SavedTake {
  kept = if attempt.has_kept() { some(attempt.kept) } else { none }

  // allow(slow-guard): an attempt has a few hundred moves at most.
  SavedTake { moves: moves.format(attempt.moves), kept }
}

// Takes in records that are newer than these.
pub fn Progress.absorb(edit self, newer: Progress) {
  claim keeps_wins(old self, self) and takes_in(self, newer)
  claim every id: Text {
    newer.galleries.has(id) or @galleries.get(id) == (old @galleries).get(id)
  }

  for id, record in newer.galleries { @put(id, record) }
}

// Takes the record's attempt, and its result too if that's better than the one so far.
fn Progress.put(edit self, id: Str, record: Record) {
  @galleries[id] = Record { ..record, best: better(@best(id), record.best) }
}

fn better(first: Size?, second: Size?) -> Size? {
  if first is some(a) and second is some(b) { min(a, b) } else { first else second }
}

// The progress has the attempt's win, or if it isn't won, both of its takes.
pub spec fn accounts_for(progress: Progress, game: Game) -> Bool {
  attempt = game.attempt
  if attempt.heist.status is :won {
    has_cleared(progress, attempt.gallery.id, attempt.heist.pasts.size + 1)
  } else {
    has_attempt(progress, game)
  }
}

spec fn has_attempt(progress: Progress, game: Game) -> Bool {
  progress.galleries.get(game.attempt.gallery.id) is some(record)
    and spells_take(record.current(), game.attempt)
    and if game.other is some(other) {
      record.other is some(saved) and spells_take(saved, other)
    } else {
      record.other is none
    }
}

spec fn spells_take(saved: SavedTake, attempt: Attempt) -> Bool {
  moves.spells(saved.moves, attempt.moves)
    and if saved.kept is some(loops) {
      loops == attempt.kept
    } else {
      every deeds in attempt.kept { deeds.size == 0 }
    }
}

spec fn is_same_attempt(first: Attempt, second: Attempt) -> Bool {
  first.moves == second.moves and first.kept == second.kept
}

spec fn has_same_takes(first: Record, second: Record) -> Bool {
  first.current() == second.current() and first.other == second.other
}

spec fn has_cleared(progress: Progress, id: Text, loops: Int) -> Bool {
  progress.galleries.get(id) is some(record) and record.best is some(best) and best <= loops
}

// Each gallery that was cleared still is, and in no more loops.
pub spec fn keeps_wins(before: Progress, after: Progress) -> Bool {
  every id, record in before.galleries {
    if record.best is some(loops) { has_cleared(after, id, loops) }
  }
}

// `changes` has each win that's in `after` and wasn't in `before`.
pub spec fn has_new_wins(changes: Progress, before: Progress, after: Progress) -> Bool {
  every id, record in after.galleries {
    if record.best is some(loops) {
      has_cleared(before, id, loops) or has_cleared(changes, id, loops)
    }
  }
}

// The progress has every win and every attempt that's in `newer`.
pub spec fn takes_in(progress: Progress, newer: Progress) -> Bool {
  keeps_wins(newer, progress) and every id, record in newer.galleries {
    progress.galleries.get(id) is some(merged) and has_same_takes(merged, record)
  }
}

// The progress has every win that's in `older`, and every attempt that the changes don't replace.
pub spec fn builds_on(progress: Progress, older: Progress, changes: Progress) -> Bool {
  keeps_wins(older, progress) and every id, record in older.galleries {
    changes.galleries.has(id)
      or (progress.galleries.get(id) is some(merged) and has_same_takes(merged, record))
  }
}
