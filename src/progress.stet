// What the player has achieved, and where they've got to in each gallery.
import json { Json }
import ./attempt { Attempt }
import ./gallery { Gallery }
import ./moves

pub type WrittenMoves = Text where moves.parse(it) is not none, "isn't a list of moves"

pub data Record {
  // The fewest loops in which the gallery has been cleared.
  best: Size? = none,
  // The moves of the attempt that's under way.
  moves: WrittenMoves = "",
}

// Each record is kept under its gallery's id.
pub type Progress { galleries: Map<Text, Record> = Map() }

pub Progress is Json { is_saved = true }

pub fn Progress.new() -> Progress { Progress {} }

pub fn Progress.is_empty(self) -> Bool { @galleries.is_empty() }

pub fn Progress.has_win(self) -> Bool { @galleries.any((_, record) => record.best is not none) }

pub fn Progress.best(self, id: Str) -> Size? { @galleries.get(id)?.best }

pub fn Progress.is_under_way(self, id: Str) -> Bool {
  @galleries.get(id) is some(record) and not record.moves.is_empty()
}

// Returns the attempt that's under way at a gallery, or a new one.
pub fn Progress.resume(self, gallery: Gallery) -> Attempt {
  claim identical(result.gallery, gallery)
  claim @galleries.has(gallery.id) or result.moves.size == 0

  // An attempt that was kept comes back with the same moves, and so just as it was.
  claim every kept: Attempt {
    if identical(kept.gallery, gallery) and has_attempt(self, kept) { result.moves == kept.moves }
  }

  record = @galleries.get(gallery.id) else return Attempt(gallery)
  Attempt(gallery, moves.parse(record.moves) else panic("a record's moves are valid"))
}

// Keeps an attempt's moves, or if it has been won, how many loops it took.
pub fn Progress.remember(edit self, attempt: Attempt) {
  claim keeps_wins(old self, self) and accounts_for(self, attempt)

  // Nothing but a win clears a gallery, and no other gallery's record is touched.
  claim @best(attempt.gallery.id) == (old self).best(attempt.gallery.id)
    or (attempt.heist.status is :won
      and @best(attempt.gallery.id) is some(loops)
      and loops == attempt.heist.pasts.size + 1)
  claim every id: Text {
    id == attempt.gallery.id or @galleries.get(id) == (old @galleries).get(id)
  }

  record = if attempt.heist.status is :won {
    Record { best: attempt.heist.pasts.size + 1 }
  } else {
    // allow(slow-guard): an attempt has a few hundred moves at most.
    Record { moves: moves.format(attempt.moves) }
  }

  @put(attempt.gallery.id, record)
}

// Takes in records that are newer than these.
pub fn Progress.absorb(edit self, newer: Progress) {
  claim keeps_wins(old self, self) and takes_in(self, newer)
  claim every id: Text {
    newer.galleries.has(id) or @galleries.get(id) == (old @galleries).get(id)
  }

  for id, record in newer.galleries { @put(id, record) }
}

// Takes the record's moves, and its result too if that's better than the one so far.
fn Progress.put(edit self, id: Str, record: Record) {
  @galleries[id] = Record { best: better(@best(id), record.best), moves: record.moves }
}

fn better(first: Size?, second: Size?) -> Size? {
  if first is some(a) and second is some(b) { min(a, b) } else { first else second }
}

// The progress has the attempt's win, or if it isn't won, its moves.
pub spec fn accounts_for(progress: Progress, attempt: Attempt) -> Bool {
  if attempt.heist.status is :won {
    has_cleared(progress, attempt.gallery.id, attempt.heist.pasts.size + 1)
  } else {
    has_attempt(progress, attempt)
  }
}

spec fn has_attempt(progress: Progress, attempt: Attempt) -> Bool {
  progress.galleries.get(attempt.gallery.id) is some(record)
    and moves.spells(record.moves, attempt.moves)
}

spec fn has_cleared(progress: Progress, id: Text, loops: Int) -> Bool {
  progress.galleries.get(id) is some(record) and record.best is some(best) and best <= loops
}

// Each gallery that was cleared still is, and in no more loops.
pub spec fn keeps_wins(before: Progress, after: Progress) -> Bool {
  every id, record in before.galleries {
    if record.best is some(loops) { has_cleared(after, id, loops) }
  }
}

// `changes` has each win that's in `after` and wasn't in `before`.
pub spec fn has_new_wins(changes: Progress, before: Progress, after: Progress) -> Bool {
  every id, record in after.galleries {
    if record.best is some(loops) {
      has_cleared(before, id, loops) or has_cleared(changes, id, loops)
    }
  }
}

// The progress has every win and every attempt that's in `newer`.
pub spec fn takes_in(progress: Progress, newer: Progress) -> Bool {
  keeps_wins(newer, progress) and every id, record in newer.galleries {
    progress.galleries.get(id) is some(merged) and merged.moves == record.moves
  }
}

// The progress has every win that's in `older`, and every attempt that the changes don't replace.
pub spec fn builds_on(progress: Progress, older: Progress, changes: Progress) -> Bool {
  keeps_wins(older, progress) and every id, record in older.galleries {
    changes.galleries.has(id)
      or (progress.galleries.get(id) is some(merged) and merged.moves == record.moves)
  }
}
