// What the player has achieved, and where they've got to in each gallery.
import json { Json }
import ./attempt { Attempt }
import ./gallery { Gallery }
import ./moves

pub type WrittenMoves = Text where moves.parse(it) is not none, "isn't a list of moves"

pub data Record {
  // The fewest loops in which the gallery has been cleared.
  best: Size? = none,
  // The moves of the attempt that's under way.
  moves: WrittenMoves = "",
}

// Each record is kept under its gallery's id.
pub type Progress { galleries: Map<Text, Record> = Map() }

pub Progress is Json { is_saved = true }

pub fn Progress.new() -> Progress { Progress {} }

pub fn Progress.is_empty(self) -> Bool { @galleries.is_empty() }

pub fn Progress.best(self, id: Str) -> Size? { @galleries.get(id)?.best }

pub fn Progress.is_under_way(self, id: Str) -> Bool {
  @galleries.get(id) is some(record) and not record.moves.is_empty()
}

// Returns the attempt that's under way at a gallery, or a new one.
pub fn Progress.resume(self, gallery: Gallery) -> Attempt {
  record = @galleries.get(gallery.id) else return Attempt(gallery)
  Attempt(gallery, moves.parse(record.moves) else panic("a record's moves are valid"))
}

// Keeps an attempt's moves, or if it has been won, how many loops it took.
pub fn Progress.remember(edit self, attempt: Attempt) {
  claim keeps_wins(old self, self)
  claim if attempt.heist.status is :won {
    has_cleared(self, attempt.gallery.id, attempt.heist.pasts.size + 1)
  }

  record = if attempt.heist.status is :won {
    Record { best: attempt.heist.pasts.size + 1 }
  } else {
    // allow(slow-guard): an attempt has a few hundred moves at most.
    Record { moves: moves.format(attempt.moves) }
  }

  @put(attempt.gallery.id, record)
}

// Takes in records that are newer than these.
pub fn Progress.absorb(edit self, newer: Progress) {
  claim keeps_wins(old self, self) and keeps_wins(newer, self)

  for id, record in newer.galleries { @put(id, record) }
}

// Takes the record's moves, and its result too if that's better than the one so far.
fn Progress.put(edit self, id: Str, record: Record) {
  @galleries[id] = Record { best: better(@best(id), record.best), moves: record.moves }
}

fn better(first: Size?, second: Size?) -> Size? {
  if first is some(a) and second is some(b) { min(a, b) } else { first else second }
}

spec fn has_cleared(progress: Progress, id: Text, loops: Int) -> Bool {
  progress.galleries.get(id) is some(record) and record.best is some(best) and best <= loops
}

// Each gallery that was cleared still is, and in no more loops.
spec fn keeps_wins(before: Progress, after: Progress) -> Bool {
  every id, record in before.galleries {
    if record.best is some(loops) { has_cleared(after, id, loops) }
  }
}
