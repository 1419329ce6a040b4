// A gallery's solution, played a move at a time in a game of its own.
import ./attempt { Attempt }
import ./gallery { Gallery }
import ./game { Game }
import ./moves { Move }

pub type Demo { pub readonly game: Game, pub readonly is_paused: Bool = false }

pub fn Demo.new(gallery: Gallery) -> Demo { Demo { game: Game(Attempt(gallery)) } }

pub fn Demo.next_move(self) -> Move? {
  @game.attempt.gallery.solution.get(@game.attempt.moves.size)
}

pub fn Demo.advance(edit self) {
  if @next_move() is some(move) { @game.play(move) }
}

pub fn Demo.toggle_pause(edit self) { @is_paused = not @is_paused }

// Pauses, and goes one move forward or back.
pub fn Demo.step(edit self, is_forward: Bool) {
  @is_paused = true
  if is_forward { @advance() } else { @game.undo() }
}
