// A gallery's solution, played a move at a time in a game of its own.
import ./attempt { Attempt }
import ./gallery { Gallery }
import ./game { Game }
import ./moves { Move }

pub type Demo {
  pub readonly game: Game,
  pub readonly is_paused: Bool = false,
  // When it last played a move by itself, by the screen's clock.
  pub readonly played_at: Duration? = none,
}
  claim game.only_follows_solution(@game.attempt)

pub fn Demo.new(gallery: Gallery) -> Demo { Demo { game: Game(Attempt(gallery)) } }

pub fn Demo.next_move(self) -> Move? {
  @game.attempt.gallery.solution.get(@game.attempt.moves.size)
}

fn Demo.advance(edit self) {
  if @next_move() is some(move) { @game.apply(:play(move)) }
}

// Plays the next move, whose time has come.
pub fn Demo.play_on(edit self, now: Duration) {
  @advance()
  @played_at = now
}

// Returns the hint, which is the solution as far as it has been drawn. If a move falls due while a
// key is waiting, they're handled at the same instant, the move first, with nothing drawn in
// between. So that move is left out.
pub fn Demo.hint(self, now: Duration) -> Attempt {
  spec played = @game.attempt
  claim identical(result.gallery, played.gallery)
  claim if @played_at == now {
    result.moves == played.moves[..max(played.moves.size - 1, 0)]
  } else {
    identical(result, played)
  }

  var hint = copy @game.attempt
  if @played_at == now { hint.undo() }
  hint
}

pub fn Demo.toggle_pause(edit self) { @is_paused = not @is_paused }

// Pauses, and goes one move forward or back.
pub fn Demo.step(edit self, is_forward: Bool) {
  @is_paused = true
  if is_forward { @advance() } else { @game.apply(:undo) }
}
