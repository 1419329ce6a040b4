// An attempt as the player sees it on the screen.
import ./attempt { Attempt }
import ./moves { Move }

pub type Game { pub readonly attempt: Attempt }

pub fn Game.new(attempt: Attempt) -> Game { Game { attempt } }

pub fn Game.play(edit self, move: Move) {
  // A loop in which you've done nothing would be wasted, as by one Enter too many.
  if move is :loop_back and @attempt.heist.turn() == 0 { return }
  @attempt.play(move)
}

pub fn Game.undo(edit self) { @attempt.undo() }
