// An attempt as the player sees it on the screen, with a cursor that scrubs through its time.
import ./attempt { Attempt }
import ./heist { Heist }
import ./moves { Move }

pub type Game {
  pub readonly attempt: Attempt,
  // The turn that's being looked at, unless that's the present.
  pub readonly cursor: Size? = none,
}

// Everything that the player can do to a game.
pub type Command = play(Move) | scrub(turns: Int) | undo | rewind | return_to_present

pub fn Game.new(attempt: Attempt) -> Game { Game { attempt } }

// Returns this loop's past, followed by what would happen if you stood still.
pub fn Game.forecast(self) -> Heist { @attempt.heist.forecast(@attempt.gallery) }

pub fn Game.shown_turn(self) -> Size { @cursor else @attempt.heist.turn() }

pub fn Game.apply(edit self, command: Command) {
  claim identical(@attempt.gallery, old @attempt.gallery)
  claim if command is :scrub(_) | :return_to_present { identical(@attempt, old @attempt) }

  match command {
    :play(move) => @play(move)
    :scrub(turns) => @scrub(turns)
    :undo => @undo()
    :rewind => @rewind()
    :return_to_present => @return_to_present()
  }
}

// Moves the cursor, and stops it at either end of the timeline.
pub fn Game.scrub(edit self, turns: Int) {
  claim identical(@attempt, old @attempt)

  turn = (@shown_turn() + turns).clamp(0, @forecast().turn())
  @cursor = if turn == @attempt.heist.turn() { none } else { turn }
}

pub fn Game.return_to_present(edit self) {
  claim identical(@attempt, old @attempt) and @cursor is none

  @cursor = none
}

pub fn Game.play(edit self, move: Move) {
  spec before = old @attempt
  spec is_made = old @cursor is none
    and before.heist.allows(before.gallery, move)
    and (move is :act(_) or before.heist.deeds.size > 0)
  claim identical(@attempt.gallery, before.gallery) and @cursor is none
  claim @attempt.moves == if is_made { before.moves + [move] } else { before.moves }

  // The player can't see what a move would do while they're looking at another time.
  if @cursor is not none { return @return_to_present() }

  // A loop in which you've done nothing would be wasted, as by one Enter too many.
  if move is :loop_back and @attempt.heist.turn() == 0 { return }
  @attempt.play(move)
}

pub fn Game.undo(edit self) {
  spec before = old @attempt
  claim identical(@attempt.gallery, before.gallery) and @cursor is none
  claim @attempt.moves
    == if old @cursor is none {
      before.moves[..max(before.moves.size - 1, 0)]
    } else {
      before.moves
    }

  if @cursor is not none { return @return_to_present() }
  @attempt.undo()
}

// Rewinds to the cursor, or with none to the start of this loop, or from there to the start of the
// loop before.
pub fn Game.rewind(edit self) {
  spec before = old @attempt
  spec turn = old @cursor else 0
  claim identical(@attempt.gallery, before.gallery) and @cursor is none
  claim if turn < before.heist.deeds.size {
    attempt.is_rewound(before, turn, @attempt)
  } else if old @cursor is none and before.heist.pasts.size > 0 {
    @attempt.moves.is_prefix_of(before.moves)
      and @attempt.heist.deeds.size == 0
      and @attempt.heist.pasts == before.heist.pasts[..before.heist.pasts.size - 1]
  } else {
    @attempt.moves == before.moves
  }

  if @cursor is none and @attempt.heist.turn() == 0 { @attempt.undo() }
  @attempt.rewind_to(@cursor else 0)
  @return_to_present()
}
