// An attempt at a gallery, which is nothing but its moves. Everything else is worked out from them
// afresh after each change, so rewinding can't leave anything behind.
import ./gallery { Gallery }
import ./heist { Heist }
import ./moves { Move }
import ./truth

pub type Attempt {
  pub readonly gallery: Gallery,
  pub readonly moves: List<Move>,
  pub readonly heist: Heist,
}
  // However an attempt came by its moves, they've played out in the one way that they can.
  claim @heist == heist.replay(@gallery, @moves)
  // Every turn has gone by the rules, with each earlier self given the deed that it did then.
  claim truth.is_lawful(@gallery, @heist)

// Makes each of the moves that's allowed when its time comes.
pub fn Attempt.new(gallery: Gallery, moves: [Move] = []) -> Attempt {
  var so_far = Heist(gallery), made = List<Move>()
  for move in moves {
    if so_far.play(gallery, move) { made.push(move) }
  }

  Attempt { heist: heist.replay(gallery, made), moves: made, gallery }
}

// Makes the move, if it's allowed.
pub fn Attempt.play(edit self, move: Move) {
  claim identical(@gallery, old @gallery)
  claim @moves == if (old @heist).allows(@gallery, move) { old @moves + [move] } else { old @moves }

  if @heist.allows(@gallery, move) { @set_moves(@moves + [move]) }
}

// Takes back the last move, even if that means returning to the loop before this one.
pub fn Attempt.undo(edit self) {
  claim identical(@gallery, old @gallery)
  claim @moves == (old @moves)[..max(old @moves.size - 1, 0)]

  if not @moves.is_empty() { @set_moves(copy @moves[..@moves.size - 1]) }
}

// Takes back this loop's moves until it's no later than `turn`.
pub fn Attempt.rewind_to(edit self, turn: Size) {
  claim identical(@gallery, old @gallery)
  claim @moves.size <= old @moves.size and @moves == (old @moves)[..@moves.size]

  if turn >= @heist.turn() { return }

  // Each move takes one turn, except that the last one may have run on toward midnight.
  kept = min(@loop_start() + turn, @moves.size - 1)
  @set_moves(copy @moves[..kept])
}

// Returns how many moves were made before this loop began.
fn Attempt.loop_start(self) -> Size {
  var start = 0, loops_left = @heist.pasts.size
  for index, move in @moves {
    if move is :loop_back and loops_left > 0 { (start, loops_left) = (index + 1, loops_left - 1) }
  }

  start
}

fn Attempt.set_moves(edit self, take moves: List<Move>) {
  self = Attempt { heist: heist.replay(@gallery, moves), moves, gallery: @gallery }
}

// So an attempt that's been undone or rewound is just as it was when it last had those moves.
pub proof fn same_moves_play_out_the_same(first: Attempt, second: Attempt) {
  require identical(first.gallery, second.gallery) and first.moves == second.moves
  claim first.heist == second.heist
}
