// How a list of moves leads to a heist, one move at a time.
part of truth

// Where these moves lead. It's none only if one of them would panic.
pub spec fn outcome(gallery: Gallery, moves: [Move]) -> Heist? {
  last = moves.last() else return opening(gallery)
  after_move(gallery, try outcome(gallery, moves[..moves.size - 1]), last)
}

fn opening(gallery: Gallery) -> Heist? { Heist(gallery) }

fn after_move(gallery: Gallery, heist: Heist, move: Move) -> Heist? {
  var next = copy heist
  _ = next.play(gallery, move)
  next
}

// Each move is allowed when its time comes.
pub spec fn are_allowed(gallery: Gallery, moves: [Move]) -> Bool {
  last = moves.last() else return true
  earlier = moves[..moves.size - 1]
  are_allowed(gallery, earlier)
    and outcome(gallery, earlier) is some(heist)
    and heist.allows(gallery, last)
}

pub proof fn first_moves_are_allowed(gallery: Gallery, moves: [Move], count: Int) {
  require are_allowed(gallery, moves) and 0 <= count <= moves.size
  claim are_allowed(gallery, moves[..count])

  if count < moves.size {
    first_moves_are_allowed(gallery, moves[..moves.size - 1], count)
  }
}

// The latest loop began after this many of the moves.
pub spec fn is_loop_start(moves: [Move], start: Int) -> Bool {
  0 <= start <= moves.size
    and (start == 0 or moves[start - 1] is :loop_back)
    and every index in start..moves.size { moves[index] is not :loop_back }
}

// While a loop can go on, each of its moves has taken one turn, and has left the earlier turns
// alone.
pub proof fn each_move_takes_a_turn(gallery: Gallery, moves: [Move], start: Int, count: Int) {
  require are_allowed(gallery, moves)
    and is_loop_start(moves, start)
    and start <= count <= moves.size
  require outcome(gallery, moves) is some(heist) and heist.status is :playing | :midnight
  claim outcome(gallery, moves) is some(now)
    and now.deeds.size == moves.size - start
    and outcome(gallery, moves[..count]) is some(then)
    and then.deeds.size == count - start
    and then.status is :playing | :midnight
    and goes_on_to(then, now)

  if start < moves.size {
    earlier = moves[..moves.size - 1]
    each_move_takes_a_turn(gallery, earlier, start, min(count, earlier.size))
    prove moves[..count] == if count == moves.size { moves } else { earlier[..count] }
  }
}

// The last move either began a new loop, or left the earlier turns of this one alone.
pub proof fn last_move_goes_on(gallery: Gallery, moves: [Move], now: Heist) {
  require are_allowed(gallery, moves) and outcome(gallery, moves) == now and now.deeds.size > 0
  claim moves.size > 0
    and outcome(gallery, moves[..moves.size - 1]) is some(then)
    and then.status is :playing | :midnight
    and goes_on_to(then, now)
}
