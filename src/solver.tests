// A search of every silent way to play a loop, for checking that the galleries are as hard as
// intended. With whistles, two guards can be in too many places to try them all.
import ./deeds { Action }
import ./gallery { Gallery }
import ./heist { Heist }
import ./moves { Move }
import ./security
import ./turns
import ./world { World }

const actions: List<Action> = [:wait, :step(:north), :step(:east), :step(:south), :step(:west)]

// Returns the shortest way to reach a goal in the loop that `start` is in, if there's any.
pub fn shortest(gallery: Gallery, start: Heist, is_goal: fn(World) -> Bool) -> List<Move>? {
  var reached = Map<World, List<Move>>()
  reached[start.now()] = []
  for turn in start.turn()..gallery.turns {
    script = start.pasts.map(past => past[turn])
    var next = Map<World, List<Move>>()
    for world, path in reached {
      for action in actions {
        var after = copy world
        if turns.play(gallery, edit after, script, action).paradox is not none { continue }
        if next.has(after)
            or security.catcher(gallery, after, after.selves[after.you()]) is not none {
          continue
        }

        if is_goal(after) { return path + [Move.act(action)] }
        next[after] = path + [Move.act(action)]
      }
    }

    reached = next
  }

  none
}
