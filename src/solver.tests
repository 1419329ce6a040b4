// A search of every silent way to play a gallery alone, for checking that the galleries are as hard
// as intended. With whistles, two guards can be in too many places to try them all.
import ./deeds { Action }
import ./fixtures { room }
import ./gallery { Gallery }
import ./moves { Move }
import ./security
import ./turns
import ./world { World }

const actions: List<Action> = [:wait, :step(:north), :step(:east), :step(:south), :step(:west)]

// Returns the shortest way to escape in the first loop without whistling, if there's any.
pub fn escape_alone(gallery: Gallery) -> List<Move>? {
  var reached = Map<World, List<Move>>()
  reached[World(gallery, 1)] = []
  for _ in 0..gallery.turns {
    var next = Map<World, List<Move>>()
    for world, path in reached {
      for action in actions {
        var after = copy world
        _ = turns.play(gallery, edit after, [], action)
        if next.has(after)
            or security.catcher(gallery, after, after.selves[after.you()]) is not none {
          continue
        }

        if after.has_escaped(gallery.plan) { return path + [Move.act(action)] }
        next[after] = path + [Move.act(action)]
      }
    }

    reached = next
  }

  none
}

test "the search finds an escape where there's one" {
  expect escape_alone(room(["S$.E"])) == moves.literal(">>>")
}
