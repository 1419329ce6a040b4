import ./heist
import ./solver

test "each gallery's solution wins with its last move, within the gallery's loops" {
  gallery = galleries[each(0..galleries.size)]
  solved = heist.replay(gallery, gallery.solution)
  expect solved.status == :won and solved.pasts.size < gallery.loops
  expect heist.replay(gallery, gallery.solution[..gallery.solution.size - 1]).status is :playing
}

test "no gallery can be beaten by sneaking through it alone" {
  gallery = galleries[each(0..galleries.size)]
  alone = solver.shortest(gallery, heist.Heist(gallery), world => world.has_escaped(gallery.plan))
  expect alone.map(found => moves.format(found)) is none
}
