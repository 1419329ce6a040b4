import ./heist

test "each gallery's solution wins with its last move, within the gallery's loops" {
  gallery = galleries[each(0..galleries.size)]
  solved = heist.replay(gallery, gallery.solution)
  expect solved.status == :won and solved.pasts.size < gallery.loops
  expect heist.replay(gallery, gallery.solution[..gallery.solution.size - 1]).status is :playing
}
