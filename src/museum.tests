import ./heist
import ./solver

test "each gallery's solution wins with its last move, within the gallery's loops" {
  gallery = galleries[each(0..galleries.size)]
  solved = heist.replay(gallery, gallery.solution)
  expect solved.status == :won and solved.pasts.size < gallery.loops
  expect heist.replay(gallery, gallery.solution[..gallery.solution.size - 1]).status is :playing
}

test "no gallery can be beaten by sneaking through it alone" {
  set_time_limit(120s)
  gallery = galleries[each(0..galleries.size)]
  alone = solver.shortest(gallery, heist.Heist(gallery), world => world.has_escaped(gallery.plan))
  expect alone.map(found => moves.format(found)) is none
}

test "devices are on walls, and guards keep to their rounds if they're left alone" {
  gallery = galleries[each(0..galleries.size)]
  expect gallery.lasers.all(laser => gallery.plan.tile(laser.at) is :wall)
  expect gallery.cameras.all(camera => gallery.plan.tile(camera.at) is :wall)

  night = heist.Heist(gallery).forecast(gallery)
  expect night.status is :midnight
  for turn, world in night.frames {
    for index, round in gallery.guards {
      expect world.guards[index].pose == round.poses[turn % round.poses.size]
      expect world.is_clear(gallery.plan, world.guards[index].pose.at)
    }
  }
}
