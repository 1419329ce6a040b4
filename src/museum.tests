import ./fixtures { pick_gallery, pick_opening }
import ./heist
import ./security
import ./solver
import ./world { World }

test "each gallery's solution wins with its last move, within the gallery's loops" {
  gallery = galleries[each(0..galleries.size)]
  solved = heist.replay(gallery, gallery.solution)
  expect solved.status == :won and solved.pasts.size < gallery.loops
  expect heist.replay(gallery, gallery.solution[..gallery.solution.size - 1]).status is :playing
}

test "each gallery keeps the id that its progress was saved under" {
  expect galleries.map(gallery => gallery.id).join(" ")
    == "cloakroom portraits armor gems loading_dock tomb aquarium clock_tower"
}

test "a round goes a step at a time, and doesn't begin in a shelter" {
  for gallery in galleries {
    for round in gallery.guards {
      expect gallery.plan.tile(round.poses[0].at) is not :entrance | :exit | :curtain
      for beat, pose in round.poses {
        expect pose.at.distance(round.poses[(beat + 1) % round.poses.size].at) <= 1
      }
    }
  }
}

test "no gallery can be beaten by sneaking through it alone" {
  set_time_limit(120s)
  gallery = galleries[each(0..galleries.size)]
  expect solver.escape_alone(gallery).map(found => moves.format(found)) is none
}

test "devices are on walls, and guards keep to their rounds if they're left alone" {
  gallery = galleries[each(0..galleries.size)]
  expect gallery.lasers.all(laser => gallery.plan.tile(laser.at) is :wall)
  expect gallery.cameras.all(camera => gallery.plan.tile(camera.at) is :wall)

  night = heist.Heist(gallery).forecast(gallery)
  expect night.status is :midnight
  for turn, world in night.frames {
    for index, round in gallery.guards {
      expect world.guards[index].pose == round.poses[turn % round.poses.size]
      expect world.is_clear(gallery.plan, world.guards[index].pose.at)
    }
  }
}

// Random moves alone rarely get past the first room, so these follow part of a gallery's solution
// and then stray from it.
data Detour { gallery: u8, followed: u8, strayed: List<moves.Move> }

fn Detour.play(self) -> (Gallery, heist.Heist) {
  chosen = pick_gallery(@gallery)
  start = pick_opening(chosen, @followed)
  (chosen, heist.replay(chosen, start + @strayed))
}

test "if you keep out of the way, the last loop happens again exactly" (detour: Detour) {
  (gallery, played) = detour.play()
  first = played.forecast(gallery)
  var looped = copy first
  if not looped.play(gallery, :loop_back) { return }

  second = looped.forecast(gallery)
  expect second.status is :midnight | :out_of_time
  for turn, world in second.frames {
    expect World { ..world, selves: world.selves[..world.you()] } == first.frames[turn]
  }
}

test "nobody is caught in a shelter, and nothing ends up inside anything else" (detour: Detour) {
  (gallery, played) = detour.play()
  for world in played.forecast(gallery).frames {
    expect Set.of(world.crates).size == gallery.plan.crates.size
    guards = world.guards.map(guard => guard.pose.at)
    for at in world.selves + guards { expect not world.crates.has(at) }
    for at in world.selves + guards + world.crates {
      match gallery.plan.tile(at) {
        :floor | :switch(_) | :stand(_) => {}
        :door(_) | :locked_door => expect world.open_doors.has(at)
        :entrance | :exit | :curtain => expect security.catcher(gallery, world, at) is none
        :wall | :statue => expect false
      }
    }
  }
}

test "Otto gets back to his round after a camera calls him to behind a shut door" {
  // Self 2 lets you through door B and leaves its switch, which is as near as Otto can get.
  written = ">><^^^<</..>>>>>>>>>vv.......^^^^<</.........>>>>>>>>>>>vvv<"
  night = heist.replay(clock_tower, moves.literal(written)).forecast(clock_tower)
  expect night.status is :midnight
  expect night.now().guards[0].errand == :on_round
}

test "the Portrait Gallery keeps its solo route" {
  alone = heist.replay(portraits, moves.literal("^^^w.<>^>>>>>>>>>>w>^>>>w<v<<<<vvvv>>^>>>v>>v"))
  expect alone.status == :won and alone.pasts.is_empty()
}

test "Nell doesn't set off for door A while Rudi is crossing its switch" {
  frames = heist.replay(tomb, moves.literal("...^^..<<<<..>v...")).frames
  rudi = frames[16..].map(world => world.guards[0].pose.at)
  nell = frames[16..].map(world => world.guards[1].pose)
  expect rudi == [cell(8, 1), cell(7, 1), cell(6, 1)]
  expect nell.all(pose => pose.at == cell(15, 2))
  expect nell[1].facing == :west and nell[2].facing == :north
}
