import ./fixtures { room }
import ./grid { cell }

test "a step into a wall takes the turn, and counts as waiting" {
  gallery = room(["So"])
  var world = World(gallery, 1)
  report = play(gallery, edit world, [], :step(each(grid.Direction.all)))
  expect report == Report { deed: :wait, bump: :wall, paradox: none }
  expect world.turn == 1 and world.selves == [cell(0, 0)]
}

test "a door opens the turn after its switch is pressed, and doesn't shut on anyone" {
  gallery = room(["aSA."])
  var world = World(gallery, 2)
  expect play(gallery, edit world, [:walk(:west)], :step(:east)).bump == :shut_door(:a)
  expect play(gallery, edit world, [:walk(:east)], :step(:east)).bump is none
  expect world.open_doors == [cell(2, 0)]
  _ = play(gallery, edit world, [:wait], :step(:east))
  expect world.open_doors.is_empty()
}

test "the key unlocks a door for everyone, and for good" {
  gallery = room(["kSK."])
  var world = World(gallery, 2)
  expect play(gallery, edit world, [:pick_up(:west, :key)], :step(:east)).bump == :locked_door
  for _ in 0..3 { _ = play(gallery, edit world, [:walk(:east)], :wait) }
  expect play(gallery, edit world, [:wait], :step(:east)).bump is none
}

test "an earlier self gets the key if you both reach it in one turn" {
  gallery = room(["Sk"])
  var world = World(gallery, 2)
  report = play(gallery, edit world, [:pick_up(:east, :key)], :step(:east))
  expect report == Report { deed: :walk(:east), bump: none, paradox: none }
  expect world.key_holder == 0
}

test "it's a paradox if you take the key first" {
  gallery = room(["Sk"])
  var world = World(gallery, 2)
  expect play(gallery, edit world, [:wait], :step(:east)).deed == :pick_up(:east, :key)
  expect play(gallery, edit world, [:pick_up(:east, :key)], :wait).paradox == Paradox {
    who: 0,
    turn: 2,
    at: cell(0, 0),
    cause: :stopped(:pick_up(:east, :key), :item_gone(:key, 1)),
  }
}

test "it's no paradox if the way is cleared later in the same turn" {
  gallery = room(["kSK."])
  var world = World { ..World(gallery, 2), key_holder: 1 }
  expect play(gallery, edit world, [:walk(:east)], :step(:east)).paradox is none
  expect world.selves == [cell(2, 0), cell(2, 0)]
}
