import ./fixtures { after, room }
import ./gallery { Gallery }
import ./grid { cell }
import ./turns { Paradox }

// Returns a room with one guard, who begins at (x, 0).
fn guarded(rows: [Str], x: Int, habit: Str) -> Gallery {
  Gallery { ..room(rows), guards: [Round("Otto", cell(x, 0), habit)] }
}

// Returns the guard's column at the start of the last loop, and after each of its turns.
fn columns(gallery: Gallery, written: Str) -> List<Int> {
  after(gallery, written).frames.map(world => world.guards[0].pose.at.x)
}

test "a guard walks the same round in every loop" {
  gallery = guarded(["S..."], 1, ">>.<<")
  expect columns(gallery, each("......", "./......")) == [1, 2, 3, 3, 2, 1, 2]
}

test "a guard sees five cells ahead" {
  gallery = guarded(["S......."], 7, "W")
  expect after(gallery, ">").status is :playing
  expect after(gallery, ">>").status == :caught(:guard(0))
}

test "nobody is seen in a shelter, behind something, or by a guard who's dozing" {
  expect after(guarded(["S."], 1, "W"), "..").status is :playing
  expect after(guarded([each("S.o.", "S.A.", "S.K.", "S.h.", "S.#.")], 3, "W"), ">.").status
    is :playing
  expect after(guarded(["S..."], 3, "zzW"), ">.").status is :playing
  expect after(guarded(["S..."], 3, "zzW"), ">..").status is :caught(_)
}

test "you can't walk through a guard, even one who's dozing or coming the other way" {
  expect after(guarded(["S.."], 2, "z"), ">>").status is :caught(_)
  expect after(guarded(["S..."], 2, "E<>"), ">>").status is :caught(_)
}

test "a guard waits at a shut door" {
  expect columns(guarded(["aS#.A."], 3, ">><<"), "..<...") == [3, 3, 3, 3, 4, 5, 4]
}

test "a guard's weight presses a switch" {
  expect after(guarded(["SA.#a"], 4, "E"), ".>>").now().selves == [cell(2, 0)]
}

test "it's a paradox if you open a door and an earlier self is seen through it" {
  gallery = guarded(["aS.A."], 4, "W")
  expect after(gallery, ">/.<").status
    is :paradox(Paradox { who: 0, turn: 2, cause: :caught(:guard(0)), .. })
}

test "you can't loop back from a place where you'd be caught before midnight" {
  heist = after(guarded(["S..."], 3, "E...WE"), ">/")
  expect heist.status is :caught(_) and heist.turn() == 5 and heist.pasts.is_empty()
}

test "a guard walks to a whistle, looks each way, and goes back" {
  gallery = guarded(["S...."], 4, "E")
  expect columns(gallery, "w............") == [4, 4, 3, 2, 1, 1, 1, 1, 1, 2, 3, 4, 4, 4]
  facings = after(gallery, "w........").frames[5..9].map(world => world.guards[0].pose.facing.name)
  expect facings.join(" ") == "north east south west"
  expect after(gallery, "w............").now().guards == after(gallery, "").now().guards
}

test "a whistle carries six steps, and wakes a guard" {
  expect after(guarded(["S......"], 6, "z"), "w").now().guards[0].pose.is_dozing == false
  expect after(guarded(["S......."], 7, "z"), "w").now().guards[0].errand is :on_round
}

test "a guard goes around walls, and takes up the round where they left it" {
  gallery = guarded(["S.#..", "#...."], 3, "><")
  expect columns(gallery, "w................")
    == [3, 4, 4, 3, 2, 1, 1, 1, 1, 1, 1, 1, 2, 3, 3, 4, 4, 3]
}

test "it's a paradox if your whistle leads a guard to an earlier self" {
  gallery = guarded(["S....."], 5, "E")
  expect after(gallery, ">/w.").status
    is :paradox(Paradox { who: 0, turn: 2, cause: :caught(:guard(0)), .. })
}

// Returns how many steps each cell that can be reached is from `from`, found the slow way.
fn steps_from(from: Cell, floor: [Cell]) -> Map<Cell, Int> {
  var steps = Map.of_pairs([(from, 0)])
  for count in 0..floor.size {
    for at in floor {
      is_next = Direction.all.any(direction => steps.get(at.next(direction)) == count)
      if is_next and not steps.has(at) { steps[at] = count + 1 }
    }
  }

  steps
}

test "in every small room, a guard takes a shortest walk to as near a noise as they can get" {
  places = List.filled_by(9, index => cell(index % 3, index / 3))
  for walls in 0..1 << places.size {
    symbols = List.filled_by(9, index => if ((walls >> index) & 1) == 1 { "#" } else { "." })
    gallery = room([symbols[..3].join(""), symbols[3..6].join(""), symbols[6..].join(""), "#S"])
    world = World(gallery, 1)
    floor = places.filter(at => gallery.plan.tile(at) is :floor)
    for from in floor {
      steps = steps_from(from, floor)
      for goal in places {
        var at = from, taken = 0
        while taken <= places.size
            and first_step(gallery.plan, world, [], at, goal) is some(direction) {
          (at, taken) = (at.next(direction), taken + 1)
        }

        best = steps.map((place, count) => (place.distance(goal), count)).min()
        expect best == (at.distance(goal), taken)
      }
    }
  }
}

test "between equally short walks, a guard goes north, then east, then south" {
  gallery = room(["...", "...", "...", "#S"])
  corners = [cell(2, 0), cell(0, 0), cell(2, 2), cell(0, 2)]
  firsts = corners.map(
    goal => first_step(gallery.plan, World(gallery, 1), [], cell(1, 1), goal)?.name else "none"
  )
  expect firsts.join(" ") == "north north east south"
}

test "a guard goes to the nearest alarm, and a camera outranks a nearer whistle" {
  round = Round("Otto", cell(5, 0), "E")
  guard = Guard { pose: round.poses[0] }
  (near, far) = (cell(4, 0), cell(1, 0))
  expect alerted(round, guard, [far, near], []).errand == :heading_for(near)
  expect alerted(round, guard, [], [far, near]).errand == :heading_for(near)
  expect alerted(round, guard, [near], [far]).errand == :heading_for(far)
}

// A corridor whose ends are near each other, so that the nearest cell isn't always on the way.
const horseshoe: List<Cell> = [
  cell(0, 0),
  cell(1, 0),
  cell(2, 0),
  cell(2, 1),
  cell(2, 2),
  cell(1, 2),
  cell(0, 2),
]

// Places are counted along the corridor. There's a guard at each of the posts.
fn horseshoe_with(switch: Size, door: Size, posts: [Int]) -> Gallery {
  var rows: List<Text> = ["...", "##.", "...", "S"]
  for (place, symbol) in [(switch, "a"), (door, "A")] {
    at = horseshoe[place]
    rows[at.y] = rows[at.y][..at.x] + symbol + rows[at.y][at.x + 1..]
  }

  Gallery {
    ..room(rows.map(row => row[..])),
    guards: posts.map(post => Round("Otto", horseshoe[post], "N")),
  }
}

// Sends every guard to the noise, and returns them once a turn changes nothing, if one ever does.
fn guards_at_rest(gallery: Gallery, noise: Cell) -> List<Guard>? {
  var world = World(gallery, 1)
  for edit guard in world.guards { guard.errand = :heading_for(noise) }
  for _ in 0..60 {
    before = copy world
    _ = turns.play(gallery, edit world, [], :wait)
    if world == World { ..before, turn: world.turn } { return world.guards }
  }

  none
}

test "wherever a switch and its door are, every errand ends, for one guard or for two" {
  set_time_limit(120s)
  (switch, door, first) =
    (each(0..horseshoe.size), each(0..horseshoe.size), each(0..horseshoe.size))
  if door == switch or door == first { return }
  for second in 0..=horseshoe.size {
    if second == door { continue }
    posts: List<Int> = if second == horseshoe.size { [first] } else { [first, second] }
    gallery = horseshoe_with(switch, door, posts)
    for noise in horseshoe {
      rested = guards_at_rest(gallery, noise)
      expect rested is not none
      for index, guard in rested else [] {
        place = horseshoe.find(guard.pose.at) else panic("guards keep to the corridor")
        is_shut_out = min(place, posts[index]) < door < max(place, posts[index])
        expect guard.errand == if is_shut_out { :returning } else { :on_round }
      }
    }
  }
}

// Returns the guards after one turn.
fn guards_after(gallery: Gallery, take world: World) -> List<Guard> {
  _ = turns.play(gallery, edit world, [], :wait)
  world.guards
}

test "whichever guard is crossing a switch, its door is open to another only from a step away" {
  set_time_limit(120s)
  (switch, door, place) =
    (each(0..horseshoe.size), each(0..horseshoe.size), each(0..horseshoe.size))
  (crosser, other) = each((0, 1), (1, 0))
  if door == switch or door == place or place == switch { return }
  for goal in 0..horseshoe.size {
    // Either errand takes the crosser to the goal, since that's their post.
    gallery = horseshoe_with(switch, door, [goal, goal])
    for errand in [Errand.returning, :heading_for(horseshoe[goal])] {
      for noise, noise_at in horseshoe {
        var world = World(gallery, 1)
        world.guards[crosser] = Guard {
          pose: Pose { at: horseshoe[switch], facing: :north },
          errand,
        }

        world.guards[other].pose.at = horseshoe[place]
        world.guards[other].errand = :heading_for(noise_at)
        world.move_doors(gallery.plan)
        next = guards_after(gallery, world)
        if next[crosser].pose.at == horseshoe[switch] { continue }

        if (place - door).abs() > 1 {
          expect next[other] == guards_after(gallery, World { ..world, open_doors: [] })[other]
        } else if min(place, noise) <= door <= max(place, noise) {
          expect next[other].pose.at == horseshoe[door]
        }
      }
    }
  }
}

test "a guard who stops on a switch to search isn't crossing it" {
  // The second guard can get nearer to their noise only by going around, through the door.
  gallery = horseshoe_with(switch: 1, door: 3, posts: [1, 0])
  var world = World(gallery, 1)
  world.guards[0].errand = :heading_for(horseshoe[1])
  world.guards[1].errand = :heading_for(horseshoe[6])
  world.move_doors(gallery.plan)
  expect guards_after(gallery, world)[1].pose.at == horseshoe[1]
}

test "a guard who moves first doesn't know that a later one is about to stop on the switch" {
  gallery = horseshoe_with(switch: 1, door: 3, posts: [0, 1])
  var world = World(gallery, 1)
  world.guards[0].errand = :heading_for(horseshoe[6])
  world.guards[1].errand = :heading_for(horseshoe[1])
  world.move_doors(gallery.plan)
  expect guards_after(gallery, world)[0].pose.at == horseshoe[0]
}

test "a guard on an errand goes through a door that's held for them, or is a step from its switch" {
  expect columns(guarded(["aS.A.."], 5, "E"), "<w...").last() == 2
  expect columns(guarded(["S.Aa."], 4, "E"), "w...").last() == 1

  held = Gallery {
    ..room(["S.A..#a"]),
    guards: [
      Round("Otto", cell(4, 0), "E"),
      Round("Moss", cell(6, 0), "z", wears_headphones: true),
    ],
  }

  expect columns(held, "w...").last() == 1
}

test "a whistle reaches a guard where they are after that turn's step" {
  expect after(guarded(["S......."], 6, "><"), "w").now().guards[0].errand is :on_round
  expect after(guarded(["S......."], 7, "<>"), "w").now().guards[0].errand is :heading_for(_)
}

test "a new whistle turns a guard from an earlier call" {
  round = Round("Otto", cell(5, 0), "E")
  called = alerted(round, Guard { pose: round.poses[0] }, [], [cell(1, 0)])
  expect alerted(round, called, [cell(9, 0)], []).errand == :heading_for(cell(9, 0))
}
