// A guard's habits, as the designer writes them.
import ./grid { Cell, Direction }

pub data Pose { at: Cell, facing: Direction, is_dozing: Bool = false }

pub data Round {
  name: Text,
  // The guard takes these poses in order, one in each turn, and then starts again.
  poses: List<Pose>,
  // Such a guard hears the radio, but not a whistle.
  wears_headphones: Bool,
} where poses.size > 0

// Returns the round of a guard who begins at `start`, and has a symbol in `habit` for each turn:
// `^>v<` to step, `NESW` to face that way, `.` to stand and `z` to doze.
pub fn Round.new(name: Str, start: Cell, habit: Str, wears_headphones: Bool = false) -> Round {
  var pose = Pose { at: start, facing: :north }, poses = List<Pose>()

  // The first lap is only to find how the round ends, since that's also how it begins.
  for symbol in habit.bytes { pose = after(pose, symbol) }
  if pose.at != start { panic("{name}'s round doesn't end where it began") }
  for symbol in habit.bytes {
    poses.push(pose)
    pose = after(pose, symbol)
  }

  Round { name, poses, wears_headphones }
}

fn after(pose: Pose, symbol: u8) -> Pose {
  if "^>v<".find(symbol) is some(index) { return pose.step(Direction.all[index]) }
  if "NESW".find(symbol) is some(index) { return pose.face(Direction.all[index]) }
  match symbol {
    '.' => pose.face(pose.facing)
    'z' => Pose { ..pose, is_dozing: true }
    else => panic("unknown symbol in a guard's habit")
  }
}

pub fn Pose.step(self, direction: Direction) -> Pose {
  Pose { at: @at.next(direction), facing: direction }
}

pub fn Pose.face(self, direction: Direction) -> Pose { Pose { at: @at, facing: direction } }

test "a round begins as it ends" {
  expect Round("Otto", grid.cell(1, 1), ">z<S").poses == [
    Pose { at: grid.cell(1, 1), facing: :south },
    Pose { at: grid.cell(2, 1), facing: :east },
    Pose { at: grid.cell(2, 1), facing: :east, is_dozing: true },
    Pose { at: grid.cell(1, 1), facing: :west },
  ]
}
