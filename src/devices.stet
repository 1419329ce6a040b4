// The security devices that a designer can mount on a wall.
import ./grid { Cell, Direction }
import ./plan { Circuit }

pub data Laser {
  at: Cell,
  facing: Direction,
  // This repeats, with `*` for each turn in which the beam is on, and `.` for each that it's off.
  rhythm: Text = "*",
  // The beam is off while this switch is pressed.
  cut_by: Circuit? = none,
} where rhythm.size > 0

pub fn Laser.is_due(self, turn: Size) -> Bool { @rhythm[turn % @rhythm.size] == '*' }

// A camera catches nobody itself. It radios every guard to come to the place where it saw someone.
pub data Camera {
  at: Cell,
  // It faces each of these ways in order, for `camera_pause` turns each, and then starts again.
  sweep: List<Direction>,
} where sweep.size > 0

const camera_pause = 3

pub fn Camera.facing(self, turn: Size) -> Direction { @sweep[turn / camera_pause % @sweep.size] }
