// The security devices that a designer can mount on a wall.
import ./grid { Cell, Direction }
import ./plan { Circuit }

pub data Laser {
  at: Cell,
  facing: Direction,
  // This repeats, with `*` for each turn in which the beam is on, and `.` for each that it's off.
  rhythm: Text = "*",
  // The beam is off while this switch is pressed.
  cut_by: Circuit? = none,
} where rhythm.size > 0

pub fn Laser.is_due(self, turn: Size) -> Bool { @rhythm[turn % @rhythm.size] == '*' }
