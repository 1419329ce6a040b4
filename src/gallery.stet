// What a designer decides about a gallery.
import ./devices { Camera, Laser }
import ./grid { Cell }
import ./moves { Move }
import ./plan { Plan }
import ./rounds { Round }

pub data Story { prize: Text, briefing: Text, epilogue: Text }

pub data Gallery {
  // Progress is saved under this, so it mustn't change.
  id: Text,
  title: Text,
  story: Story,
  // How many times you may live the last minutes, and how many turns they last.
  loops: Size,
  turns: Size,
  plan: Plan,
  guards: List<Round> = [],
  lasers: List<Laser> = [],
  cameras: List<Camera> = [],
  solution: List<Move> = [],
} where loops >= 1 and turns >= 1

pub fn Gallery.entrance(self) -> Cell {
  @plan.find(:entrance) else panic("every gallery has an entrance")
}
