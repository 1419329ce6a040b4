// The game's colors. Everything also has a shape of its own, so that it can be played without them.
import extra/tui { Color }
import ./plan { Circuit }

pub const ink = Color.numbered(16)
pub const paper = Color.numbered(254)
pub const faint = Color.numbered(245)
pub const gold = Color.numbered(220)
pub const wall = Color.numbered(60)
pub const light_floor = Color.numbered(235)
pub const dark_floor = Color.numbered(234)
pub const shelter = Color.numbered(22)

pub table of_circuit(circuit: Circuit) -> Color {
  :a => :numbered(43)
  :b => :numbered(208)
  :c => :numbered(177)
}
