// The game's colors. Everything also has a shape of its own, so that it can be played without them.
import extra/tui { Color, Style }
import ./plan { Circuit }
import ./words { Tone }
import ./world { Who }

pub const ink = Color.numbered(16)
pub const paper = Color.numbered(254)
pub const faint = Color.numbered(245)
pub const gold = Color.numbered(220)
pub const wall = Color.numbered(60)
pub const light_floor = Color.numbered(235)
pub const dark_floor = Color.numbered(234)
pub const alarm = Color.numbered(196)
pub const uniform = Color.numbered(124)
pub const torchlight = Color.numbered(94)
pub const beam = Color.numbered(201)
pub const beam_glow = Color.numbered(53)
pub const wood = Color.numbered(137)
pub const lens = Color.numbered(117)
pub const lens_glow = Color.numbered(24)
pub const shelter = Color.numbered(22)

pub table of_circuit(circuit: Circuit) -> Color {
  :a => :numbered(43)
  :b => :numbered(208)
  :c => :numbered(177)
}

const earlier_selves: List<Color> = [:numbered(75), :numbered(114), :numbered(218)]

pub fn of_self(who: Who, you: Who) -> Color {
  if who == you { paper } else { earlier_selves[who % earlier_selves.size] }
}

// Text is drawn on the terminal's own background, so it uses the terminal's own colors.
pub table of_tone(tone: Tone) -> Style {
  :calm    => Style {}
  :warning => Style { color: :yellow }
  :failure => Style { color: :red, bold: true }
  :success => Style { color: :green, bold: true }
}
