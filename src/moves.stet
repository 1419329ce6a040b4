// The player's moves, and the symbols that they're written in.
import ./deeds { Action }

// To loop back is to stand still until midnight, and then begin the next loop.
pub type Move = act(Action) | loop_back

table symbol_for(move: Move) -> u8 {
  :act(:step(:north)) => '^'
  :act(:step(:east))  => '>'
  :act(:step(:south)) => 'v'
  :act(:step(:west))  => '<'
  :act(:wait)         => '.'
  :act(:whistle)      => 'w'
  :loop_back          => '/'
}

table move_for(symbol: u8) -> Move? {
  '^'  => :act(:step(:north))
  '>'  => :act(:step(:east))
  'v'  => :act(:step(:south))
  '<'  => :act(:step(:west))
  '.'  => :act(:wait)
  'w'  => :act(:whistle)
  '/'  => :loop_back
  else => none
}

pub fn format(moves: [Move]) -> Text {
  var text = ""
  for move in moves { text.push_char(Char(symbol_for(move))) }
  text
}

// Returns none if a symbol isn't a move.
pub fn parse(text: Str) -> List<Move>? {
  var moves = List<Move>()
  for symbol in text.bytes { moves.push(try move_for(symbol)) }
  moves
}

// For moves that are written in the program itself.
pub fn literal(text: Str) -> List<Move> { parse(text) else panic("these aren't moves: {text}") }

expect parse(">?") is none

test "moves read back as they were written" (moves: List<Move>) {
  expect parse(format(moves)) == moves
}
