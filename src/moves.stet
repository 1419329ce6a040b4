// The player's moves, and the symbols that they're written in.
import ./deeds { Action }

// To loop back is to stand still until midnight, and then begin the next loop.
pub type Move = act(Action) | loop_back

table symbol_for(move: Move) -> u8 {
  :act(:step(:north)) => '^'
  :act(:step(:east))  => '>'
  :act(:step(:south)) => 'v'
  :act(:step(:west))  => '<'
  :act(:wait)         => '.'
  :act(:whistle)      => 'w'
  :loop_back          => '/'
}

table move_for(symbol: u8) -> Move? {
  '^'  => :act(:step(:north))
  '>'  => :act(:step(:east))
  'v'  => :act(:step(:south))
  '<'  => :act(:step(:west))
  '.'  => :act(:wait)
  'w'  => :act(:whistle)
  '/'  => :loop_back
  else => none
}

pub fn format(moves: [Move]) -> Text {
  claim spells(result, moves)

  var text = ""
  for move in moves { text.push(symbol_for(move)) }
  text
}

// Returns none if a symbol isn't a move.
pub fn parse(text: Str) -> List<Move>? {
  claim if result is some(read) {
    spells(text, read)
  } else {
    any symbol in text.bytes { move_for(symbol) is none }
  }

  var moves = List<Move>()
  for symbol in text.bytes { moves.push(try move_for(symbol)) }
  moves
}

// The text has one symbol for each of these moves, which reads as that move.
pub spec fn spells(text: [u8], moves: [Move]) -> Bool {
  text.size == moves.size and every index, move in moves { move_for(text[index]) == move }
}

pub proof fn moves_read_back(moves: [Move]) { claim parse(format(moves)) == moves }

// For moves that are written in the program itself.
pub fn literal(text: Str) -> List<Move> { parse(text) else panic("these aren't moves: {text}") }

expect parse(">?") is none

test "moves read back as they were written" (moves: List<Move>) {
  expect parse(format(moves)) == moves
}
