// What a player can do, and how it's written: vc4 places a villager at column c and row 4, wc4 digs
// a well there, and a period ends the turn.
import ./grid { Spot }

// The size of the village that's played by hand, which fills a terminal of 80 by 24.
pub const columns = 19
pub const rows = 9

pub type Square = Spot where 0 <= it.column < columns and 0 <= it.row < rows

pub type Move = villager(Square) | well(Square) | end_turn

pub fn column_name(column: Int) -> Char { Char(u8(Int('a') + column)) }

pub fn square_name(square: Square) -> Text { "{column_name(square.column)}{square.row + 1}" }

pub fn Move.text(self) -> Text {
  match self {
    :villager(square) => "v{square_name(square)}"
    :well(square) => "w{square_name(square)}"
    :end_turn => "."
  }
}

pub fn Move.parse(word: Str) -> Move? {
  if word == "." { return :end_turn }
  [kind, letter, digit] = word.bytes else return none
  square = try Square.of(Spot { column: Int(letter) - 'a', row: Int(digit) - '1' })
  match kind {
    'v' => :villager(square)
    'w' => :well(square)
    else => none
  }
}

test "every move reads back as itself" {
  square = Square(Spot { column: each(0..columns), row: each(0..rows) })
  for written in [Move.villager(square), Move.well(square), Move.end_turn] {
    expect Move.parse(written.text()) == written
  }
}

test "anything else isn't a move" {
  expect Move.parse(each("", "v", "vc", "va0", "vt1", "vc10", "xc4", "VC4", "..", "vé")) is none
}

expect Move.parse("ws9") == :well(Spot { column: 18, row: 8 })
