// What a player can do, and how it's written: vc4 places a villager at column c and row 4, wc4 digs
// a well there, mc4f6 sends the villager at c4 to f6, and a period ends the turn.
import ./grid { Spot }

// The size of the village that's played by hand, which fills a terminal of 80 by 24.
pub const columns = 19
pub const rows = 9

pub type Square = Spot where 0 <= it.column < columns and 0 <= it.row < rows

pub type Move = villager(Square) | well(Square) | walk(from: Square, to: Square) | end_turn

// Whether this move puts a villager on the square.
pub fn Move.arrives_at(self, square: Square) -> Bool {
  match self {
    :villager(to) | :walk(_, to) => to == square
    :well(_) | :end_turn => false
  }
}

pub fn column_name(column: Int) -> Char { Char(u8(Int('a') + column)) }

pub fn square_name(square: Square) -> Text { "{column_name(square.column)}{square.row + 1}" }

pub fn Move.text(self) -> Text {
  match self {
    :villager(square) => "v{square_name(square)}"
    :well(square) => "w{square_name(square)}"
    :walk(from, to) => "m{square_name(from)}{square_name(to)}"
    :end_turn => "."
  }
}

pub fn Move.parse(word: Str) -> Move? {
  match word.bytes {
    ['v', letter, digit] => :villager(try parse_square(letter, digit))
    ['w', letter, digit] => :well(try parse_square(letter, digit))
    ['m', letter, digit, to_letter, to_digit] => {
      :walk(try parse_square(letter, digit), try parse_square(to_letter, to_digit))
    }
    ['.'] => :end_turn
    else => none
  }
}

fn parse_square(letter: u8, digit: u8) -> Square? {
  Square.of(Spot { column: Int(letter) - 'a', row: Int(digit) - '1' })
}

test "every move reads back as itself" {
  square = Square(Spot { column: each(0..columns), row: each(0..rows) })
  other = Square(Spot { column: 2, row: 3 })
  for written in [
    Move.villager(square),
    Move.well(square),
    Move.walk(square, other),
    Move.walk(other, square),
    Move.end_turn,
  ] {
    expect Move.parse(written.text()) == written
  }
}

test "a word with a bad letter, square or length isn't a move" {
  expect Move.parse(each("", "v", "vc", "va0", "vt1", "vc10", "xc4", "VC4", "..", "vé")) is none
}

test "a walk needs two squares, and no other move has two" {
  word = each("m", "mc4", "mc4f", "mc4f66", "mt4f6", "mc4f0", "vc4f6", "wc4f6", "Mc4f6", "méé")
  expect Move.parse(word) is none
}

expect Move.parse("mc4f6") == :walk(Spot { column: 2, row: 3 }, Spot { column: 5, row: 5 })
expect Move.parse("ws9") == :well(Spot { column: 18, row: 8 })
