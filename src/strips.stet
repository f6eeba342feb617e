// Where each crossing's bit is kept in a plane, which is a run of bytes with one bit for each
// crossing of one colour.
//
// The crossings are coloured like a chessboard, so every street joins a red one to a black one.
// Those of one colour are taken in order and cut into 8 strips of equal length, and a byte has the
// same position in all 8. A neighbour is then the same bit of a nearby byte, so reading 512
// neighbours is just a load.
//
// A neighbour can be past the end of a strip, and in the next one. So a plane has a margin at each
// end, which is filled with the bytes at its other end, shifted by a bit.
import ./circuits { Bit }
import ./grid { Grid }

// The bytes in a vector.
pub const row_size = 64

pub type Row = [u8; row_size]

pub type Colour = Int where 0 <= it <= 1
pub const red = 0
pub const black = 1

// This is enough bytes for the largest Grid.
pub type Length = Int where 0 <= it <= 1 << 31

// `length` and `margin` are whole rows. `stride` is the distance from one plane to the next.
pub data Strips { length: Length, margin: Length, stride: Length }
  where row_size <= margin <= length, length + 2 * margin <= stride

// A village whose margins are one row and whose planes fit in this stride is small. All of those
// use it, so that their code can have constant offsets.
pub const small_stride = 19 * row_size

pub fn Strips.of(grid: Grid) -> Strips {
  margin = (grid.width / 2 + 1).round_up(row_size)
  length = max((grid.width * grid.height).ceil_div(16).round_up(row_size), margin)

  // An odd number of rows keeps the planes from competing for the same few sets of the cache.
  Strips { length, margin, stride: max((length + 2 * margin) | row_size, small_stride) }
}

// `byte` counts from the end of the first margin.
pub data Place { colour: Colour, byte: Length, bit: Bit }

// Crossings are numbered in the order of their cells, from 0.
pub inline fn Strips.place(self, crossing: Size) -> Place {
  index = crossing >> 1
  Place { colour: crossing & 1, byte: index % @length, bit: index / @length }
}

pub inline fn Strips.crossing(self, place: Place) -> Size {
  2 * (place.bit * @length + place.byte) + place.colour
}

pub inline fn Place.write(self, edit byte: u8, is_set: Bool) {
  byte = (byte & ~(u8(1) << @bit)) | (u8(is_set) << @bit)
}

// Returns a row from each of n planes, starting with the one at `start`.
pub inline fn load<n>(planes: [u8], start: Int, stride: Length) -> [Row; n] {
  require 0 <= start, start + (n - 1) * stride + row_size <= planes.size

  var rows = [[u8(0); row_size]; n]
  for plane in 0..n {
    for lane in 0..row_size { rows[plane][lane] = planes[start + plane * stride + lane] }
  }

  rows
}

pub inline fn store<n>(edit planes: [u8], start: Int, stride: Length, rows: [Row; n]) {
  require 0 <= start, start + (n - 1) * stride + row_size <= planes.size

  for plane in 0..n {
    for lane in 0..row_size { planes[start + plane * stride + lane] = rows[plane][lane] }
  }
}

pub type Lane = Int where 0 <= it < row_size

// Returns one byte of each row.
pub inline fn column<n>(rows: [Row; n], lane: Lane) -> [u8; n] {
  var bytes = [u8(0); n]
  for plane in 0..n { bytes[plane] = rows[plane][lane] }
  bytes
}

// Builds n rows from their columns. This is how a circuit becomes vector code.
pub inline fn rows_by<n>(column_at: fn(Lane) -> [u8; n]) -> [Row; n] {
  var rows = [[u8(0); row_size]; n]
  for lane in 0..row_size {
    bytes = column_at(lane)
    for plane in 0..n { rows[plane][lane] = bytes[plane] }
  }

  rows
}

// Fills the margin before each of n planes, starting with plane `first`.
pub inline fn Strips.wrap_back<n>(self, edit planes: [u8], first: Size) {
  for at in 0..@margin by row_size {
    var rows = load<n>(planes, first * @stride + @length + at, @stride)
    for plane in 0..n {
      for lane in 0..row_size { rows[plane][lane] = rows[plane][lane] <<% 1 }
    }

    store(edit planes, first * @stride + at, @stride, rows)
  }
}

// Fills the margin after each of n planes, starting with plane `first`.
pub inline fn Strips.wrap_forward<n>(self, edit planes: [u8], first: Size) {
  for at in 0..@margin by row_size {
    var rows = load<n>(planes, first * @stride + @margin + at, @stride)
    for plane in 0..n {
      for lane in 0..row_size { rows[plane][lane] = rows[plane][lane] >> 1 }
    }

    store(edit planes, first * @stride + @margin + @length + at, @stride, rows)
  }
}
