// Where each crossing's bit is kept in a plane, which is a run of bytes with one bit for each
// crossing of one colour.
//
// The crossings are coloured like a chessboard, so every street joins a red one to a black one.
// Those of one colour are taken in order and cut into 8 strips of equal length, and a byte has the
// same position in all 8. A neighbour is then the same bit of a nearby byte, so reading 512
// neighbours is just a load.
//
// A neighbour can be past the end of a strip, and in the next one. So a plane has a margin at each
// end, which is filled with the bytes at its other end, shifted by a bit.
part proofs/strips

import ./circuits { Bit, digit }
import ./grid { Grid }

// The bytes in a vector.
pub const row_size = 64

pub type Row = [u8; row_size]

pub type Colour = Int where 0 <= it <= 1
pub const red = 0
pub const black = 1

// This is enough bytes for the largest Grid.
pub type Length = Int where 0 <= it <= 1 << 31

// `length` and `margin` are whole rows. `stride` is the distance from one plane to the next.
pub data Strips { length: Length, margin: Length, stride: Length }
  where row_size <= margin <= length,
    length + 2 * margin <= stride,
    length % row_size == 0,
    margin % row_size == 0

// A village whose margins are one row and whose planes fit in this stride is small. All of those
// use it, so that their code can have constant offsets.
pub const small_stride = 19 * row_size

pub fn Strips.of(grid: Grid) -> Strips {
  claim grid.width / 2 < result.margin and grid.width * grid.height <= 16 * result.length

  margin = (grid.width / 2 + 1).round_up(row_size)
  length = max((grid.width * grid.height).ceil_div(16).round_up(row_size), margin)

  // An odd number of rows keeps the planes from competing for the same few sets of the cache.
  Strips { length, margin, stride: max((length + 2 * margin) | row_size, small_stride) }
}

// `byte` counts from the end of the first margin.
pub data Place { colour: Colour, byte: Length, bit: Bit }

// Crossings are numbered in the order of their cells, from 0.
pub inline fn Strips.place(self, crossing: Size) -> Place {
  claim result.byte < @length and @crossing(result) == crossing

  index = crossing >> 1
  Place { colour: crossing & 1, byte: index % @length, bit: index / @length }
}

pub inline fn Strips.crossing(self, place: Place) -> Size {
  2 * (place.bit * @length + place.byte) + place.colour
}

// Where a byte of a plane is, among all the planes. It counts from the end of the first margin.
pub inline fn Strips.offset(self, plane: Size, byte: Int) -> Int {
  plane * @stride + @margin + byte
}

pub inline fn Place.write(self, edit byte: u8, is_set: Bool) {
  claim every bit in 0..8 {
    digit(byte, bit) == if bit == @bit { u8(is_set) } else { digit(old byte, bit) }
  } by bits

  byte = (byte & ~(u8(1) << @bit)) | (u8(is_set) << @bit)
}

// A byte of a plane, counting from the end of its first margin.
pub spec fn Strips.byte(self, planes: [u8], plane: Int, byte: Int) -> u8 {
  opaque
  planes.get(plane * @stride + @margin + byte) else 0
}

// The number that one bit of a byte spells out down `count` planes, from plane `first` on.
pub spec fn Strips.number(self, planes: [u8], first: Int, count: Int, byte: Int, bit: Bit) -> Int {
  opaque

  claim result >= 0

  Int(digit(@byte(planes, first, byte), bit))
    + (if count > 1 { 2 * Int(digit(@byte(planes, first + 1, byte), bit)) } else { 0 })
    + (if count > 2 { 4 * Int(digit(@byte(planes, first + 2, byte), bit)) } else { 0 })
    + (if count > 3 { 8 * Int(digit(@byte(planes, first + 3, byte), bit)) } else { 0 })
    + (if count > 4 { 16 * Int(digit(@byte(planes, first + 4, byte), bit)) } else { 0 })
    + (if count > 5 { 32 * Int(digit(@byte(planes, first + 5, byte), bit)) } else { 0 })
}

// How many crossings there's room for.
pub spec fn Strips.room(self) -> Int { 16 * @length }

pub spec fn colour_of(crossing: Int) -> Colour {
  if crossing % 2 == 0 { red } else { black }
}

// The crossing that a bit stands for. One in a margin may be before the first or after the last.
pub spec fn Strips.crossing_at(self, colour: Colour, byte: Int, bit: Bit) -> Int {
  2 * (bit * @length + byte) + colour
}

pub spec fn Strips.place_of(self, crossing: Int) -> Place {
  opaque

  require 0 <= crossing < @room()
  claim result.byte < @length and result.colour == colour_of(crossing)
  claim @crossing_at(result.colour, result.byte, result.bit) == crossing

  Place { colour: colour_of(crossing), byte: crossing / 2 % @length, bit: crossing / 2 / @length }
}

// The number that some planes have for a crossing, which is 0 if there's no such crossing.
pub spec fn Strips.value(self, planes: [u8], first: Int, count: Int, crossing: Int) -> Int {
  opaque

  claim result >= 0 and (0 <= crossing < @room() or result == 0)

  if not 0 <= crossing < @room() { return 0 }
  @number(planes, first, count, @place_of(crossing).byte, @place_of(crossing).bit)
}

// Returns the bytes of n planes that have this place's bit.
pub inline fn Strips.bytes_at<n>(self, planes: [u8], first: Size, place: Place) -> [u8; n] {
  proved require place.byte < @length
  claim number_of(result, place.bit) == @value(planes, first, n, @crossing(place))

  var bytes = [u8(0); n]
  for plane in 0..n { bytes[plane] = planes[@offset(first + plane, place.byte)] }
  prove every plane in 0..n { bytes[plane] == @byte(planes, first + plane, place.byte) }
  proof value_is_number(self, planes, first, n, place.colour, place.byte, place.bit)
  bytes
}

pub spec fn number_of<n>(bytes: [u8; n], bit: Bit) -> Int {
  Int(digit(bytes[0], bit))
    + (if n > 1 { 2 * Int(digit(bytes[1], bit)) } else { 0 })
    + (if n > 2 { 4 * Int(digit(bytes[2], bit)) } else { 0 })
    + (if n > 3 { 8 * Int(digit(bytes[3], bit)) } else { 0 })
}

// Sets a place's bit in each of n planes.
pub inline fn Strips.write<n>(self, edit planes: [u8], first: Size, place: Place, bits: [Bool; n]) {
  proved require place.byte < @length
  claim @differ_at(old planes, planes, first, n, place)
  claim @value(planes, first, n, @crossing(place)) == spelled(bits)

  for plane in 0..n {
    invariant every done in 0..plane {
      digit(@byte(planes, first + done, place.byte), place.bit) == u8(bits[done])
    }

    spec before = planes
    place.write(edit planes[@offset(first + plane, place.byte)], bits[plane])
    proof one_byte_differs(self, before, planes, first + plane, place.byte)
  }

  proof value_is_number(self, planes, first, n, place.colour, place.byte, place.bit)
}

pub spec fn spelled<n>(bits: [Bool; n]) -> Int {
  Int(bits[0])
    + (if n > 1 { 2 * Int(bits[1]) } else { 0 })
    + (if n > 2 { 4 * Int(bits[2]) } else { 0 })
    + (if n > 3 { 8 * Int(bits[3]) } else { 0 })
}

// Whether the only bits that differ are this place's, in `count` planes from `first` on.
pub spec fn Strips.differ_at(
  self,
  before: [u8],
  after: [u8],
  first: Int,
  count: Int,
  place: Place,
) -> Bool {
  opaque
  every plane: Int {
    every byte in 0..@length {
      every bit in 0..8 {
        (first <= plane < first + count and byte == place.byte and bit == place.bit)
          or digit(@byte(after, plane, byte), bit) == digit(@byte(before, plane, byte), bit)
      }
    }
  }
}

// The same as `Strips.number`, for rows that have been loaded.
pub spec fn number_in<n>(rows: [Row; n], lane: Lane, bit: Bit) -> u8 {
  opaque
  digit(rows[0][lane], bit)
    + (if n > 1 { 2 * digit(rows[1][lane], bit) } else { 0 })
    + (if n > 2 { 4 * digit(rows[2][lane], bit) } else { 0 })
    + (if n > 3 { 8 * digit(rows[3][lane], bit) } else { 0 })
    + (if n > 4 { 16 * digit(rows[4][lane], bit) } else { 0 })
    + (if n > 5 { 32 * digit(rows[5][lane], bit) } else { 0 })
    + (if n > 6 { 64 * digit(rows[6][lane], bit) } else { 0 })
}

// Some bytes of some planes.
pub spec data Area { first: Int, count: Int, from: Int, to: Int }

pub spec fn Area.has(self, plane: Int, byte: Int) -> Bool {
  @first <= plane < @first + @count and @from <= byte < @to
}

pub spec fn Strips.is_byte(self, byte: Int) -> Bool { -@margin <= byte < @length + @margin }

pub spec fn Strips.differ_only(self, before: [u8], after: [u8], area: Area) -> Bool {
  opaque
  every plane: Int {
    every byte in -@margin..@length + @margin {
      area.has(plane, byte) or @byte(after, plane, byte) == @byte(before, plane, byte)
    }
  }
}

// Returns a row from each of n planes, starting with plane `first`.
pub inline fn Strips.load<n>(self, planes: [u8], first: Size, at: Int) -> [Row; n] {
  claim every plane in 0..n {
    every lane in 0..row_size {
      result[plane][lane] == @byte(planes, first + plane, at + lane)
    }
  }

  load<n>(planes, @offset(first, at), @stride)
}

pub inline fn load<n>(planes: [u8], start: Int, stride: Length) -> [Row; n] {
  require 0 <= start, start + (n - 1) * stride + row_size <= planes.size
  claim every plane in 0..n {
    every lane in 0..row_size { result[plane][lane] == planes[start + plane * stride + lane] }
  }

  var rows = [[u8(0); row_size]; n]
  for plane in 0..n {
    for lane in 0..row_size { rows[plane][lane] = planes[start + plane * stride + lane] }
  }

  rows
}

pub inline fn Strips.store<n>(self, edit planes: [u8], first: Size, at: Int, rows: [Row; n]) {
  require 0 <= @offset(first, at), @offset(first, at) + (n - 1) * @stride + row_size <= planes.size
  proved require -@margin <= at <= @length + @margin - row_size
  claim @differ_only(old planes, planes, Area { first, count: n, from: at, to: at + row_size })
  claim every plane in first..first + n {
    every byte in at..at + row_size { @byte(planes, plane, byte) == rows[plane - first][byte - at] }
  }

  start = @offset(first, at)
  for plane in 0..n {
    invariant @differ_only(old planes, planes, Area {
      first,
      count: plane,
      from: at,
      to: at + row_size,
    })

    invariant every done in first..first + plane {
      every byte in at..at + row_size { @byte(planes, done, byte) == rows[done - first][byte - at] }
    }

    store_row(edit planes, start + plane * @stride, rows[plane])
  }
}

inline fn store_row(edit planes: [u8], start: Int, row: Row) {
  claim every i in 0..planes.size {
    planes[i] == if start <= i < start + row_size { row[i - start] } else { (old planes)[i] }
  }

  for lane in 0..row_size { planes[start + lane] = row[lane] }
}

pub type Lane = Int where 0 <= it < row_size

// Returns one byte of each row.
pub inline fn column<n>(rows: [Row; n], lane: Lane) -> [u8; n] {
  claim every plane in 0..n { result[plane] == rows[plane][lane] }

  var bytes = [u8(0); n]
  for plane in 0..n { bytes[plane] = rows[plane][lane] }
  bytes
}

// Builds n rows from their columns. This is how a circuit becomes vector code.
pub inline fn rows_by<n>(column_at: fn(Lane) -> [u8; n]) -> [Row; n] {
  claim every lane in 0..row_size {
    every plane in 0..n { result[plane][lane] == column_at(lane)[plane] }
  }

  var rows = [[u8(0); row_size]; n]
  for lane in 0..row_size {
    bytes = column_at(lane)
    for plane in 0..n { rows[plane][lane] = bytes[plane] }
  }

  rows
}

// Fills the margin before each of n planes, starting with plane `first`.
pub inline fn Strips.wrap_back<n>(self, edit planes: [u8], first: Size) {
  claim @wraps(old planes, planes, Area { first, count: n, from: -@margin, to: 0 })

  for row in 0..@margin / row_size {
    invariant @wraps(old planes, planes, Area {
      first,
      count: n,
      from: -@margin,
      to: row * row_size - @margin,
    })

    at = row * row_size - @margin
    rows = map_bytes(@load<n>(planes, first, at + @length), byte => byte <<% 1)
    @store(edit planes, first, at, rows)
  }
}

// Fills the margin after each of n planes, starting with plane `first`.
pub inline fn Strips.wrap_forward<n>(self, edit planes: [u8], first: Size) {
  claim @wraps(old planes, planes, Area { first, count: n, from: @length, to: @length + @margin })

  for row in 0..@margin / row_size {
    invariant @wraps(old planes, planes, Area {
      first,
      count: n,
      from: @length,
      to: @length + row * row_size,
    })

    at = @length + row * row_size
    rows = map_bytes(@load<n>(planes, first, at - @length), byte => byte >> 1)
    @store(edit planes, first, at, rows)
  }
}

// Whether an area of the margins has been filled, and nothing else has changed.
pub spec fn Strips.wraps(self, before: [u8], after: [u8], area: Area) -> Bool {
  opaque
  every plane: Int {
    every byte in -@margin..@length + @margin {
      @byte(after, plane, byte)
        == if area.has(plane, byte) {
          @wrapped(before, plane, byte)
        } else {
          @byte(before, plane, byte)
        }
    }
  }
}

spec fn Strips.wrapped(self, planes: [u8], plane: Int, byte: Int) -> u8 {
  if byte < 0 {
    @byte(planes, plane, byte + @length) <<% 1
  } else {
    @byte(planes, plane, byte - @length) >> 1
  }
}

inline fn map_bytes<n>(rows: [Row; n], change: fn(u8) -> u8) -> [Row; n] {
  claim every plane in 0..n {
    every lane in 0..row_size { result[plane][lane] == change(rows[plane][lane]) }
  }

  var changed = rows
  for plane in 0..n {
    for lane in 0..row_size { changed[plane][lane] = change(rows[plane][lane]) }
  }

  changed
}

// What the 8 crossings of one byte add up to.
pub spec fn Strips.sum_at(self, colour: Colour, byte: Int, amount: fn(Int) -> Int) -> Int {
  amount(@crossing_at(colour, byte, 0))
    + amount(@crossing_at(colour, byte, 1))
    + amount(@crossing_at(colour, byte, 2))
    + amount(@crossing_at(colour, byte, 3))
    + amount(@crossing_at(colour, byte, 4))
    + amount(@crossing_at(colour, byte, 5))
    + amount(@crossing_at(colour, byte, 6))
    + amount(@crossing_at(colour, byte, 7))
}

// `marks` has a plane for each colour, with no margins.
pub spec fn Strips.is_marked(self, marks: [u8], crossing: Int) -> Bool {
  opaque
  if not 0 <= crossing < @room() { return false }
  place = @place_of(crossing)
  digit(marks.get(place.colour * @length + place.byte) else 0, place.bit) == 1
}

pub inline fn Strips.mark(self, edit marks: [u8], crossing: Size, is_set: Bool) {
  proved require marks.size == 2 * @length
  claim every other in 0..@room() {
    @is_marked(marks, other)
      == if other == crossing { is_set } else { @is_marked(old marks, other) }
  } by {
    places_are_distinct(self, @place(crossing).colour, @place(crossing).byte, @place(crossing).bit)
    unfold @is_marked(marks, other)
  }

  place = @place(crossing)
  place.write(edit marks[place.colour * @length + place.byte], is_set)
}
