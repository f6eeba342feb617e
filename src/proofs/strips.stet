// Lemmas about planes of bits.
part of strips

// Outside an area that was written, every number stays as it was.
pub proof fn number_is_kept(
  strips: Strips,
  before: [u8],
  after: [u8],
  area: Area,
  first: Int,
  count: Int,
  byte: Int,
  bit: Bit,
) {
  require strips.differ_only(before, after, area), strips.is_byte(byte)
  require 0 <= first < 64, count > 0
  require first + count <= area.first
    or area.first + area.count <= first
    or not area.from <= byte < area.to
  claim strips.number(after, first, count, byte, bit)
    == strips.number(before, first, count, byte, bit)
}

// A filled margin carries on into the strip before or after, and has zeros beyond the last ones.
pub proof fn margin_continues(
  strips: Strips,
  before: [u8],
  after: [u8],
  area: Area,
  first: Int,
  count: Int,
  byte: Int,
  bit: Bit,
) {
  require strips.wraps(before, after, area), strips.is_byte(byte)
  require 0 <= first < 64, count > 0, area.has(first, byte), area.has(first + count - 1, byte)
  claim strips.number(after, first, count, byte, bit)
    == if byte < 0 {
      if bit == 0 {
        0
      } else {
        strips.number(before, first, count, byte + strips.length, bit - 1)
      }
    } else {
      if bit == 7 {
        0
      } else {
        strips.number(before, first, count, byte - strips.length, bit + 1)
      }
    }

  prove every plane in first..first + min(count, 6) {
    digit(strips.byte(after, plane, byte), bit)
      == if byte < 0 {
        if bit == 0 {
          0
        } else {
          digit(strips.byte(before, plane, byte + strips.length), bit - 1)
        }
      } else {
        if bit == 7 {
          0
        } else {
          digit(strips.byte(before, plane, byte - strips.length), bit + 1)
        }
      }
  }
}

// Rows spell out the same numbers as the planes that they were loaded from or stored in.
pub proof fn rows_match<n>(
  strips: Strips,
  planes: [u8],
  first: Int,
  at: Int,
  rows: [Row; n],
  byte: Int,
  bit: Bit,
) {
  require 1 <= n <= 6, at <= byte < at + row_size
  require every plane in 0..n {
    rows[plane][byte - at] == strips.byte(planes, first + plane, byte)
  }

  claim number_in(rows, byte - at, bit) == strips.number(planes, first, n, byte, bit)
}

pub proof fn value_is_number(
  strips: Strips,
  planes: [u8],
  first: Int,
  count: Int,
  colour: Colour,
  byte: Int,
  bit: Bit,
) {
  spec crossing = strips.crossing_at(colour, byte, bit)

  require 0 <= byte < strips.length

  claim 0 <= crossing < strips.room() and colour_of(crossing) == colour
  claim strips.value(planes, first, count, crossing)
    == strips.number(planes, first, count, byte, bit)
}

pub proof fn places_are_distinct(strips: Strips, colour: Colour, byte: Int, bit: Bit) {
  spec crossing = strips.crossing_at(colour, byte, bit)

  require 0 <= byte < strips.length

  claim 0 <= crossing < strips.room() and colour_of(crossing) == colour
  claim strips.place_of(crossing).byte == byte and strips.place_of(crossing).bit == bit
}

proof fn one_byte_differs(strips: Strips, before: [u8], after: [u8], plane: Int, byte: Int) {
  spec at = plane * strips.stride + strips.margin + byte

  require 0 <= byte < strips.length, after.size == before.size, 0 <= at < after.size
  require every i in 0..after.size { i == at or after[i] == before[i] }

  claim strips.byte(after, plane, byte) == after[at]
    and strips.byte(before, plane, byte) == before[at]
  claim every other: Int {
    every other_byte in 0..strips.length {
      (other == plane and other_byte == byte)
        or strips.byte(after, other, other_byte) == strips.byte(before, other, other_byte)
    }
  }
}

// A write leaves alone the other planes, and the other crossings of its colour.
pub proof fn value_is_kept(
  strips: Strips,
  before: [u8],
  after: [u8],
  written: Int,
  written_count: Int,
  place: Place,
  first: Int,
  count: Int,
  crossing: Int,
) {
  require strips.differ_at(before, after, written, written_count, place), 0 <= first < 64, count > 0
  claim if first + count <= written
      or written + written_count <= first
      or (colour_of(crossing) == place.colour
        and crossing != strips.crossing_at(place.colour, place.byte, place.bit)) {
    strips.value(after, first, count, crossing) == strips.value(before, first, count, crossing)
  }
}

pub proof fn blank_planes_are_empty(strips: Strips, planes: [u8]) {
  require every byte in planes { byte == 0 }
  claim every first: Int {
    every count: Int {
      every crossing in 0..strips.room() { strips.value(planes, first, count, crossing) == 0 }
    }
  }
}

// Adding up a byte at a time is adding up every crossing.
pub proof fn bytes_cover_crossings(
  strips: Strips,
  amount: fn(Int) -> Int,
  reds: fn(Int) -> Int,
  blacks: fn(Int) -> Int,
) {
  require every byte in 0..strips.length {
    reds(byte) == strips.sum_at(red, byte, amount)
      and blacks(byte) == strips.sum_at(black, byte, amount)
  }

  claim range_list(0, strips.room()).sum(amount)
    == range_list(0, strips.length).sum(reds) + range_list(0, strips.length).sum(blacks)

  bytes_cover_strips(strips, amount, reds, blacks, strips.length)
}

spec fn strip_sum(strips: Strips, amount: fn(Int) -> Int, bit: Bit, end: Int) -> Int {
  range_list(0, strips.crossing_at(red, end, bit)).sum(amount)
    - range_list(0, strips.crossing_at(red, 0, bit)).sum(amount)
}

proof fn bytes_cover_strips(
  strips: Strips,
  amount: fn(Int) -> Int,
  reds: fn(Int) -> Int,
  blacks: fn(Int) -> Int,
  end: Int,
) {
  require 0 <= end <= strips.length
  require every byte in 0..strips.length {
    reds(byte) == strips.sum_at(red, byte, amount)
      and blacks(byte) == strips.sum_at(black, byte, amount)
  }

  decreases end
  claim range_list(0, end).sum(reds) + range_list(0, end).sum(blacks)
    == strip_sum(strips, amount, 0, end)
      + strip_sum(strips, amount, 1, end)
      + strip_sum(strips, amount, 2, end)
      + strip_sum(strips, amount, 3, end)
      + strip_sum(strips, amount, 4, end)
      + strip_sum(strips, amount, 5, end)
      + strip_sum(strips, amount, 6, end)
      + strip_sum(strips, amount, 7, end)

  if end > 0 {
    bytes_cover_strips(strips, amount, reds, blacks, end - 1)
    strip_grows(strips, amount, 0, end)
    strip_grows(strips, amount, 1, end)
    strip_grows(strips, amount, 2, end)
    strip_grows(strips, amount, 3, end)
    strip_grows(strips, amount, 4, end)
    strip_grows(strips, amount, 5, end)
    strip_grows(strips, amount, 6, end)
    strip_grows(strips, amount, 7, end)
  }
}

proof fn strip_grows(strips: Strips, amount: fn(Int) -> Int, bit: Bit, end: Int) {
  require end > 0
  claim strip_sum(strips, amount, bit, end)
    == strip_sum(strips, amount, bit, end - 1)
      + amount(strips.crossing_at(red, end - 1, bit))
      + amount(strips.crossing_at(black, end - 1, bit))

  next = strips.crossing_at(red, end - 1, bit)
  prove range_list(0, next + 1).sum(amount) == range_list(0, next).sum(amount) + amount(next)
  prove range_list(0, next + 2).sum(amount)
    == range_list(0, next + 1).sum(amount) + amount(next + 1)
}

pub proof fn value_outside_is_kept(
  strips: Strips,
  before: [u8],
  after: [u8],
  area: Area,
  first: Int,
  count: Int,
  crossing: Int,
) {
  require strips.differ_only(before, after, area),
    0 <= first < 64,
    count > 0,
    0 <= crossing < strips.room()
  claim if first + count <= area.first
      or area.first + area.count <= first
      or not area.from <= strips.place_of(crossing).byte < area.to {
    strips.value(after, first, count, crossing) == strips.value(before, first, count, crossing)
  }

  place = strips.place_of(crossing)
  if first + count <= area.first
      or area.first + area.count <= first
      or not area.from <= place.byte < area.to {
    number_is_kept(strips, before, after, area, first, count, place.byte, place.bit)
  }
}
