// A set of numbers below a size that's fixed when it's made. Each takes one bit, and adding one
// never allocates.

pub type Flags { pub readonly words: List<u64> }

pub fn Flags.new(size: Size) -> Flags { Flags { words: List.filled(size.ceil_div(64), 0) } }

pub inline fn Flags.has(self, number: Size) -> Bool {
  ((@words[number >> 6] >> (number & 63)) & 1) != 0
}

pub inline fn Flags.add(edit self, number: Size) { @set(number, true) }

pub inline fn Flags.set(edit self, number: Size, is_member: Bool) {
  edit word = @words[number >> 6]
  word = (word & ~(u64(1) << (number & 63))) | (u64(is_member) << (number & 63))
}

pub fn Flags.clear(edit self) { @words.fill(0) }

// Adds the numbers in `start..end`.
pub fn Flags.add_range(edit self, start: Size, end: Size) {
  var number = start
  while number < end {
    count = min(64 - (number & 63), end - number)
    @words[number >> 6] |= (u64.max_value() >> (64 - count)) << (number & 63)
    number += count
  }
}

pub fn Flags.count(self) -> Int { @words.sum(word => word.count_ones()) }

test "it agrees with a list of Bools" (start: u8, end: u8, changes: List<(u8, Bool)>) {
  var flags = Flags.new(256), model = [false; 256]
  flags.add_range(start, end)
  for number in start..end { model[number] = true }
  for (number, is_member) in changes {
    flags.set(number, is_member)
    model[number] = is_member
  }

  for number, is_member in model { expect flags.has(number) == is_member }
  expect flags.count() == model.count(is_member => is_member)
}
