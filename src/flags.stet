// A set of numbers below a size that's fixed when it's made. Each takes one bit, and adding one
// never allocates.
import masks { Lane64 }

pub type Flags { pub readonly words: List<u64> }

pub spec fn Flags.holds(self, number: Int) -> Bool {
  opaque
  0 <= number < 64 * @words.size and has_bit(@words[number / 64], number % 64)
}

pub fn Flags.new(size: Size) -> Flags {
  claim every number: Int { not result.holds(number) }
  claim result.words.size == size.ceil_div(64)

  Flags { words: List.filled(size.ceil_div(64), 0) }
}

pub inline fn Flags.has(self, number: Size) -> Bool {
  claim result == @holds(number)

  ((@words[number >> 6] >> (number & 63)) & 1) != 0
}

pub inline fn Flags.add(edit self, number: Size) { @set(number, true) }

pub inline fn Flags.set(edit self, number: Size, is_member: Bool) {
  claim every other: Int {
    @holds(other) == if other == number { is_member } else { (old self).holds(other) }
  }

  claim every index in 0..@words.size {
    index == number / 64 or @words[index] == (old @words)[index]
  }

  edit word = @words[number >> 6]
  word = with_bit(word, number & 63, is_member)
}

inline fn with_bit(word: u64, bit: Lane64, is_set: Bool) -> u64 {
  claim every other in 0..64 {
    has_bit(result, other) == if other == bit { is_set } else { has_bit(word, other) }
  } by bits

  (word & ~(u64(1) << bit)) | (u64(is_set) << bit)
}

pub fn Flags.clear(edit self) { @words.fill(0) }

// Adds the numbers in `start..end`.
pub fn Flags.add_range(edit self, start: Size, end: Size) {
  var number = start
  while number < end {
    count = min(64 - (number & 63), end - number)
    @words[number >> 6] |= (u64.max_value() >> (64 - count)) << (number & 63)
    number += count
  }
}

pub fn Flags.count(self) -> Int { @words.sum(word => word.count_ones()) }

// Flags that are quick to go through even if very few are set.
pub type SparseFlags {
  flags: Flags,
  // The words of `flags` that aren't 0.
  used_words: Flags,
}
  claim every index in 0..@flags.words.size {
    @used_words.holds(index) == (@flags.words[index] != 0)
  }

pub spec fn SparseFlags.holds(self, number: Int) -> Bool { @flags.holds(number) }

pub fn SparseFlags.new(size: Size) -> SparseFlags {
  claim every number: Int { not result.holds(number) }

  SparseFlags { flags: Flags.new(size), used_words: Flags.new(size.ceil_div(64)) }
}

// Returns whether it was a member before.
pub inline fn SparseFlags.set(edit self, number: Size, is_member: Bool) -> Bool {
  claim result == (old self).holds(number)
  claim every other: Int {
    @holds(other) == if other == number { is_member } else { (old self).holds(other) }
  }

  was_member = @flags.has(number)
  @flags.set(number, is_member)
  @used_words.set(number >> 6, @flags.words[number >> 6] != 0)
  was_member
}

// How far a scan of the members has got. It has the bits that are left of one word of flags, and
// of the word of `used_words` before `next_group`.
pub type Scan { next_group: Size = 0, used: u64 = 0, index: Size = 0, bits: u64 = 0 }
  claim @bits == 0 or not is_ahead(@next_group, @used, @index)
  claim @next_group > 0 or @used == 0

spec fn is_ahead(next_group: Int, used: u64, index: Int) -> Bool {
  index / 64 >= next_group or (index / 64 == next_group - 1 and has_bit(used, index % 64))
}

pub fn SparseFlags.scan(self) -> Scan {
  claim every number: Size { @is_left(result, number) == @holds(number) }

  Scan {}
}

pub spec fn SparseFlags.is_left(self, scan: Scan, number: Size) -> Bool {
  opaque
  @is_left_of(scan.next_group, scan.used, scan.index, scan.bits, number)
}

spec fn SparseFlags.is_left_of(
  self,
  next_group: Int,
  used: u64,
  index: Int,
  bits: u64,
  number: Size,
) -> Bool {
  (number / 64 == index and has_bit(bits, number % 64))
    or (@holds(number) and is_ahead(next_group, used, number / 64))
}

// Returns each member once, from the smallest up.
pub inline fn SparseFlags.next(self, edit scan: Scan) -> Size? {
  claim if result is some(member) { @is_left(old scan, member) }
  claim every number: Size {
    @is_left(scan, number) == (@is_left(old scan, number) and result != number)
  }

  claim if result is none {
    every number: Size { not @is_left(scan, number) }
  }

  var next_group = scan.next_group, used = scan.used, index = scan.index, bits = scan.bits
  while bits == 0 and (used != 0 or next_group < @used_words.words.size) {
    invariant (bits == 0 or not is_ahead(next_group, used, index)) and (next_group > 0 or used == 0)
    invariant every number: Size {
      @is_left_of(next_group, used, index, bits, number) == @is_left(old scan, number)
    }

    if used == 0 {
      used = @used_words.words[next_group]
      prove every number: Size {
        not @holds(number) or number / 64 / 64 != next_group or has_bit(used, number / 64 % 64)
      }

      next_group += 1
    } else {
      proof lowest_set_bit(used)
      index = 64 * (next_group - 1) + used.trailing_zeros()
      bits = @flags.words[index]
      prove every number: Size {
        number / 64 != index or @holds(number) == has_bit(bits, number % 64)
      }

      used &= used - 1
    }
  }

  if bits == 0 {
    scan = Scan { next_group, used, index, bits }
    return none
  }

  proof lowest_set_bit(bits)
  scan = Scan { next_group, used, index, bits: bits & (bits - 1) }
  64 * index + bits.trailing_zeros()
}

test "sparse flags visit their members in order" (changes: List<(u16, Bool)>, removals: u8) {
  var flags = SparseFlags.new(1 << 16), model = Set<Size>(), visited = List<Size>()
  for (number, is_member) in changes
      + changes.first_items(removals % 4).map(change => (change.0, false)) {
    expect flags.set(number, is_member) == model.has(number)
    if is_member { model.add(number) } else { model.retain(member => member != number) }
  }

  var scan = flags.scan()
  while flags.next(edit scan) is some(number) { visited.push(number) }
  expect visited == model.keys().sorted()
}

test "flags agree with a list of Bools" (start: u8, end: u8, changes: List<(u8, Bool)>) {
  var flags = Flags.new(256), model = [false; 256]
  flags.add_range(start, end)
  for number in start..end { model[number] = true }
  for (number, is_member) in changes {
    flags.set(number, is_member)
    model[number] = is_member
  }

  for number, is_member in model { expect flags.has(number) == is_member }
  expect flags.count() == model.count(is_member => is_member)
}

// The set bits of a word that are at `from` or above.
pub spec fn is_rest(word: u64, left: u64, from: Int) -> Bool {
  opaque
  0 <= from <= 64
    and every bit in 0..64 { has_bit(left, bit) == (bit >= from and has_bit(word, bit)) }
}

// One step of a loop that visits a word's set bits from the lowest up. It skips none.
pub proof fn next_set_bit(word: u64, left: u64, from: Int) {
  spec next = left.trailing_zeros()

  require is_rest(word, left, from)

  claim 0 <= from <= next <= 64 and (next == 64) == (left == 0)
  claim every bit in from..next { not has_bit(word, bit) }
  claim if left != 0 {
    has_bit(word, next) and is_rest(word, left & (left - 1), next + 1)
  }
}

proof fn lowest_set_bit(word: u64) {
  spec lowest = word.trailing_zeros()
  claim (lowest == 64) == (word == 0) and (word == 0 or has_bit(word, lowest)) by bits
  claim every bit in 0..64 { bit >= lowest or not has_bit(word, bit) } by bits
  claim every bit in 0..64 {
    has_bit(word & (word -% 1), bit) == (bit != lowest and has_bit(word, bit))
  } by bits
}
