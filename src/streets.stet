// What each street can carry, and which ones have fallen, in three bits a street.
import ./flags { Flags }
import ./grid { Grid, Street }
import ./handover { Capacity }

pub type Streets {
  // A capacity takes two bits, and they're in the order of the streets' numbers.
  capacities: List<u8>,
  fallen: Flags,
}

// Returns a village with no streets.
pub fn Streets.new(grid: Grid) -> Streets {
  Streets {
    capacities: List.filled(grid.size().ceil_div(2), 0),
    fallen: Flags.new(2 * grid.size()),
  }
}

pub inline fn Streets.capacity(self, street: Street) -> Capacity {
  number = street.number()
  (@capacities[number >> 2] >> (2 * (number & 3))) & 3
}

pub inline fn Streets.lay(edit self, street: Street, capacity: Capacity) {
  number = street.number()
  edit byte = @capacities[number >> 2]
  byte = (byte & ~(u8(3) << (2 * (number & 3)))) | (capacity << (2 * (number & 3)))
}

// Brings a street down. Returns false if it had fallen already, or was never laid.
pub fn Streets.collapse(edit self, street: Street) -> Bool {
  claim @capacity(street) == 0

  if @capacity(street) == 0 { return false }
  @lay(street, 0)
  @fallen.add(street.number())
  true
}

pub fn Streets.has_fallen(self, street: Street) -> Bool { @fallen.has(street.number()) }

pub fn Streets.fallen_count(self) -> Int { @fallen.count() }

test "a street falls once, and leaves the others as they were" {
  var streets = Streets.new(Grid { width: 3, height: 2 })
  all = List.filled_by(8, number => Street.numbered(8 + number))
  for i, street in all { streets.lay(street, u8(i % 4)) }
  expect streets.collapse(all[2]) and not streets.collapse(all[2]) and not streets.collapse(all[4])
  expect all.map(street => streets.capacity(street)) == [0, 1, 0, 3, 0, 1, 2, 3]
  expect all.filter(street => streets.has_fallen(street)) == [all[2]]
    and streets.fallen_count() == 1
}
