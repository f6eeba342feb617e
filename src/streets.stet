// What each street can carry, and which ones have fallen, in three bits a street.
import ./flags { Flags }
import ./grid { Grid, Street }
import ./handover { Capacity }

pub type Streets {
  pub readonly grid: Grid,
  // A capacity takes two bits, and they're in the order of the streets' numbers.
  capacities: List<u8>,
  fallen: Flags,
}
  // No street leaves the village, standing or fallen, and one that has fallen carries nothing.
  claim are_sound(@grid, @capacities, @fallen)

spec fn are_sound(grid: Grid, capacities: [u8], fallen: Flags) -> Bool {
  opaque
  every street: Street {
    if fallen.holds(number_of(street)) {
      grid.is_inside(street) and stored_capacity(capacities, number_of(street)) == 0
    } else {
      grid.is_inside(street) or stored_capacity(capacities, number_of(street)) == 0
    }
  }
}

spec fn number_of(street: Street) -> Int { 2 * street.cell + Int(street.heading) }

spec fn stored_capacity(capacities: [u8], number: Int) -> Capacity {
  opaque
  if 0 <= number < 4 * capacities.size { pair(capacities[number / 4], number % 4) } else { 0 }
}

// These are `capacity` and `has_fallen` for claims, and take any street at all.
pub spec fn Streets.carries(self, street: Street) -> Int {
  opaque

  claim 0 <= result <= 3
      and (result == 0 or (@grid.is_inside(street) and not @is_down(street))) by {
    unfold are_sound(@grid, @capacities, @fallen)
  }

  stored_capacity(@capacities, number_of(street))
}

pub spec fn Streets.is_down(self, street: Street) -> Bool {
  claim if result { @grid.is_inside(street) } by { unfold are_sound(@grid, @capacities, @fallen) }

  @fallen.holds(number_of(street))
}

pub spec fn Streets.are_standing(self) -> Bool {
  every street: Street { not @is_down(street) }
}

// Returns a village with no streets.
pub fn Streets.new(grid: Grid) -> Streets {
  claim result.grid == grid and result.are_standing()

  Streets {
    grid,
    capacities: List.filled(grid.size().ceil_div(2), 0),
    fallen: Flags.new(2 * grid.size()),
  }
}

pub inline fn Streets.capacity(self, street: Street) -> Capacity {
  claim result == @carries(street)

  number = street.number()
  pair(@capacities[number >> 2], number & 3)
}

type Slot = Int where 0 <= it < 4

inline fn pair(byte: u8, slot: Slot) -> Capacity { (byte >> (2 * slot)) & 3 }

inline fn with_pair(byte: u8, slot: Slot, capacity: Capacity) -> u8 {
  claim every other in 0..4 {
    pair(result, other) == if other == slot { capacity } else { pair(byte, other) }
  } by bits

  (byte & ~(u8(3) << (2 * slot))) | (capacity << (2 * slot))
}

inline fn set_capacity(edit capacities: [u8], number: Size, capacity: Capacity) {
  claim every other: Street {
    stored_capacity(capacities, number_of(other))
      == if number_of(other) == number {
        capacity
      } else {
        stored_capacity(old capacities, number_of(other))
      }
  }

  edit byte = capacities[number >> 2]
  byte = with_pair(byte, number & 3, capacity)
}

// Nothing is laid once the streets have begun to fall.
pub inline fn Streets.lay(edit self, street: Street, capacity: Capacity) {
  proved require @are_standing() and @grid.is_inside(street)
  claim @are_standing() and @carries(street) == capacity

  set_capacity(edit @capacities, street.number(), capacity)
}

// Brings a street down. Returns false if it had fallen already, or was never laid.
pub fn Streets.collapse(edit self, street: Street) -> Bool {
  claim result == ((old self).carries(street) > 0)
  claim every other: Street {
    @carries(other) == if other == street { 0 } else { (old self).carries(other) }
  }

  claim every other: Street {
    @is_down(other) == ((old self).is_down(other) or (result and other == street))
  }

  if @capacity(street) == 0 { return false }
  set_capacity(edit @capacities, street.number(), 0)
  @fallen.add(street.number())

  true
}

pub fn Streets.has_fallen(self, street: Street) -> Bool {
  claim result == @is_down(street)

  @fallen.has(street.number())
}

pub fn Streets.fallen_count(self) -> Int { @fallen.count() }

test "a street falls once, and leaves the others as they were" {
  var streets = Streets.new(Grid { width: 5, height: 2 })
  all = List.filled_by(8, number => Street.numbered(12 + number))
  for i, street in all { streets.lay(street, u8(i % 4)) }
  expect streets.collapse(all[2]) and not streets.collapse(all[2]) and not streets.collapse(all[4])
  expect all.map(street => streets.capacity(street)) == [0, 1, 0, 3, 0, 1, 2, 3]
  expect all.filter(street => streets.has_fallen(street)) == [all[2]]
    and streets.fallen_count() == 1
}
