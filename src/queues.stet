// Every villager's queue of buckets, as planes of bits (strips.stet) that logic gates work through
// 512 villagers at a time (circuits.stet).
part outcome, round, throws, proofs/queues, proofs/round, proofs/throws, proofs/totals

import masks
import ./circuits { Bit }
import ./flags { next_set_bit }
import ./gates {
  Choice, Draws, capacity_in, capacity_number, code_for, draw_for, duel, flow_in, turn_in,
}
import ./grid { Grid }
import ./handover { Backlog, Capacity, flow_by_rule, queue_size, weight_by_rule }
import ./strips {
  Colour, Length, Place, Row, Strips, black, value_outside_is_kept, Lane, bytes_cover_crossings,
  number_in, Area, margin_continues, rows_match, blank_planes_are_empty, colour_of, value_is_kept,
  load, red, row_size, small_stride,
}

// The way that a street leads from its red end. A black villager uses the same names, so its `east`
// street is the one to its west.
pub type Direction = Int where 0 <= it < 4
pub const east = 0
pub const west = 1
pub const south = 2
pub const north = 3

// The directions, starting with the one that wins ties.
pub type Order = [Direction; 4]

// These give the first plane of each group.
inline fn backlog_planes(colour: Colour) -> Size { 4 * colour }

// A well counts only if there's a villager at it.
inline fn well_plane(colour: Colour) -> Size { 8 + colour }

// A street has a capacity here only if there's a villager at each end.
inline fn capacity_planes(direction: Direction) -> Size { 10 + 3 * direction }
inline fn bid_planes(direction: Direction) -> Size { 22 + 5 * direction }

// The handover that each red villager would make on the street that it picked. These come just
// before the red choices, so that the margins of both are filled together.
const offer_planes = 42

inline fn choice_planes(colour: Colour) -> Size { 45 + 3 * colour }

const plane_count = 51

pub type Queues {
  pub readonly strips: Strips,
  // How many crossings of one colour there are in a row of the village, rounded down.
  pub readonly half_width: Length,
  planes: List<u8>,
  // This is the last round's.
  pub readonly order: Order = [east, west, south, north],
} where planes.size == plane_count * strips.stride, half_width < strips.margin
  // No queue overfills.
  claim backlogs_fit(@strips, @planes)
  claim capacities_fit(@strips, @half_width, @planes)
  claim is_order(@order)

spec fn backlogs_fit(strips: Strips, planes: [u8]) -> Bool {
  opaque
  every crossing in 0..strips.room() {
    strips.value(planes, backlog_planes(colour_of(crossing)), 4, crossing) <= queue_size
  }
}

// Each street has one of the four capacities, and leads somewhere unless that's 0.
spec fn capacities_fit(strips: Strips, half_width: Int, planes: [u8]) -> Bool {
  opaque
  every crossing in 0..strips.room() {
    every direction in 0..4 {
      number = strips.value(planes, capacity_planes(direction), 3, crossing)
      colour_of(crossing) == black
        or number == 0
        or (capacity_in(number) > 0
          and 0 <= crossing + 2 * step(half_width, direction) + 1 < strips.room())
    }
  }
}

pub spec fn is_order(order: Order) -> Bool {
  order[0] != order[1]
    and order[0] != order[2]
    and order[0] != order[3]
    and order[1] != order[2]
    and order[1] != order[3]
    and order[2] != order[3]
}

// The bytes from a red villager to the black one in this direction.
spec fn step(half_width: Int, direction: Direction) -> Int {
  gates.by_turn(direction, 0, -1, half_width, -half_width - 1)
}

// The crossing at the other end of a street.
pub spec fn Queues.partner(self, crossing: Int, direction: Direction) -> Int {
  distance = 2 * step(@half_width, direction) + 1
  if colour_of(crossing) == red { crossing + distance } else { crossing - distance }
}

// These three say what the planes mean. Beyond the crossings, there's nothing.
pub spec fn Queues.backlog_of(self, crossing: Int) -> Int {
  opaque

  claim 0 <= result <= queue_size and (0 <= crossing < @strips.room() or result == 0) by {
    unfold backlogs_fit(@strips, @planes)
  }

  @strips.value(@planes, backlog_planes(colour_of(crossing)), 4, crossing)
}

pub spec fn Queues.has_well(self, crossing: Int) -> Bool {
  opaque
  @strips.value(@planes, well_plane(colour_of(crossing)), 1, crossing) == 1
}

// `crossing` is the street's red end.
pub spec fn Queues.capacity_of(self, crossing: Int, direction: Direction) -> Int {
  opaque

  claim 0 <= result <= 3
  claim result == 0
      or (0 <= crossing < @strips.room()
        and 0 <= @partner(crossing, direction) < @strips.room()
        and colour_of(crossing) == red) by {
    unfold capacities_fit(@strips, @half_width, @planes)
  }

  if colour_of(crossing) == black { return 0 }
  capacity_in(@strips.value(@planes, capacity_planes(direction), 3, crossing))
}

pub spec fn Queues.has_layout_of(self, other: Queues) -> Bool {
  @strips == other.strips and @half_width == other.half_width
}

pub spec fn Queues.has_backlogs_of(self, other: Queues) -> Bool {
  every crossing in 0..@strips.room() { @backlog_of(crossing) == other.backlog_of(crossing) }
}

pub spec fn Queues.has_wells_of(self, other: Queues) -> Bool {
  every crossing in 0..@strips.room() { @has_well(crossing) == other.has_well(crossing) }
}

pub spec fn Queues.has_capacities_of(self, other: Queues) -> Bool {
  every crossing in 0..@strips.room() {
    every direction in 0..4 {
      @capacity_of(crossing, direction) == other.capacity_of(crossing, direction)
    }
  }
}

pub fn Queues.new(grid: Grid) -> Queues {
  claim result.half_width == grid.width / 2 and result.strips == Strips.of(grid)
  claim every crossing in 0..result.strips.room() {
    result.backlog_of(crossing) == 0 and not result.has_well(crossing)
  }

  claim every crossing in 0..result.strips.room() {
    every direction in 0..4 { result.capacity_of(crossing, direction) == 0 }
  }

  strips = Strips.of(grid)
  planes = List.filled(plane_count * strips.stride, u8(0))
  proof blank_planes_are_empty(strips, planes)
  Queues { strips, half_width: grid.width / 2, planes }
}

pub inline fn Queues.backlog(self, place: Place) -> Backlog {
  proved require place.byte < @strips.length
  claim result == @backlog_of(@strips.crossing(place))

  circuits.backlog_at(@strips.bytes_at<4>(@planes, backlog_planes(place.colour), place), place.bit)
}

// Returns the buckets that were in the queue.
pub inline fn Queues.replace(edit self, place: Place, buckets: Backlog) -> Backlog {
  spec changed = (old @strips).crossing_at(place.colour, place.byte, place.bit)
  proved require place.byte < @strips.length
  claim result == (old self).backlog_of(changed)
    and @total() == (old self).total() - result + buckets
  claim every crossing in 0..@strips.room() {
    @backlog_of(crossing)
      == if crossing == changed { buckets } else { (old self).backlog_of(crossing) }
  }

  claim @has_layout_of(old self) and @has_wells_of(old self) and @has_capacities_of(old self)

  backlog = @backlog(place)
  @strips.write(edit @planes, backlog_planes(place.colour), place, circuits.backlog_code(buckets))
  proof write_keeps_the_rest(old self, @planes, backlog_planes(place.colour), 4, place)
  proof one_backlog_differs(self, old self, changed)
  backlog
}

pub fn Queues.held(self) -> Int {
  claim result == @total()

  proof ones_are_buckets(self)
  @held_by(red) + @held_by(black)
}

fn Queues.held_by(self, colour: Colour) -> Int {
  claim result == @weighed_ones(colour, @strips.length)

  first = backlog_planes(colour)
  @ones(first) + 2 * @ones(first + 1) + 4 * @ones(first + 2) + 8 * @ones(first + 3)
}

fn Queues.ones(self, plane: Size) -> Int {
  claim result == @ones_before(plane, @strips.length)

  start = @strips.offset(plane, 0)
  var count = 0
  for at, byte in @planes[start..start + @strips.length] {
    invariant count == @ones_before(plane, at)

    count += byte.count_ones()
  }

  count
}

pub fn Queues.set_well(edit self, place: Place, is_manned: Bool) {
  proved require place.byte < @strips.length
  claim every crossing in 0..@strips.room() {
    @has_well(crossing)
      == if crossing == @strips.crossing(place) { is_manned } else { (old self).has_well(crossing) }
  }

  claim @has_layout_of(old self) and @has_backlogs_of(old self) and @has_capacities_of(old self)

  @strips.write(edit @planes, well_plane(place.colour), place, [is_manned])
  proof write_keeps_the_rest(old self, @planes, well_plane(place.colour), 1, place)
}

// `place` is the street's red end.
pub inline fn Queues.set_capacity(
  edit self,
  place: Place,
  direction: Direction,
  capacity: Capacity,
) {
  spec red_end = (old @strips).crossing_at(place.colour, place.byte, place.bit)
  proved require place.byte < @strips.length and place.colour == red
  proved require capacity == 0 or 0 <= @partner(red_end, direction) < @strips.room()
  claim every crossing in 0..@strips.room() {
    every other in 0..4 {
      @capacity_of(crossing, other)
        == if crossing == red_end and other == direction {
          capacity
        } else {
          (old self).capacity_of(crossing, other)
        }
    }
  }

  claim @has_layout_of(old self) and @has_backlogs_of(old self) and @has_wells_of(old self)

  @strips.write(edit @planes, capacity_planes(direction), place, circuits.capacity_code(capacity))
  proof write_keeps_the_rest(old self, @planes, capacity_planes(direction), 3, place)
}

// What the last round left in the planes about the street from this red crossing.
pub spec fn Queues.flow_of(self, crossing: Int, direction: Direction) -> Int {
  opaque
  if @last_choice(crossing) != direction
      or @last_choice(@partner(crossing, direction)) != direction {
    return 0
  }

  flow_in(@strips.value(@planes, offer_planes, 3, crossing))
}

spec fn Queues.last_choice(self, crossing: Int) -> Direction {
  @order[turn_in(@strips.value(@planes, choice_planes(colour_of(crossing)), 3, crossing))]
}

// The buckets that went from a street's red end to its black end in the last round.
pub fn Queues.flow(self, red_end: Place, black_end: Place, direction: Direction) -> Int {
  proved require red_end.byte < @strips.length and black_end.byte < @strips.length
  proved require @strips.crossing(black_end) == @partner(@strips.crossing(red_end), direction)
  claim result == @flow_of(@strips.crossing(red_end), direction)

  if @choice(red_end) != direction or @choice(black_end) != direction { return 0 }
  circuits.flow_at(@strips.bytes_at<3>(@planes, offer_planes, red_end), red_end.bit)
}

fn Queues.choice(self, place: Place) -> Direction {
  proved require place.byte < @strips.length
  claim result == @last_choice(@strips.crossing(place))

  [second, later, fourth] = @strips.bytes_at<3>(@planes, choice_planes(place.colour), place)
  is_later = circuits.is_set(later, place.bit)
  @order[
    if is_later { 2 + circuits.digit(fourth, place.bit) } else { circuits.digit(second, place.bit) }
  ]
}

// Makes every handover that both of its villagers pick, and then has those at wells draw. Returns
// the buckets drawn.
pub fn Queues.hand_over_and_draw(edit self, order: Order) -> Int {
  spec start = (old self).in_order(order)
  proved require is_order(order)
  claim never panics
  claim every crossing in 0..@strips.room() { @backlog_of(crossing) == start.outcome_of(crossing) }
  claim every crossing in 0..@strips.room() {
    every direction in 0..4 {
      colour_of(crossing) == black
        or @flow_of(crossing, direction) == start.gift_toward(crossing, direction)
    }
  } by {
    flow_is_gift(start, self, crossing, direction)
  }

  claim @order == order
  claim @total() == (old self).total() + result and result == start.total_drawn()
  claim @has_layout_of(old self) and @has_wells_of(old self) and @has_capacities_of(old self)

  @order = order
  drawn = if @strips.stride == small_stride and @strips.margin == row_size {
    run_small_round(edit @planes, @strips.length, @half_width, order, proof_only(start))
  } else {
    run_large_round(edit @planes, @strips, @half_width, order, proof_only(start))
  }

  proof round_is_sound(start, @planes)
  proof has_meaning(self)
  proof order_changes_nothing(old self, order)
  proof round_keeps_buckets(start, self)
  drawn
}

pub spec fn Queues.in_order(self, order: Order) -> Queues {
  require is_order(order)

  Queues { ..self, order }
}
