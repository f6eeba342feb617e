// Every villager's queue of buckets, as planes of bits (strips.stet) that logic gates work through
// 512 villagers at a time (circuits.stet).
part round

import masks
import ./circuits { select }
import ./flags { each_set_bit }
import ./gates { Choice, Draws, duel }
import ./grid { Grid }
import ./handover { Backlog, Capacity }
import ./strips {
  Colour, Length, Place, Row, Strips, black, column, load, red, row_size, rows_by, small_stride,
}

// The way that a street leads from its red end. A black villager uses the same names, so its `east`
// street is the one to its west.
pub type Direction = Int where 0 <= it < 4
pub const east = 0
pub const west = 1
pub const south = 2
pub const north = 3

// The directions, starting with the one that wins ties.
pub type Order = [Direction; 4]

// These give the first plane of each group.
inline fn backlog_planes(colour: Colour) -> Size { 4 * colour }

// A well counts only if there's a villager at it.
inline fn well_plane(colour: Colour) -> Size { 8 + colour }

// A street has a capacity here only if there's a villager at each end.
inline fn capacity_planes(direction: Direction) -> Size { 10 + 3 * direction }
inline fn bid_planes(direction: Direction) -> Size { 22 + 5 * direction }

// The handover that each red villager would make on the street that it picked. These come just
// before the red choices, so that the margins of both are filled together.
const offer_planes = 42

inline fn choice_planes(colour: Colour) -> Size { 45 + 3 * colour }

const plane_count = 51

pub type Queues {
  pub readonly strips: Strips,
  // How many crossings of one colour there are in a row of the village, rounded down.
  half_width: Length,
  planes: List<u8>,
  // This is the last round's.
  order: Order = [east, west, south, north],
} where planes.size == plane_count * strips.stride, half_width < strips.margin

pub fn Queues.new(grid: Grid) -> Queues {
  strips = Strips.of(grid)
  Queues { strips, half_width: grid.width / 2, planes: List.filled(plane_count * strips.stride, 0) }
}

inline fn Queues.offset(self, plane: Size, place: Place) -> Size {
  plane * @strips.stride + @strips.margin + place.byte
}

// Returns the bytes of n planes that have this place's bit.
inline fn Queues.bytes_at<n>(self, first: Size, place: Place) -> [u8; n] {
  var bytes = [u8(0); n]
  for plane in 0..n { bytes[plane] = @planes[@offset(first + plane, place)] }
  bytes
}

inline fn Queues.write(edit self, plane: Size, place: Place, is_set: Bool) {
  at = @offset(plane, place)
  place.write(edit @planes[at], is_set)
}

pub inline fn Queues.backlog(self, place: Place) -> Backlog {
  circuits.backlog_at(@bytes_at<4>(backlog_planes(place.colour), place), place.bit)
}

// Returns the buckets that were in the queue.
pub inline fn Queues.empty(edit self, place: Place) -> Backlog {
  backlog = @backlog(place)
  for plane in 0..4 { @write(backlog_planes(place.colour) + plane, place, false) }
  backlog
}

pub fn Queues.held(self) -> Int {
  var held = 0
  for plane in 0..8 {
    start = plane * @strips.stride + @strips.margin
    held += @planes[start..start + @strips.length].sum(byte => byte.count_ones()) << (plane % 4)
  }

  held
}

pub fn Queues.man_well(edit self, place: Place) { @write(well_plane(place.colour), place, true) }

// `place` is the street's red end.
pub inline fn Queues.set_capacity(
  edit self,
  place: Place,
  direction: Direction,
  capacity: Capacity,
) {
  for plane, is_set in circuits.capacity_code(capacity) {
    @write(capacity_planes(direction) + plane, place, is_set)
  }
}

// The buckets that went from a street's red end to its black end in the last round.
pub fn Queues.flow(self, red_end: Place, black_end: Place, direction: Direction) -> Int {
  if @choice(red_end) != direction or @choice(black_end) != direction { return 0 }
  circuits.flow_at(@bytes_at<3>(offer_planes, red_end), red_end.bit)
}

fn Queues.choice(self, place: Place) -> Direction {
  [second, later, fourth] = @bytes_at<3>(choice_planes(place.colour), place)
  @order[
    2 * circuits.digit(later, place.bit) + circuits.digit(select(later, fourth, second), place.bit)
  ]
}

// Takes a bucket from each villager who has one and is beside a fire, and passes on their crossing.
// `fronts` has a plane of those places for each colour, with no margins.
pub inline fn Queues.throw(edit self, fronts: [u8], on_throw: fn(Size)) {
  require fronts.size == 2 * @strips.length

  layout = @strips
  length = layout.length
  for colour in 0..2 {
    for at in 0..length - row_size + 1 by row_size {
      backlogs = layout.load<4>(@planes, backlog_planes(colour), at)
      [beside_fire] = load<1>(fronts, colour * length + at, 0)
      (after, throws) = gates.throw(backlogs, beside_fire)
      lanes = masks.bitmask_x64(lane => throws[lane] != 0)
      if lanes == 0 { continue }

      layout.store(edit @planes, backlog_planes(colour), at, after)
      each_set_bit(lanes, lane => each_set_bit(throws[lane], bit => {
        on_throw(@strips.crossing(Place { colour, byte: at + lane, bit }))
      }))
    }
  }
}

// Makes every handover that both of its villagers pick, and then has those at wells draw. Returns
// the buckets drawn.
pub fn Queues.hand_over_and_draw(edit self, order: Order) -> Int {
  @order = order
  if @strips.stride == small_stride and @strips.margin == row_size {
    run_small_round(edit @planes, @strips.length, @half_width, order)
  } else {
    run_large_round(edit @planes, @strips, @half_width, order)
  }
}
