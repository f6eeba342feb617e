// Throwing buckets, 512 villagers at a time. `fronts` marks the crossings that are beside a fire.
part of queues

// A villager beside a fire throws one bucket, if they have one.
pub spec fn Queues.thrown_by(self, fronts: [u8], crossing: Int) -> Int {
  opaque

  claim result == Int(@strips.is_marked(fronts, crossing) and @backlog_of(crossing) > 0)

  Int(@strips.is_marked(fronts, crossing) and @backlog_of(crossing) > 0)
}

// Makes the throws, and lists the crossings that they came from. Returns how many there were.
pub inline fn Queues.throw(edit self, fronts: [u8], edit throwers: [Size]) -> Size {
  require fronts.size == 2 * @strips.length
  claim every crossing in 0..@strips.room() {
    @backlog_of(crossing)
      == (old self).backlog_of(crossing) - (old self).thrown_by(fronts, crossing)
  }

  claim @total() == (old self).total() - result
  claim (old self).are_throwers(fronts, throwers, result)
  claim @has_layout_of(old self) and @has_wells_of(old self) and @has_capacities_of(old self)

  start: ProofOnly<Queues> = proof_only(self)
  var count: Size = 0
  for colour in 0..2 {
    invariant count == start.thrown_until(fronts, colour, 0)

    for row in 0..@strips.length / row_size {
      invariant count == start.thrown_until(fronts, colour, row * row_size)

      at = row * row_size
      (lanes, throws) = @throw_row(fronts, colour, at, start)
      list_row(@strips, colour, at, lanes, throws, edit throwers, edit count, start, fronts)
    }
  }

  proof throws_are_counted(start, self, fronts)
  count
}

// Returns the lanes in which anyone threw, and who did. `start` is the queues before any throw.
inline fn Queues.throw_row(
  edit self,
  fronts: [u8],
  colour: Colour,
  at: Length,
  start: ProofOnly<Queues>,
) -> (u64, Row) {
  proved require fronts.size == 2 * @strips.length and at + row_size <= @strips.length
  proved require @has_thrown(start, fronts, colour, at)
  claim @has_thrown(start, fronts, colour, at + row_size)
  claim start.are_throws(fronts, colour, at, result.1)
  claim every lane in 0..row_size { has_bit(result.0, lane) == (result.1[lane] != 0) }

  backlogs = @strips.load<4>(@planes, backlog_planes(colour), at)
  proof start_is_right(self)
  proof load_is_right(self, @planes, :backlogs(colour), at, backlogs)
  [beside_fire] = load<1>(fronts, colour * @strips.length + at, 0)
  (after, throws) = gates.throw(backlogs, beside_fire)
  prove start.are_throws(fronts, colour, at, throws) by {
    row_is_marked(@strips, fronts, colour, at)
  }

  lanes = masks.bitmask_x64(lane => throws[lane] != 0)
  if lanes == 0 { return (lanes, throws) }

  @strips.store(edit @planes, backlog_planes(colour), at, after)
  proof row_is_thrown(start, old self, @planes, fronts, colour, at, after)
  proof has_meaning(self)
  (lanes, throws)
}

inline fn list_row(
  layout: Strips,
  colour: Colour,
  at: Length,
  lanes: u64,
  throws: Row,
  edit throwers: [Size],
  edit count: Size,
  start: ProofOnly<Queues>,
  fronts: [u8],
) {
  proved require layout == start.strips and start.are_throws(fronts, colour, at, throws)
  proved require every lane in 0..row_size { has_bit(lanes, lane) == (throws[lane] != 0) }
  proved require start.are_throwers(fronts, throwers, count)
  claim start.are_throwers(fronts, throwers, count)
  claim count - old count
    == start.thrown_before(fronts, colour, at + row_size) - start.thrown_before(fronts, colour, at)

  var left = lanes
  spec var next = 0
  while left != 0 {
    invariant count - old count
      == start.thrown_before(fronts, colour, at + next) - start.thrown_before(fronts, colour, at)

    lane = left.trailing_zeros()
    proof next_set_bit(lanes, left, next)
    proof empty_lanes_add_nothing(start, fronts, colour, at, throws, next, lane)
    proof lane_is_thrown(start, fronts, colour, at, throws, lane)
    var bits = throws[lane]
    spec listed = count
    while bits != 0 {
      invariant (bits & ~throws[lane]) == 0
        and count + bits.count_ones() == listed + throws[lane].count_ones()
      invariant start.are_throwers(fronts, throwers, count)

      proof lowest_bit_is_one(throws[lane], bits)
      throwers[count] =
        layout.crossing(Place { colour, byte: at + lane, bit: bits.trailing_zeros() })
      count += 1
      bits &= bits - 1
    }

    left &= left - 1
    spec next = lane + 1
  }

  proof empty_lanes_add_nothing(start, fronts, colour, at, throws, next, row_size)
}

pub spec fn Queues.are_throwers(self, fronts: [u8], throwers: [Size], count: Int) -> Bool {
  0 <= count <= throwers.size
    and every index in 0..count { @thrown_by(fronts, throwers[index]) == 1 }
}
