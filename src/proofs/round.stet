// Why the three passes do what outcome.stet says.
//
// Each group of planes holds a Field, and the queues before the round say what every field should
// be. A pass makes more of them right, a row at a time, and `is_due` says which are by each point.
part of queues

spec type Field =
  | backlogs(Colour)
  | outcomes(Colour)  // These overwrite the backlogs.
  | wells(Colour)
  | capacities(Direction)
  | bids(Direction)
  | offers
  | choices(Colour)

spec fn Field.first(self) -> Int {
  match self {
    :backlogs(colour) | :outcomes(colour) => backlog_planes(colour)
    :wells(colour) => well_plane(colour)
    :capacities(direction) => capacity_planes(direction)
    :bids(direction) => bid_planes(direction)
    :offers => offer_planes
    :choices(colour) => choice_planes(colour)
  }
}

spec fn Field.count(self) -> Int {
  match self {
    :wells(_) => 1
    :capacities(_) | :offers | :choices(_) => 3
    :backlogs(_) | :outcomes(_) => 4
    :bids(_) => 5
  }
}

spec fn Field.colour(self) -> Colour {
  match self {
    :backlogs(colour) | :outcomes(colour) | :wells(colour) | :choices(colour) => colour
    :capacities(_) | :bids(_) | :offers => red
  }
}

spec fn Field.meaning(self, number: Int) -> Int {
  if self is :offers {
    flow_in(number)
  } else if self is :choices(_) {
    turn_in(number)
  } else {
    number
  }
}

spec fn read_at(plane: Size) -> Field {
  if plane < 8 { return :backlogs(plane / 4) }
  if plane < 10 { return :wells(plane - 8) }
  if plane < 22 { return :capacities((plane - 10) / 3) }
  if plane < 42 { return :bids((plane - 22) / 5) }
  if plane < 45 { :offers } else if plane < 48 { :choices(red) } else { :choices(black) }
}

spec fn written_at(plane: Size) -> Field {
  if plane < 8 { :outcomes(plane / 4) } else { read_at(plane) }
}

spec fn Queues.code_toward(self, crossing: Int, direction: Direction) -> Int {
  opaque

  claim 0 <= result < 32 and (0 <= crossing < @strips.room() or result == 0)

  code_for(
    @backlog_of(crossing),
    @backlog_of(@partner(crossing, direction)),
    @room_toward(crossing, direction),
  )
}

spec fn Queues.offer_of(self, crossing: Int) -> Int { @offer_toward(crossing, @pick_of(crossing)) }

spec fn Queues.is_agreed(self, crossing: Int) -> Bool {
  @turn_of(@partner(crossing, @pick_of(crossing))) == @turn_of(crossing)
}

// Whether this is what a villager gets if their handover is agreed, as either end works it out.
spec fn Queues.is_gain(self, crossing: Int, gain: Int) -> Bool {
  gain == -@offer_of(crossing) or gain == @offer_of(@partner(crossing, @pick_of(crossing)))
}

spec fn Queues.expected(self, field: Field, crossing: Int) -> Int {
  match field {
    :backlogs(_) => @backlog_of(crossing)
    :outcomes(_) => @outcome_of(crossing)
    :wells(_) => Int(@has_well(crossing))
    :capacities(direction) => capacity_number(@capacity_of(crossing, direction))
    :bids(direction) => @code_toward(crossing, direction)
    :offers => @offer_of(crossing)
    :choices(_) => @turn_of(crossing)
  }
}

spec fn Queues.is_right_at(self, planes: [u8], field: Field, byte: Int, bit: Bit) -> Bool {
  field.meaning(@strips.number(planes, field.first(), field.count(), byte, bit))
    == @expected(field, @strips.crossing_at(field.colour(), byte, bit))
}

spec fn Queues.is_right(self, planes: [u8], field: Field, byte: Int) -> Bool {
  opaque
  every bit in 0..8 { @is_right_at(planes, field, byte, bit) }
}

spec fn Queues.has_row(self, planes: [u8], field: Field, at: Int) -> Bool {
  -@strips.margin <= at <= @strips.length + @strips.margin - row_size
    and every byte in at..at + row_size { @is_right(planes, field, byte) }
}

spec fn Queues.are_right<n>(self, rows: [Row; n], field: Field, at: Int) -> Bool {
  every lane in 0..row_size {
    every bit in 0..8 {
      field.meaning(number_in(rows, lane, bit))
        == @expected(field, @strips.crossing_at(field.colour(), at + lane, bit))
    }
  }
}

spec fn Queues.are_draws(self, draws: Draws, colour: Colour, at: Int) -> Bool {
  every lane in 0..row_size {
    every bit in 0..8 {
      circuits.digit(draws[0][lane], bit) + circuits.digit(draws[1][lane], bit)
        == @drawn_by(@strips.crossing_at(colour, at + lane, bit))
    }
  }
}

spec type Pass = starting | offering | answering | hearing

spec fn pass_of(colour: Colour) -> Pass {
  if colour == black { :answering } else { :hearing }
}

// Whether a byte of a field is right, once a pass has got as far as byte `at`.
spec fn Queues.is_due(self, pass: Pass, at: Int, field: Field, byte: Int) -> Bool {
  (is_inside, is_done, is_left) =
    (0 <= byte < @strips.length, 0 <= byte < at, at <= byte < @strips.length)
  match field {
    :wells(_) | :capacities(_) => is_inside
    :backlogs(colour) => if pass == pass_of(colour) {
      is_left
    } else if colour == red or pass is :starting {
      is_inside
    } else {
      pass is :offering
    }
    :outcomes(colour) => if pass == pass_of(colour) {
      is_done
    } else {
      pass is :hearing and is_inside
    }
    :bids(direction) => if pass is :offering {
      is_done
    } else {
      pass is :answering and 0 <= byte + step(@half_width, direction) < @strips.length
    }
    :choices(strips.black) => if pass is :answering { is_done } else { pass is :hearing }
    :offers | :choices(_) => if pass is :offering { is_done } else { pass is not :starting }
  }
}

spec fn Queues.has_reached(self, planes: [u8], pass: Pass, at: Int) -> Bool {
  every field: Field {
    every byte in -@strips.margin..@strips.length + @strips.margin {
      not @is_due(pass, at, field, byte) or @is_right(planes, field, byte)
    }
  }
}

spec fn Queues.fits(self, planes: [u8]) -> Bool { planes.size == plane_count * @strips.stride }

spec fn Queues.is_ready(self, planes: [u8], pass: Pass, at: Int) -> Bool {
  @fits(planes) and at + row_size <= @strips.length and @has_reached(planes, pass, at)
}

// Whether all that was right still is, apart from any backlogs that this row has overwritten.
spec fn Queues.keeps(self, before: [u8], after: [u8], written: Field, at: Int) -> Bool {
  every field: Field {
    every byte in -@strips.margin..@strips.length + @strips.margin {
      is_overwritten =
        written is :outcomes(colour) and field == :backlogs(colour) and at <= byte < at + row_size
      is_overwritten or not @is_right(before, field, byte) or @is_right(after, field, byte)
    }
  }
}

// Whether an area of the margins has been made as right as the bytes that it was filled from.
spec fn Queues.fills(self, before: [u8], after: [u8], area: Area) -> Bool {
  every field: Field {
    every byte in -@strips.margin..@strips.length + @strips.margin {
      @fills_byte(before, after, area, field, byte)
    }
  }
}

spec fn Queues.fills_byte(
  self,
  before: [u8],
  after: [u8],
  area: Area,
  field: Field,
  byte: Int,
) -> Bool {
  (first, end) = (field.first(), field.first() + field.count())
  if area.has(first, byte) and area.has(end - 1, byte) {
    not @is_right(
      before,
      field,
      if byte < 0 { byte + @strips.length } else { byte - @strips.length },
    ) or @is_right(after, field, byte)
  } else if end <= area.first
      or area.first + area.count <= first
      or not area.from <= byte < area.to {
    not @is_right(before, field, byte) or @is_right(after, field, byte)
  } else {
    true
  }
}

proof fn start_is_right(start: Queues) {
  claim start.has_reached(start.planes, :starting, 0)

  prove every field: Field {
    every byte in 0..start.strips.length {
      not field is :backlogs(_) | :wells(_) | :capacities(_)
        or start.is_right(start.planes, field, byte)
    }
  } by {
    input_is_right(start, field, byte)
  }
}

proof fn input_is_right(start: Queues, field: Field, byte: Int) {
  require 0 <= byte < start.strips.length
  claim if field is :backlogs(_) | :wells(_) | :capacities(_) {
    start.is_right(start.planes, field, byte)
  }

  if field is :backlogs(_) | :wells(_) | :capacities(_) {
    prove every bit in 0..8 { start.is_right_at(start.planes, field, byte, bit) } by {
      input_bit_is_right(start, field, byte, bit)
    }
  }
}

proof fn input_bit_is_right(start: Queues, field: Field, byte: Int, bit: Bit) {
  require 0 <= byte < start.strips.length, field is :backlogs(_) | :wells(_) | :capacities(_)
  claim start.is_right_at(start.planes, field, byte, bit)
}

proof fn wrap_is_right(start: Queues, before: [u8], after: [u8], area: Area) {
  require start.strips.wraps(before, after, area), area.to <= 0 or area.from >= start.strips.length
  claim start.fills(before, after, area)

  prove every field: Field {
    every byte in -start.strips.margin..start.strips.length + start.strips.margin {
      start.fills_byte(before, after, area, field, byte)
    }
  } by {
    wrapped_byte_is_right(start, before, after, area, field, byte)
  }
}

proof fn wrapped_byte_is_right(
  start: Queues,
  before: [u8],
  after: [u8],
  area: Area,
  field: Field,
  byte: Int,
) {
  require start.strips.wraps(before, after, area), area.to <= 0 or area.from >= start.strips.length
  require start.strips.is_byte(byte)
  claim start.fills_byte(before, after, area, field, byte)

  (first, end) = (field.first(), field.first() + field.count())
  source = if byte < 0 { byte + start.strips.length } else { byte - start.strips.length }
  if area.has(first, byte) and area.has(end - 1, byte) {
    if start.is_right(before, field, source) {
      prove every bit in 0..8 { start.is_right_at(after, field, byte, bit) } by {
        wrapped_bit_is_right(start, before, after, area, field, byte, bit)
      }
    }
  }
}

proof fn wrapped_bit_is_right(
  start: Queues,
  before: [u8],
  after: [u8],
  area: Area,
  field: Field,
  byte: Int,
  bit: Bit,
) {
  spec layout = start.strips
  spec source = if byte < 0 { byte + layout.length } else { byte - layout.length }

  require layout.wraps(before, after, area), layout.is_byte(byte), not 0 <= byte < layout.length
  require area.has(field.first(), byte), area.has(field.first() + field.count() - 1, byte)
  require start.is_right(before, field, source)

  claim start.is_right_at(after, field, byte, bit)

  margin_continues(layout, before, after, area, field.first(), field.count(), byte, bit)
}

proof fn load_is_right<n>(start: Queues, planes: [u8], field: Field, at: Int, rows: [Row; n]) {
  require field.count() == n, start.has_row(planes, field, at)
  require every plane in 0..n {
    every lane in 0..row_size {
      rows[plane][lane] == start.strips.byte(planes, field.first() + plane, at + lane)
    }
  }

  claim start.are_right(rows, field, at)

  prove every lane in 0..row_size {
    every bit in 0..8 {
      field.meaning(number_in(rows, lane, bit))
        == start.expected(field, start.strips.crossing_at(field.colour(), at + lane, bit))
    }
  } by {
    rows_match(start.strips, planes, field.first(), at, rows, at + lane, bit)
    unfold start.is_right(planes, field, at + lane)
  }
}

proof fn store_is_right<n>(
  start: Queues,
  before: [u8],
  after: [u8],
  written: Field,
  at: Int,
  rows: [Row; n],
) {
  spec area = Area { first: written.first(), count: n, from: at, to: at + row_size }

  require written.count() == n,
    written is not :backlogs(_),
    0 <= at <= start.strips.length - row_size
  require start.are_right(rows, written, at), start.strips.differ_only(before, after, area)
  require every plane in area.first..area.first + n {
    every byte in at..at + row_size {
      start.strips.byte(after, plane, byte) == rows[plane - area.first][byte - at]
    }
  }

  claim start.has_row(after, written, at)
  claim start.keeps(before, after, written, at)

  prove every byte in at..at + row_size { start.is_right(after, written, byte) } by {
    prove every bit in 0..8 { start.is_right_at(after, written, byte, bit) } by {
      rows_match(start.strips, after, written.first(), at, rows, byte, bit)
    }
  }
}

proof fn neighbour_is_a_step_away(
  start: Queues,
  colour: Colour,
  byte: Int,
  bit: Bit,
  direction: Direction,
) {
  spec crossing = start.strips.crossing_at(colour, byte, bit)
  spec partner = start.partner(crossing, direction)
  spec steps = if colour == red {
    step(start.half_width, direction)
  } else {
    -step(start.half_width, direction)
  }

  claim colour_of(crossing) == colour
    and partner == start.strips.crossing_at(1 - colour, byte + steps, bit)
  claim start.code_toward(partner, direction) == start.code_toward(crossing, direction)
}

proof fn bid_is_right(
  start: Queues,
  byte: Int,
  bit: Bit,
  direction: Direction,
  bid: u8,
  near: u8,
  far: u8,
  capacities: u8,
) {
  spec crossing = start.strips.crossing_at(red, byte, bit)

  require gates.is_bid(bid, near, far, capacities), near == start.backlog_of(crossing)
  require far == start.backlog_of(
    start.strips.crossing_at(black, byte + step(start.half_width, direction), bit)
  )
  require capacities == capacity_number(start.capacity_of(crossing, direction))

  claim bid % 32 == start.code_toward(crossing, direction)
  claim gates.flow_for(bid, near) == start.offer_toward(crossing, direction)
}

spec fn Queues.turn_by_codes(self, crossing: Int) -> Direction {
  first_highest(
    @code_toward(crossing, @order[0]),
    @code_toward(crossing, @order[1]),
    @code_toward(crossing, @order[2]),
    @code_toward(crossing, @order[3]),
  )
}

proof fn turn_follows_codes_in_row(start: Queues, colour: Colour, at: Int) {
  claim every lane in 0..row_size {
    every bit in 0..8 {
      crossing = start.strips.crossing_at(colour, at + lane, bit)
      start.turn_of(crossing) == start.turn_by_codes(crossing)
    }
  } by {
    turn_follows_codes(start, start.strips.crossing_at(colour, at + lane, bit))
  }
}

proof fn turn_follows_codes(start: Queues, crossing: Int) {
  claim start.turn_of(crossing) == start.turn_by_codes(crossing)

  prove every a in 0..4 {
    every b in 0..4 {
      (start.code_toward(crossing, a) < start.code_toward(crossing, b))
        == (start.weight_toward(crossing, a) < start.weight_toward(crossing, b))
    }
  } by {
    near = start.backlog_of(crossing)
    gates.codes_follow_weights(
      near,
      start.backlog_of(start.partner(crossing, a)),
      start.room_toward(crossing, a),
      near,
      start.backlog_of(start.partner(crossing, b)),
      start.room_toward(crossing, b),
    )
  }
}

proof fn settling_is_right(start: Queues, crossing: Int, gain: Int) {
  spec given = start.given_by(crossing)
  spec backlog = start.backlog_of(crossing)

  require start.is_gain(crossing, gain)

  claim given == if start.is_agreed(crossing) { -gain } else { 0 }
  claim backlog - queue_size - 1 <= 2 * given <= backlog + 1
  claim start.drawn_by(crossing)
    == if start.has_well(crossing) { draw_for(backlog - given) } else { 0 }
  claim start.outcome_of(crossing) == backlog - given + start.drawn_by(crossing)

  one_street_gives(start, crossing)
}

spec fn Queues.reads_right(self, planes: [u8], field: Field, crossing: Int) -> Bool {
  field.meaning(@strips.value(planes, field.first(), field.count(), crossing))
    == @expected(field, crossing)
}

proof fn result_is_right(start: Queues, planes: [u8], field: Field, crossing: Int) {
  require start.has_reached(planes, :hearing, start.strips.length),
    0 <= crossing < start.strips.room()
  require field is not :backlogs(_) | :bids(_), field.colour() == colour_of(crossing)
  claim start.reads_right(planes, field, crossing)
}

// The planes after the last pass are those of sound queues, with the outcomes for backlogs.
proof fn round_is_sound(start: Queues, planes: [u8]) {
  spec layout = start.strips

  require start.has_reached(planes, :hearing, layout.length)

  claim every crossing in 0..layout.room() {
    layout.value(planes, backlog_planes(colour_of(crossing)), 4, crossing)
      == start.outcome_of(crossing)
  } by {
    result_is_right(start, planes, :outcomes(colour_of(crossing)), crossing)
  }

  claim every crossing in 0..layout.room() {
    (layout.value(planes, well_plane(colour_of(crossing)), 1, crossing) == 1)
      == start.has_well(crossing)
  } by {
    result_is_right(start, planes, :wells(colour_of(crossing)), crossing)
  }

  claim every crossing in 0..layout.room() {
    every direction in 0..4 {
      colour_of(crossing) == black
        or layout.value(planes, capacity_planes(direction), 3, crossing)
          == capacity_number(start.capacity_of(crossing, direction))
    }
  } by {
    result_is_right(start, planes, :capacities(direction), crossing)
  }

  claim backlogs_fit(layout, planes)
  claim capacities_fit(layout, start.half_width, planes)
}

// The flow that's reported afterwards is the one that the round made.
proof fn flow_is_gift(start: Queues, after: Queues, crossing: Int, direction: Direction) {
  spec partner = start.partner(crossing, direction)

  require after.has_layout_of(start), after.order == start.order
  require start.has_reached(after.planes, :hearing, start.strips.length)
  require 0 <= crossing < start.strips.room(), colour_of(crossing) == red

  claim after.flow_of(crossing, direction) == start.gift_toward(crossing, direction)

  result_is_right(start, after.planes, :offers, crossing)
  result_is_right(start, after.planes, :choices(red), crossing)
  if 0 <= partner < start.strips.room() {
    result_is_right(start, after.planes, :choices(black), partner)
  }
}
