// Lemmas about what a write to the planes does to the queues.
part of queues

// Opens the definitions up for every crossing.
proof fn has_meaning(queues: Queues) {
  spec strips = queues.strips
  claim every crossing in 0..strips.room() {
    queues.backlog_of(crossing)
      == strips.value(queues.planes, backlog_planes(colour_of(crossing)), 4, crossing)
  }

  claim every crossing in 0..strips.room() {
    queues.has_well(crossing)
      == (strips.value(queues.planes, well_plane(colour_of(crossing)), 1, crossing) == 1)
  }

  claim every crossing in 0..strips.room() {
    every direction in 0..4 {
      queues.capacity_of(crossing, direction)
        == if colour_of(crossing) == black {
          0
        } else {
          capacity_in(strips.value(queues.planes, capacity_planes(direction), 3, crossing))
        }
    }
  }
}

// A write to one group of planes changes one crossing's number there, and nothing else.
proof fn write_keeps_the_rest(queues: Queues, planes: [u8], first: Int, count: Int, place: Place) {
  spec strips = queues.strips
  spec target = strips.crossing_at(place.colour, place.byte, place.bit)
  spec number = strips.value(planes, first, count, target)

  require strips.differ_at(queues.planes, planes, first, count, place), place.byte < strips.length
  require (first == backlog_planes(place.colour) and count == 4 and number <= queue_size)
    or (first == well_plane(place.colour) and count == 1)
    or (10 <= first < 22
      and first % 3 == 1
      and count == 3
      and place.colour == red
      and (number == 0
        or (capacity_in(number) > 0
          and 0 <= queues.partner(target, (first - 10) / 3) < strips.room())))

  claim every crossing in 0..strips.room() {
    group = backlog_planes(colour_of(crossing))
    (crossing == target and group == first)
      or strips.value(planes, group, 4, crossing) == queues.backlog_of(crossing)
  } by {
    value_is_kept(
      strips,
      queues.planes,
      planes,
      first,
      count,
      place,
      backlog_planes(colour_of(crossing)),
      4,
      crossing,
    )
  }

  claim every crossing in 0..strips.room() {
    group = well_plane(colour_of(crossing))
    (crossing == target and group == first)
      or (strips.value(planes, group, 1, crossing) == 1) == queues.has_well(crossing)
  }

  claim every crossing in 0..strips.room() {
    every direction in 0..4 {
      group = capacity_planes(direction)
      colour_of(crossing) == black
        or (crossing == target and group == first)
        or strips.value(planes, group, 3, crossing)
          == capacity_number(queues.capacity_of(crossing, direction))
    }
  } by {
    capacity_is_coded(queues, crossing, direction)
  }

  claim backlogs_fit(strips, planes)
  claim capacities_fit(strips, queues.half_width, planes)
}

proof fn capacity_is_coded(queues: Queues, crossing: Int, direction: Direction) {
  claim colour_of(crossing) == black
    or queues.strips.value(queues.planes, capacity_planes(direction), 3, crossing)
      == capacity_number(queues.capacity_of(crossing, direction))
}

pub proof fn order_changes_nothing(queues: Queues, order: Order) {
  spec start = queues.in_order(order)

  require is_order(order)

  claim start.has_layout_of(queues) and start.order == order
  claim start.has_backlogs_of(queues)
    and start.has_wells_of(queues)
    and start.has_capacities_of(queues)
}
