fn any_grid(half_width: u16, height: u8) -> Grid {
  Grid { width: 3 + 2 * (half_width % 300), height: 2 + height % 40 }
}

test "every crossing has a place of its own" (half_width: u16, height: u8, choice: u32) {
  grid = any_grid(half_width, height)
  (strips, count) = (Strips.of(grid), grid.width * grid.height)
  for crossing in [choice % count, count - 1] {
    place = strips.place(crossing)
    expect place.byte < strips.length and strips.crossing(place) == crossing
  }
}

test "the largest grid has room" {
  grid = Grid { width: (1 << 17) - 1, height: 1 << 17 }
  expect Strips.of(grid).place(grid.width * grid.height - 1).bit == 7
}

test "with its margins filled, a plane has each bit at the same distance from any other" (
  half_width: u16,
  height: u8,
  choice: u32,
) {
  strips = Strips.of(any_grid(half_width, height))
  index = choice % (8 * strips.length)
  place = strips.place(2 * index)
  var plane = List.filled(strips.stride, u8(0))
  place.write(edit plane[strips.margin + place.byte], true)
  strips.wrap_back<1>(edit plane, 0)
  strips.wrap_forward<1>(edit plane, 0)
  for at, byte in plane[..strips.length + 2 * strips.margin] {
    for bit in 0..8 {
      expect (((byte >> bit) & 1) == 1) == (bit * strips.length + at - strips.margin == index)
    }
  }
}
