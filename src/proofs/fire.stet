// Why visiting only the flames burns every house by the rules.
part of fire

spec fn warmth_at(warmth: [Warmth], block: Int) -> Warmth { warmth.get(block) else 0 }

spec fn is_warm_beside(width: Int, warmth: [Warmth], cell: Int) -> Bool {
  warmth_at(warmth, cell - width - 1) > 0
    or warmth_at(warmth, cell - width) > 0
    or warmth_at(warmth, cell - 1) > 0
    or warmth_at(warmth, cell) > 0
}

spec fn is_flame_beside(width: Int, flames: SparseFlags, cell: Int) -> Bool {
  flames.holds(cell - width - 1)
    or flames.holds(cell - width)
    or flames.holds(cell - 1)
    or flames.holds(cell)
}

spec fn fronts_follow_flames(
  grid: Grid,
  layout: Strips,
  fronts: [u8],
  flames: SparseFlags,
) -> Bool {
  every cell in grid.first()..grid.end() {
    layout.is_marked(fronts, cell - grid.first()) == is_flame_beside(grid.width, flames, cell)
  }
}

spec fn flame_count(grid: Grid, flames: SparseFlags) -> Int {
  opaque
  range_list(0, grid.size()).count(block => flames.holds(block))
}

spec fn Fire.flames_are_right(self) -> Bool {
  every block in 0..@grid.size() { @flames.holds(block) == (@warmth[block] > 0) }
}

// Whether a cell is one of the first `count` corners of a block.
spec fn is_corner(grid: Grid, block: Int, count: Int, cell: Int) -> Bool {
  (count > 0 and cell == block)
    or (count > 1 and cell == block + 1)
    or (count > 2 and cell == block + grid.width)
    or (count > 3 and cell == block + grid.width + 1)
}

proof fn nothing_is_alight(grid: Grid, layout: Strips, fronts: [u8], flames: SparseFlags) {
  require every byte in fronts { byte == 0 }
  require every block: Int { not flames.holds(block) }
  claim flame_count(grid, flames) == 0
  claim every cell in grid.first()..grid.end() { not layout.is_marked(fronts, cell - grid.first()) }
}

proof fn one_flame_differs(grid: Grid, before: SparseFlags, after: SparseFlags, block: Size) {
  require block < grid.size(),
    every other: Int { other == block or after.holds(other) == before.holds(other) }
  claim flame_count(grid, after) - Int(after.holds(block))
    == flame_count(grid, before) - Int(before.holds(block))

  count_differs_at(
    range_list(0, grid.size()),
    block,
    other => after.holds(other),
    other => before.holds(other),
  )
}

proof fn no_flames(grid: Grid, flames: SparseFlags) {
  require flame_count(grid, flames) == 0
  claim every block in 0..grid.size() { not flames.holds(block) }
}

// The fronts are just the crossings beside a burning house.
pub proof fn fronts_are_beside_fires(fire: Fire) {
  spec grid = fire.grid

  require fire.is_sound()

  claim every cell in grid.first()..grid.end() {
    Strips.of(grid).is_marked(fire.fronts, cell - grid.first()) == fire.is_beside(cell)
      and (fire.burning > 0 or not fire.is_beside(cell))
  }

  if fire.burning == 0 { no_flames(grid, fire.flames) }
}

// A house's warmth after this many blazes have scorched it.
spec fn dried(warmth: Int, blazes: Int) -> Int {
  if warmth >= 0 { warmth } else if warmth + blazes < 0 { warmth + blazes } else { kindling_heat }
}

spec fn grown(warmth: Int, has_burnt: Bool, blazes: Int) -> Int {
  if has_burnt { min(warmth + 1, max_heat) } else { dried(warmth, blazes) }
}

spec fn blazes_in(width: Int, warmth: [Warmth], block: Int) -> Int {
  Int(warmth_at(warmth, block - width) >= blazing_heat)
    + Int(warmth_at(warmth, block - 1) >= blazing_heat)
    + Int(warmth_at(warmth, block + 1) >= blazing_heat)
    + Int(warmth_at(warmth, block + width) >= blazing_heat)
}

spec fn is_visited(flames: SparseFlags, scan: Scan, first: [Warmth], block: Int) -> Bool {
  0 <= block < 1 << 56 and warmth_at(first, block) > 0 and not flames.is_left(scan, block)
}

spec fn has_blazed(flames: SparseFlags, scan: Scan, first: [Warmth], block: Int) -> Int {
  Int(is_visited(flames, scan, first, block) and warmth_at(first, block) >= blazing_heat)
}

spec fn blazes_visited(
  width: Int,
  flames: SparseFlags,
  scan: Scan,
  first: [Warmth],
  block: Int,
) -> Int {
  has_blazed(flames, scan, first, block - width)
    + has_blazed(flames, scan, first, block - 1)
    + has_blazed(flames, scan, first, block + 1)
    + has_blazed(flames, scan, first, block + width)
}

// The warmth of `other` after a visit to `block`.
spec fn after_visit(width: Int, warmth: [Warmth], block: Int, other: Int) -> Int {
  is_across = (other - block).abs() == 1 or (other - block).abs() == width
  grown(
    warmth_at(warmth, other),
    other == block,
    Int(is_across and warmth_at(warmth, block) >= blazing_heat),
  )
}

proof fn one_more_is_visited(
  width: Side,
  flames: SparseFlags,
  scan_before: Scan,
  scan: Scan,
  first: [Warmth],
  before: [Warmth],
  after: [Warmth],
  block: Size,
  other: Size,
) {
  require flames.is_left(scan_before, block),
    warmth_at(first, block) > 0,
    warmth_at(before, block) == warmth_at(first, block)
  require every number: Size {
    flames.is_left(scan, number) == (flames.is_left(scan_before, number) and number != block)
  }

  require warmth_at(before, other) == grown(
    warmth_at(first, other),
    is_visited(flames, scan_before, first, other),
    blazes_visited(width, flames, scan_before, first, other),
  )
  require warmth_at(after, other) == after_visit(width, before, block, other), block < 1 << 56
  claim warmth_at(after, other) == grown(
    warmth_at(first, other),
    is_visited(flames, scan, first, other),
    blazes_visited(width, flames, scan, first, other),
  )
}

spec fn is_listed(changes: [Size], from: Int, to: Int, block: Int) -> Bool {
  any index in from..to { changes.get(index) is some(listed) and listed == block }
}

// Whether every block that has run out of fuel is among the first `spent` changes.
spec fn lists_spent(changes: [Size], spent: Int, first: [u8], fuel: [u8]) -> Bool {
  opaque
  first.size == fuel.size and every block in 0..fuel.size {
    first[block] == 0 or fuel[block] > 0 or is_listed(changes, 0, spent, block)
  }
}

// Whether the changes from `caught` on are alight, and have every block that has caught.
spec fn lists_caught(changes: [Size], caught: Size, first: [Warmth], warmth: [Warmth]) -> Bool {
  opaque
  first.size == warmth.size
    and (every index in caught..changes.size { warmth_at(warmth, changes[index]) > 0 })
    and every block in 0..warmth.size {
      first[block] > 0 or warmth[block] <= 0 or is_listed(changes, caught, changes.size, block)
    }
}

// Whether a block has taken this many buckets.
spec fn is_splashed(before: Fire, after: Fire, block: Int, hits: Int) -> Bool {
  (warmth, fuel) = (warmth_at(before.warmth, block), before.fuel.get(block) else 0)
  cooled = if warmth > 0 { warmth - bucket_cooling * hits } else { warmth }
  is_out = warmth > 0 and cooled <= 0
  warmth_at(after.warmth, block) == (if is_out { -doused_damp } else { cooled })
    and (after.fuel.get(block) else 0) == fuel + Int(is_out)
}

// These are the fire before a tick, and then after it has spread, been splashed and collapsed.
proof fn steps_burn_exactly(
  first: Fire,
  spreading: Fire,
  splashed: Fire,
  last: Fire,
  hits: Int,
  block: Size,
) {
  spec (grid, warmth) = (first.grid, warmth_at(first.warmth, block))

  require spreading.grid == grid, splashed.grid == grid, last.grid == grid, block < grid.size()
  require (warmth != 0) == (first.fuel[block] > 0), hits >= 0, hits == 0 or warmth > 0
  require spreading.warmth[block]
    == grown(warmth, warmth > 0, blazes_in(grid.width, first.warmth, block))
  require spreading.fuel[block] == first.fuel[block] - Int(warmth > 0),
    is_splashed(spreading, splashed, block, hits)
  require last.fuel[block] == splashed.fuel[block]
  require last.warmth[block] == if last.fuel[block] == 0 { 0 } else { splashed.warmth[block] }

  claim (last.warmth[block] != 0) == (last.fuel[block] > 0)
  claim burns_exactly(first.house_at(block), last.house_at(block), first.blazes_beside(block), hits)
}
