// The shape of a village, and where each part of it is kept in memory.
//
// Crossings lie on a grid. Each has a cell, which is its index in every list of the simulation. The
// same cell stands for the street to its east, the street to its south, and the block between those
// two. Lists have blank cells before the first row and after the last, so a loop can read any
// crossing's neighbours without testing for an edge.

// This is enough for as many villagers as a u32 can count.
pub type Side = Int where 2 <= it <= 1 << 17

pub data Spot { column: Int, row: Int }

pub type Heading = east | south

// The street that leaves a crossing in this direction.
pub data Street { cell: Int, heading: Heading }

// Each cell has two numbers, for its two streets.
pub inline fn Street.number(self) -> Size { 2 * @cell + Int(@heading) }

pub inline fn Street.numbered(number: Size) -> Street {
  Street { cell: number >> 1, heading: if (number & 1) == 0 { :east } else { :south } }
}

// The width is odd, so the cells of two neighbours are always one odd and one even, like the
// squares of a chessboard. Tie-breaking depends on that.
pub data Grid { width: Side, height: Side } where width % 2 == 1

// The cell of the top left crossing.
pub fn Grid.first(self) -> Int { @width + 1 }

// The cell after the bottom right crossing.
pub fn Grid.end(self) -> Int { @first() + @width * @height }

// The size of a list that has an item for each cell.
pub fn Grid.size(self) -> Size { @end() + @width + 1 }

// The cells of all the crossings.
pub fn Grid.cells(self) -> List<Int> {
  claim result == range_list(@first(), @end())
  claim every cell: Int { result.has(cell) == (@first() <= cell < @end()) }

  List.filled_by(@width * @height, i => @first() + i)
}

pub fn Grid.has(self, spot: Spot) -> Bool { 0 <= spot.column < @width and 0 <= spot.row < @height }

pub fn Grid.cell(self, spot: Spot) -> Int {
  require @has(spot)
  claim @first() <= result < @end()

  @first() + spot.row * @width + spot.column
}

pub fn Grid.spot(self, cell: Int) -> Spot {
  require @first() <= cell < @end()
  claim @has(result) and @cell(result) == cell

  Spot { column: (cell - @first()) % @width, row: (cell - @first()) / @width }
}

pub proof fn spot_of_cell(grid: Grid, spot: Spot) {
  require grid.has(spot)
  claim grid.spot(grid.cell(spot)) == spot
}

// The crossing that a street leads to.
pub fn Grid.far_end(self, street: Street) -> Int {
  match street.heading {
    :east => street.cell + 1
    :south => street.cell + @width
  }
}

// Whether a street would join two neighbouring crossings, and so not cross the village's edge.
pub spec fn Grid.is_inside(self, street: Street) -> Bool {
  opaque

  claim if result {
    @first() <= street.cell < @end() and @far_end(street) < @end()
  }

  @first() <= street.cell < @end() and match street.heading {
    :east => @spot(street.cell).column < @width - 1
    :south => @spot(street.cell).row < @height - 1
  }
}

// The streets to the east, west, south and north of a crossing.
pub inline fn Grid.streets_at(self, cell: Int) -> [Street; 4] {
  [
    Street { cell, heading: :east },
    Street { cell: cell - 1, heading: :east },
    Street { cell, heading: :south },
    Street { cell: cell - @width, heading: :south },
  ]
}

// The four crossings around a block.
pub fn Grid.corners(self, block: Size) -> [Size; 4] {
  [block, block + 1, block + @width, block + @width + 1]
}

// The streets on the north, west, south and east sides of a block.
pub fn Grid.streets_around(self, block: Int) -> [Street; 4] {
  [
    Street { cell: block, heading: :east },
    Street { cell: block, heading: :south },
    Street { cell: block + @width, heading: :east },
    Street { cell: block + 1, heading: :south },
  ]
}

test "there's a cell on every side of every crossing, and on each diagonal" {
  grid = Grid { width: 3, height: 2 }
  expect grid.cell(Spot { column: 0, row: 0 }) - grid.width - 1 == 0
  expect grid.cell(Spot { column: 2, row: 1 }) + grid.width + 1 == grid.size() - 1
}

test "the streets around a block join its four corners" {
  grid = Grid { width: 3, height: 2 }
  ends = grid.streets_around(5).map(street => (street.cell, grid.far_end(street)))
  expect ends == [(5, 6), (5, 8), (8, 9), (6, 9)]
}
