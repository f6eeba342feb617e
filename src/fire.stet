// The houses, and how they burn. There's no chance in it, so a player can see what's coming.
//
// Few houses are alight at once, so a tick visits only them and their neighbours.
import ./flags { Flags, SparseFlags }
import ./grid { Grid, Side }
import ./strips { Strips }

pub const max_heat = 60

// A new fire has this heat, and gains 1 in each tick.
const kindling_heat = 20

// A fire that's this hot scorches the four houses across the streets from it.
pub const blazing_heat = 30

// The heat that one bucket takes away.
const bucket_cooling = 3

// The damp of a house that has just been put out.
const doused_damp = 40

pub type Heat = u8 where it <= max_heat
pub type Damp = u8 where it <= 127

pub data House {
  // The ticks that it can burn for. A block with none is a green or a ruin.
  fuel: u8,
  // Each blazing neighbour takes 1 of this in each tick, and the house catches when there's none.
  damp: Damp,
  heat: Heat = 0,
}

// A house's heat if it's burning, and otherwise its damp with a minus sign. It's 0 if there's no
// house.
type Warmth = i8 where -127 <= it <= max_heat

pub type Fire {
  grid: Grid,
  fuel: List<u8>,
  warmth: List<Warmth>,
  ruins: Flags,
  strips: Strips,
  // The crossings that have a fire beside them, as a plane for each colour with no margins.
  pub readonly fronts: List<u8>,
  // The blocks that are alight, and how many there are.
  flames: SparseFlags,
  pub readonly burning: Size = 0,
  // A tick notes the blocks that run out of fuel at the start of this, and those that catch at its
  // end. There's room for every block, so that it needn't allocate, but a page takes no memory
  // until it's used.
  changes: List<Size>,
  collapse_count: Size = 0,
  // How many houses were built.
  pub readonly houses: Size = 0,
  // How many times a fire has been put out.
  pub readonly doused: Int = 0,
} where fuel.size == grid.size(), warmth.size == fuel.size, changes.size == fuel.size

// Returns a village of greens.
pub fn Fire.new(grid: Grid) -> Fire {
  strips = Strips.of(grid)
  Fire {
    grid,
    fuel: List.filled(grid.size(), 0),
    warmth: List.filled(grid.size(), 0),
    ruins: Flags.new(grid.size()),
    strips,
    fronts: List.filled(2 * strips.length, 0),
    flames: SparseFlags.new(grid.size()),
    changes: List.filled(grid.size(), 0),
  }
}

pub inline fn Fire.build(edit self, block: Size, house: House) {
  require house.fuel > 0, @fuel[block] == 0

  @houses += 1
  @fuel[block] = house.fuel

  // A house with no damp catches in its first tick beside a blaze, just as one with 1 does.
  @warmth[block] = -i8(max(house.damp, 1))
  if house.heat > 0 { @ignite(block, house.heat) }
}

pub fn Fire.house(self, block: Int) -> House {
  warmth = @warmth[block]
  House { fuel: @fuel[block], damp: u8(max(-warmth, 0)), heat: u8(max(warmth, 0)) }
}

pub fn Fire.is_ruin(self, block: Size) -> Bool { @ruins.has(block) }

pub fn Fire.ruin_count(self) -> Int { @ruins.count() }

// Whether a blaze across one of its streets is drying this block out.
pub fn Fire.is_scorched(self, block: Int) -> Bool {
  [-@grid.width, -1, 1, @grid.width].any(step => @warmth[block + step] >= blazing_heat)
}

// Returns the hottest fire among the four blocks that meet at a crossing. Of equal ones, it's the
// first in the order of cells.
pub inline fn Fire.hottest_beside(self, cell: Size) -> Size? {
  (north_west, south_west) = (cell - @grid.width - 1, cell - 1)
  (north, south) = (@warmth[north_west..north_west + 2], @warmth[south_west..south_west + 2])
  (northern, southern) = (max(north[0], north[1]), max(south[0], south[1]))
  if max(northern, southern) <= 0 { return none }

  // Which is hottest can't be predicted, so there's no branch on it.
  in_north = north_west + Int(north[1] > north[0])
  in_south = south_west + Int(south[1] > south[0])
  in_north + (in_south - in_north) * Int(southern > northern)
}

// Sets a block alight, if it has a house that isn't burning already.
pub fn Fire.spark(edit self, block: Size) {
  if @warmth[block] < 0 { @ignite(block, kindling_heat) }
}

fn Fire.ignite(edit self, block: Size, heat: Heat) {
  @warmth[block] = i8(heat)
  @note_change(block)
}

// Updates what's known about the flames, after a block has caught or gone out.
fn Fire.note_change(edit self, block: Size) {
  is_alight = @warmth[block] > 0
  was_alight = @flames.set(block, is_alight)
  @burning += Int(is_alight) - Int(was_alight)
  for cell in @grid.corners(block) {
    place = @strips.place(cell - @grid.first())
    at = place.colour * @strips.length + place.byte
    is_beside_fire = is_alight or @hottest_beside(cell) is not none
    place.write(edit @fronts[at], is_beside_fire)
  }
}

// Runs one tick. `hits` has a burning block for each bucket that was thrown.
pub fn Fire.burn(edit self, hits: [Size]) {
  require every block in hits { @house(block).heat > 0 }

  tested claim every block in @grid.first()..@grid.end() {
    before = (old self).house(block)
    burns_fairly(before, @house(block), (old self).is_scorched(block), hits.has(block))
  }

  @collapse_count = 0
  if @burning == 0 { return }

  (spent, caught) = spread(@grid.width, @flames, edit @warmth, edit @fuel, edit @changes)
  for index in caught..@changes.size { @note_change(@changes[index]) }
  for block in hits { @splash(block) }
  for index in 0..spent {
    // It has fuel again if it was put out just in time.
    block = @changes[index]
    if @fuel[block] == 0 { @collapse(block) }
  }
}

// The blocks whose houses the last tick brought down, in order.
pub fn Fire.collapsed(self) -> [Size] { @changes[..@collapse_count] }

spec fn burns_fairly(before: House, after: House, is_scorched: Bool, is_hit: Bool) -> Bool {
  if before.heat == 0 {
    // Greens and ruins never catch, and nor does a house with no blaze beside it.
    after.fuel == before.fuel and (after == before or (before.fuel > 0 and is_scorched))
  } else if after.fuel == before.fuel {
    // Only water puts a fire out.
    is_hit and after.heat == 0
  } else {
    // Only a fire that's left burning harms a house.
    after.fuel == before.fuel - 1
      and (after.fuel == 0 or after.heat >= if is_hit { 1 } else { before.heat })
  }
}

// Each flame grows, uses up fuel and scorches its neighbours, as if no water were coming. Returns
// where the blocks that ran out of fuel end in `changes`, and where those that caught begin.
fn spread(
  width: Side,
  flames: SparseFlags,
  edit warmth: [Warmth],
  edit fuel: [u8],
  edit changes: [Size],
) -> (Size, Size) {
  require fuel.size == warmth.size

  var spent: Size = 0, caught: Size = changes.size
  var walk = flames.walk()
  while flames.next(edit walk) is some(block) {
    // This one test stands in for a guard on each index below.
    if block < width or block >= warmth.size - width { panic("a house is inside the village") }
    heat = warmth[block]
    warmth[block] = min(heat + 1, max_heat)
    fuel[block] -= 1
    if fuel[block] == 0 {
      changes[spent] = block
      spent += 1
    }

    if heat < blazing_heat { continue }
    scorch(block - width, edit warmth, edit changes, edit caught)
    scorch(block - 1, edit warmth, edit changes, edit caught)
    scorch(block + 1, edit warmth, edit changes, edit caught)
    scorch(block + width, edit warmth, edit changes, edit caught)
  }

  (spent, caught)
}

inline fn scorch(block: Size, edit warmth: [Warmth], edit changes: [Size], edit caught: Size) {
  before = warmth[block]
  warmth[block] = before + i8(before < 0)
  if before == -1 {
    warmth[block] = kindling_heat
    caught -= 1
    changes[caught] = block
  }
}

// Lands one bucket, which does nothing if another has just put the fire out.
inline fn Fire.splash(edit self, block: Size) {
  heat = @warmth[block]
  if heat > bucket_cooling {
    @warmth[block] = heat - bucket_cooling
  } else if heat > 0 {
    // A house that's put out does no burning in that tick, so it gets its fuel back.
    @warmth[block] = -doused_damp
    @fuel[block] += 1
    @doused += 1
    @note_change(block)
  }
}

fn Fire.collapse(edit self, block: Size) {
  @warmth[block] = 0
  @note_change(block)
  @ruins.add(block)
  @changes[@collapse_count] = block
  @collapse_count += 1
}
