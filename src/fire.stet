// The houses, and how they burn. There's no chance in it, so a player can see what's coming.
//
// Few houses are alight at once, so they're kept in a list, and a tick visits only them and their
// neighbours.
import hint
import sorted
import ./flags { Flags }
import ./grid { Grid, Side }
import ./strips { Strips }

pub const max_heat = 60

// A new fire has this heat, and gains 1 in each tick.
const kindling_heat = 20

// A fire that's this hot scorches the four houses across the streets from it.
pub const blazing_heat = 30

// The heat that one bucket takes away.
const bucket_cooling = 3

// The damp of a house that has just been put out.
const doused_damp = 40

pub type Heat = u8 where it <= max_heat
pub type Damp = u8 where it <= 127

pub data House {
  // The ticks that it can burn for. A block with none is a green or a ruin.
  fuel: u8,
  // Each blazing neighbour takes 1 of this in each tick, and the house catches when there's none.
  damp: Damp,
  heat: Heat = 0,
}

// A house's heat if it's burning, and otherwise its damp with a minus sign. It's 0 if there's no
// house.
type Warmth = i8 where -127 <= it <= max_heat

pub type Fire {
  grid: Grid,
  fuel: List<u8>,
  warmth: List<Warmth>,
  ruins: Flags,
  strips: Strips,
  // The crossings that have a fire beside them, as a plane for each colour with no margins.
  pub readonly fronts: List<u8>,
  // The first `burning` of these are the blocks that are alight, in no order. There's room for
  // every block, so that a tick needn't allocate, but a page takes no memory until it's used.
  flames: List<Size>,
  pub readonly burning: Size = 0,
  // This many blocks come after those in `flames`, and have just collapsed.
  collapse_count: Size = 0,
  // How many houses were built.
  pub readonly houses: Size = 0,
  // How many times a fire has been put out.
  pub readonly doused: Int = 0,
} where fuel.size == grid.size(), warmth.size == fuel.size, flames.size == fuel.size

// Returns a village of greens.
pub fn Fire.new(grid: Grid) -> Fire {
  strips = Strips.of(grid)
  Fire {
    grid,
    fuel: List.filled(grid.size(), 0),
    warmth: List.filled(grid.size(), 0),
    ruins: Flags.new(grid.size()),
    strips,
    fronts: List.filled(2 * strips.length, 0),
    flames: List.filled(grid.size(), 0),
  }
}

pub inline fn Fire.build(edit self, block: Size, house: House) {
  require house.fuel > 0, @fuel[block] == 0

  @houses += 1
  @fuel[block] = house.fuel

  // A house with no damp catches in its first tick beside a blaze, just as one with 1 does.
  @warmth[block] = -i8(max(house.damp, 1))
  if house.heat > 0 { @ignite(block, house.heat) }
}

pub fn Fire.house(self, block: Int) -> House {
  warmth = @warmth[block]
  House { fuel: @fuel[block], damp: u8(max(-warmth, 0)), heat: u8(max(warmth, 0)) }
}

pub fn Fire.is_ruin(self, block: Size) -> Bool { @ruins.has(block) }

pub fn Fire.ruin_count(self) -> Int { @ruins.count() }

// Whether a blaze across one of its streets is drying this block out.
pub fn Fire.is_scorched(self, block: Int) -> Bool {
  [-@grid.width, -1, 1, @grid.width].any(step => @warmth[block + step] >= blazing_heat)
}

// Returns the hottest fire among the four blocks that meet at a crossing. Of equal ones, it's the
// first in the order of cells.
pub inline fn Fire.hottest_beside(self, cell: Size) -> Size? {
  (north_west, south_west) = (cell - @grid.width - 1, cell - 1)
  (north, south) = (@warmth[north_west..north_west + 2], @warmth[south_west..south_west + 2])
  (northern, southern) = (max(north[0], north[1]), max(south[0], south[1]))
  if max(northern, southern) <= 0 { return none }

  // Which is hottest can't be predicted, so there's no branch on it.
  in_north = north_west + Int(north[1] > north[0])
  in_south = south_west + Int(south[1] > south[0])
  in_north + (in_south - in_north) * Int(southern > northern)
}

// Sets a block alight, if it has a house that isn't burning already.
pub fn Fire.spark(edit self, block: Size) {
  if @warmth[block] < 0 { @ignite(block, kindling_heat) }
}

fn Fire.ignite(edit self, block: Size, heat: Heat) {
  @warmth[block] = i8(heat)
  @flames[@burning] = block
  @burning += 1
  @collapse_count = 0
  @mark_fronts(block)
}

// Brings `fronts` up to date around a block that has caught or gone out.
fn Fire.mark_fronts(edit self, block: Size) {
  hint.no_inline()
  for cell in @grid.corners(block) {
    place = @strips.place(cell - @grid.first())
    at = place.colour * @strips.length + place.byte
    is_beside_fire = @hottest_beside(cell) is not none
    place.write(edit @fronts[at], is_beside_fire)
  }
}

// Runs one tick. `hits` has a burning block for each bucket that was thrown.
pub fn Fire.burn(edit self, hits: [Size]) {
  require every block in hits { @warmth[block] > 0 }

  tested claim every block in @grid.first()..@grid.end() {
    before = (old self).house(block)
    burns_fairly(before, @house(block), (old self).is_scorched(block), hits.has(block))
  }

  @collapse_count = 0
  (count, has_burnt_out) = spread(@grid.width, @burning, edit @flames, edit @warmth, edit @fuel)
  for index in @burning..count { @mark_fronts(@flames[index]) }
  @burning = count

  doused_before = @doused
  for block in hits { @splash(block) }
  if has_burnt_out or @doused > doused_before { @remove_ended() }
}

// The blocks whose houses `burn` has just brought down, in order. A new fire empties this.
pub fn Fire.collapsed(self) -> [Size] { @flames[@burning..@burning + @collapse_count] }

spec fn burns_fairly(before: House, after: House, is_scorched: Bool, is_hit: Bool) -> Bool {
  if before.heat == 0 {
    // Greens and ruins never catch, and nor does a house with no blaze beside it.
    after.fuel == before.fuel and (after == before or (before.fuel > 0 and is_scorched))
  } else if after.fuel == before.fuel {
    // Only water puts a fire out.
    is_hit and after.heat == 0
  } else {
    // Only a fire that's left burning harms a house.
    after.fuel == before.fuel - 1
      and (after.fuel == 0 or after.heat >= if is_hit { 1 } else { before.heat })
  }
}

// Each of the first `burning` flames grows, uses up fuel and scorches its neighbours, as if no
// water were coming. Those that it starts are added, and wait for the next tick. Returns how many
// flames there are then, and whether a house has run out of fuel.
fn spread(
  width: Side,
  burning: Size,
  edit flames: [Size],
  edit warmth: [Warmth],
  edit fuel: [u8],
) -> (Size, Bool) {
  require fuel.size == warmth.size, burning <= flames.size

  hint.no_inline()
  var count = burning, has_burnt_out = false
  for index in 0..burning {
    block = flames[index]
    if block < width or block >= warmth.size - width { panic("a house is inside the village") }
    heat = warmth[block]
    warmth[block] = min(heat + 1, max_heat)
    left = fuel[block] - 1
    fuel[block] = left
    if left == 0 { has_burnt_out = true }
    if heat < blazing_heat { continue }
    scorch(block - width, edit warmth, edit flames, edit count)
    scorch(block - 1, edit warmth, edit flames, edit count)
    scorch(block + 1, edit warmth, edit flames, edit count)
    scorch(block + width, edit warmth, edit flames, edit count)
  }

  (count, has_burnt_out)
}

inline fn scorch(block: Size, edit warmth: [Warmth], edit flames: [Size], edit count: Size) {
  before = warmth[block]
  warmth[block] = before + i8(before < 0)
  if before == -1 {
    warmth[block] = kindling_heat
    flames[count] = block
    count += 1
  }
}

// Lands one bucket, which does nothing if another has just put the fire out.
inline fn Fire.splash(edit self, block: Size) {
  heat = @warmth[block]
  if heat > bucket_cooling {
    @warmth[block] = heat - bucket_cooling
  } else if heat > 0 {
    // A house that's put out does no burning in that tick, so it gets its fuel back.
    @warmth[block] = -doused_damp
    @fuel[block] += 1
    @doused += 1
  }
}

// Drops the fires that are out from the list, and makes a ruin of each house that has no fuel.
fn Fire.remove_ended(edit self) {
  var end = @burning, index: Size = 0
  while index < @burning {
    block = @flames[index]
    if (@warmth[block] > 0) & (@fuel[block] > 0) {
      index += 1
      continue
    }

    // The new ruins gather between `burning` and `end`.
    @burning -= 1
    @flames.swap(index, @burning)
    if @fuel[block] == 0 {
      @warmth[block] = 0
      @ruins.add(block)
    } else {
      end -= 1
      @flames.swap(@burning, end)
    }

    @mark_fronts(block)
  }

  sorted.sort_unstable(edit @flames[@burning..end], (a, b) => a < b)
  @collapse_count = end - @burning
}
