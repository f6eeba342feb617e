// The houses, and how they burn. There's no chance in it, so a player can see what's coming.
//
// Few houses are alight at once, so a tick visits only them and their neighbours.
part proofs/fire

import ./flags { Flags, Scan, SparseFlags }
import ./grid { Grid, Side }
import ./strips { Strips }

pub const max_heat = 60

// A new fire has this heat, and gains 1 in each tick.
const kindling_heat = 20

// A fire that's this hot scorches the four houses across the streets from it.
pub const blazing_heat = 30

// The heat that one bucket takes away.
const bucket_cooling = 3

// The damp of a house that has just been put out.
const doused_damp = 40

pub type Heat = u8 where it <= max_heat
pub type Damp = u8 where it <= 127

pub data House {
  // The ticks that it can burn for. A block with none is a green or a ruin.
  fuel: u8,
  // Each blazing neighbour takes 1 of this in each tick, and the house catches when there's none.
  damp: Damp,
  heat: Heat = 0,
}

// A house's heat if it's burning, and otherwise its damp with a minus sign. It's 0 if there's no
// house.
type Warmth = i8 where -127 <= it <= max_heat

pub type Fire {
  pub readonly grid: Grid,
  fuel: List<u8>,
  warmth: List<Warmth>,
  ruins: Flags,
  strips: Strips,
  // The crossings that have a fire beside them, as a plane for each colour with no margins.
  pub readonly fronts: List<u8>,
  // The blocks that are alight, and how many there are.
  flames: SparseFlags,
  pub readonly burning: Size = 0,
  // A tick notes the blocks that run out of fuel at the start of this, and those that catch at its
  // end. There's room for every block, so that it needn't allocate, but a page takes no memory
  // until it's used.
  changes: List<Size>,
  collapse_count: Size = 0,
  // How many houses were built.
  pub readonly houses: Size = 0,
  // How many times a fire has been put out.
  pub readonly doused: Int = 0,
} where fuel.size == grid.size(), warmth.size == fuel.size, changes.size == fuel.size
  claim @strips == Strips.of(@grid)
    and @grid.end() - @grid.first() <= @strips.room()
    and @fronts.size == 2 * @strips.length
  claim @burning == flame_count(@grid, @flames)
  claim fronts_follow_flames(@grid, @strips, @fronts, @flames)

// The flames are the burning houses, and a house is whatever has fuel. That's untrue partway
// through a tick, so it's a claim of the Village and not of this type.
pub spec fn Fire.is_sound(self) -> Bool {
  every block in 0..@grid.size() {
    @flames.holds(block) == (@warmth[block] > 0) and (@warmth[block] != 0) == (@fuel[block] > 0)
  }
}

// Whether any of the four blocks that meet at a crossing is burning.
pub spec fn Fire.is_beside(self, cell: Int) -> Bool { is_warm_beside(@grid.width, @warmth, cell) }

// Returns a village of greens.
pub fn Fire.new(grid: Grid) -> Fire {
  claim result.grid == grid and result.is_sound()

  strips = Strips.of(grid)
  (fronts, flames) = (List.filled(2 * strips.length, u8(0)), SparseFlags.new(grid.size()))
  proof nothing_is_alight(grid, strips, fronts, flames)
  Fire {
    grid,
    fuel: List.filled(grid.size(), 0),
    warmth: List.filled(grid.size(), 0),
    ruins: Flags.new(grid.size()),
    strips,
    fronts,
    flames,
    changes: List.filled(grid.size(), 0),
  }
}

pub inline fn Fire.build(edit self, block: Size, house: House) {
  require house.fuel > 0, @fuel[block] == 0
  proved require @is_sound()
  claim @is_sound()

  @houses += 1
  @fuel[block] = house.fuel

  // A house with no damp catches in its first tick beside a blaze, just as one with 1 does.
  @warmth[block] = -i8(max(house.damp, 1))
  if house.heat > 0 { @ignite(block, house.heat) }
}

pub fn Fire.house(self, block: Int) -> House {
  claim result == @house_at(block)

  warmth = @warmth[block]
  House { fuel: @fuel[block], damp: u8(max(-warmth, 0)), heat: u8(max(warmth, 0)) }
}

// This is `house` for claims.
pub spec fn Fire.house_at(self, block: Int) -> House {
  warmth = warmth_at(@warmth, block)
  House { fuel: @fuel.get(block) else 0, damp: u8(max(-warmth, 0)), heat: u8(max(warmth, 0)) }
}

// How many of the four houses across the streets from this block are blazing.
pub spec fn Fire.blazes_beside(self, block: Int) -> Int {
  Int(@house_at(block - @grid.width).heat >= blazing_heat)
    + Int(@house_at(block - 1).heat >= blazing_heat)
    + Int(@house_at(block + 1).heat >= blazing_heat)
    + Int(@house_at(block + @grid.width).heat >= blazing_heat)
}

pub fn Fire.is_ruin(self, block: Size) -> Bool { @ruins.has(block) }

pub fn Fire.ruin_count(self) -> Int { @ruins.count() }

// Whether a blaze across one of its streets is drying this block out.
pub fn Fire.is_scorched(self, block: Int) -> Bool {
  [-@grid.width, -1, 1, @grid.width].any(step => @warmth[block + step] >= blazing_heat)
}

// Returns the hottest fire among the four blocks that meet at a crossing. Of equal ones, it's the
// first in the order of cells.
pub inline fn Fire.hottest_beside(self, cell: Size) -> Size? {
  claim (result is not none) == @is_beside(cell)
  claim if result is some(hottest) { @is_hottest_beside(hottest, cell) }

  hottest_of(@grid.width, @warmth, cell)
}

pub spec fn Fire.is_hottest_beside(self, block: Int, cell: Int) -> Bool {
  blocks = [cell - @grid.width - 1, cell - @grid.width, cell - 1, cell]
  heat = @house_at(block).heat
  heat > 0 and blocks.has(block) and every other in blocks {
    @house_at(other).heat < heat or (@house_at(other).heat == heat and other >= block)
  }
}

inline fn hottest_of(width: Side, warmth: [Warmth], cell: Size) -> Size? {
  (north_west, south_west) = (cell - width - 1, cell - 1)
  (north, south) = (warmth[north_west..north_west + 2], warmth[south_west..south_west + 2])
  (northern, southern) = (max(north[0], north[1]), max(south[0], south[1]))
  if max(northern, southern) <= 0 { return none }

  // Which is hottest can't be predicted, so there's no branch on it.
  in_north = north_west + Int(north[1] > north[0])
  in_south = south_west + Int(south[1] > south[0])
  in_north + (in_south - in_north) * Int(southern > northern)
}

// Sets a block alight, if it has a house that isn't burning already.
pub fn Fire.spark(edit self, block: Size) {
  proved require @is_sound()
  claim @is_sound()
  claim every other in 0..@grid.size() {
    before = (old self).house_at(other)
    is_lit = other == block and before.fuel > 0 and before.heat == 0
    @house_at(other)
      == if is_lit { House { fuel: before.fuel, damp: 0, heat: kindling_heat } } else { before }
  }

  if @warmth[block] < 0 { @ignite(block, kindling_heat) }
}

fn Fire.ignite(edit self, block: Size, heat: Heat) {
  proved require heat > 0

  @warmth[block] = i8(heat)
  @note_change(block)
}

// Updates what's known about the flames, after a block has caught or gone out.
fn Fire.note_change(edit self, block: Size) {
  proved require block < @grid.size()
  proved require @warmth[block] > 0 or every other in 0..@grid.size() {
    other == block or @flames.holds(other) == (@warmth[other] > 0)
  }

  claim every other: Int {
    @flames.holds(other)
      == if other == block { @warmth[block] > 0 } else { (old @flames).holds(other) }
  }

  is_alight = @warmth[block] > 0
  was_alight = @flames.set(block, is_alight)
  proof one_flame_differs(@grid, old @flames, @flames, block)
  @burning += Int(is_alight) - Int(was_alight)
  for done, cell in @grid.corners(block) {
    invariant every other in @grid.first()..@grid.end() {
      @strips.is_marked(@fronts, other - @grid.first())
        == if is_corner(@grid, block, done, other) {
          is_flame_beside(@grid.width, @flames, other)
        } else {
          is_flame_beside(@grid.width, old @flames, other)
        }
    }

    is_beside_fire = is_alight or hottest_of(@grid.width, @warmth, cell) is not none
    @strips.mark(edit @fronts, cell - @grid.first(), is_beside_fire)
  }
}

// Runs one tick. `hits` has a burning block for each bucket that was thrown.
pub fn Fire.burn(edit self, hits: [Size]) {
  require every block in hits { @house(block).heat > 0 }
  proved require @is_sound()
  claim @is_sound() and @has_burnt(old self, hits)

  @collapse_count = 0
  if @burning == 0 {
    proof no_flames(@grid, @flames)
    return
  }

  (spent, caught) = spread(@grid.width, @flames, edit @warmth, edit @fuel, edit @changes)
  spec spreading = self
  @note_catches(caught)
  @splash_all(hits)
  spec splashed = self
  @collapse_spent(spent)
  prove every block in 0..@grid.size() {
    (@warmth[block] != 0) == (@fuel[block] > 0)
      and burns_exactly(
        (old self).house_at(block),
        @house_at(block),
        (old self).blazes_beside(block),
        hits.count_of(block),
      )
  } by {
    steps_burn_exactly(old self, spreading, splashed, self, hits.count_of(block), block)
  }
}

// Whether every house has followed the rules for one tick.
pub spec fn Fire.has_burnt(self, before: Fire, hits: [Size]) -> Bool {
  @grid == before.grid and every block in 0..@grid.size() {
    burns_exactly(
      before.house_at(block),
      @house_at(block),
      before.blazes_beside(block),
      hits.count_of(block),
    )
  }
}

// Whether the only change is that sparks have lit some houses.
pub spec fn Fire.is_sparked_from(self, before: Fire) -> Bool {
  @grid == before.grid and every block in 0..@grid.size() {
    house = before.house_at(block)
    @house_at(block) == house
      or (house.fuel > 0
        and house.heat == 0
        and @house_at(block) == House { fuel: house.fuel, damp: 0, heat: 20 })
  }
}

// The rules for one house, with the numbers that NOTES.md gives.
spec fn burns_exactly(before: House, after: House, blazes: Int, hits: Int) -> Bool {
  heat = min(before.heat + 1, 60) - 3 * hits
  (fuel, damp) = (Int(before.fuel), before.damp - blazes)
  (Int(after.fuel), Int(after.damp), Int(after.heat))
    == if fuel == 0 {
      (0, 0, 0)
    } else if before.heat == 0 {
      if damp > 0 { (fuel, damp, 0) } else { (fuel, 0, 20) }
    } else if heat <= 0 {
      (fuel, 40, 0)
    } else if fuel == 1 {
      (0, 0, 0)
    } else {
      (fuel - 1, 0, heat)
    }
}

// These are the harms that the rules must never do.
pub proof fn fire_is_fair(before: Fire, after: Fire, hits: [Size], block: Size) {
  require before.is_sound(), after.has_burnt(before, hits), block < before.grid.size()
  claim burns_fairly(
    before.house_at(block),
    after.house_at(block),
    before.blazes_beside(block) > 0,
    hits.has(block),
  )
}

// The blocks whose houses the last tick brought down, in order.
pub fn Fire.collapsed(self) -> [Size] { @changes[..@collapse_count] }

spec fn burns_fairly(before: House, after: House, is_scorched: Bool, is_hit: Bool) -> Bool {
  if before.heat == 0 {
    // Greens and ruins never catch, and nor does a house with no blaze beside it.
    after.fuel == before.fuel and (after == before or (before.fuel > 0 and is_scorched))
  } else if after.fuel == before.fuel {
    // Only water puts a fire out.
    is_hit and after.heat == 0
  } else {
    // Only a fire that's left burning harms a house.
    after.fuel == before.fuel - 1
      and (after.fuel == 0 or after.heat >= if is_hit { 1 } else { before.heat })
  }
}

// Each flame grows, uses up fuel and scorches its neighbours, as if no water were coming. Returns
// where the blocks that ran out of fuel end in `changes`, and where those that caught begin.
fn spread(
  width: Side,
  flames: SparseFlags,
  edit warmth: [Warmth],
  edit fuel: [u8],
  edit changes: [Size],
) -> (Size, Size) {
  require fuel.size == warmth.size
  proved require every block in 0..warmth.size { flames.holds(block) == (warmth[block] > 0) }
  claim every block in 0..warmth.size {
    before = (old warmth)[block]
    warmth[block] == grown(before, before > 0, blazes_in(width, old warmth, block))
      and fuel[block] == (old fuel)[block] - Int(before > 0)
  }

  claim result.0 <= result.1 <= changes.size
  claim lists_spent(changes, result.0, old fuel, fuel)
    and lists_caught(changes, result.1, old warmth, warmth)

  var spent: Size = 0, caught: Size = changes.size
  var scan = flames.scan()
  loop {
    invariant every block: Size { not flames.is_left(scan, block) or flames.holds(block) }
    invariant every block in 0..warmth.size {
      is_done = is_visited(flames, scan, old warmth, block)
      warmth[block] == grown(
        (old warmth)[block],
        is_done,
        blazes_visited(width, flames, scan, old warmth, block),
      ) and fuel[block] == (old fuel)[block] - Int(is_done)
    }

    spec (scan_before, warmth_before) = (scan, warmth)
    block = flames.next(edit scan) else return (spent, caught)
    burn_house(
      width,
      block,
      edit warmth,
      edit fuel,
      edit changes,
      edit spent,
      edit caught,
      proof_only(old warmth),
      proof_only(old fuel),
    )
    prove every other in 0..warmth.size {
      warmth[other] == grown(
        (old warmth)[other],
        is_visited(flames, scan, old warmth, other),
        blazes_visited(width, flames, scan, old warmth, other),
      )
    } by {
      one_more_is_visited(
        width,
        flames,
        scan_before,
        scan,
        old warmth,
        warmth_before,
        warmth,
        block,
        other,
      )
    }
  }
}

// `first_warmth` and `first_fuel` are from the start of the tick, and only the proofs look at them.
inline fn burn_house(
  width: Side,
  block: Size,
  edit warmth: [Warmth],
  edit fuel: [u8],
  edit changes: [Size],
  edit spent: Size,
  edit caught: Size,
  first_warmth: ProofOnly<List<Warmth>>,
  first_fuel: ProofOnly<List<u8>>,
) {
  proved require fuel.size == warmth.size and spent <= caught <= changes.size
  proved require block >= warmth.size
    or (warmth[block] > 0 and fuel.get(block) == first_fuel.get(block))
  proved require lists_spent(changes, spent, first_fuel, fuel)
    and lists_caught(changes, caught, first_warmth, warmth)
  claim block < warmth.size and spent <= caught <= changes.size
  claim every other in 0..warmth.size {
    warmth[other] == after_visit(width, old warmth, block, other)
  }

  claim every other in 0..fuel.size { fuel[other] == (old fuel)[other] - Int(other == block) }
  claim lists_spent(changes, spent, first_fuel, fuel)
    and lists_caught(changes, caught, first_warmth, warmth)

  // This one test stands in for a guard on each index below.
  if block < width or block >= warmth.size - width { panic("a house is inside the village") }
  heat = warmth[block]
  warmth[block] = min(heat + 1, max_heat)
  fuel[block] -= 1
  if fuel[block] == 0 {
    if spent >= caught { changes_are_full() }
    changes[spent] = block
    spent += 1
  }

  if heat < blazing_heat { return }
  scorch(block - width, edit warmth, edit changes, spent, edit caught, first_warmth)
  scorch(block - 1, edit warmth, edit changes, spent, edit caught, first_warmth)
  scorch(block + 1, edit warmth, edit changes, spent, edit caught, first_warmth)
  scorch(block + width, edit warmth, edit changes, spent, edit caught, first_warmth)
}

fn changes_are_full() -> never {
  panic("a block changes once in a tick, so there's room for it")
}

inline fn scorch(
  block: Size,
  edit warmth: [Warmth],
  edit changes: [Size],
  spent: Size,
  edit caught: Size,
  first_warmth: ProofOnly<List<Warmth>>,
) {
  proved require spent <= caught <= changes.size
    and lists_caught(changes, caught, first_warmth, warmth)
  claim spent <= caught <= changes.size and lists_caught(changes, caught, first_warmth, warmth)
  claim every index in 0..spent { changes[index] == (old changes)[index] }
  claim every other in 0..warmth.size {
    warmth[other]
      == if other == block { dried((old warmth)[other], 1) } else { (old warmth)[other] }
  }

  before = warmth[block]
  warmth[block] = before + i8(before < 0)
  if before == -1 {
    if caught <= spent { changes_are_full() }
    warmth[block] = kindling_heat
    caught -= 1
    changes[caught] = block
  }
}

inline fn Fire.note_catches(edit self, caught: Size) {
  proved require caught <= @changes.size
  proved require every index in caught..@changes.size { warmth_at(@warmth, @changes[index]) > 0 }
  proved require every block in 0..@grid.size() {
    @flames.holds(block) == (@warmth[block] > 0)
      or is_listed(@changes, caught, @changes.size, block)
  }

  claim @flames_are_right()

  for index in caught..@changes.size {
    invariant every block in 0..@grid.size() {
      @flames.holds(block) == (@warmth[block] > 0)
        or is_listed(@changes, index, @changes.size, block)
    }

    @note_change(@changes[index])
  }
}

inline fn Fire.splash_all(edit self, hits: [Size]) {
  proved require @flames_are_right()
  claim @flames_are_right()
  claim every block in 0..@grid.size() { is_splashed(old self, self, block, hits.count_of(block)) }

  for block in hits { @splash(block) }
}

// Lands one bucket, which does nothing if another has just put the fire out.
inline fn Fire.splash(edit self, block: Size) {
  proved require @flames_are_right()
  claim @flames_are_right()
  claim every other in 0..@grid.size() { is_splashed(old self, self, other, Int(other == block)) }

  heat = @warmth[block]
  if heat > bucket_cooling {
    @warmth[block] = heat - bucket_cooling
  } else if heat > 0 {
    // A house that's put out does no burning in that tick, so it gets its fuel back.
    @warmth[block] = -doused_damp
    @fuel[block] += 1
    @doused += 1
    @note_change(block)
  }
}

// Brings down the houses among the first `spent` changes that are still out of fuel.
inline fn Fire.collapse_spent(edit self, spent: Size) {
  proved require @flames_are_right() and @collapse_count == 0 and spent <= @changes.size
  claim @flames_are_right()
  claim every block in 0..@grid.size() {
    @warmth[block]
      == if @fuel[block] == 0 and is_listed(old @changes, 0, spent, block) {
        0
      } else {
        (old @warmth)[block]
      }
  }

  for index in 0..spent {
    invariant @flames_are_right() and @collapse_count <= index
    invariant every later in index..spent { @changes[later] == (old @changes)[later] }

    // It has fuel again if it was put out just in time.
    block = @changes[index]
    if @fuel[block] == 0 { @collapse(block) }
  }
}

fn Fire.collapse(edit self, block: Size) {
  proved require @flames_are_right()

  @warmth[block] = 0
  @note_change(block)
  @ruins.add(block)
  @changes[@collapse_count] = block
  @collapse_count += 1
}
