// The houses, and how they burn. There's no chance in it, so a player can see what's coming.
import ./grid { Grid }

pub const max_heat = 60

// A new fire has this heat, and gains 1 in each tick.
const kindling_heat = 20

// A fire that's this hot scorches the four houses across the streets from it.
pub const blazing_heat = 30

// The heat that one bucket takes away.
const bucket_cooling = 3

// The damp of a house that has just been put out.
const doused_damp = 40

pub type Heat = u8 where it <= max_heat

// The buckets that land on a block in one tick. It has a villager at each corner at most.
pub type Hits = u8 where it <= 4

pub data House {
  // The ticks that it can burn for. A block with none is a green or a ruin.
  fuel: u8,
  // Each blazing neighbour takes 1 of this in each tick, and the house catches when there's none.
  damp: u8,
  heat: Heat = 0,
}

// Returns the house a tick later. If it's still hot and has no fuel, it's about to collapse.
inline fn House.after_tick(self, hits: Hits, blazing_neighbours: u8) -> House {
  // Greens and ruins never catch, and nor does a house with no blaze beside it.
  claim if @heat == 0 and (@fuel == 0 or blazing_neighbours == 0) { result == self }

  // Only water puts a fire out, and only a fire that's left burning harms a house.
  claim if @heat > 0 and hits == 0 { result.heat >= @heat }
  claim if result.fuel != @fuel { @heat > 0 and result.heat > 0 and result.fuel == @fuel - 1 }

  if @heat > 0 {
    heat = min(@heat + 1, max_heat).saturating_sub(hits * bucket_cooling)
    if heat == 0 {
      House { fuel: @fuel, damp: doused_damp }
    } else {
      House { fuel: @fuel.saturating_sub(1), damp: 0, heat }
    }
  } else {
    damp = if @fuel > 0 { @damp.saturating_sub(blazing_neighbours) } else { @damp }
    catches = (@fuel > 0) & (blazing_neighbours > 0) & (damp == 0)
    House { fuel: @fuel, damp, heat: if catches { kindling_heat } else { 0 } }
  }
}

// Every block's House, with a list for each field so that a tick is vector code.
pub type Fire {
  grid: Grid,
  fuel: List<u8>,
  damp: List<u8>,
  pub readonly heat: List<Heat>,
  // What each block's neighbours were doing when the last tick began.
  blazing_neighbours: List<u8>,
  // How many times a fire has been put out.
  pub readonly doused: Int = 0,
}

pub fn Fire.new(grid: Grid, houses: [House]) -> Fire {
  require houses.size == grid.size()

  Fire {
    grid,
    fuel: houses.map(house => house.fuel),
    damp: houses.map(house => house.damp),
    heat: houses.map(house => house.heat),
    blazing_neighbours: List.filled(grid.size(), 0),
  }
}

pub fn Fire.house(self, block: Int) -> House {
  House { fuel: @fuel[block], damp: @damp[block], heat: @heat[block] }
}

// Whether a blaze across one of its streets is drying this block out.
pub fn Fire.is_scorched(self, block: Int) -> Bool {
  [-@grid.width, -1, 1, @grid.width].any(step => @heat[block + step] >= blazing_heat)
}

pub fn Fire.standing(self) -> Int { @fuel.count(fuel => fuel > 0) }

pub fn Fire.burning(self) -> Int { @heat.count(heat => heat > 0) }

// Sets a block alight, if it has a house that isn't burning already.
pub fn Fire.spark(edit self, block: Int) {
  if @fuel[block] > 0 and @heat[block] == 0 { @heat[block] = kindling_heat }
}

// Runs one tick. Follow it with `collapse_burnt_out`.
pub fn Fire.burn(edit self, hits: [Hits]) {
  count_blazing_neighbours(@grid.width, @heat, edit @blazing_neighbours)
  @update_houses(hits)
}

// Makes a ruin of each house whose fire has used all of its fuel, and passes its block on.
pub fn Fire.collapse_burnt_out(edit self, on_collapse: fn(Int)) {
  var from = 0
  while find_burnt_out(@fuel[from..], @heat[from..]) is some(offset) {
    block = from + offset
    @heat[block] = 0
    on_collapse(block)
    from = block + 1
  }
}

simd fn count_blazing_neighbours(width: Size, heat: [Heat], edit counts: [u8]) {
  require width >= 1, counts.size == heat.size

  for at in width..heat.size - width {
    counts[at] = u8(heat[at - width] >= blazing_heat)
      + u8(heat[at - 1] >= blazing_heat)
      + u8(heat[at + 1] >= blazing_heat)
      + u8(heat[at + width] >= blazing_heat)
  }
}

simd fn Fire.update_houses(edit self, hits: [Hits]) {
  require @fuel.size == hits.size, @damp.size == hits.size, @heat.size == hits.size
  require @blazing_neighbours.size == hits.size

  var doused = 0
  for at in 0..hits.size {
    before = House { fuel: @fuel[at], damp: @damp[at], heat: @heat[at] }
    after = before.after_tick(hits[at], @blazing_neighbours[at])
    @fuel[at] = after.fuel
    @damp[at] = after.damp
    @heat[at] = after.heat
    doused += Int((before.heat > 0) & (after.heat == 0))
  }

  @doused += doused
}

simd fn find_burnt_out(fuel: [u8], heat: [Heat]) -> Size? {
  require fuel.size == heat.size

  for at in 0..fuel.size {
    if (fuel[at] == 0) & (heat[at] > 0) { return at }
  }

  none
}
