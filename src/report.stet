// The lines that sum a village up, or describe one of its crossings.
import ./move { Square }
import ./village { Village }

pub fn buckets(village: Village) -> Text {
  ledger = village.brigade.ledger
  drawn = ledger.drawn.with_commas()
  held = village.brigade.held().with_commas()
  thrown = ledger.thrown.with_commas()
  "Buckets: {drawn} drawn = {held} held + {thrown} thrown + {ledger.lost.with_commas()} lost"
}

pub fn houses(village: Village) -> Text {
  damage = village.damage()
  standing = (damage.houses - damage.ruins).with_commas()
  burning = damage.burning.with_commas()
  "Houses: {standing} of {damage.houses.with_commas()} standing, {burning} burning"
}

pub fn summary(village: Village) -> Text {
  villagers = village.brigade.villagers.count()
  wells = village.brigade.wells.count()
  """
    Tick {village.ticks.with_commas()}: {counted(villagers, "villager")}, {counted(wells, "well")}
    {houses(village)}
    Fires put out: {village.fire.doused.with_commas()}
    Streets fallen: {village.damage().fallen_streets.with_commas()}
    {buckets(village)}
    """
}

pub fn crossing(village: Village, square: Square) -> Text {
  cell = village.grid.cell(square)
  line = "{move.square_name(square)}: {villager(village, cell)}."
  block = village.fire.hottest_beside(cell) else return line
  house = village.fire.house(block)
  "{line} Fire: heat {house.heat}, {counted(house.fuel, "tick")} left."
}

fn villager(village: Village, cell: Int) -> Text {
  if not village.brigade.villagers.has(cell) { return "nobody" }
  supply: Text = match village.distances_to_wells()[cell] {
    none => "cut off"
    some(0) => "at a well"
    some(streets) => "{counted(streets, "street")} from a well"
  }

  "{counted(village.brigade.backlog(cell), "bucket")}, {supply}"
}

pub fn counted(count: Int, noun: Str) -> Text {
  "{count.with_commas()} {noun}{if count == 1 { "" } else { "s" }}"
}
