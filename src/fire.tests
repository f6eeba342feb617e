import random
import ./grid { Spot }

const green = House { fuel: 0, damp: 0 }
const wide = Grid { width: 5, height: 3 }

// Puts the houses in the top row of blocks.
fn row_of(houses: [House]) -> Fire {
  var fire = Fire.new(wide)
  for column, house in houses {
    if house != green { fire.build(wide.first() + column, house) }
  }

  fire
}

fn Fire.standing(self) -> Int { @houses - @ruin_count() }

// Runs some ticks with these hits on the first house for as long as it burns. Returns the tick and
// block of each collapse.
fn Fire.run(edit self, ticks: Int, hits_on_first: Size = 0) -> List<(Int, Int)> {
  var collapses = List<(Int, Int)>()
  for tick in 1..=ticks {
    count = if @house(wide.first()).heat > 0 { hits_on_first } else { 0 }
    @burn(List.filled(count, wide.first()))
    for block in @collapsed() { collapses.push((tick, block - wide.first())) }
  }

  collapses
}

test "a fire that's left alone burns its house down, and then the next, but not over a green" {
  house = House { fuel: 50, damp: 10 }
  var fire = row_of([house, house, green, house])
  fire.spark(wide.first())

  // The first blazes after 10 ticks, and takes 10 more to dry the second out.
  expect fire.run(500) == [(50, 0), (70, 1)]
  expect fire.standing() == 1 and fire.burning == 0 and fire.doused == 0
}

test "water puts a fire out, and leaves the house damp" {
  var fire = row_of([House { fuel: 50, damp: 10 }])
  fire.spark(wide.first())
  expect fire.run(100, hits_on_first: 1).is_empty()
  expect fire.house(wide.first()) == House { fuel: 41, damp: doused_damp } and fire.doused == 1
}

test "a house can be saved in its last tick" {
  var fire = row_of([House { fuel: 1, damp: 0, heat: 2 }])
  expect fire.run(5, hits_on_first: 1).is_empty() and fire.standing() == 1
}

test "a spark doesn't light a green, or cool a fire" {
  var fire = row_of([green, House { fuel: 9, damp: 0, heat: 50 }])
  fire.spark(wide.first())
  fire.spark(wide.first() + 1)
  expect fire.house(wide.first()).heat == 0 and fire.house(wide.first() + 1).heat == 50
}

// The plain version. It has only the houses that stand, and drops each as it collapses.
data PlainHouse { fuel: Int, damp: Int, heat: Int }

fn plain_tick(houses: Map<Spot, PlainHouse>, hits: Map<Spot, Int>) -> Map<Spot, PlainHouse> {
  var next = Map<Spot, PlainHouse>()
  for spot, was in houses {
    var house = was
    if was.heat > 0 {
      house.heat = max(min(was.heat + 1, 60) - 3 * hits[spot], 0)
      house.damp = if house.heat == 0 { 40 } else { 0 }
      if house.heat > 0 { house.fuel -= 1 }
    } else {
      for other, neighbour in houses {
        distance = (other.column - spot.column).abs() + (other.row - spot.row).abs()
        if distance != 1 or neighbour.heat < 30 { continue }
        house.damp = max(house.damp - 1, 0)
        if house.damp == 0 { house.heat = 20 }
      }
    }

    if house.fuel > 0 { next[spot] = house }
  }

  next
}

test "a fire burns the same houses as the plain version" (seed: u32) {
  var rng = random.new(seed)
  grid = Grid { width: 3 + 2 * rng.below(3), height: 2 + rng.below(4) }
  var fire = Fire.new(grid), model = Map<Spot, PlainHouse>()
  for row in 0..grid.height - 1 {
    for column in 0..grid.width - 1 {
      if rng.chance(0.2) { continue }
      heat = if rng.chance(0.3) { rng.between(1, 60) } else { 0 }
      house = PlainHouse { fuel: rng.between(1, 40), damp: rng.below(20), heat }
      model[Spot { column, row }] = house
      built = House { fuel: u8(house.fuel), damp: u8(house.damp), heat: u8(heat) }
      fire.build(grid.cell(Spot { column, row }), built)
    }
  }

  for _ in 0..40 {
    var hits = List<Size>(), plain_hits = Map<Spot, Int>()
    for spot, house in model {
      plain_hits[spot] = if rng.chance(0.1) { rng.between(1, 4) } else { 0 }
      if house.heat > 0 { hits.grow_by(plain_hits[spot], grid.cell(spot)) }
    }

    fire.burn(hits)
    collapsed = fire.collapsed().map(block => grid.spot(block))
    next = plain_tick(model, plain_hits)
    expect collapsed == model.keys().filter(spot => not next.has(spot))
    model = next

    expect fire.standing() == model.size
    for spot, plain in model {
      house = fire.house(grid.cell(spot))

      // A house that was built with no damp is given 1, which comes to the same.
      damp = if plain.heat == 0 { max(plain.damp, 1) } else { plain.damp }
      expect PlainHouse { fuel: house.fuel, damp: house.damp, heat: house.heat }
        == PlainHouse { ..plain, damp }
    }
  }
}
