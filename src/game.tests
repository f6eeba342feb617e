import ./grid { Heading, Spot, Street }
import ./move { Square }

fn Game.square(self, cell: Int) -> Square { Square(@village.grid.spot(cell)) }

fn Game.springs(self) -> List<Square> {
  List
    .filled_by(@village.grid.size(), cell => cell)
    .filter(cell => @village.springs.has(cell))
    .map(cell => @square(cell))
}

test "supplies run out, and more come with later turns" {
  var game = Game.new(1)
  for column in 0..10 { game.play(:villager(Spot { column, row: 0 })) }
  for spring in game.springs()[..2] { game.play(:well(spring)) }
  expect game.play(:villager(Spot { column: 0, row: 1 })) fails Refused { .. }
  expect game.play(:well(game.springs()[2])) fails Refused { .. }

  for _ in 0..8 { game.play(:end_turn) }
  expect game.spare_villagers == 8 * villagers_per_turn and game.spare_wells == 1
}

test "nothing can be played after the rain" {
  var game = Game.new(1)
  for _ in 0..30 { game.play(:end_turn) }
  expect game.is_over() and game.village.ticks == 300
  expect game.play(:end_turn) fails Refused { reason: "the game is over" }
}

test "a placement can be taken back until the turn ends" {
  var game = Game.new(1)
  expect game.undone() is none
  game.play(:end_turn)
  expect game.undone() is none

  before = copy game
  game.play(:villager(Spot { column: 3, row: 3 }))
  expect game.undone() is some(earlier) and earlier.is_same_as(before)
}

// A turn more shows whether the generators and the bad luck that's still to come are the same too.
fn Game.is_same_as(self, other: Game) -> Bool {
  var mine = copy @village, theirs = copy other.village
  for _ in 0..=ticks_per_turn {
    if mine.brigade != theirs.brigade or mine.fire != theirs.fire { return false }
    mine.tick()
    theirs.tick()
  }

  @moves == other.moves
    and (@spare_villagers, @spare_wells) == (other.spare_villagers, other.spare_wells)
}

test "the same seed and moves replay the same game" (seed: u64, attempts: List<Move>) {
  set_time_limit(120s)
  var game = Game.new(seed)
  for attempt in [Move.well(game.springs()[0]), Move.villager(game.springs()[0])] + attempts {
    game.play(attempt) catch _ {}
  }

  expect Game.replay(seed, game.moves.map(made => made.text())).is_same_as(game)
}

// A simple player. It finds the fire that's cheapest to reach from a well or a spring, and returns
// the first move toward it. A new villager costs more than a street that's already manned.
fn Game.sensible_move(self) -> Move {
  crew = @village.brigade
  grid = @village.grid
  var routes = Map<Int, (Int, Move?)>()
  for spring in @springs() {
    cell = grid.cell(spring)
    if crew.wells.has(cell) {
      routes[cell] = if crew.villagers.has(cell) { (0, none) } else { (3, :villager(spring)) }
    } else if @spare_wells > 0 {
      routes[cell] = (12, :well(spring))
    }
  }

  var pending = routes.keys()
  while pending.size > 0 {
    cell = pending.remove(0)
    (cost, first) = routes[cell]
    for (street, next) in [
      (Street { cell, heading: :east }, cell + 1),
      (Street { cell, heading: :south }, cell + grid.width),
      (Street { cell: cell - 1, heading: :east }, cell - 1),
      (Street { cell: cell - grid.width, heading: :south }, cell - grid.width),
    ] {
      if crew.capacity(street) == 0 { continue }
      total = cost + if crew.villagers.has(next) { 1 } else { 3 }
      if routes.get(next) is some((known, _)) and known <= total { continue }
      needed: Move? = if crew.villagers.has(next) { none } else { :villager(@square(next)) }
      routes[next] = (total, first else needed)
      pending.push(next)
    }
  }

  var choices = List<(Int, Move)>()
  for block in grid.first()..grid.end() {
    if @village.fire.house(block).heat == 0 { continue }
    reached = grid.corners(block).filter_map(corner => copy routes.get(corner))
    if reached.min_by(route => route.0) is some((cost, some(first))) { choices.push((cost, first)) }
  }

  if choices.min_by(choice => choice.0) is some((_, first)) { first } else { :end_turn }
}

fn final_score(seed: u64, is_trying: Bool) -> Int {
  var game = Game.new(seed)
  while not game.is_over() {
    game.play(if is_trying { game.sensible_move() } else { :end_turn }) catch _ {
      game.play(:end_turn)
    }
  }

  score(game.village)
}

test "an idle player loses, and a simple one does far better but wins only some games" {
  var wins = 0
  for seed in 1..=4 {
    (idle, trying) = (final_score(u64(seed), false), final_score(u64(seed), true))
    expect idle < 50 and trying >= 2 * idle
    wins += Int(trying >= winning_percent)
  }

  expect 0 < wins < 4
}
