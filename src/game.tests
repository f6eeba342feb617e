import ./grid { Heading, Spot, Street }
import ./helpers { game_after, square_named }
import ./move { Square }

fn Game.square(self, cell: Int) -> Square { Square(@village.grid.spot(cell)) }

fn Game.springs(self) -> List<Square> {
  List
    .filled_by(@village.grid.size(), cell => cell)
    .filter(cell => @village.springs.has(cell))
    .map(cell => @square(cell))
}

test "supplies run out, and more come with later turns" {
  var game = Game.new(1)
  for column in 0..10 { game.play(:villager(Spot { column, row: 0 })) }
  for spring in game.springs()[..2] { game.play(:well(spring)) }
  expect game.play(:villager(Spot { column: 0, row: 1 })) fails :no_villager_left
  expect game.play(:well(game.springs()[2])) fails :no_well_left

  for _ in 0..8 { game.play(:end_turn) }
  expect game.spare_villagers == 8 * villagers_per_turn and game.spare_wells == 1
}

test "nothing can be played after the rain" {
  var game = Game.new(1)
  for _ in 0..30 { game.play(:end_turn) }
  expect game.is_over() and game.village.ticks == 300
  expect game.play(:end_turn) fails :game_over
}

test "a placement can be taken back until the turn ends" {
  var game = Game.new(1)
  expect game.undone() is none
  game.play(:end_turn)
  expect game.undone() is none

  before = copy game
  game.play(:villager(Spot { column: 3, row: 3 }))
  expect game.undone() is some(earlier) and earlier.is_same_as(before)
}

test "a refused walk gives the first reason that applies, and changes nothing" {
  three_walks = "va1 vb1 vc1 . mc1f1 mb1e1 ma1d1"
  (moves, word, reason) = each(
    (". ".repeat(turns), "ma1a1", "the game is over"),
    (three_walks, "ma1d1", "no walk is left this turn"),
    (three_walks, "md1e1", "no walk is left this turn"),
    ("vb1", "ma1b1", "no villager is there to send"),
    ("va1 . ma1b1", "ma1c1", "no villager is there to send"),
    ("va1 vb1", "ma1b1", "that villager has only just arrived"),
    ("va1 . ma1b1", "mb1a1", "that villager has only just arrived"),
    ("va1 . ma1b1 va1", "ma1c1", "that villager has only just arrived"),
    ("va1 .", "ma1a1", "a villager is already there"),
    ("va1 vs9 .", "ma1s9", "a villager is already there"),
    ("vk1 vl1 . . . . . . . .", "mk1l1", "a villager is already there"),
    ("vk1 . . . . . . . .", "mk1s9", "that's too far to walk"),
    // This one holds buckets, and so can't climb.
    ("wi3 vi3 . . . . . . . .", "mi3i1", "buckets can't be carried over rubble"),
    ("va1 .", "ma1h1", "that's too far to walk"),
    ("vs3 .", "ms3a4", "that's too far to walk"),
  )
  var game = game_after(moves), given = ""
  game.play(Move.parse(word) else panic("that isn't a move")) catch e { given = e.message }
  expect given == reason and game.is_same_as(game_after(moves))
}

test "each turn has 3 walks, which don't carry over or use up supplies" {
  var game = game_after("va1 . . ma1g1")
  expect game.walks_left() == 2 and game.spare_villagers == 13
  game.play(:end_turn)
  expect game.walks_left() == 3
}

test "a villager can walk again in the next turn, or after a well is dug under them" {
  expect game_after(each("va1 . ma1g1 . mg1a1", "vk7 . wk7 mk7l7")).walks_left() == 2
}

test "walks and placements are taken back latest first" {
  var game = game_after("wk7 vk7 . mk7l7 vk7")
  for moves in ["wk7 vk7 . mk7l7", "wk7 vk7 ."] {
    game = game.undone() else panic("there's a move to take back")
    expect game.is_same_as(game_after(moves))
  }

  expect game.undone() is none
}

test "a climb is one of the turn's walks, and can be taken back" {
  before = "vk1 . . . . . . . ."
  game = game_after("{before} mk1l1")
  expect game.walks_left() == 2
  expect game.undone() is some(earlier) and earlier.is_same_as(game_after(before))
}

// A turn more shows whether the generators and the bad luck that's still to come are the same too.
fn Game.is_same_as(self, other: Game) -> Bool {
  var mine = copy @village, theirs = copy other.village
  for _ in 0..=ticks_per_turn {
    if mine.brigade != theirs.brigade or mine.fire != theirs.fire { return false }
    mine.tick()
    theirs.tick()
  }

  @moves == other.moves
    and (@spare_villagers, @spare_wells) == (other.spare_villagers, other.spare_wells)
}

test "the same seed and moves replay the same game" (seed: u64, attempts: List<Move>) {
  set_time_limit(120s)
  var game = Game.new(seed)
  for attempt in [Move.well(game.springs()[0]), Move.villager(game.springs()[0])] + attempts {
    game.play(attempt) catch _ {}
  }

  expect Game.replay(seed, game.moves.map(made => made.text())).is_same_as(game)
}

// A simple player. It finds the fire that's cheapest to reach from a well or a spring, and returns
// the first move toward it. A new villager costs more than a street that's already manned.
fn Game.sensible_move(self) -> Move {
  crew = @village.brigade
  grid = @village.grid
  var routes = Map<Int, (Int, Move?)>()
  for spring in @springs() {
    cell = grid.cell(spring)
    if crew.wells.has(cell) {
      routes[cell] = if crew.villagers.has(cell) { (0, none) } else { (3, :villager(spring)) }
    } else if @spare_wells > 0 {
      routes[cell] = (12, :well(spring))
    }
  }

  var pending = routes.keys()
  while pending.size > 0 {
    cell = pending.remove(0)
    (cost, first) = routes[cell]
    for (street, next) in [
      (Street { cell, heading: :east }, cell + 1),
      (Street { cell, heading: :south }, cell + grid.width),
      (Street { cell: cell - 1, heading: :east }, cell - 1),
      (Street { cell: cell - grid.width, heading: :south }, cell - grid.width),
    ] {
      if crew.capacity(street) == 0 { continue }
      total = cost + if crew.villagers.has(next) { 1 } else { 3 }
      if routes.get(next) is some((known, _)) and known <= total { continue }
      needed: Move? = if crew.villagers.has(next) { none } else { :villager(@square(next)) }
      routes[next] = (total, first else needed)
      pending.push(next)
    }
  }

  var choices = List<(Int, Move)>()
  for block in grid.first()..grid.end() {
    if @village.fire.house(block).heat == 0 { continue }
    reached = grid.corners(block).filter_map(corner => copy routes.get(corner))
    if reached.min_by(route => route.0) is some((cost, some(first))) { choices.push((cost, first)) }
  }

  if choices.min_by(choice => choice.0) is some((_, first)) { first } else { :end_turn }
}

fn final_score(seed: u64, is_trying: Bool) -> Int {
  var game = Game.new(seed)
  while not game.is_over() {
    game.play(if is_trying { game.sensible_move() } else { :end_turn }) catch _ {
      game.play(:end_turn)
    }
  }

  score(game.village)
}

test "an idle player loses, and a simple one does far better but wins only some games" {
  var wins = 0
  for seed in 1..=4 {
    (idle, trying) = (final_score(u64(seed), false), final_score(u64(seed), true))
    expect idle < 50 and trying >= 2 * idle
    wins += Int(trying >= winning_percent)
  }

  expect 0 < wins < 4
}

// What e7 holds after each of some turns. It's on an alley that leaves a busy lane at d7.
fn held_on_alley(more_moves: Str, turn_count: Int) -> List<Int> {
  moves = ". . wd8 vc5 vd5 vd6 vd7 vd8 ve7 {more_moves}"
  var game = game_after(moves, seed: 649), held = List<Int>()
  for _ in 0..turn_count {
    game.play(:end_turn)
    held.push(game.village.brigade.backlog(game.village.grid.cell(square_named("e7"))))
  }

  held
}

test "README's advice brings water to a villager whom a busy lane has left dry" {
  expect held_on_alley("", 14) == List.filled(14, 0)
  expect held_on_alley("ve8", 14).all(held => held > 0)
  expect held_on_alley(". md6e8", 13).all(held => held >= 3)
}
