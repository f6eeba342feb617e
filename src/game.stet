// The game that's played by hand: turns, the player's supplies and the score.
import random
import ./grid { Grid }
import ./move { Move, Square }
import ./plan { Plan }
import ./refusal { Refusal }
import ./village { Village }

// The rain comes after this many turns, and ends the game.
pub const turns = 30
pub const ticks_per_turn = 10

// The player wins if at least this percentage of the houses stand when the rain comes.
pub const winning_percent = 75

const first_villagers = 10
const villagers_per_turn = 2
const first_wells = 2
const turns_per_well = 8
const walks_per_turn = 3

pub type Game {
  pub readonly seed: u64,
  pub readonly moves: List<Move> = [],
  pub readonly village: Village,
  pub readonly turns_played: Size = 0,
  pub readonly spare_villagers: Size = first_villagers,
  pub readonly spare_wells: Size = first_wells,
}
  // No turn has more than 3 walks.
  claim walk_count(this_turn(@moves)) <= 3
  // Nobody walks on from where they were placed or sent, so nobody walks twice in a turn.
  claim arrivals_stay(this_turn(@moves))

spec fn walk_count(moves: [Move]) -> Int { moves.count(made => made is :walk(_, _)) }

spec fn has_arrived(made: Move, square: Square) -> Bool {
  (made is :villager(placed) and placed == square) or (made is :walk(_, to) and to == square)
}

spec fn arrivals_stay(moves: [Move]) -> Bool {
  every later in 0..moves.size {
    every earlier in 0..later {
      if moves[later] is :walk(from, _) { not has_arrived(moves[earlier], from) }
    }
  }
}

pub fn Game.new(seed: u64) -> Game uses nothing {
  var rng = random.new(seed)
  grid = Grid { width: move.columns, height: move.rows }
  layout = Plan.generate(grid, turns * ticks_per_turn, edit rng)
  Game { seed, village: Village.new(layout, rng) }
}

// `number` counts from 1.
pub data BadMove { number: Int, word: Text, reason: Refusal }

// Plays written moves from the start of a game.
pub fn Game.replay(seed: u64, words: [Text]) -> Game uses nothing {
  var game = Game.new(seed)
  for index, word in words {
    number = index + 1
    next = Move.parse(word) else fail BadMove { number, word, reason: :unreadable }
    game.play(next) catch reason { fail BadMove { number, word, reason } }
  }

  game
}

// The arguments that replay this game.
pub fn Game.arguments(self) -> Text {
  (["--seed {@seed}"] + @moves.map(made => made.text())).join(" ")
}

// The line that's printed when the player quits, and saved if their window closes.
pub fn Game.parting_line(self) -> Text {
  next = if @is_over() { "To see it again: brigade replay" } else { "To carry on: brigade play" }
  "{next} {@arguments()}"
}

pub fn Game.is_over(self) -> Bool { @turns_played >= turns }

// The moves since the last end of a turn.
fn this_turn(moves: [Move]) -> [Move] {
  claim result.size <= moves.size and result == moves[moves.size - result.size..]
  claim not result.has(:end_turn)
  claim result.size == moves.size or moves[moves.size - result.size - 1] is :end_turn

  ending = moves.find_last_where(made => made is :end_turn) else return moves
  moves[ending + 1..]
}

pub fn Game.walks_left(self) -> Int {
  walks_per_turn - this_turn(@moves).count(made => made is :walk(_, _))
}

pub spec fn Game.allows_walk(self, from: Square, to: Square) -> Bool {
  @allows_departure(from) and @village.allows_walk(from, to)
}

pub spec fn Game.allows_departure(self, from: Square) -> Bool {
  @turns_played < 30
    and walk_count(this_turn(@moves)) < 3
    and @village.grid.has(from)
    and @village.brigade.villagers.holds(@village.grid.cell(from))
    and every made in this_turn(@moves) { not has_arrived(made, from) }
}

// Fails if nobody can be sent from this square, wherever they'd go.
pub fn Game.check_departure(self, from: Square) {
  claim succeeds == @allows_departure(from)

  @check_not_over()
  if @walks_left() == 0 { fail Refusal.no_walk_left }
  if not @village.has_villager(from) { fail Refusal.nobody }
  if this_turn(@moves).any(made => made.arrives_at(from)) { fail Refusal.just_arrived }
}

fn Game.check_not_over(self) {
  if @is_over() { fail Refusal.game_over }
}

pub fn Game.play(edit self, next: Move) uses nothing {
  // The list of moves is the whole story, so replaying it gives the same game.
  claim if fails { identical(self, old self) }
  claim if succeeds { @moves == old @moves + [next] and @seed == old @seed }

  claim if next is :walk(from, to) { succeeds == (old self).allows_walk(from, to) }
  claim if next is :walk(from, to) {
    (fails Refusal.has_buckets)
      == ((old self).allows_departure(from) and (old @village).only_buckets_stop(from, to))
  }

  claim if succeeds and next is :walk(from, to) {
    grid = @village.grid
    @village.brigade.follows_walk(old @village.brigade, grid.cell(from), grid.cell(to))
  }

  @check_not_over()
  match next {
    :villager(square) => {
      if @spare_villagers == 0 { fail Refusal.no_villager_left }
      @village.place_villager(square)
      @spare_villagers -= 1
    }
    :well(square) => {
      if @spare_wells == 0 { fail Refusal.no_well_left }
      @village.dig_well(square)
      @spare_wells -= 1
    }
    :walk(from, to) => {
      @check_departure(from)
      @village.send_villager(from, to)
    }
    :end_turn => @end_turn()
  }

  @moves.push(next)
}

fn Game.end_turn(edit self) {
  for _ in 0..ticks_per_turn { @village.tick() }
  @turns_played += 1
  @spare_villagers += villagers_per_turn
  if @turns_played % turns_per_well == 0 { @spare_wells += 1 }
}

// Returns the game without its last placement or walk, or none if this turn has had neither.
pub fn Game.undone(self) -> Game? {
  if @moves.last() is none | some(:end_turn) { return none }
  var earlier = Game.new(@seed)
  for made in @moves[..@moves.size - 1] {
    earlier.play(made) catch _ { panic("these moves were accepted the first time") }
  }

  earlier
}

pub fn ticks_to_rain(village: Village) -> Int { turns * ticks_per_turn - village.ticks }

// The percentage of the houses that stand, rounded down.
pub fn score(village: Village) -> Int {
  damage = village.damage()
  100 * (damage.houses - damage.ruins) / damage.houses
}

pub fn Game.verdict(self) -> Text {
  percent = score(@village)
  if not @is_over() {
    "{percent}% of the village stands after turn {@turns_played} of {turns}."
  } else if percent >= winning_percent {
    "The rain has come. {percent}% of the village stands, and you have saved it!"
  } else {
    "The rain has come too late. {percent}% of the village stands, and it needed {winning_percent}%."
  }
}
