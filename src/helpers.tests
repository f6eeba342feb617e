// What the tests of several modules share.
import ./game { Game }
import ./grid { Spot }
import ./move { Square }

// `moves` are written as on the command line, with spaces between them.
pub fn game_after(moves: Str, seed: u64 = 7) -> Game {
  Game.replay(seed, moves.words().map(word => "{word}"))
}

// `name` is like c4. This doesn't use the game's own parser, so that it can't share a slip there.
pub fn square_named(name: Str) -> Square {
  Square(Spot { column: Int(name[0]) - 'a', row: Int(name[1]) - '1' })
}
