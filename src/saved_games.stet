// brigade-games.txt, which keeps a line for each game whose window was closed.
import io
import ./game { Game }

// How long a save waits for others that are writing to the same file.
const longest_wait = 3s

// A failure isn't reported, since there's no terminal left to show it.
pub fn save(played: Game) {
  if played.moves.is_empty() { return }
  io.append_lines("brigade-games.txt", "{played.parting_line()}\n", wait: longest_wait) catch _ {}
}
