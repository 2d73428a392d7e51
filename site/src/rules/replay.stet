// Plays a puzzle over again. A move always turns out the same, so a game needn't keep its past.
import ./game { Game }

// How a puzzle stood at its start and after each step, as far as its first `bubbles` bubbles. A
// deep breath is a step of its own, and one that was taken just after the last of those is
// included.
pub fn stages(played: Game, bubbles: Int) -> List<Game> {
  require played.level.is_puzzle() and bubbles <= played.moves.size

  var replay = Game(played.level), reached = List<Game>()
  for blown in 0..=bubbles {
    if blown > 0 { _ = replay.play(played.moves[blown - 1]) }
    reached.push(replay)
    if played.deep_breath_at == blown and replay.take_deep_breath() { reached.push(replay) }
  }

  reached
}

// How a puzzle stood before each of its steps, which is what Undo goes back through.
pub fn earlier_stages(played: Game) -> List<Game> {
  var earlier = stages(played, played.moves.size)
  _ = earlier.pop()
  earlier
}
