// Says how a game stands.
import ./air { outside }
import ./game { Game }
import ./hints { Hint }

pub fn count_puffs(puffs: Int) -> Text { puffs.with_noun("puff", "puffs") }

pub fn count_bubbles(bubbles: Int) -> Text { bubbles.with_noun("bubble", "bubbles") }

pub fn advice(hint: Hint) -> Text {
  match hint {
    :blow(move) => "Blow {count_puffs(move.puffs)} from the gold mark."
    :go_back(moves) =>
      "She’d do it differently. Undo {count_bubbles(moves)}, and ask again."
  }
}

pub fn situation(game: Game) -> Text {
  if game.phase == :settling { return "The walls are settling…" }
  target = game.level.target else return free_play(game)
  if game.dolls_room() == outside { return "She’s outside, with no room round her." }
  puffs = game.dolls_air()
  if puffs > target { return "That’s {count_puffs(puffs - target)} too many." }
  if puffs < target { return "Her room needs {count_puffs(target - puffs)} more." }
  if game.phase == :won {
    "It’s just the right size."
  } else {
    "It’s the right size, but a wall lies across her."
  }
}

fn free_play(game: Game) -> Text {
  if game.breath_left() == 0 { return "The frame is full. Undo, or start over." }
  rooms = game.foam.air.rooms().size.with_noun("room", "rooms")
  "{count_puffs(game.foam.air.enclosed())} in {rooms}, and {game.foam.air.held_by(outside)} let out."
}
