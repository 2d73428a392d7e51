// Says how a game stands.
import ../physics/air { outside }
import ./forecast { Forecast }
import ./game { Game }
import ./hints { Hint }
import ./wand { Notch, notch_count }

pub fn count_puffs(puffs: Int) -> Text { puffs.with_noun("puff", "puffs") }

pub fn count_bubbles(bubbles: Int) -> Text { bubbles.with_noun("bubble", "bubbles") }

pub fn advice(hint: Hint) -> Text {
  match hint {
    :blow(move) => "Blow {count_puffs(move.puffs)} from the gold mark."
    :go_back(moves) => "She’d do it differently. Undo {count_bubbles(moves)}, and ask again."
  }
}

pub fn foretelling(forecast: Forecast) -> Text {
  Forecast { after, escaped_puffs, .. } = forecast
  if after.phase == :won { return "She’d move in." }
  if after.phase == :opened { return "Her room would be opened." }
  var line: Text = if after.shown_room() == outside {
    "She’d be outside."
  } else {
    "Her room would hold {count_puffs(after.shown_puffs())}."
  }

  if escaped_puffs > 0 { line += " {count_puffs(escaped_puffs)} would escape." }
  if after.is_at_dead_end() or after.phase == :breathless { line += " That’s a dead end." }
  line
}

pub fn situation(game: Game) -> Text {
  claim if game.phase == :opened { result == "Her room was opened." }

  if not game.is_at_dead_end() { return standing(game) }
  "{standing(game)} It can’t be done from here. Undo, or start over."
}

fn standing(game: Game) -> Text {
  if game.phase == :settling { return "The walls are settling…" }
  if game.phase == :opened { return "Her room was opened." }
  target = game.level.target else return daydream_standing(game)
  if game.shown_room() == outside { return "She’s outside, with no room round her." }
  puffs = game.shown_puffs()
  if puffs > target { return "That’s {count_puffs(puffs - target)} too many." }
  if puffs < target { return "Her room needs {count_puffs(target - puffs)} more." }
  if game.phase == :won {
    "It’s just the right size."
  } else {
    "It’s the right size, but a wall lies across her."
  }
}

fn daydream_standing(game: Game) -> Text {
  if game.breath_left() == 0 {
    return "The frame is full. Drag a thorn to let some air out."
  }

  rooms = game.foam.air.rooms().size.with_noun("room", "rooms")
  "{count_puffs(game.foam.air.enclosed())} in {rooms}, and {game.foam.air.held_by(outside)} let out."
}

// Describes the canvas, for someone who can't see it.
pub fn picture(game: Game, notch: Notch) -> Text {
  sizes = game.foam.air.rooms().map(room => "{game.foam.air.held_by(room)}").join(", ")
  rooms = if sizes.is_empty() { "No rooms" } else { "Puffs in each room: {sizes}" }
  "{rooms}. The wand is {notch * 360 / notch_count} degrees clockwise from the top."
}
