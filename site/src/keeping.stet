// What's kept in the browser: the player's progress, and each level's game under a key of its own.
import storage
import ./rules/game { Game }
import ./rules/keepsake
import ./rules/level { Level }
import ./rules/levels { levels }
import ./rules/progress { Progress }

live saved = storage.slot("progress", Progress {})
pub live progress = @saved.value

pub fn latest_level() -> Level {
  levels.first_where(level => level.name == @saved.value.latest) else levels[0]
}

pub fn record_visit(level: Level) { @saved.change(it => it.latest = copy level.name) }

pub fn record_win(game: Game) {
  @saved.change(it => it.record_win(game.level.name, game.moves.size, game.took_deep_breath()))
}

// The games that the browser wouldn't store, by their level's name. They last until a reload.
var unstored = Map<Text, Text>()

fn key_of(level: Level) -> Text { "game/{level.name}" }

// The game that was left in a level, or else a fresh one.
pub fn game_of(level: Level) -> Game {
  text = @unstored.get(level.name) else Storage.get(:local, key_of(level)) else return Game(level)
  keepsake.game_in(text, level) else Game(level)
}

// A game that hasn't begun, or has ended, leaves its level to open afresh.
pub fn keep(game: Game) {
  require game.phase != :settling

  _ = @unstored.swap_remove(game.level.name)
  if game.is_under_way() {
    text = keepsake.written(game)
    if Storage.set(:local, key_of(game.level), text) { return }
    @unstored[game.level.name] = text
  }

  // An older game mustn't come back in this one's place.
  _ = Storage.set(:local, key_of(game.level), none)
}
