// A game under way, as text that can be put away until the player comes back.
import crc
import json
import ./game { Game, Snapshot }
import ./level { Level }

// No rule could tell that a bead's position has been damaged, so the text begins with a checksum.
pub fn written(game: Game) -> Text {
  body = json.encode(game.snapshot())
  "{crc.crc32(0, body)} {body}"
}

// It's none if the text can't be read.
pub fn game_in(text: Str, level: Level) -> Game? {
  claim if result is some(game) { game.phase == :aiming and game.is_of(level) }

  (checksum, some(body)) = text.cut(' ') else return none
  if checksum.to_int() != Int(crc.crc32(0, body)) { return none }
  Game.resumed(level, try json.try_decode<Snapshot>(body))
}

// A game that comes back is the game that was left, to the last bit of every bead.
pub proof fn comes_back(level: Level, left: Game) {
  require left.is_of(level) and left.is_under_way()

  claim identical(game_in(written(left), level), some(left))

  game.resumes(level, left)
}
