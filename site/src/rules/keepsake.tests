import random
import ../physics/foam { Bead }
import ../physics/geometry { polar }
import ./samples { cupboard, daydream, pantry, played, puzzles }
import ./wand { Move }
import ./words

fn take_a_turn(edit game: Game, seed: u32) {
  var rng = random.new(seed)
  if seed % 5 == 0 and game.take_deep_breath() { return }
  if game.level.is_daydream() and rng.chance(0.5) {
    game.drag_thorn(rng.below(2), polar(300.0 * rng.float(), 6.3 * rng.float()))
    _ = game.settle()
  } else {
    expect game.play(Move {
      notch: rng.below(72),
      puffs: rng.between(1, min(3, game.breath_left())),
    })
  }
}

test "a game that's put away after every turn plays on like one that never was" (seed: u16) {
  set_time_limit(120s)
  level = puzzles.get(Int(seed) % 18) else daydream
  var unbroken = Game(level), broken = copy unbroken
  for turn in 0..4 {
    take_a_turn(edit unbroken, u32(seed) * 4 + u32(turn))
    take_a_turn(edit broken, u32(seed) * 4 + u32(turn))
    expect broken == unbroken
    if not broken.is_under_way() { break }
    broken = game_in(written(broken), level) else panic("a game didn't come back")
  }
}

test "a kept game that's cut short, or has any byte changed, is refused" (place: u16, byte: u8) {
  text = written(played(cupboard, [Move { notch: 18, puffs: 1 }]))
  at = Int(place) % text.size
  var changed = text.into_bytes()
  changed[at] = byte
  expect game_in(text.first_bytes(at), cupboard) is none
  expect (game_in(changed.utf8_lossy(), cupboard) is none) == (byte != text[at])
}

test "a kept game that breaks a rule is refused, though its checksum is right" {
  body = json.encode(played(cupboard, [Move { notch: 18, puffs: 1 }]).snapshot())
  (lawful, unlawful) = each(
    (`"puffs":[0,7,0]`, `"puffs":[0,8,0]`),
    (`"puffs":[0,7,0]`, `"puffs":[-1,8,0]`),
    (`"puffs":[0,7,0]`, `"puffs":[0,6,1]`),
    (`"puffs":[0,7,0]`, `"puffs":[0,7,9223372036854775807]`),
    (`"puffs":1`, `"puffs":2`),
    (`"left":1`, `"left":0`),
    (`"from":9,`, `"from":9999,`),
    (`"from":9,`, `"from":12,`),
    (`"was_opened":false`, `"was_opened":true`),
  )

  spoiled = body.replace(lawful, unlawful)
  expect game_in("{crc.crc32(0, body)} {body}", cupboard) is not none
  expect game_in("{crc.crc32(0, spoiled)} {spoiled}", cupboard) is none
}

test "only a kept daydream can have air from moves that it doesn't list, and that has to add up" {
  (level, escaped, is_lawful) =
    each((daydream, 5, true), (daydream, 4, false), (cupboard, 5, false))
  game = played(level, [Move { notch: 54, puffs: 1 }])
  unlisted = game.snapshot().forgotten_puffs
  forged = json.encode(game.snapshot())
    .replace(`"forgotten_puffs":` + "{unlisted}", `"forgotten_puffs":` + "{unlisted + 5}")
    .replace(`"puffs":[0,`, `"puffs":[` + "{escaped},")
  expect (game_in("{crc.crc32(0, forged)} {forged}", level) is not none) == is_lawful
}

test "a puzzle that's been won or lost doesn't come back" {
  ended = each(
    played(cupboard, cupboard.solution),
    played(cupboard, List.filled(2, Move { notch: 18, puffs: 6 })),
  )
  expect not ended.is_under_way() and game_in(written(ended), cupboard) is none
}

test "a game comes back with its deep breath, though that's all there is, or all that's left" {
  game = played(cupboard, List.filled(each(0, 2), Move { notch: 54, puffs: 6 }), deep_breath_at: 0)
  expect game.is_under_way() and game_in(written(game), cupboard) == game
}

test "a kept deep breath is refused if it's too late, after a bubble that wasn't, or in a daydream" {
  (level, taken_at, is_lawful) =
    each((cupboard, 1, true), (cupboard, 2, false), (cupboard, 3, false), (daydream, 1, false))
  var game = Game(level)
  _ = game.take_deep_breath()
  for _ in 0..2 { expect game.play(Move { notch: 54, puffs: 6 }) }
  body = json.encode(game.snapshot()).replace(`"deep_breath_at":0,`, "")
  forged = body.replace(`"was_opened"`, `"deep_breath_at":` + "{taken_at}," + `"was_opened"`)
  expect (game_in("{crc.crc32(0, forged)} {forged}", level) is not none) == is_lawful
}

// The checksum is of a text that a player may still have, which lacks the newer fields.
test "a game that's kept with no word of a deep breath comes back with its own still to take" {
  body = json.encode(played(cupboard, [Move { notch: 18, puffs: 1 }]).snapshot())
    .replace(`"forgotten_puffs":0,`, "")
  var game = game_in("1332210772 {body}", cupboard) else panic("the game didn't come back")
  expect game.breath_left() == 11 and game.take_deep_breath() and game.breath_left() == 14
}

// The daydream's outer thorn bursts this bubble, and the same four rooms remain.
const bursting = Move { notch: 6, puffs: 6 }

test "a daydream is no larger after 1,500 bubbles that burst than after its first few" {
  set_time_limit(5m)
  var game = Game(daydream)
  for _ in 0..1500 { expect game.play(bursting) and written(game).size < 50_000 }

  expect words.situation(game) == "17 puffs in 4 rooms, and 9000 let out."
  expect game_in(written(game), daydream) == game
}

// A daydream of 600 burst bubbles as a player may still have it, with every move, and the 33 beads
// of every bubble.
fn long_daydream_text() -> Text {
  foam = Game(daydream).foam
  spare = Bead { position: polar(300.0, -1.0), velocity: polar(1e-200, 2.0) }
  body = json.fill(
    `{"puffs":?,"beads":?,"strips":?,"thorns":?,"moves":?,"was_opened":false,"turn":{"age":99,"calm":12}}`,
    [3600, 7, 3, 5, 2, 0],
    foam.beads + List.filled(600 * 33, spare),
    foam.strips,
    daydream.thorns,
    List.filled(600, bursting),
  )

  "{crc.crc32(0, body)} {body}"
}

test "a daydream that was kept at 2 MB comes back whole, and is small after its next bubble" {
  text = long_daydream_text()
  var game = game_in(text, daydream) else panic("the game didn't come back")
  expect text.size > 2_000_000 and game.foam.air.puffs == [3600, 7, 3, 5, 2, 0]
  expect game.play(bursting) and written(game).size < 50_000
  expect words.situation(game) == "17 puffs in 4 rooms, and 3606 let out."
  expect game_in(written(game), daydream) == game
}

// It's the whole text that's measured, so this would see any other part of a game pile up too.
test "whatever has come and gone in a daydream, its size goes by the walls that it has now" (
  seed: u16,
) {
  set_time_limit(120s)
  var rng = random.new(seed), game = Game(daydream)
  for _ in 0..25 {
    if rng.chance(0.3) or game.breath_left() < 6 {
      game.drag_thorn(rng.below(2), polar(300.0 * rng.float(), 6.3 * rng.float()))
      _ = game.settle()
    } else {
      expect game.play(Move { notch: rng.below(72), puffs: rng.between(1, 6) })
    }

    // A wall may have popped in a turn's very last tick, so a thorn is touched to begin another.
    game.drag_thorn(0, game.level.thorns[0])
    _ = game.settle()
    expect written(game).size < 400 + 330 * game.foam.strips.size
  }
}

// The checksum stands for the whole text.
test "a puzzle is kept as just the text that players' browsers already hold" {
  game = played(pantry, pantry.solution[..2], deep_breath_at: 1)
  expect written(game).starts_with("3982533683 ")
}

// The checksum is of a text that a player may still have.
test "a daydream that was kept with its latest move, and a count of the air before it, comes back" {
  game = played(daydream, List.filled(3, bursting))
  body = json.fill(
    `{"puffs":?,"beads":?,"strips":?,"thorns":?,"moves":?,"forgotten_puffs":12,"was_opened":false,"turn":{"age":173,"calm":12}}`,
    game.foam.air.puffs,
    game.foam.beads,
    game.foam.strips,
    game.level.thorns,
    [bursting],
  )

  expect game_in("465407797 {body}", daydream) == game
}
