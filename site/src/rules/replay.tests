import crc
import json
import random
import ./samples { pantry, puzzles }
import ./wand { Move }

test "retracing a puzzle gives just the games that were played on the way" {
  level = puzzles[each(0..puzzles.size)]
  var game = Game(level), earlier = List<Game>()
  for move in level.solution {
    earlier.push(game)
    expect game.play(move)
  }

  expect earlier_stages(game) == earlier
}

test "a deep breath is retraced in its place, and changes nothing that a bubble does to the walls" {
  (level, taken_at) = (pantry, each(0..3))
  var game = Game(level), plain = Game(level), earlier = List<Game>()
  for i, move in level.solution {
    if i == taken_at {
      earlier.push(game)
      expect game.take_deep_breath() and earlier_stages(game) == earlier
    }

    earlier.push(game)
    expect game.play(move) and plain.play(move) and game.foam == plain.foam
  }

  expect game.phase == :won and earlier_stages(game) == earlier
}

// A kept game's Undo and hints play its moves again, so they have to turn out as they first did.
// The checksum leaves out the beads' numbers, which change as spare ones are swept away.
test "every puzzle plays out as it always has, to the last bit of every wall" {
  set_time_limit(120s)
  var rng = random.new(1), checksum: u32 = 0
  for level in puzzles {
    var game = Game(level)
    while game.phase == :aiming {
      _ = game.play(Move { notch: rng.below(72), puffs: rng.between(1, 6) })
      walls = game.foam.strips.map(strip => (game.foam.beads[strip.from], strip.left, strip.right))
      checksum = crc.crc32(checksum, "{game.phase.name} {json.encode(walls)}")
    }
  }

  expect checksum == 1759084950
}
