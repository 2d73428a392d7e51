import crc
import json
import random
import ../physics/foam { thorn_reach }
import ../physics/survey
import ./game { Game, judged_puffs }
import ./samples {
  attic, ballroom, cupboard, daydream, greenhouse, guest_room, library, nursery, pantry, played,
  puzzles, scullery,
}

expect puzzles.size == 12 and levels.size == 13

// Progress is saved by name.
expect Set.of(levels.map(level => level.name)).size == levels.size

test "each puzzle is won by its solution's last move" {
  level = puzzles[each(0..puzzles.size)]
  expect (level.name, played(level, level.solution).phase) == (level.name, :won)
}

test "each level begins with its seeds whole, no wall on a thorn, and nothing won" {
  level = levels[each(0..levels.size)]
  game = Game(level)
  expect game.foam.air.puffs == [0] + level.seeds.map(seed => seed.puffs)
  expect level.thorns.all(thorn => survey.clearance(game.foam, thorn) > thorn_reach + 1.0)
  expect level.is_daydream() or judged_puffs(game.foam, game.level) != level.target
}

test "in the pantry, a small bubble that's kept for last doesn't reach" {
  game = played(pantry, [6, 6, 1].map(puffs => Move { notch: 63, puffs }))
  expect judged_puffs(game.foam, game.level) == 18
}

test "in the nursery, one bubble alone doesn't reach" {
  game = played(nursery, [Move { notch: each(18..27), puffs: 3 }])
  expect judged_puffs(game.foam, game.level) == 14
}

test "in the scullery, a bubble that's blown straight at the inner thorn is lost" {
  game = played(scullery, [Move { notch: 36, puffs: 2 }])
  expect game.foam.air.puffs == [2, 10, 0]
}

test "in the greenhouse, blowing straight at the inner thorn opens her room" {
  var game = Game(greenhouse)
  for puffs in [4, 6] { _ = game.play(Move { notch: 18, puffs }) }
  expect game.phase == :opened
}

test "in the guest room, the neighbor can be shoved on to the outer thorn" {
  game = played(guest_room, [Move { notch: 24, puffs: 6 }])
  expect (game.phase, game.foam.air.puffs) == (:aiming, [9, 12, 0, 6])
}

test "the library and the attic have shortcuts, which beat their pars by one" {
  expect played(library, [Move { notch: 17, puffs: 4 }]).phase == :won
  expect played(attic, [Move { notch: 10, puffs: 1 }, Move { notch: 70, puffs: 4 }]).phase == :won
  expect (library.solution.size, attic.solution.size) == (2, 3)
}

// Rooms of 12 and 14 need 4 more, and there are only 3 of breath.
test "in the library, a game that only a deep breath can win isn't at a dead end" {
  var game = Game(library)
  expect game.play(Move { notch: 6, puffs: 6 })
  expect (game.foam.air.puffs, game.breath_left()) == ([0, 12, 14, 6], 3)
  expect not game.is_at_dead_end()
  expect game.take_deep_breath() and not game.is_at_dead_end()
  expect game.play(Move { notch: 21, puffs: 4 }) and game.phase == :won
}

// A room of 12 is too large, and 9 of breath are too few.
test "in the cupboard, a deep breath doesn't count twice" {
  var game = Game(cupboard)
  expect game.play(Move { notch: 18, puffs: 6 }) and game.is_at_dead_end()
  expect game.take_deep_breath() and game.is_at_dead_end()
}

// Lets a turn play out, and expects that no tick of it leaves a wall on a thorn.
fn expect_no_wall_spared(edit game: Game) {
  while game.phase == :settling {
    _ = game.tick()
    expect game.level.thorns.all(thorn => survey.clearance(game.foam, thorn) > thorn_reach)
  }
}

// If a thorn popped only one wall in a tick, the second wall here would spring back unharmed.
test "in the ballroom, a corner that's pushed on to a thorn loses every wall that touches it" {
  var game = Game(ballroom)
  for (notch, puffs) in [(66, 1), (0, 2), (65, 3), (21, 4), (59, 3), (66, 2)] {
    expect game.blow(Move { notch, puffs })
    expect_no_wall_spared(edit game)
  }
}

// If a thorn popped only one wall in a tick, this one would be through the second by the next.
test "in the daydream, a thorn that's dragged into a corner slips through none of its walls" {
  var game = Game(daydream)
  for i in 0..12 {
    expect game.play(Move { notch: i * 29 % 72, puffs: 1 + i % 2 })
  }

  game.drag_thorn(1, point(-120.0, 130.0))
  expect_no_wall_spared(edit game)
}

// A kept game's Undo and hints play its moves again, so they have to turn out as they first did.
// The checksum leaves out the beads' numbers, which change as spare ones are swept away.
test "every puzzle plays out as it always has, to the last bit of every wall" {
  set_time_limit(120s)
  var rng = random.new(1), checksum: u32 = 0
  for level in puzzles {
    var game = Game(level)
    while game.phase == :aiming {
      _ = game.play(Move { notch: rng.below(72), puffs: rng.between(1, 6) })
      walls = game.foam.strips.map(strip => (game.foam.beads[strip.from], strip.left, strip.right))
      checksum = crc.crc32(checksum, "{game.phase.name} {json.encode(walls)}")
    }
  }

  expect checksum == 1759084950
}
