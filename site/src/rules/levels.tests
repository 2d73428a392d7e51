import crc
import json
import random
import ../physics/foam { thorn_reach }
import ../physics/survey
import ./game { Game, judged_puffs }

const puzzles = levels.filter(level => level.is_puzzle())

expect puzzles.size == 12 and levels.size == 13

// Progress is saved by name.
expect Set.of(levels.map(level => level.name)).size == levels.size

test "each puzzle is won by its solution's last move" {
  level = puzzles[each(0..puzzles.size)]
  var game = Game(level)
  for move in level.solution { expect game.play(move) }
  expect (level.name, game.phase) == (level.name, :won)
}

test "each level begins with its seeds whole, no wall on a thorn, and nothing won" {
  level = levels[each(0..levels.size)]
  game = Game(level)
  expect game.foam.air.puffs == [0] + level.seeds.map(seed => seed.puffs)
  expect level.thorns.all(thorn => survey.clearance(game.foam, thorn) > thorn_reach + 1.0)
  expect level.is_daydream() or judged_puffs(game.foam, game.level) != level.target
}

fn named(name: Str) -> Game {
  Game(levels.first_where(level => level.name == name) else panic("no level is called {name}"))
}

test "in the pantry, a small bubble that's kept for last doesn't reach" {
  var game = named("The Pantry")
  for puffs in [6, 6, 1] { expect game.play(Move { notch: 63, puffs }) }
  expect judged_puffs(game.foam, game.level) == 18
}

test "in the nursery, one bubble alone doesn't reach" {
  var game = named("The Nursery")
  expect game.play(Move { notch: each(18..27), puffs: 3 })
  expect judged_puffs(game.foam, game.level) == 14
}

test "in the scullery, a bubble that's blown straight at the inner thorn is lost" {
  var game = named("The Scullery")
  expect game.play(Move { notch: 36, puffs: 2 })
  expect game.foam.air.puffs == [2, 10, 0]
}

test "in the greenhouse, blowing straight at the inner thorn opens her room" {
  var game = named("The Greenhouse")
  for puffs in [4, 6] { _ = game.play(Move { notch: 18, puffs }) }
  expect game.phase == :opened
}

test "in the guest room, the neighbor can be shoved on to the outer thorn" {
  var game = named("The Guest Room")
  expect game.play(Move { notch: 24, puffs: 6 })
  expect (game.phase, game.foam.air.puffs) == (:aiming, [9, 12, 0, 6])
}

test "the library and the attic have shortcuts, which beat their pars by one" {
  var library = named("The Library"), attic = named("The Attic")
  expect library.play(Move { notch: 17, puffs: 4 })
  expect attic.play(Move { notch: 10, puffs: 1 }) and attic.play(Move { notch: 70, puffs: 4 })
  expect (library.phase, library.level.solution.size) == (:won, 2)
  expect (attic.phase, attic.level.solution.size) == (:won, 3)
}

// Rooms of 12 and 14 need 4 more, and there are only 3 of breath.
test "in the library, a game that only a deep breath can win isn't at a dead end" {
  var game = named("The Library")
  expect game.play(Move { notch: 6, puffs: 6 })
  expect (game.foam.air.puffs, game.breath_left()) == ([0, 12, 14, 6], 3)
  expect not game.is_at_dead_end()
  expect game.take_deep_breath() and not game.is_at_dead_end()
  expect game.play(Move { notch: 21, puffs: 4 }) and game.phase == :won
}

// A room of 12 is too large, and 9 of breath are too few.
test "in the cupboard, a deep breath doesn't count twice" {
  var game = named("The Cupboard")
  expect game.play(Move { notch: 18, puffs: 6 }) and game.is_at_dead_end()
  expect game.take_deep_breath() and game.is_at_dead_end()
}

// Lets a turn play out, and expects that no tick of it leaves a wall on a thorn.
fn expect_no_wall_spared(edit game: Game) {
  while game.phase == :settling {
    _ = game.tick()
    expect game.level.thorns.all(thorn => survey.clearance(game.foam, thorn) > thorn_reach)
  }
}

// When a thorn popped only one wall in a tick, the second wall here sprang back unharmed.
test "in the ballroom, a corner that's pushed on to a thorn loses every wall that touches it" {
  var game = named("The Ballroom")
  for (notch, puffs) in [(66, 1), (0, 2), (65, 3), (21, 4), (59, 3), (66, 2)] {
    expect game.blow(Move { notch, puffs })
    expect_no_wall_spared(edit game)
  }
}

// And here the thorn was through the second wall before it had another turn.
test "in the daydream, a thorn that's dragged into a corner slips through none of its walls" {
  var game = named("A Daydream")
  for i in 0..12 {
    expect game.play(Move { notch: i * 29 % 72, puffs: 1 + i % 2 })
  }

  game.drag_thorn(1, point(-120.0, 130.0))
  expect_no_wall_spared(edit game)
}

// A kept game's Undo and hints play its moves again, so they have to turn out as they first did.
// The checksum was taken before spare beads were swept away, which only changes their numbers.
test "every puzzle plays out as it always has, to the last bit of every wall" {
  set_time_limit(120s)
  var rng = random.new(1), checksum: u32 = 0
  for level in levels[..12] {
    var game = Game(level)
    while game.phase == :aiming {
      _ = game.play(Move { notch: rng.below(72), puffs: rng.between(1, 6) })
      walls = game.foam.strips.map(strip => (game.foam.beads[strip.from], strip.left, strip.right))
      checksum = crc.crc32(checksum, "{game.phase.name} {json.encode(walls)}")
    }
  }

  expect checksum == 1759084950
}
