import ../physics/foam { thorn_reach }
import ../physics/survey
import ./game { Game, judged_puffs }
import ./samples {
  attic, greenhouse, guest_room, library, nursery, pantry, played, puzzles, scullery,
}

expect puzzles.size == 12 and levels.size == 13

// Progress is saved by name.
expect Set.of(levels.map(level => level.name)).size == levels.size

test "each puzzle is won by its solution's last move" {
  level = puzzles[each(0..puzzles.size)]
  expect (level.name, played(level, level.solution).phase) == (level.name, :won)
}

test "each level begins with its seeds whole, no wall on a thorn, and nothing won" {
  level = levels[each(0..levels.size)]
  game = Game(level)
  expect game.foam.air.puffs == [0] + level.seeds.map(seed => seed.puffs)
  expect level.thorns.all(thorn => survey.clearance(game.foam, thorn) > thorn_reach + 1.0)
  expect level.is_daydream() or judged_puffs(game.foam, game.level) != level.target
}

test "in the pantry, a small bubble that's kept for last doesn't reach" {
  game = played(pantry, [6, 6, 1].map(puffs => Move { notch: 63, puffs }))
  expect judged_puffs(game.foam, game.level) == 18
}

test "in the nursery, one bubble alone doesn't reach" {
  game = played(nursery, [Move { notch: each(18..27), puffs: 3 }])
  expect judged_puffs(game.foam, game.level) == 14
}

test "in the scullery, a bubble that's blown straight at the inner thorn is lost" {
  game = played(scullery, [Move { notch: 36, puffs: 2 }])
  expect game.foam.air.puffs == [2, 10, 0]
}

test "in the greenhouse, blowing straight at the inner thorn opens her room" {
  var game = Game(greenhouse)
  for puffs in [4, 6] { _ = game.play(Move { notch: 18, puffs }) }
  expect game.phase == :opened
}

test "in the guest room, the neighbor can be shoved on to the outer thorn" {
  game = played(guest_room, [Move { notch: 24, puffs: 6 }])
  expect (game.phase, game.foam.air.puffs) == (:aiming, [9, 12, 0, 6])
}

test "the library and the attic have shortcuts, which beat their pars by one" {
  expect played(library, [Move { notch: 17, puffs: 4 }]).phase == :won
  expect played(attic, [Move { notch: 10, puffs: 1 }, Move { notch: 70, puffs: 4 }]).phase == :won
  expect (library.solution.size, attic.solution.size) == (2, 3)
}
