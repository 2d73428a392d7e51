import ../../physics/geometry { point }
import ../samples { cupboard, library, parlor, played }

test "the game is lost when the breath runs out, unless the last puff wins it" {
  expect played(Level { ..parlor, breath: 3 }, [Move { notch: right, puffs: 3 }]).phase
    == :breathless
  expect played(Level { ..parlor, breath: 4 }, [Move { notch: right, puffs: 4 }]).phase == :won
}

test "a bubble is refused if it's too large for the level or the breath, or the walls are moving" {
  var game = Game(Level { ..parlor, breath: 5, largest: 3 })
  expect not game.blow(Move { notch: right, puffs: 4 })
  expect game.blow(Move { notch: right, puffs: 3 })
  expect not game.blow(Move { notch: right, puffs: 1 })
  _ = game.settle()
  expect not game.blow(Move { notch: right, puffs: 3 })
}

test "a deep breath adds 3 puffs, once, and no larger bubble" {
  var game = played(Level { ..parlor, largest: 3 }, [Move { notch: right, puffs: 2 }])
  before = copy game
  expect game.take_deep_breath() and not game.take_deep_breath()
  expect (game.breath_left(), game.can_blow(3), game.can_blow(4)) == (9, true, false)
  expect (game.foam, game.moves, game.phase) == (before.foam, before.moves, :aiming)
}

test "there's no deep breath while the walls move, once the game has ended, or in the daydream" {
  var moving = Game(parlor)
  expect moving.blow(Move { notch: right, puffs: 1 })
  var game = each(
    moving,
    played(parlor, [Move { notch: right, puffs: 4 }]),
    played(Level { ..parlor, breath: 3 }, [Move { notch: right, puffs: 3 }]),
    played(Level { ..parlor, thorns: [point(-95.0, 0.0)] }, [Move { notch: right, puffs: 5 }]),
    Game(Level { ..parlor, target: none }),
  )

  before = copy game
  expect not game.take_deep_breath() and game == before
}

test "after a deep breath, the game goes on until those puffs are spent too" {
  var game = Game(Level { ..parlor, breath: 3 })
  expect game.take_deep_breath() and game.play(Move { notch: left, puffs: 3 })
  expect (game.phase, game.breath_left(), game.can_blow(4)) == (:aiming, 3, false)
  expect game.play(Move { notch: left, puffs: 3 }) and game.phase == :breathless
}

test "the daydream goes on after the doll's room is opened, and escaped air can be blown again" {
  dream = Level { ..parlor, target: none, breath: 12, thorns: [point(-95.0, 0.0)] }
  expect Game(dream).breath_left() == 6
  game = played(dream, [Move { notch: right, puffs: 5 }])
  expect (game.phase, game.breath_left()) == (:aiming, 12 - game.foam.air.enclosed())
  expect game.breath_left() >= 7
}

// Rooms of 12 and 14 need 4 more, and there are only 3 of breath.
test "in the library, a game that only a deep breath can win isn't at a dead end" {
  var game = Game(library)
  expect game.play(Move { notch: 6, puffs: 6 })
  expect (game.foam.air.puffs, game.breath_left()) == ([0, 12, 14, 6], 3)
  expect not game.is_at_dead_end()
  expect game.take_deep_breath() and not game.is_at_dead_end()
  expect game.play(Move { notch: 21, puffs: 4 }) and game.phase == :won
}

// A room of 12 is too large, and 9 of breath are too few.
test "in the cupboard, a deep breath doesn't count twice" {
  var game = Game(cupboard)
  expect game.play(Move { notch: 18, puffs: 6 }) and game.is_at_dead_end()
  expect game.take_deep_breath() and game.is_at_dead_end()
}
