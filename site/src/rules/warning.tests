// Compares the red path, which warns of a thorn, with what becomes of the bubble.
import ../physics/air { outside }
import ../physics/geometry { Point, point }
import ./game { Game }
import ./level { Level }
import ./levels { levels }
import ./wand { Move }

fn is_warned(game: Game, thorns: [Point], move: Move) -> Bool {
  wand.bursting_distance(game.foam, thorns, move) is not none
}

test "in the rose garden, a bubble that only grazes a thorn is warned of it" {
  var game = Game(levels[10])
  move = Move { notch: 22, puffs: 1 }
  was_warned = is_warned(game, game.level.thorns, move)
  expect game.play(move)
  expect (was_warned, game.foam.air.held_by(outside)) == (true, 1)
}

test "in the daydream, a thorn at the rim is no threat to a bubble that starts past it" {
  var game = Game(Level { ..levels[12], thorns: [point(403.0, 74.0)] })
  move = Move { notch: 18, puffs: 6 }
  was_warned = is_warned(game, game.level.thorns, move)
  expect game.play(move)
  expect (was_warned, game.foam.air.held_by(outside)) == (false, 0)
}
