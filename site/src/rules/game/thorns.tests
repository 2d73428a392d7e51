import ../../physics/foam { thorn_reach }
import ../../physics/geometry { point }
import ../samples { parlor }

test "a thorn that's dragged far in one go still pops the wall that it passes" {
  var game = Game(Level { ..parlor, target: none })
  game.drag_thorn(0, point(900.0, 0.0))
  _ = game.settle()
  expect game.foam.air.puffs == [6, 0] and distance(game.level.thorns[0], point(380.0, 0.0)) < 0.001
}

// A wall and a thorn that rush at each other are in reach for at least one tick.
expect thorn_speed + motion.top_speed < 2.0 * thorn_reach

test "a dragged thorn keeps to its speed, and the turn lasts until it arrives" {
  var game = Game(Level { ..parlor, target: none, thorns: [point(-300.0, 200.0)] })
  game.drag_thorn(0, point(300.0, 200.0))
  for ticks in 1..=100 {
    _ = game.tick()
    expect game.level.thorns[0].x.is_near(-300.0 + 6.0 * F64(ticks), 0.001)
  }
}

// On a phone, a finger reaches about 55 units.
test "of two thorns that are close together, the one that's touched is picked up" {
  game = Game(Level { ..parlor, target: none, thorns: [point(40.0, 0.0), point(90.0, 0.0)] })
  expect game.thorn_to_drag(point(90.0, 0.0), 55.0) == 1
}

test "a puzzle's thorns can't be dragged" {
  var game = Game(parlor)
  expect game.thorn_to_drag(point(40.0, 0.0), 20.0) is none
  game.drag_thorn(0, point(200.0, 0.0))
  expect game == Game(parlor)
}
