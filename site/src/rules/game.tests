import ../physics/foam { thorn_reach }
import ../physics/geometry { point }
import ./samples { ballroom, daydream, parlor, played }

const right = 18
const left = 54

test "a room of just the right size wins, once the walls have come to rest" {
  var game = Game(parlor)
  expect game.blow(Move { notch: right, puffs: 4 })
  while game.tick().pops.is_empty() { expect game.phase == :settling }
  expect (game.phase, game.foam.air.puffs) == (:settling, [0, 10, 0])
  _ = game.settle()
  expect (game.phase, game.breath_left()) == (:won, 4)
  expect not game.play(Move { notch: right, puffs: 1 })
}

// A wall that swings to and fro is still for a moment at each end.
test "a turn isn't judged until the walls have been still for a dozen ticks" {
  var game = Game(parlor), speeds = List<F64>()
  expect game.blow(Move { notch: each(right, left), puffs: each(1, 4) })
  while game.phase == :settling {
    _ = game.tick()
    speeds.push(motion.agitation(game.foam))
  }

  expect speeds.find_last_where(speed => speed >= 0.03) == speeds.size - 13
}

test "a room that's a puff too small or too large doesn't win" {
  puffs = each(3, 5)
  game = played(parlor, [Move { notch: right, puffs }])
  expect (game.phase, judged_puffs(game.foam, game.level)) == (:aiming, 6 + puffs)
}

// Lets a turn play out, and expects that no tick of it leaves a wall on a thorn.
fn expect_no_wall_spared(edit game: Game) {
  while game.phase == :settling {
    _ = game.tick()
    expect game.level.thorns.all(thorn => survey.clearance(game.foam, thorn) > thorn_reach)
  }
}

// If a thorn popped only one wall in a tick, the second wall here would spring back unharmed.
test "in the ballroom, a corner that's pushed on to a thorn loses every wall that touches it" {
  var game = Game(ballroom)
  for (notch, puffs) in [(66, 1), (0, 2), (65, 3), (21, 4), (59, 3), (66, 2)] {
    expect game.blow(Move { notch, puffs })
    expect_no_wall_spared(edit game)
  }
}

// If a thorn popped only one wall in a tick, this one would be through the second by the next.
test "in the daydream, a thorn that's dragged into a corner slips through none of its walls" {
  var game = Game(daydream)
  for i in 0..12 {
    expect game.play(Move { notch: i * 29 % 72, puffs: 1 + i % 2 })
  }

  game.drag_thorn(1, point(-120.0, 130.0))
  expect_no_wall_spared(edit game)
}
