import ../../physics/geometry { point }
import ../level { Seed }
import ../samples { parlor, played }

test "air in the room next door doesn't count" {
  game = played(Level { ..parlor, thorns: [] }, [Move { notch: right, puffs: 4 }])
  expect (game.phase, game.foam.air.enclosed()) == (:aiming, 10)
}

// A room of 10 puffs has a radius of 94.
test "the right room doesn't win if the doll is outside it, or a wall lies across her" {
  game = played(Level { ..parlor, doll: point(each(-80.0, -200.0), 0.0) }, [
    Move { notch: right, puffs: 4 },
  ])
  expect (game.phase, game.foam.air.held_by(1), judged_puffs(game.foam, game.level))
    == (:aiming, 10, none)
}

test "shoving the doll's room on to a thorn opens it, and loses the game" {
  game = played(Level { ..parlor, thorns: [point(-95.0, 0.0)] }, [Move { notch: right, puffs: 5 }])
  expect (game.phase, game.foam.air.held_by(outside)) == (:opened, 6)
}

test "losing some other bubble only costs its air" {
  game = played(Level { ..parlor, thorns: [point(-250.0, 0.0)] }, [Move { notch: left, puffs: 5 }])
  expect (game.phase, game.foam.air.held_by(outside), game.breath_left()) == (:aiming, 5, 3)
}

// Plays a move, and returns how many walls popped in each tick that put the doll out of doors.
fn pops_as_she_leaves(edit game: Game, move: Move) -> List<Int> {
  expect game.blow(move)
  var counts = List<Int>()
  while game.phase == :settling {
    was_indoors = game.shown_room() != outside
    pops = game.tick().pops.size
    if was_indoors and game.shown_room() == outside { counts.push(pops) }
  }

  counts
}

test "a wall that slides off the doll doesn't lose the game" {
  var game = Game(Level { ..parlor, thorns: [], doll: point(10.0, 70.0) })
  expect pops_as_she_leaves(edit game, Move { notch: right, puffs: 1 }) == [0]
  expect (game.phase, game.foam.air.puffs) == (:aiming, [0, 6, 1])
}

// A large bubble shoves a small one over the doll and off her again, and runs on to the thorn.
test "a wall that slides off the doll doesn't lose, though another bubble bursts in that tick" {
  var game = Game(Level {
    ..parlor,
    seeds: [Seed { puffs: 1 }],
    thorns: [point(30.0, 75.0)],
    doll: point(6.0, -35.0),
  })

  expect pops_as_she_leaves(edit game, Move { notch: right, puffs: 6 }).first() == 1
  expect (game.phase, game.foam.air.puffs) == (:aiming, [6, 1, 0])
}

test "a bubble that bursts is her room only if she was in it as that tick began" {
  garden = Level { ..parlor, thorns: [point(-250.0, 0.0)] }
  var rehearsal = Game(garden), film = List<Point>()
  expect rehearsal.blow(Move { notch: left, puffs: 2 })
  while film.is_empty() { film = rehearsal.tick().pops.flat_map(pop => pop.film) }
  front = film.max_by(spot => spot.x) else panic("there's no film")

  // The bubble's front moves between 0.3 and 5 in that tick.
  (depth, phase) = each((0.3, Phase.aiming), (5.0, Phase.opened))
  expect played(Level { ..garden, doll: front - point(depth, 0.0) }, [
    Move { notch: left, puffs: 2 },
  ]).phase == phase
}
