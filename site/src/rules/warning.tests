// Compares the red path, which warns of a thorn, with what becomes of the bubble.
import random
import ../physics/air { outside }
import ../physics/geometry { Point, distance_to_line, point, polar }
import ../physics/inspection { room_round }
import ./game { Game }
import ./level { Level }
import ./levels { levels }
import ./samples { daydream, puzzles, rose_garden }
import ./wand { Move }

fn is_warned(game: Game, thorns: [Point], move: Move) -> Bool {
  wand.bursting_distance(game.foam, game.level.rim, thorns, move) is not none
}

test "in the rose garden, a bubble that only grazes a thorn is warned of it" {
  var game = Game(rose_garden)
  move = Move { notch: 22, puffs: 1 }
  was_warned = is_warned(game, game.level.thorns, move)
  expect game.play(move)
  expect (was_warned, game.foam.air.held_by(outside)) == (true, 1)
}

test "in the daydream, a thorn at the rim is no threat to a bubble that starts past it" {
  var game = Game(Level { ..daydream, thorns: [point(403.0, 74.0)] })
  move = Move { notch: 18, puffs: 6 }
  was_warned = is_warned(game, game.level.thorns, move)
  expect game.play(move)
  expect (was_warned, game.foam.air.held_by(outside)) == (false, 0)
}

test "in an empty frame, a thorn that a bubble coasts on to past the middle is warned of" {
  var game = Game(Level { ..daydream, seeds: [], thorns: [point(-39.0, 0.0)] })
  move = Move { notch: 18, puffs: 1 }
  was_warned = is_warned(game, game.level.thorns, move)
  expect game.play(move)
  expect (was_warned, game.foam.air.held_by(outside)) == (true, 1)
}

test "no hint is for a move that's shown in red" {
  level = puzzles[each(0..puzzles.size)]
  var game = Game(level)
  for move in level.solution {
    expect not is_warned(game, level.thorns, move) and game.play(move)
  }
}

// Blows a bubble, and returns everywhere that its film went until it stuck or came to rest.
fn flight(take game: Game, move: Move) -> List<(Point, Point)> {
  var film = List<(Point, Point)>()
  expect game.blow(move)
  bubble = game.foam.strips[game.foam.strips.size - 1].left
  while game.phase == :settling and not game.tick().has_stuck {
    for strip in game.foam.strips {
      if strip.borders(bubble) {
        film.push((game.foam.position(strip.from), game.foam.position(strip.to)))
      }
    }
  }

  film
}

// A thorn reaches 7 units. A bubble can stick as much as 6 before the path's end, its flight is
// recorded until 3.5 before that, and the warning may err by 2 more on the safe side.
test "a thorn that would burst a bubble in flight is warned of, and one that's well clear isn't" (
  seed: u32,
) {
  set_time_limit(120s)
  var rng = random.new(seed), level = Level { ..levels[rng.below(levels.size)], thorns: [] }
  if rng.chance(0.2) { level.seeds = [] }
  game = Game(level)
  move = Move { notch: rng.below(72), puffs: rng.between(1, level.largest) }
  film = flight(game, move)
  var launched = copy game
  expect launched.blow(move)
  for _ in 0..300 {
    thorn = film[rng.below(film.size)].0 + polar(30.0 * rng.float(), 6.3 * rng.float())
    gap = film.map(((from, to)) => distance_to_line(thorn, from, to)).min() else panic("no flight")
    is_inside = room_round(launched.foam, thorn) != room_round(game.foam, thorn)
    if gap <= 7.0 or is_inside {
      expect is_warned(game, [thorn], move)
    } else if gap > 18.5 {
      expect not is_warned(game, [thorn], move)
    }
  }
}
