import random
import ../physics/foam { Foam }
import ../physics/geometry { polar }
import ../physics/inspection { room_round }
import ../rules/level { Seed }
import ../rules/levels { levels }
import ../rules/samples { cupboard, daydream, played }

fn expect_labels_at_home(foam: Foam, level: Level) {
  for shape in outline.outlines(foam) {
    for (widening, legible) in [(1.0, 0.0), (1.3, 0.0), (3.0, 0.0), (1.0, 32.0), (3.0, 96.0)] {
      spot = label_spot(level, shape, bubbles.label_size(shape.puffs, widening, legible))
      expect room_round(foam, spot) == shape.room
    }
  }
}

test "a small bubble beside the doll keeps its number" {
  game = played(cupboard, List.filled(2, Move { notch: 45, puffs: 1 }))
  expect_labels_at_home(game.foam, game.level)
}

test "every room's number is in that room, wherever the doll and the thorns are" (seed: u32) {
  set_time_limit(120s)
  var rng = random.new(seed), game = Game(levels[rng.below(levels.size)])
  for _ in 0..4 {
    _ = game.play(Move { notch: rng.below(72), puffs: rng.between(1, 3) })
    for _ in 0..50 {
      spots = List.filled_by(4, _ => polar(200.0 * rng.float(), 6.3 * rng.float()))
      expect_labels_at_home(game.foam, Level { ..game.level, doll: spots[0], thorns: spots[1..] })
    }
  }
}

// The two large rooms are joined, and the small one floats to the middle of them.
test "a room's number is in that room, though a bubble floats at its center" {
  seeds: List<Seed> = [
    Seed { puffs: 20 },
    Seed { puffs: 1, notch: 18 },
    Seed { puffs: 20, notch: 18 },
  ]
  var game = Game(Level { ..daydream, seeds, thorns: [point(0.0, 70.0)], doll: point(-120.0, 0.0) })
  game.drag_thorn(0, point(0.0, 90.0))
  _ = game.settle()
  expect outline.outlines(game.foam).any(shape => shape.loops.size == 2)
  expect_labels_at_home(game.foam, game.level)
}
