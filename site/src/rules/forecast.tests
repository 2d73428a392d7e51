import random
import ../physics/air { BubbleSize }
import ../physics/foam { Pop }
import ../physics/geometry { point }
import ./level { Level }
import ./levels { levels }
import ./samples { cupboard, daydream, greenhouse, porch, rose_garden }
import ./wand { Notch }
import ./words

// What's said of the last of these bubbles, and which of the level's thorns are ringed.
fn told(level: Level, moves: [(Notch, BubbleSize)]) -> (Text, List<Int>) {
  var game = Game(level), answer: (Text, List<Int>) = ("", [])
  for (notch, puffs) in moves {
    forecast = foretell(game, Move { notch, puffs })
    ringed = forecast.popping_thorns.filter_map(thorn => game.level.thorns.find(thorn))
    answer = (words.foretelling(forecast), ringed.map(i => Int(i)).sorted())
    expect game.play(Move { notch, puffs })
  }

  answer
}

test told {
  cupboard, [(18, 3)]            => ("Her room would hold 9 puffs.", [0])
  cupboard, [(18, 4)]            => ("She’d move in.", [0])
  cupboard, [(18, 5)]            => ("Her room would hold 11 puffs.", [0])
  cupboard, [(18, 6)]            => ("Her room would hold 12 puffs. That’s a dead end.", [0])
  cupboard, [(54, 1)]            => ("Her room would hold 6 puffs.", [])
  greenhouse, [(18, 6), (18, 6)] => ("Her room would be opened.", [0, 1])
  porch, [(0, 3)]                => ("She’d be outside.", [0])
  daydream, [(6, 6)]             => ("Her room would hold 7 puffs. 6 puffs would escape.", [1])
  // Only this bubble's air counts as escaping.
  daydream, [(6, 6), (6, 1)]     => ("Her room would hold 7 puffs. 1 puff would escape.", [1])
  rose_garden, [(0, 6)]          => ("Her room would hold 8 puffs. 6 puffs would escape.", [3])
  rose_garden, [(0, 3), (0, 6)]  => ("Her room would hold 8 puffs. 6 puffs would escape. That’s a dead end.", [3])
}

test "the last breath is a dead end though the sums come out, unless it wins" {
  game = Game(Level { ..cupboard, breath: 4 })
  expect words.foretelling(foretell(game, Move { notch: 0, puffs: 4 }))
    == "Her room would hold 6 puffs. That’s a dead end."
  expect words.foretelling(foretell(game, Move { notch: 18, puffs: 4 })) == "She’d move in."
}

test "the daydream has no loss and no dead end" {
  dream = Level { ..cupboard, target: none, breath: 11 }
  move = Move { notch: 18, puffs: 5 }
  expect words.foretelling(foretell(Game(dream), move)) == "Her room would hold 11 puffs."

  // Her room bursts, and the new bubble drifts over her.
  expect words.foretelling(foretell(Game(Level { ..dream, thorns: [point(-95.0, 0.0)] }), move))
    == "Her room would hold 5 puffs. 6 puffs would escape."
}

test "in any game, a bubble does just what was foretold" (seed: u32) {
  set_time_limit(120s)
  var rng = random.new(seed), game = Game(levels[rng.below(levels.size)])
  for _ in 0..4 {
    move = Move { notch: rng.below(72), puffs: rng.between(1, 6) }
    if game.phase != :aiming or not game.can_blow(move.puffs) { continue }
    forecast = foretell(game, move)
    var pops = List<Pop>()
    expect game.blow(move)

    // The forecast calls `settle`, so this goes tick by tick, as the page does.
    while game.phase == :settling { pops.append(game.tick().pops) }
    expect forecast.after == game
    expect forecast.escaped_puffs
      == pops.filter(pop => pop.kept == outside).sum(pop => pop.gone_puffs)
    for thorn in game.level.thorns {
      expect forecast.popping_thorns.has(thorn) == pops.any(pop => pop.thorn == thorn)
    }
  }
}
