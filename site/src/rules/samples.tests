// Levels and games for the tests to share.
import random
import ../physics/geometry { point }
import ./game { Game }
import ./level { Level, Seed }
import ./levels { levels }
import ./wand { Move }

fn named(name: Str) -> Level {
  levels.first_where(level => level.name == name) else panic("no level is called {name}")
}

pub const cupboard = named("The Cupboard")
pub const pantry = named("The Pantry")
pub const porch = named("The Porch")
pub const nursery = named("The Nursery")
pub const scullery = named("The Scullery")
pub const library = named("The Library")
pub const greenhouse = named("The Greenhouse")
pub const guest_room = named("The Guest Room")
pub const balcony = named("The Balcony")
pub const attic = named("The Attic")
pub const rose_garden = named("The Rose Garden")
pub const ballroom = named("The Ballroom")
pub const daydream = named("A Daydream")

pub const puzzles = levels.filter(level => level.is_puzzle())

// The doll stands in a bubble of 6 puffs, whose radius is 73, with a thorn to her right.
pub const parlor = Level {
  name: "Parlor",
  target: 10,
  breath: 8,
  seeds: [Seed { puffs: 6 }],
  thorns: [point(40.0, 0.0)],
  doll: point(-15.0, 0.0),
}

// A game once these bubbles have come to rest. None of them may be refused.
pub fn played(level: Level, moves: [Move], deep_breath_at: Size? = none) -> Game {
  var game = Game(level)
  for blown in 0..=moves.size {
    if deep_breath_at == blown { expect game.take_deep_breath() }
    if blown < moves.size { expect game.play(moves[blown]) }
  }

  game
}

// Random numbers that are the same on every run, and differ from level to level.
pub fn rng_for(level: Level) -> random.Rng {
  random.new(u32(levels.find(level) else panic("{level.name} isn't one of the levels")))
}

// A chain of bubbles that reaches well beyond the rim, and leaves 1 puff of breath.
pub fn long_daydream() -> Game {
  played(daydream, List.filled(12, Move { notch: 18, puffs: 6 }))
}
