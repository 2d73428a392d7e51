// The puzzles, in the order that they're played.
import ./geometry { point }
import ./level { Level, Seed }
import ./wand { Move }

pub const levels: List<Level> = [
  Level {
    name: "The Cupboard",
    advice: "Blow a bubble at the thorn's side of my room. When the wall between us touches the thorn, it pops, and two rooms become one.",
    target: 10,
    breath: 12,
    rim: 270.0,
    seeds: [Seed { puffs: 6 }],
    thorns: [point(42.0, 0.0)],
    doll: point(-14.0, 8.0),
    solution: [Move { notch: 18, puffs: 4 }],
  },
]
