// The puzzles, in the order that they're played, and then the daydream.
import ../physics/geometry { point }
import ./level { Decor, Level, Seed }
import ./wand { Move }

pub const levels: List<Level> = [
  Level {
    name: "The Cupboard",
    advice: "I’d like a room of exactly 10 puffs. Blow a bubble at the thorn’s side of mine. A wall that touches a thorn pops, and two rooms become one.",
    target: 10,
    breath: 12,
    rim: 270.0,
    seeds: [Seed { puffs: 6 }],
    thorns: [point(42.0, 0.0)],
    doll: point(-14.0, 8.0),
    decor: Decor { hue: 165.0, furniture: [:tea_table, :trunk] },
    solution: [Move { notch: 18, puffs: 4 }],
  },
  Level {
    name: "The Pantry",
    advice: "The bigger my room gets, the further its walls are from the thorn. A small bubble may not reach, so save a large one for last.",
    target: 19,
    breath: 15,
    rim: 290.0,
    seeds: [Seed { puffs: 6 }],
    thorns: [point(-34.0, -34.0)],
    doll: point(12.0, 14.0),
    decor: Decor { hue: 45.0, furniture: [:shelves, :tea_table, :trunk, :fern] },
    solution: [
      Move { notch: 63, puffs: 2 },
      Move { notch: 63, puffs: 5 },
      Move { notch: 63, puffs: 6 },
    ],
  },
  Level {
    name: "The Porch",
    advice: "I’m out in the cold! Walls slip over me harmlessly, so grow that room until it takes me in.",
    target: 23,
    breath: 22,
    rim: 320.0,
    seeds: [Seed { puffs: 4 }],
    thorns: [point(0.0, -40.0)],
    doll: point(-88.0, 56.0),
    decor: Decor { hue: 200.0, furniture: [:armchair, :tea_table, :fern, :roses] },
    solution: [
      Move { notch: 0, puffs: 3 },
      Move { notch: 0, puffs: 4 },
      Move { notch: 0, puffs: 6 },
      Move { notch: 0, puffs: 6 },
    ],
  },
  Level {
    name: "The Nursery",
    advice: "Only little bubbles today. If one can’t reach the thorn, send another to shove it from behind.",
    target: 22,
    breath: 14,
    largest: 3,
    rim: 300.0,
    seeds: [Seed { puffs: 14 }],
    thorns: [point(40.0, 20.0)],
    doll: point(-35.0, 0.0),
    decor: Decor { hue: 335.0, furniture: [:rocking_horse, :bed, :trunk, :armchair] },
    solution: [
      Move { notch: 18, puffs: 3 },
      Move { notch: 18, puffs: 3 },
      Move { notch: 21, puffs: 2 },
      Move { notch: 21, puffs: 3 },
    ],
  },
  Level {
    name: "The Scullery",
    advice: "There’s a thorn outside, just where you’d like to blow. Come at my room from the side.",
    target: 20,
    breath: 14,
    rim: 330.0,
    seeds: [Seed { puffs: 10 }],
    thorns: [point(0.0, 50.0), point(0.0, 215.0)],
    doll: point(0.0, -20.0),
    decor: Decor { hue: 185.0, furniture: [:stove, :tea_table, :shelves, :trunk] },
    solution: [Move { notch: 27, puffs: 4 }, Move { notch: 27, puffs: 6 }],
  },
  Level {
    name: "The Library",
    advice: "Most of my room is next door already. Every bubble shoves the whole cluster away from where it lands.",
    target: 30,
    breath: 9,
    rim: 350.0,
    seeds: [Seed { puffs: 12 }, Seed { puffs: 14, notch: 18 }],
    thorns: [point(-52.0, -30.0), point(120.0, 55.0)],
    doll: point(-90.0, 25.0),
    decor: Decor { hue: 150.0, furniture: [:armchair, :bookcase, :bookcase, :clock] },
    solution: [Move { notch: 12, puffs: 3 }, Move { notch: 21, puffs: 4 }],
  },
  Level {
    name: "The Greenhouse",
    advice: "Careful! Shove my outer wall on to that thorn, and all my air is gone. A bubble on the far side would shove back.",
    target: 20,
    breath: 18,
    rim: 320.0,
    seeds: [Seed { puffs: 10 }],
    thorns: [point(50.0, 0.0), point(-135.0, 0.0)],
    doll: point(-20.0, 0.0),
    decor: Decor { hue: 105.0, furniture: [:fern, :roses, :roses, :fern] },
    solution: [
      Move { notch: 9, puffs: 4 },
      Move { notch: 39, puffs: 4 },
      Move { notch: 27, puffs: 6 },
    ],
  },
  Level {
    name: "The Guest Room",
    advice: "My neighbor is far too large to let in, and much too near the thorn. Get round him, or get rid of him.",
    target: 17,
    breath: 12,
    rim: 340.0,
    seeds: [Seed { puffs: 12 }, Seed { puffs: 9, notch: 54 }],
    thorns: [point(14.0, 0.0), point(-165.0, -95.0)],
    doll: point(60.0, 15.0),
    decor: Decor { hue: 265.0, furniture: [:bed, :armchair, :clock, :fern] },
    solution: [Move { notch: 27, puffs: 5 }, Move { notch: 36, puffs: 3 }],
  },
  Level {
    name: "The Balcony",
    advice: "No room of this size could reach me from the middle. Hang some bubbles on the far side, and they’ll swing it my way.",
    target: 24,
    breath: 22,
    rim: 360.0,
    seeds: [Seed { puffs: 12 }],
    thorns: [point(60.0, -40.0)],
    doll: point(150.0, 20.0),
    decor: Decor { hue: 215.0, furniture: [:tea_table, :armchair, :roses, :fern] },
    solution: [
      Move { notch: 0, puffs: 6 },
      Move { notch: 3, puffs: 6 },
      Move { notch: 54, puffs: 4 },
    ],
  },
  Level {
    name: "The Attic",
    advice: "So many old bubbles up here. Only some of them add up to my room, and the thorns aren’t fussy.",
    target: 25,
    breath: 14,
    rim: 340.0,
    seeds: [
      Seed { puffs: 9 },
      Seed { puffs: 5, notch: 0 },
      Seed { puffs: 3, notch: 14 },
      Seed { puffs: 7, notch: 29 },
      Seed { puffs: 2, notch: 43 },
      Seed { puffs: 4, notch: 58 },
    ],
    thorns: [point(-12.0, -52.0), point(36.0, 42.0)],
    doll: point(-35.0, 15.0),
    decor: Decor { hue: 25.0, furniture: [:trunk, :rocking_horse, :clock, :bookcase] },
    solution: [
      Move { notch: 18, puffs: 2 },
      Move { notch: 0, puffs: 4 },
      Move { notch: 0, puffs: 5 },
    ],
  },
  Level {
    name: "The Rose Garden",
    advice: "Thread the gaps. The more my room grows, the less it can afford to be shoved.",
    target: 29,
    breath: 26,
    rim: 370.0,
    seeds: [Seed { puffs: 8 }],
    thorns: [
      point(0.0, -58.0), point(50.0, 29.0), point(-50.0, 29.0), point(0.0, -215.0),
      point(186.0, 107.0), point(-186.0, 107.0), point(0.0, 200.0), point(173.0, -100.0),
      point(-173.0, -100.0),
    ],
    doll: point(0.0, -10.0),
    decor: Decor { hue: 350.0, furniture: [:roses, :tea_table, :fern, :roses] },
    solution: [
      Move { notch: 6, puffs: 6 },
      Move { notch: 6, puffs: 4 },
      Move { notch: 6, puffs: 5 },
      Move { notch: 6, puffs: 6 },
      Move { notch: 6, puffs: 1 },
    ],
  },
  Level {
    name: "The Ballroom",
    advice: "One enormous room, please, with space to dance. You’ll need all that you’ve learned.",
    target: 60,
    breath: 52,
    rim: 430.0,
    seeds: [
      Seed { puffs: 16 },
      Seed { puffs: 5, notch: 0 },
      Seed { puffs: 6, notch: 24 },
      Seed { puffs: 4, notch: 48 },
    ],
    thorns: [
      point(-85.0, -55.0), point(100.0, -40.0), point(0.0, 95.0), point(-200.0, 225.0),
      point(265.0, 150.0),
    ],
    doll: point(0.0, 0.0),
    decor: Decor { hue: 290.0, furniture: [:roses, :piano, :armchair, :tea_table, :clock, :fern] },
    solution: [
      Move { notch: 15, puffs: 6 },
      Move { notch: 63, puffs: 6 },
      Move { notch: 33, puffs: 6 },
      Move { notch: 51, puffs: 6 },
      Move { notch: 48, puffs: 6 },
      Move { notch: 39, puffs: 5 },
      Move { notch: 39, puffs: 5 },
    ],
  },
  Level {
    name: "A Daydream",
    advice: "I don’t need anything. Blow as you please. Here you can even drag the thorns about.",
    target: none,
    breath: 90,
    rim: 430.0,
    seeds: [
      Seed { puffs: 7 },
      Seed { puffs: 3, notch: 6 },
      Seed { puffs: 5, notch: 30 },
      Seed { puffs: 2, notch: 50 },
    ],
    thorns: [point(-30.0, 18.0), point(150.0, -245.0)],
    doll: point(20.0, -10.0),
  },
]
