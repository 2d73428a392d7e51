import ../physics/air { BubbleSize }
import ../physics/geometry { point }
import ./level { Level, Seed }
import ./wand { Move }

const parlor = Level {
  name: "Parlor",
  target: 10,
  breath: 8,
  seeds: [Seed { puffs: 6 }],
  thorns: [point(40.0, 0.0), point(0.0, 250.0)],
  doll: point(-15.0, 0.0),
}

fn after(level: Level, puffs: BubbleSize, notch: wand.Notch = 18) -> Text {
  var game = Game(level)
  _ = game.play(Move { notch, puffs })
  situation(game)
}

expect situation(Game(parlor)) == "Her room needs 4 puffs more."
expect after(parlor, 3) == "Her room needs 1 puff more."
expect after(parlor, 4) == "It’s just the right size."
expect after(Level { ..parlor, breath: 16 }, 6) == "That’s 2 puffs too many."

expect after(parlor, 6)
  == "That’s 2 puffs too many. It can’t be done from here. Undo, or start over."

// A game that's lost has its own ending.
expect after(Level { ..parlor, breath: 6 }, 6) == "That’s 2 puffs too many."

expect after(Level { ..parlor, doll: point(-80.0, 0.0) }, 4)
  == "It’s the right size, but a wall lies across her."

expect after(Level { ..parlor, doll: point(-200.0, 0.0) }, 4)
  == "She’s outside, with no room round her."

expect after(Level { ..parlor, target: none }, 1, notch: 36) == "6 puffs in 1 room, and 1 let out."

expect after(Level { ..parlor, target: none }, 2)
  == "The frame is full. Drag a thorn to let some air out."

expect picture(Game(parlor), 18)
  == "Puffs in each room: 6. The wand is 90 degrees clockwise from the top."
