import ../physics/air { BubbleSize }
import ../physics/geometry { point }
import ./level { Level }
import ./samples { parlor, played }
import ./wand { Move }

fn from_right(puffs: BubbleSize) -> Move { Move { notch: 18, puffs } }

expect situation(Game(parlor)) == "Her room needs 4 puffs more."
expect situation(played(parlor, [from_right(3)])) == "Her room needs 1 puff more."
expect situation(played(parlor, [from_right(4)])) == "It’s just the right size."

expect situation(played(Level { ..parlor, breath: 16 }, [from_right(6)]))
  == "That’s 2 puffs too many."

expect situation(played(parlor, [from_right(6)]))
  == "That’s 2 puffs too many. It can’t be done from here. Undo, or start over."

// A game that's lost has its own ending.
expect situation(played(Level { ..parlor, breath: 6 }, [from_right(6)]))
  == "That’s 2 puffs too many."

expect situation(played(Level { ..parlor, doll: point(-80.0, 0.0) }, [from_right(4)]))
  == "It’s the right size, but a wall lies across her."

expect situation(played(Level { ..parlor, doll: point(-200.0, 0.0) }, [from_right(4)]))
  == "She’s outside, with no room round her."

// A thorn below the cluster bursts this bubble.
expect situation(played(Level { ..parlor, target: none, thorns: [point(0.0, 250.0)] }, [
  Move { notch: 36, puffs: 1 },
])) == "6 puffs in 1 room, and 1 let out."

expect situation(played(Level { ..parlor, target: none }, [from_right(2)]))
  == "The frame is full. Drag a thorn to let some air out."

expect picture(Game(parlor), 18)
  == "Puffs in each room: 6. The wand is 90 degrees clockwise from the top."
