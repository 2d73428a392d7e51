// What a puzzle is made of.
import ../art/furniture { Piece }
import ../physics/air { BubbleSize, largest_bubble }
import ../physics/geometry { Point }
import ./wand { Move, Notch }

// A bubble that's on the frame before play begins. The first starts in the middle, and each of the
// others flies in from its notch.
pub data Seed { puffs: Int, notch: Notch = 0 } where puffs > 0

// How a room looks once it's built. The furniture is listed from the middle outward.
pub data Decor { hue: F64 = 0.0, furniture: List<Piece> = [] }

pub data Level {
  name: Text,
  // What the doll says, which teaches the puzzle's idea.
  advice: Text = "",
  // The size of the room that she asks for. In free play there's none.
  target: Int?,
  // How many puffs the player has. In free play, it's how many the frame holds at once.
  breath: Int,
  largest: BubbleSize = largest_bubble,
  // The radius of the frame.
  rim: F64 = 400.0,
  seeds: List<Seed>,
  thorns: List<Point>,
  doll: Point,
  decor: Decor = Decor {},
  // One way to win, which needn't be the shortest. The hints and the stars come from this.
  solution: List<Move> = [],
} where breath >= 0
