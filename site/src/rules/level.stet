// What a level is made of. Each is a puzzle, but for the daydream, which the page calls free play.
import ../art/furniture { Piece }
import ../physics/air { BubbleSize, largest_bubble }
import ../physics/geometry { Point }
import ./wand { Move, Notch }

// A bubble that's on the frame before play begins. The first starts in the middle, and each of the
// others flies in from its notch.
pub data Seed { puffs: Int, notch: Notch = 0 } where puffs > 0

// How a room looks once it's built. The furniture is listed from the middle outward.
pub data Decor { hue: F64 = 0.0, furniture: List<Piece> = [] }

pub data Level {
  name: Text,
  // What the doll says, which teaches the puzzle's idea.
  advice: Text = "",
  // The size of the room that she asks for. The daydream has none.
  target: Int?,
  // How many puffs the player has. In the daydream, it's how many the frame holds at once.
  breath: Int,
  largest: BubbleSize = largest_bubble,
  // The radius of the frame.
  rim: F64 = 400.0,
  seeds: List<Seed>,
  thorns: List<Point>,
  doll: Point,
  decor: Decor = Decor {},
  // One way to win, which needn't be the shortest. The hints and the stars come from this.
  solution: List<Move> = [],
} where breath >= 0

// In a puzzle she asks for a room, and the game can be won or lost.
pub fn Level.is_puzzle(self) -> Bool { @target is not none }

// In the daydream she asks for nothing, the game has no end, and the thorns can be dragged.
pub fn Level.is_daydream(self) -> Bool { @target is none }
