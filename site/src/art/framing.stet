// Decides where the wand stands, and how much the picture takes in. The picture is a square, with
// the frame's middle at its center.
import ../physics/air { BubbleSize }
import ../physics/foam { Foam }
import ../physics/geometry { Point, polar }
import ../rules/game { Game }
import ../rules/level { Level }
import ../rules/wand { Move, Notch }
import ./drawing { eased }

// The wand's handle is this long, and its round end sticks out a little further.
const wand_length = 40.0
const wand_margin = 6.0

// This leaves room for the thickness of the film.
const film_margin = 3.0

// With no bubble, the wand keeps this share of the room that the smallest would need.
const bare_share = 0.25

// In this time, the picture goes about two thirds of the way to a new width.
const gliding_seconds = 0.15

// How much of its full size the wand's bubble has. It swells as the last one flies off.
pub fn growth(game: Game) -> F64 {
  if game.phase == :aiming { 1.0 } else { eased(F64(game.ticks_this_turn() - 25) / 70.0) }
}

// How far from the middle the wand stands. A bubble that has just been blown is still at its mouth,
// so the wand then makes room for the next only as that swells.
pub fn wand_distance(game: Game, notch: Notch, size: BubbleSize?, has_just_blown: Bool) -> F64 {
  swollen = if has_just_blown { growth(game) } else { 1.0 }
  share = if size is none { min(swollen, bare_share) } else { swollen }
  wand.standing_distance(game.foam, game.level.rim, Move { notch, puffs: size else 1 }, share)
}

// The width that shows the frame, with the wand anywhere on its rim.
pub fn usual_width(level: Level) -> F64 { 2.0 * (level.rim + wand_length + wand_margin) }

// The least width that shows every room and the wand too. The wand's bubble is always nearer the
// middle than its handle is. A finished room is seen through the frame, and needs no more.
pub fn width_for(game: Game, notch: Notch, wand_distance: F64) -> F64 {
  if game.phase == :won { return usual_width(game.level) }
  wand_reach = reach_of(polar(wand_distance + wand_length, wand.angle_of(notch))) + wand_margin
  max(usual_width(game.level), 2.0 * max(film_reach(game.foam) + film_margin, wand_reach))
}

// Spare beads belong to no wall, and don't count.
fn film_reach(foam: Foam) -> F64 {
  foam.strips
      .map(strip => max(reach_of(foam.position(strip.from)), reach_of(foam.position(strip.to))))
      .max()
    else 0.0
}

fn reach_of(spot: Point) -> F64 { max(spot.x.abs(), spot.y.abs()) }

// The picture's width, once it has glided toward the one that's wanted for so many seconds.
pub fn glided(width: F64, wanted: F64, seconds: F64) -> F64 {
  rest = (width - wanted) * (-seconds / gliding_seconds).exp()
  if rest.abs() < 0.5 { wanted } else { wanted + rest }
}
