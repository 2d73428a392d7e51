// The wand rides round the rim of the frame, and blows each bubble toward the middle.
import math { tau }
import ../physics/air { BubbleSize }
import ../physics/clinging { cling_distance }
import ../physics/foam { Foam, radius_of, thorn_reach }
import ../physics/geometry { Point, polar }
import ../physics/survey

const reach_inside_rim = 12.0

// The wand stops at notches, so that a move can be repeated exactly. Notch 0 is at the top, and
// they count clockwise.
pub const notch_count = 72
pub type Notch = Int where 0 <= it < notch_count

pub data Move { notch: Notch, puffs: BubbleSize }

pub fn angle_of(notch: Notch) -> F64 { tau * (F64(notch) / F64(notch_count) - 0.25) }

pub fn turned(notch: Notch, steps: Int) -> Notch { (notch + steps).floor_mod(notch_count) }

pub fn notch_toward(spot: Point) -> Notch {
  turns = spot.y.atan2(spot.x) / tau + 0.25
  turned(0, (turns * F64(notch_count)).round().to_int() else 0)
}

// How far from the middle a bubble is while it's on the wand.
pub fn on_wand(rim: F64, radius: F64) -> F64 { rim - reach_inside_rim - radius }

// Where a new bubble starts: just inside the rim, or further out if the cluster is in the way.
pub fn launch_point(foam: Foam, rim: F64, notch: Notch, puffs: Int) -> Point {
  clear = landing_distance(foam, notch, puffs) + cling_distance
  polar(max(on_wand(rim, radius_of(puffs)), clear), angle_of(notch))
}

// How far from the middle a bubble is when it first meets the cluster, or 0 if it meets nothing.
pub fn landing_distance(foam: Foam, notch: Notch, puffs: Int) -> F64 {
  beads = foam.strips.map(strip => foam.position(strip.from))
  first_meeting(beads, notch, radius_of(puffs) + cling_distance * 0.5)
}

// How far from the middle a bubble is when a thorn bursts it, if that's before it lands.
pub fn bursting_distance(foam: Foam, thorns: [Point], move: Move) -> F64? {
  burst = first_meeting(thorns, move.notch, radius_of(move.puffs) + thorn_reach)
  if burst > landing_distance(foam, move.notch, move.puffs) { burst } else { none }
}

// Coming in from a notch, how far from the middle one first gets within `reach` of any of the
// spots.
fn first_meeting(spots: [Point], notch: Notch, reach: F64) -> F64 {
  outward = polar(1.0, angle_of(notch))
  var furthest = 0.0
  for spot in spots {
    aside = spot.cross(outward).abs()
    if aside < reach {
      furthest = max(furthest, spot.dot(outward) + (reach * reach - aside * aside).sqrt())
    }
  }

  furthest
}
