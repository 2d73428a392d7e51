// The wand rides round the rim of the frame, and blows each bubble toward the middle.
import math { tau }
import ./air { BubbleSize }
import ./clinging { cling_distance }
import ./foam { Foam, radius_of }
import ./geometry { Point, polar }
import ./survey

pub const reach_inside_rim = 12.0

// The wand stops at notches, so that a move can be repeated exactly. Notch 0 is at the top, and
// they count clockwise.
pub const notch_count = 72
pub type Notch = Int where 0 <= it < notch_count

pub data Move { notch: Notch, puffs: BubbleSize }

pub fn angle_of(notch: Notch) -> F64 { tau * (F64(notch) / F64(notch_count) - 0.25) }

pub fn turned(notch: Notch, steps: Int) -> Notch { (notch + steps).floor_mod(notch_count) }

pub fn notch_toward(spot: Point) -> Notch {
  turns = spot.y.atan2(spot.x) / tau + 0.25
  turned(0, (turns * F64(notch_count)).round().to_int() else 0)
}

// Where a new bubble starts: just inside the rim, or further out if the cluster is in the way.
pub fn launch_point(foam: Foam, rim: F64, notch: Notch, puffs: Int) -> Point {
  at_wand = rim - reach_inside_rim - radius_of(puffs)
  polar(max(at_wand, landing_distance(foam, notch, puffs) + cling_distance), angle_of(notch))
}

// How far from the middle a bubble is when it first meets the cluster, or 0 if it meets nothing.
pub fn landing_distance(foam: Foam, notch: Notch, puffs: Int) -> F64 {
  outward = polar(1.0, angle_of(notch))
  reach = radius_of(puffs) + cling_distance * 0.5
  var furthest = 0.0
  for strip in foam.strips {
    bead = foam.position(strip.from)
    aside = bead.cross(outward).abs()
    if aside < reach {
      furthest = max(furthest, bead.dot(outward) + (reach * reach - aside * aside).sqrt())
    }
  }

  furthest
}
