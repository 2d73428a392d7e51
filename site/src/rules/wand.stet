// The wand rides round the rim of the frame, and blows each bubble toward the middle.
import json { Json }
import math { tau }
import ../physics/air { BubbleSize }
import ../physics/clinging { cling_distance }
import ../physics/foam { Foam, radius_of, thorn_reach }
import ../physics/geometry { Point, distance, polar }
import ../physics/survey

const reach_inside_rim = 12.0

// A bubble is a polygon, whose beads stand up to this far outside a circle of the same area.
const bulge = 1.0

// In an empty frame, a bubble coasts up to this far past the middle before it comes back.
const overshoot = 5.0

// The wand stops at notches, so that a move can be repeated exactly. Notch 0 is at the top, and
// they count clockwise.
pub const notch_count = 72
pub type Notch = Int where 0 <= it < notch_count

pub data Move is Json { notch: Notch, puffs: BubbleSize }

pub fn angle_of(notch: Notch) -> F64 { tau * (F64(notch) / F64(notch_count) - 0.25) }

pub fn turned(notch: Notch, steps: Int) -> Notch { (notch + steps).floor_mod(notch_count) }

pub fn notch_toward(spot: Point) -> Notch {
  turns = spot.y.atan2(spot.x) / tau + 0.25
  turned(0, (turns * F64(notch_count)).round().to_int() else 0)
}

// How far from the middle a bubble is while it's on a wand that stands so far out.
pub fn on_wand(standing: F64, radius: F64) -> F64 { standing - reach_inside_rim - radius }

// Where a new bubble starts: just inside the rim, or further out if the cluster is in the way.
pub fn launch_point(foam: Foam, rim: F64, notch: Notch, puffs: Int) -> Point {
  clear = landing_distance(foam, notch, puffs) + cling_distance
  polar(max(on_wand(rim, radius_of(puffs)), clear), angle_of(notch))
}

// How far from the middle the wand stands: on the rim, or as far back as puts its bubble at the
// launch point. With a `share` of less than 1 it stands nearer, and at 0 it may touch the cluster.
pub fn standing_distance(foam: Foam, rim: F64, move: Move, share: F64) -> F64 {
  radius = radius_of(move.puffs)
  clear = landing_distance(foam, move.notch, move.puffs) + cling_distance
  room = 2.0 * radius + cling_distance * 1.5 + bulge
  max(rim, clear + radius + reach_inside_rim - room * (1.0 - share))
}

// How far from the middle a bubble is when it first meets the cluster, or 0 if it meets nothing.
pub fn landing_distance(foam: Foam, notch: Notch, puffs: Int) -> F64 {
  beads = foam.strips.map(strip => foam.position(strip.from))
  max(first_meeting(beads, notch, radius_of(puffs) + cling_distance * 0.5) else 0.0, 0.0)
}

// How far from the middle a bubble is when a thorn bursts it, if that's before it lands.
pub fn bursting_distance(foam: Foam, rim: F64, thorns: [Point], move: Move) -> F64? {
  start = launch_point(foam, rim, move.notch, move.puffs)
  reach = radius_of(move.puffs) + bulge + thorn_reach

  // A thorn that the bubble starts clear of, and only moves away from, can do it no harm.
  ahead = thorns.filter(thorn => distance(thorn, start) < reach or (thorn - start).dot(start) < 0.0)
  burst = try first_meeting(ahead, move.notch, reach)
  landing = landing_distance(foam, move.notch, move.puffs)
  end = if landing == 0.0 { -overshoot } else { landing }
  if burst > end { burst } else { none }
}

// Coming in from a notch, how far from the middle one first gets within `reach` of any of the
// spots. It's negative beyond the middle.
fn first_meeting(spots: [Point], notch: Notch, reach: F64) -> F64? {
  outward = polar(1.0, angle_of(notch))
  meetings = spots.filter_map(spot => {
    aside = spot.cross(outward).abs()
    if aside >= reach { return none }
    some(spot.dot(outward) + (reach * reach - aside * aside).sqrt())
  })

  meetings.max()
}
