// Checks that a foam's picture agrees with its counts, for the tests to share.
import ./air { Room, outside }
import ./foam { Foam, puff_area }
import ./geometry { Point, halfway }
import ./strip { Strip }
import ./survey

fn do_walls_cross(foam: Foam) -> Bool {
  foam.strips.any(a => foam.strips.any(b => straddles(foam, a, b) and straddles(foam, b, a)))
}

// Whether the two ends of `strip` are on opposite sides of the line through `other`.
fn straddles(foam: Foam, strip: Strip, other: Strip) -> Bool {
  if strip.ends_at(other.from) or strip.ends_at(other.to) { return false }
  (start, along) = (foam.position(other.from), foam.position(other.to) - foam.position(other.from))
  along.cross(foam.position(strip.from) - start) * along.cross(foam.position(strip.to) - start)
    < 0.0
}

// The proofs are about which rooms a strip names. This checks that the picture agrees with them.
pub fn expect_sound(foam: Foam) {
  areas = survey.areas(foam, foam.beads.map(bead => bead.position))
  for room in foam.air.rooms() {
    expect (areas[room] / puff_area).is_near(F64(foam.air.held_by(room)), 0.03)
  }

  expect survey.degrees(foam).all(degree => degree is 0 | 2 | 3)
  expect not do_walls_cross(foam)
  for strip in foam.strips {
    (from, to) = (foam.position(strip.from), foam.position(strip.to))
    leftward = (to - from).perpendicular() * 0.01
    expect survey.room_at(foam, halfway(from, to) + leftward) == strip.left
    expect survey.room_at(foam, halfway(from, to) - leftward) == strip.right
  }
}

// These two measure what survey.stet does, in other ways, so that they don't share its mistakes.

// A ray straight down from a spot crosses its room's walls an odd number of times.
pub fn room_round(foam: Foam, spot: Point) -> Room {
  var is_odd = List.filled(foam.air.puffs.size, false)
  for strip in foam.strips {
    (a, b) = (foam.position(strip.from), foam.position(strip.to))
    if (a.x < spot.x) == (b.x < spot.x) { continue }
    if a.y + (b.y - a.y) * (spot.x - a.x) / (b.x - a.x) < spot.y { continue }
    for room in [strip.left, strip.right] { is_odd[room] = not is_odd[room] }
  }

  foam.air.rooms().first_where(room => is_odd[room]) else outside
}

// A strip is nearest to a spot at one of its ends, or else square to it.
pub fn has_wall_within(foam: Foam, spot: Point, reach: F64) -> Bool {
  foam.strips.any(strip => {
    (a, b) = (foam.position(strip.from) - spot, foam.position(strip.to) - spot)
    is_abreast = a.dot(b - a) < 0.0 and b.dot(b - a) > 0.0
    if is_abreast {
      a.cross(b).abs() < reach * (b - a).length()
    } else {
      min(a.length(), b.length()) < reach
    }
  })
}
