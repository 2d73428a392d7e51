// Sticks walls together where they meet.
import ./air { Room, outside }
import ./foam { Foam, blend }
import ./geometry { Point, distance, middle }
import ./mending
import ./strip { BeadId, Strip }
import ./survey

// This is over half of the longest strip, so that a bead can't slip between two others.
pub const cling_distance = 12.0

// A bead in the course of a wall, and the strip that leaves it.
data Spot { bead: BeadId, position: Point, strip: Strip, cluster: BeadId }

// Sticks together the closest two beads that face each other. Returns false if there are none.
pub fn cling(edit foam: Foam) -> Bool {
  claim identical(foam.air, old foam.air)

  (a, b) = closest_facing(foam) else return false
  mending.join_beads(edit foam, a, b, blend(foam.beads[a], foam.beads[b]))
  true
}

fn closest_facing(foam: Foam) -> (BeadId, BeadId)? {
  claim if result is some((a, b)) { foam.can_weld(a, b) }

  spots = spots_from_left(foam)
  var closest: (BeadId, BeadId)? = none, smallest_gap = cling_distance
  for i, a in spots {
    for b in spots[i + 1..] {
      invariant smallest_gap <= cling_distance
      invariant if closest is some((one, other)) { foam.can_weld(one, other) }

      if b.position.x - a.position.x >= smallest_gap { break }
      gap = distance(a.position, b.position)
      if gap < smallest_gap and can_cling(foam, a, b) {
        closest = (a.bead, b.bead)
        smallest_gap = gap
      }
    }
  }

  closest
}

fn spots_from_left(foam: Foam) -> List<Spot> {
  claim every spot in result {
    spot.bead < foam.beads.size and identical(spot.position, foam.position(spot.bead))
  }

  clusters = survey.clusters(foam)
  var degrees = survey.degrees(foam), spots = List<Spot>()
  for strip in foam.strips {
    for bead in [strip.from, strip.to] {
      if degrees[bead] != 2 { continue }

      // The bead's other strip needn't add it again.
      degrees[bead] = 0
      spots.push(Spot { bead, position: foam.position(bead), strip, cluster: clusters[bead] })
    }
  }

  spots.sort_by(spot => spot.position.x)
  spots
}

fn can_cling(foam: Foam, a: Spot, b: Spot) -> Bool {
  // The new wall would have one room on both sides.
  if a.strip.separates(b.strip.left, b.strip.right) { return false }
  between = if b.strip.borders(a.strip.left) { a.strip.left } else { a.strip.right }
  if not b.strip.borders(between) { return false }

  // A cluster that clung to itself across a room would cut that room in two.
  if between != outside and a.cluster == b.cluster { return false }

  // Two walls that leave one corner are close too, but they face away from each other.
  heading(foam, a.strip, between).dot(heading(foam, b.strip, between)) < -0.3
}

// The way that a strip runs, for someone who keeps `room` on the left.
fn heading(foam: Foam, strip: Strip, room: Room) -> Point {
  along = (foam.position(strip.to) - foam.position(strip.from)).normalize_or_zero()
  if strip.left == room { along } else { -along }
}
