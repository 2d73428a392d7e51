// Measurements of a foam.
import ./air { Room, outside }
import ./foam { Bead, Foam }
import ./geometry { Point, distance, distance_to_line }
import ./strip { BeadId, Strip }

pub fn length_of(foam: Foam, strip: Strip) -> F64 {
  distance(foam.position(strip.from), foam.position(strip.to))
}

// The area of each room, by its number, if the beads were at these positions.
pub fn areas(foam: Foam, positions: [Point]) -> List<F64> {
  var totals = List.filled(foam.air.puffs.size, 0.0)
  for strip in foam.strips {
    swept = positions[strip.from].cross(positions[strip.to]) * 0.5
    totals[strip.left] += swept
    totals[strip.right] -= swept
  }

  totals
}

// The room that a spot is in. A ray from there crosses that room's walls once more outward than
// inward.
pub fn room_at(foam: Foam, spot: Point) -> Room {
  claim foam.air.has(result)

  var windings = List.filled(foam.air.puffs.size, 0)
  for strip in foam.strips {
    invariant every room, winding in windings { winding == 0 or foam.air.has(room) }

    (from, to) = (foam.position(strip.from) - spot, foam.position(strip.to) - spot)
    is_rising = to.y > 0.0
    if (from.y > 0.0) == is_rising or (from.cross(to) > 0.0) != is_rising { continue }
    turn = if is_rising { 1 } else { -1 }
    windings[strip.left] += turn
    windings[strip.right] -= turn
  }

  windings.find_where(winding => winding > 0) else outside
}

// How far a spot is from the nearest wall.
pub fn clearance(foam: Foam, spot: Point) -> F64 {
  var nearest = F64.infinity()
  for strip in foam.strips {
    nearest =
      min(nearest, distance_to_line(spot, foam.position(strip.from), foam.position(strip.to)))
  }

  nearest
}

// How many strips meet at each bead: 2 along a wall, 3 at a corner, and 0 if the bead is spare.
pub fn degrees(foam: Foam) -> List<Int> {
  var counts = List.filled(foam.beads.size, 0)
  for strip in foam.strips {
    counts[strip.from] += 1
    counts[strip.to] += 1
  }

  counts
}

// Names the cluster that each bead is in, by one of its beads. A bubble that hasn't stuck to
// anything is a cluster of its own.
pub fn clusters(foam: Foam) -> List<BeadId> {
  var leaders: List<BeadId> = List.filled_by(foam.beads.size, bead => bead)
  for strip in foam.strips {
    (a, b) = (leader_of(edit leaders, strip.from), leader_of(edit leaders, strip.to))
    leaders[max(a, b)] = min(a, b)
  }

  // A bead's leader has a lower number than it has, so that one is already settled.
  for bead in 0..leaders.size { leaders[bead] = leaders[leaders[bead]] }
  leaders
}

fn leader_of(edit leaders: List<BeadId>, bead: BeadId) -> BeadId {
  var at = bead
  while leaders[at] != at {
    leaders[at] = leaders[leaders[at]]
    at = leaders[at]
  }

  at
}
