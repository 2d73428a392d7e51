// Turns a room's loose strips into a shape that can be drawn.
import ../physics/air { Room }
import ../physics/foam { Foam }
import ../physics/geometry { Point, distance, distance_to_line, halfway, middle, point }
import ../physics/strip { BeadId }
import ../physics/survey

// A curve is drawn smoothly past a bead, unless it's a corner.
pub data Node { position: Point, is_corner: Bool = false }

pub data Outline {
  room: Room,
  puffs: Int,
  // One loop goes round the room, and there's one more for each cluster that floats inside it.
  loops: List<List<Node>>,
  center: Point,
}

pub fn outlines(foam: Foam) -> List<Outline> {
  degrees = survey.degrees(foam)
  foam.air.rooms().map(room => {
    loops = loops_round(foam, room, degrees)
    Outline { room, puffs: foam.air.held_by(room), center: center_of(loops), loops }
  })
}

fn loops_round(foam: Foam, room: Room, degrees: [Int]) -> List<List<Node>> {
  var next = Map<BeadId, BeadId>(), starts = List<BeadId>()
  for strip in foam.strips {
    if not strip.borders(room) { continue }
    step = if strip.left == room { strip } else { strip.reversed() }
    next[step.from] = step.to
    starts.push(step.from)
  }

  var loops = List<List<Node>>()
  for start in starts {
    var nodes = List<Node>(), bead = start
    while next.swap_remove(bead) is some(following) {
      nodes.push(Node { position: foam.position(bead), is_corner: degrees[bead] > 2 })
      bead = following
    }

    if not nodes.is_empty() { loops.push(nodes) }
  }

  loops
}

// The center of the area that the loops enclose.
fn center_of(loops: [List<Node>]) -> Point {
  var area = 0.0, moment = middle
  for nodes in loops {
    for i, node in nodes {
      following = nodes[(i + 1) % nodes.size].position
      swept = node.position.cross(following) * 0.5
      area += swept
      moment += (node.position + following) * (swept / 3.0)
    }
  }

  moment / area
}

// The straight pieces of a room's walls, each with the room on its left.
fn Outline.edges(self) -> List<(Point, Point)> {
  var edges = List<(Point, Point)>()
  for nodes in @loops {
    for i, node in nodes {
      edges.push((node.position, nodes[(i + 1) % nodes.size].position))
    }
  }

  edges
}

// Whether a spot is in the room, and at least `gap` from its walls.
pub fn Outline.surrounds(self, spot: Point, gap: F64) -> Bool {
  var is_inside = false
  for (from, to) in @edges() {
    if distance_to_line(spot, from, to) < gap { return false }
    if (from.y > spot.y) == (to.y > spot.y) { continue }
    if from.mix(to, (spot.y - from.y) / (to.y - from.y)).x > spot.x { is_inside = not is_inside }
  }

  is_inside
}

// Spots all round the room, each `gap` in from a piece of wall.
pub fn Outline.spots_along_walls(self, gap: F64) -> List<Point> {
  @edges()
    .map(((from, to)) => halfway(from, to) + (to - from).normalize_or_zero().perpendicular() * gap)
}

// Moves a label straight away from something that it mustn't cover, until it's `gap` from it.
pub fn clear_of(label: Point, obstacle: Point, gap: F64) -> Point {
  if distance(label, obstacle) >= gap { return label }

  // The lean upward chooses a side for a label that's right on top of the obstacle.
  obstacle + (label - obstacle + point(0.0, -4.0)).normalize_or_zero() * gap
}
