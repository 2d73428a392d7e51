// Moves the beads on by one tick. Film pulls itself short, air keeps its area, and the frame's
// threads draw each cluster to the middle.
import ./foam { Bead, Foam }
import ./geometry { Point, limited, middle }
import ./pressure
import ./survey

// Every bead weighs 1, and these are all for one tick.
const tension = 1.6
const viscosity = 0.14
const drag = 0.05
const sag = 0.0011
const strongest_sag = 0.15

// This is less than a thorn's reach, so that no wall can jump over one.
pub const top_speed = 3.5

// A strip that's shorter than this goes slack, or its beads would overshoot each other.
const slack_length = 3.0

pub fn advance(edit foam: Foam) {
  var velocities = foam.beads.map(bead => bead.velocity * (1.0 - drag))
  pull_taut(foam, edit velocities)
  draw_to_middle(foam, edit velocities)
  pressure.push_walls(foam, edit velocities)
  foam.move_beads(
    List.filled_by(foam.beads.size, bead => moved(foam.position(bead), velocities[bead]))
  )
}

fn moved(position: Point, velocity: Point) -> Bead {
  step = limited(velocity, top_speed)
  Bead { position: position + step, velocity: step }
}

// Every strip pulls equally hard, which is why walls are arcs and meet at 120 degrees.
fn pull_taut(foam: Foam, edit velocities: List<Point>) {
  for strip in foam.strips {
    (from, to) = (foam.beads[strip.from], foam.beads[strip.to])
    length = max(survey.length_of(foam, strip), slack_length)
    pull =
      (to.position - from.position) * (tension / length) + (to.velocity - from.velocity) * viscosity
    velocities[strip.from] += pull
    velocities[strip.to] -= pull
  }
}

// A cluster slides as a whole until its film balances on the middle of the frame. So a bubble that
// lands on one side shoves the others toward the far side.
fn draw_to_middle(foam: Foam, edit velocities: List<Point>) {
  clusters = survey.clusters(foam)
  var weights = List.filled(foam.beads.size, 0.0), moments = List.filled(foam.beads.size, middle)
  for strip in foam.strips {
    length = survey.length_of(foam, strip)
    weights[clusters[strip.from]] += length
    moments[clusters[strip.from]] += (foam.position(strip.from) + foam.position(strip.to))
      * (length * 0.5)
  }

  for bead, cluster in clusters {
    if weights[cluster] == 0.0 { continue }
    velocities[bead] -= limited(moments[cluster] * (sag / weights[cluster]), strongest_sag)
  }
}

// How fast the fastest wall is moving. Beads that only slide along their wall don't count.
pub fn agitation(foam: Foam) -> F64 {
  var fastest = 0.0
  for strip in foam.strips {
    along = foam.position(strip.to) - foam.position(strip.from)
    velocity = (foam.beads[strip.from].velocity + foam.beads[strip.to].velocity) * 0.5
    fastest = max(fastest, velocity.cross(along).abs() / max(along.length(), slack_length))
  }

  fastest
}
