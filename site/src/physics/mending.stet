// Keeps the strips near their proper length as walls grow and shrink, and keeps corners three-way.
import ./foam { Bead, Foam, blend, strip_length }
import ./geometry { Point }
import ./strip { BeadId, Strip }
import ./survey

const longest_strip = strip_length * 1.45
const shortest_strip = strip_length * 0.5

// When a whole wall is this short its corners meet, and the four rooms there change neighbors.
const shortest_wall = 3.0

// This has to be more than `shortest_wall`, or a new wall would be taken away at once.
const new_wall_length = 4.5

pub fn mend(edit foam: Foam) {
  claim identical(foam.air, old foam.air)
  claim Foam.weld.calls.size <= 8

  // One weld can call for another. Any that are left over wait for the next tick.
  for _ in 0..8 {
    degrees = survey.degrees(foam)
    short = copy foam.strips.first_where(strip => is_too_short(foam, strip, degrees)) else break
    join_beads(edit foam, short.from, short.to, survivor(foam, short, degrees))
  }

  for index in 0..foam.strips.size {
    if survey.length_of(foam, foam.strips[index]) > longest_strip { foam.split(index) }
  }
}

fn is_too_short(foam: Foam, strip: Strip, degrees: [Int]) -> Bool {
  is_whole_wall = degrees[strip.from] > 2 and degrees[strip.to] > 2
  survey.length_of(foam, strip) < if is_whole_wall { shortest_wall } else { shortest_strip }
}

// A corner swallows a bead without moving. Two of a kind meet halfway.
fn survivor(foam: Foam, strip: Strip, degrees: [Int]) -> Bead {
  (from, to) = (foam.beads[strip.from], foam.beads[strip.to])
  if degrees[strip.from] == degrees[strip.to] { return blend(from, to) }
  if degrees[strip.from] > degrees[strip.to] { from } else { to }
}

// Welds two beads, and then sorts out the strips that meet there, as soap does: film that lies on
// film becomes one, and a corner of four walls slides apart into two corners of three.
pub fn join_beads(edit foam: Foam, hub: BeadId, gone: BeadId, welded: Bead) {
  proved require foam.can_weld(hub, gone)

  claim identical(foam.air, old foam.air)
  claim Foam.weld.calls.size <= 1

  foam.weld(hub, gone, welded)
  while narrowest_wedge(foam, hub) is some(wedge) {
    if wedge.is_shut {
      foam.fuse(hub, wedge.first, wedge.second)
    } else if foam.strips.count(strip => strip.ends_at(hub)) > 3 {
      position = welded.position + wedge.heading * new_wall_length
      foam.peel(hub, wedge.first, wedge.second, Bead { ..welded, position })
    } else {
      break
    }
  }
}

// The piece of a room that lies between two strips, where they meet.
data Wedge { first: Size, second: Size, is_shut: Bool, cosine: F64, heading: Point }

fn narrowest_wedge(foam: Foam, hub: BeadId) -> Wedge? {
  var spokes = List<Size>(), wedges = List<Wedge>()
  for index, strip in foam.strips {
    if strip.ends_at(hub) { spokes.push(index) }
  }

  for first in spokes {
    for second in spokes {
      if foam.are_neighbors(hub, first, second) {
        wedges.push(wedge_between(foam, hub, first, second))
      }
    }
  }

  wedges.max_by(wedge => if wedge.is_shut { 2.0 } else { wedge.cosine })
}

fn wedge_between(foam: Foam, hub: BeadId, first: Size, second: Size) -> Wedge {
  (a, b) = (foam.strips[first].leaving(hub).to, foam.strips[second].leaving(hub).to)
  toward_a = (foam.position(a) - foam.position(hub)).normalize_or_zero()
  toward_b = (foam.position(b) - foam.position(hub)).normalize_or_zero()
  heading = (toward_a + toward_b).normalize_or_zero()
  Wedge { first, second, is_shut: a == b, cosine: toward_a.dot(toward_b), heading }
}
