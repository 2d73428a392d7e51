// The cluster of bubbles: its rooms, and the walls between them.
//
// Only this file can change a foam, and each change here is proved to keep the rules. Other files
// decide which changes to make, so a slip in the physics can look wrong but can't break a rule.
import math { pi, tau }
import ./air { Air, Room, outside }
import ./geometry { Point, distance_to_line, middle, polar }
import ./strip { BeadId, Strip }

// The area that one puff of air fills.
pub const puff_area = 2800.0

// How long a strip is when it's new.
pub const strip_length = 14.0

// A thorn touches whatever comes this close to its tip.
pub const thorn_reach = 7.0

pub data Bead { position: Point, velocity: Point = middle }

pub type Foam {
  pub readonly air: Air,
  pub readonly beads: List<Bead>,
  pub readonly strips: List<Strip>,
}
  // Every wall separates exactly two rooms, counting the outside as one.
  claim every strip in @strips {
    strip.left != strip.right and @air.has(strip.left) and @air.has(strip.right)
  }

// What a thorn did: the wall between two rooms is gone, and they're now the room `kept`.
pub data Pop { thorn: Point, kept: Room, gone: Room }

pub fn Foam.new() -> Foam { Foam { air: Air(), beads: [], strips: [] } }

// The radius of a round bubble that holds so many puffs.
pub fn radius_of(puffs: Int) -> F64 { (F64(puffs) * puff_area / pi).sqrt() }

pub fn Foam.position(self, bead: BeadId) -> Point { @beads[bead].position }

// Adds a round bubble, which has to be clear of all the others.
pub fn Foam.blow(edit self, center: Point, puffs: Int) -> Room {
  require puffs > 0

  claim not (old @air).has(result) and @air.held_by(result) == puffs
  claim every other: Room {
    other == result or @air.held_by(other) == (old @air).held_by(other)
  }

  claim @air.blown == old @air.blown + puffs

  room = @air.add_room(puffs)
  radius = radius_of(puffs)
  count = (tau * radius / strip_length).to_int_clamped(8, 1000)
  first = @beads.size
  for i in 0..count {
    @beads.push(Bead { position: center + polar(radius, tau * F64(i) / F64(count)) })
    next = if i + 1 < count { first + i + 1 } else { first }
    @strips.push(Strip { from: first + i, to: next, left: room, right: outside })
  }

  room
}

pub fn Foam.touches(self, strip: Strip, thorn: Point) -> Bool {
  distance_to_line(thorn, @position(strip.from), @position(strip.to)) <= thorn_reach
}

// Pops one wall that touches the thorn, if there is one. A wall is all the film between two rooms.
pub fn Foam.prick(edit self, thorn: Point) -> Pop? {
  // A wall pops only when it touches a thorn, and one that touches is never spared.
  claim (result is none) == (old @strips).all(strip => not (old self).touches(strip, thorn))
  claim if result is none { identical(self, old self) }
  claim if result is some(pop) {
    any strip in old @strips {
      strip.separates(pop.kept, pop.gone) and (old self).touches(strip, thorn)
    }
  }

  // Every other wall still stands.
  claim if result is some(pop) {
    @strips == (old @strips)
      .filter(strip => not strip.separates(pop.kept, pop.gone))
      .map(strip => strip.with_room(pop.gone, pop.kept))
  }

  // The merged room holds exactly the sum of its parts, and no other room gains or loses.
  claim if result is some(pop) {
    @air.held_by(pop.kept) == (old @air).held_by(pop.kept) + (old @air).held_by(pop.gone)
      and not @air.has(pop.gone)
  }

  claim if result is some(pop) {
    every other: Room {
      other == pop.kept or other == pop.gone or @air.held_by(other) == (old @air).held_by(other)
    }
  }

  claim @air.blown == old @air.blown

  pricked = try @strips.first_where(strip => @touches(strip, thorn))
  (kept, gone) = by_seniority(@air, pricked.left, pricked.right)
  @strips = @strips
    .filter(strip => not strip.separates(kept, gone))
    .map(strip => strip.with_room(gone, kept))
  @air.join(kept, gone)
  Pop { thorn, kept, gone }
}

// Puts first the room whose number lives on after a pop: the outside, or else the larger.
fn by_seniority(air: Air, a: Room, b: Room) -> (Room, Room) {
  is_a_senior = a == outside or (b != outside and air.held_by(a) >= air.held_by(b))
  if is_a_senior { (a, b) } else { (b, a) }
}
