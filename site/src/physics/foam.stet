// The cluster of bubbles: its rooms, and the walls between them.
//
// Only this file can change a foam, and each change here is proved to keep the rules. Other files
// decide which changes to make, so a slip in the physics can misshape a room but not miscount it.
import json { Json }
import math { pi, tau }
import ./air { Air, Room, outside }
import ./closure {
  joining_adds_loose_ends, loose_ends, renumbering_keeps_loose_ends, welding_adds_loose_ends,
}
import ./geometry { Point, distance, distance_to_line, halfway, middle, polar }
import ./strip { BeadId, Strip, beads_in_use, ring, with_beads_welded, with_rooms_joined }

// The area that one puff of air fills.
pub const puff_area = 2800.0

// How long a strip is when it's new.
pub const strip_length = 14.0

// A thorn touches whatever comes this close to its tip.
pub const thorn_reach = 7.0

pub data Bead is Json { position: Point, velocity: Point = middle }

pub type Foam {
  pub readonly air: Air,
  pub readonly beads: List<Bead>,
  pub readonly strips: List<Strip>,
}
  // Every wall separates exactly two rooms, counting the outside as one.
  claim every strip in @strips {
    strip.left != strip.right and @air.has(strip.left) and @air.has(strip.right)
  }
  // No room has a gap in its walls.
  claim every room: Room {
    every bead: BeadId { loose_ends(@strips, room, bead) == 0 }
  }
  // That would be true of a room with no walls, or with a wall that goes nowhere, but there's none.
  claim are_all_walled(@air, @strips)
  claim every strip in @strips {
    strip.from != strip.to and strip.from < @beads.size and strip.to < @beads.size
  }
  // Film is taken away in only three ways, each of which says just what it takes.
  claim every pub method except [prick, weld, fuse] {
    @strips.size >= (old @strips).size
      and every i, strip in old @strips { @strips[i].separates(strip.left, strip.right) }
  }

// Every room that holds air has a wall.
spec fn are_all_walled(air: Air, strips: [Strip]) -> Bool {
  every room: Room {
    room == outside or not air.has(room) or any strip in strips { strip.borders(room) }
  }
}

// It's the pressure that keeps a room from shrinking to nothing, and no proof follows that. So each
// change that takes film away ends with this check.
fn check_all_walled(air: Air, strips: [Strip]) {
  claim are_all_walled(air, strips)

  var is_walled = List.filled(air.puffs.size, false)
  for strip in strips {
    invariant every room in 0..is_walled.size {
      not is_walled[room] or any other in strips { other.borders(Size(room)) }
    }

    is_walled[strip.left] = true
    is_walled[strip.right] = true
  }

  for room in 1..air.puffs.size {
    if air.has(room) and not is_walled[room] { panic("a room has lost its last wall") }
  }
}

// What a thorn did: the wall between two rooms is gone, and they're now the room `kept`.
pub data Pop {
  thorn: Point,
  kept: Room,
  gone: Room,
  // What each room held before, and where the wall was.
  kept_puffs: Int,
  gone_puffs: Int,
  film: List<Point>,
}

pub fn Foam.new() -> Foam { Foam { air: Air(), beads: [], strips: [] } }

// Puts a foam back together, unless its parts break one of the rules above.
pub fn Foam.of(air: Air, beads: [Bead], strips: [Strip]) -> Foam? {
  claim if result is some(foam) {
    identical(foam.air, air) and identical(foam.beads, beads) and foam.strips == strips
  }

  for strip in strips {
    if strip.left == strip.right or not air.has(strip.left) or not air.has(strip.right) {
      return none
    }

    if strip.from == strip.to or strip.from >= beads.size or strip.to >= beads.size { return none }
  }

  for room in 1..air.puffs.size {
    if air.has(room) and not strips.any(strip => strip.borders(room)) { return none }
  }

  if has_gap(strips) { return none }
  Foam { air, beads, strips }
}

fn has_gap(strips: [Strip]) -> Bool {
  claim result == any room: Room {
    any bead: BeadId { loose_ends(strips, room, bead) != 0 }
  }

  var ends = Map<(Room, BeadId), Int>()
  for done, strip in strips {
    invariant every room: Room {
      every bead: BeadId {
        (ends.get((room, bead)) else 0) == loose_ends(strips[..done], room, bead)
      }
    }

    ends.get_or_insert((strip.left, strip.to), 0) += 1
    ends.get_or_insert((strip.left, strip.from), 0) -= 1
    ends.get_or_insert((strip.right, strip.from), 0) += 1
    ends.get_or_insert((strip.right, strip.to), 0) -= 1
  }

  ends.any((_, count) => count != 0)
}

// The radius of a round bubble that holds so many puffs.
pub fn radius_of(puffs: Int) -> F64 { (F64(puffs) * puff_area / pi).sqrt() }

pub fn Foam.position(self, bead: BeadId) -> Point { @beads[bead].position }

// Adds a round bubble, which has to be clear of all the others.
pub fn Foam.blow(edit self, center: Point, puffs: Int) -> Room {
  require puffs > 0

  claim not (old @air).has(result) and @air.held_by(result) == puffs
  claim every other: Room {
    other == result or @air.held_by(other) == (old @air).held_by(other)
  }

  claim @air.blown == old @air.blown + puffs
  claim @has_all_of(old self)

  room = @air.add_room(puffs)
  radius = radius_of(puffs)
  count = (tau * radius / strip_length).to_int_clamped(8, 1000)
  @strips.append(ring(room, @beads.size, count))
  for i in 0..count {
    @beads.push(Bead { position: center + polar(radius, tau * F64(i) / F64(count)) })
  }

  room
}

// Whether every wall and room of `earlier` is still here, just as it was.
pub spec fn Foam.has_all_of(self, earlier: Foam) -> Bool {
  @strips.starts_with(earlier.strips)
    and @beads.size >= earlier.beads.size
    and identical(@beads[..earlier.beads.size], earlier.beads)
    and every room: Room {
      not earlier.air.has(room) or @air.held_by(room) == earlier.air.held_by(room)
    }
}

pub fn Foam.touches(self, strip: Strip, thorn: Point) -> Bool {
  distance_to_line(thorn, @position(strip.from), @position(strip.to)) <= thorn_reach
}

// Pops one wall that touches the thorn, if there is one. A wall is all the film between two rooms.
pub fn Foam.prick(edit self, thorn: Point) -> Pop? {
  // A wall pops only when it touches a thorn, and one that touches is never spared.
  claim (result is none) == (old @strips).all(strip => not (old self).touches(strip, thorn))
  claim if result is none { identical(self, old self) }
  claim if result is some(pop) {
    any strip in old @strips {
      strip.separates(pop.kept, pop.gone) and (old self).touches(strip, thorn)
    }
  }

  // Every other wall still stands, where it was.
  claim identical(@beads, old @beads)
  claim if result is some(pop) {
    @strips == (old @strips)
      .filter(strip => not strip.separates(pop.kept, pop.gone))
      .map(strip => strip.with_room(pop.gone, pop.kept))
  }

  // The merged room holds exactly the sum of its parts, and no other room gains or loses.
  claim if result is some(pop) {
    @air.held_by(pop.kept) == (old @air).held_by(pop.kept) + (old @air).held_by(pop.gone)
      and not @air.has(pop.gone)
  }

  claim if result is some(pop) {
    every other: Room {
      other == pop.kept or other == pop.gone or @air.held_by(other) == (old @air).held_by(other)
    }
  }

  claim @air.blown == old @air.blown

  // The pop is reported as it happened.
  claim if result is some(pop) {
    identical(pop.thorn, thorn)
      and pop.kept_puffs == (old @air).held_by(pop.kept)
      and pop.gone_puffs == (old @air).held_by(pop.gone)
  }

  pricked = try @strips.first_where(strip => @touches(strip, thorn))
  (kept, gone) = by_seniority(@air, pricked.left, pricked.right)
  film = @strips.filter(strip => strip.separates(kept, gone)).map(strip => @position(strip.from))
  (kept_puffs, gone_puffs) = (@air.held_by(kept), @air.held_by(gone))
  prove every room: Room {
    every bead: BeadId {
      loose_ends(with_rooms_joined(@strips, kept, gone), room, bead) == 0
    }
  } by {
    joining_adds_loose_ends(@strips, kept, gone, room, bead)
  }

  @strips = with_rooms_joined(@strips, kept, gone)
  @air.join(kept, gone)
  check_all_walled(@air, @strips)
  Pop { thorn, kept, gone, kept_puffs, gone_puffs, film }
}

// Puts first the room whose number lives on after a pop: the outside, or else the larger.
fn by_seniority(air: Air, a: Room, b: Room) -> (Room, Room) {
  is_a_senior = a == outside or (b != outside and air.held_by(a) >= air.held_by(b))
  if is_a_senior { (a, b) } else { (b, a) }
}

// The changes below reshape the walls. None of them moves any air.

pub fn Foam.move_beads(edit self, take beads: List<Bead>) {
  require beads.size == @beads.size

  claim identical(@air, old @air)

  @beads = beads
}

// Puts a bead in the middle of a strip, which makes two strips of it.
pub fn Foam.split(edit self, index: Size) {
  claim identical(@air, old @air)

  strip = @strips[index]
  bead = @add_bead(blend(@beads[strip.from], @beads[strip.to]))
  @strips[index] = Strip { ..strip, to: bead }
  @strips.push(Strip { ..strip, from: bead })
}

// Only beads that are close can be welded, so a weld never takes away more than a short strip.
pub spec fn Foam.can_weld(self, a: BeadId, b: BeadId) -> Bool {
  a < @beads.size and b < @beads.size and distance(@position(a), @position(b)) < strip_length
}

// Makes one bead of two. A strip that ran between them has shrunk to nothing.
pub fn Foam.weld(edit self, kept: BeadId, gone: BeadId, welded: Bead) {
  proved require @can_weld(kept, gone)

  claim identical(@air, old @air)
  claim every strip in old @strips {
    (strip.from == kept and strip.to == gone)
      or (strip.from == gone and strip.to == kept)
      or @strips.has(strip.with_bead(gone, kept))
  }

  @beads[kept] = welded
  prove every room: Room {
    every bead: BeadId {
      loose_ends(with_beads_welded(@strips, kept, gone), room, bead) == 0
    }
  } by {
    welding_adds_loose_ends(@strips, kept, gone, room, bead)
  }

  @strips = with_beads_welded(@strips, kept, gone)
  check_all_walled(@air, @strips)
}

// Makes one strip of two that lie on each other, with no room left between them.
pub fn Foam.fuse(edit self, hub: BeadId, first: Size, second: Size) {
  spec one = (old @strips)[first].leaving(hub)
  spec other = (old @strips)[second].leaving(hub)
  require @are_neighbors(hub, first, second)
  require @strips[first].leaving(hub).to == @strips[second].leaving(hub).to

  claim identical(@air, old @air)
  claim every i, strip in old @strips { i == first or i == second or @strips.has(strip) }

  // The rooms on either side of the pair are still kept apart, unless they're one and the same.
  claim if one.right != other.left { @strips.has(Strip { ..one, left: other.left }) }

  (a, b) = (@strips[first].leaving(hub), @strips[second].leaving(hub))
  _ = @strips.swap_remove(max(first, second))
  _ = @strips.swap_remove(min(first, second))
  prove every room: Room {
    every bead: BeadId {
      loose_ends(@strips, room, bead) + loose_ends([a, b], room, bead) == 0
    }
  }

  if b.left != a.right { @strips.push(Strip { ..a, left: b.left }) }
  check_all_walled(@air, @strips)
}

// Pulls two neighboring strips off a crowded bead, and on to a new one. The film that's drawn out
// behind them is a new wall, between the rooms on either side of the pair.
pub fn Foam.peel(edit self, hub: BeadId, first: Size, second: Size, peeled: Bead) {
  require @are_neighbors(hub, first, second)

  claim identical(@air, old @air)

  (a, b) = (@strips[first].leaving(hub), @strips[second].leaving(hub))
  bead = @add_bead(peeled)
  @strips[first] = Strip { ..a, from: bead }
  @strips[second] = Strip { ..b, from: bead }
  if b.left != a.right {
    @strips.push(Strip { from: hub, to: bead, left: b.left, right: a.right })
  }
}

// Whether two strips both leave `hub`, with one room on the left of the first and the right of the
// second.
pub fn Foam.are_neighbors(self, hub: BeadId, first: Size, second: Size) -> Bool {
  (a, b) = (@strips[first], @strips[second])
  first != second
    and a.ends_at(hub)
    and b.ends_at(hub)
    and a.leaving(hub).left == b.leaving(hub).right
}

// Drops the beads that no strip needs any more, and numbers the rest afresh.
pub fn Foam.sweep(edit self) {
  claim identical(@air, old @air) and @beads.size <= 2 * @strips.size

  // Every strip is still where it was, and moving as it was, between the same two rooms.
  claim @strips.size == (old @strips).size
  claim every i, strip in old @strips {
    identical(@beads[@strips[i].from], (old @beads)[strip.from])
      and identical(@beads[@strips[i].to], (old @beads)[strip.to])
      and @strips[i].left == strip.left
      and @strips[i].right == strip.right
  }

  used = beads_in_use(@strips)
  strips = @strips.map(strip => Strip {
    ..strip,
    from: number_in(used, strip.from),
    to: number_in(used, strip.to),
  })

  prove every room: Room {
    every bead: BeadId { loose_ends(strips, room, bead) == 0 }
  } by {
    renumbering_keeps_loose_ends(@strips, strips, room, used.get(bead) else @beads.size, bead)
  }

  @beads = used.map(bead => @beads[bead])
  @strips = strips
}

fn number_in(used: [BeadId], bead: BeadId) -> BeadId {
  used.find(bead) else panic("a strip's bead is always in use")
}

// The bead that's halfway between two others.
pub fn blend(a: Bead, b: Bead) -> Bead {
  Bead { position: halfway(a.position, b.position), velocity: halfway(a.velocity, b.velocity) }
}

// Uses a bead that no strip needs any more, if there is one.
fn Foam.add_bead(edit self, bead: Bead) -> BeadId {
  claim identical(@air, old @air) and @strips == old @strips and @beads.size >= (old @beads).size
  claim result < @beads.size and @strips.all(strip => not strip.ends_at(result))

  var is_used = List.filled(@beads.size, false)
  for done, strip in @strips {
    invariant every earlier in @strips[..done] { is_used[earlier.from] and is_used[earlier.to] }

    is_used[strip.from] = true
    is_used[strip.to] = true
  }

  if is_used.find(false) is some(spare) {
    @beads[spare] = bead
    return spare
  }

  @beads.push(bead)
  @beads.size - 1
}
