// A wall is drawn out of short, straight strips of film, which are strung between beads.
import json { Json }
import ./air { Room, outside }
import ./closure { loose_ends }

// A bead is known by its number.
pub type BeadId = Size

// `left` is the room on one's left when going from `from` to `to`, if y is taken to point up.
pub data Strip is Json { from: BeadId, to: BeadId, left: Room, right: Room }

// The same strip, described from its other end.
pub fn Strip.reversed(self) -> Strip { Strip { from: @to, to: @from, left: @right, right: @left } }

pub fn Strip.borders(self, room: Room) -> Bool { @left == room or @right == room }

pub fn Strip.separates(self, a: Room, b: Room) -> Bool {
  (@left == a and @right == b) or (@left == b and @right == a)
}

// The same strip, once the room `gone` has become part of `kept`.
pub fn Strip.with_room(self, gone: Room, kept: Room) -> Strip {
  left = if @left == gone { kept } else { @left }
  right = if @right == gone { kept } else { @right }
  Strip { ..self, left, right }
}

// The same strip, once the bead `gone` has been replaced by `kept`.
pub fn Strip.with_bead(self, gone: BeadId, kept: BeadId) -> Strip {
  from = if @from == gone { kept } else { @from }
  to = if @to == gone { kept } else { @to }
  Strip { ..self, from, to }
}

pub fn Strip.ends_at(self, bead: BeadId) -> Bool { @from == bead or @to == bead }

// The same strip, described from its end at `bead`.
pub fn Strip.leaving(self, bead: BeadId) -> Strip {
  if @from == bead { self } else { @reversed() }
}

// The strips that are left once the room `gone` has become part of `kept`.
pub fn with_rooms_joined(strips: [Strip], kept: Room, gone: Room) -> List<Strip> {
  strips.filter(strip => not strip.separates(kept, gone)).map(strip => strip.with_room(gone, kept))
}

// The strips that are left once the bead `gone` has been welded to `kept`.
pub fn with_beads_welded(strips: [Strip], kept: BeadId, gone: BeadId) -> List<Strip> {
  strips.map(strip => strip.with_bead(gone, kept)).filter(strip => strip.from != strip.to)
}

// The beads that these strips end at, once each.
pub fn beads_in_use(strips: [Strip]) -> List<BeadId> {
  claim result.size <= 2 * strips.size
  claim every strip in strips { result.has(strip.from) and result.has(strip.to) }
  claim every bead in result { strips.any(strip => strip.ends_at(bead)) }
  claim every i, bead in result { not result[..i].has(bead) }

  var used = List<BeadId>()
  for strip in strips {
    if not used.has(strip.from) { used.push(strip.from) }
    if not used.has(strip.to) { used.push(strip.to) }
  }

  used
}

// The wall of a lone bubble, through `count` beads whose numbers start at `first`.
pub fn ring(inside: Room, first: BeadId, count: Size) -> List<Strip> {
  require count > 1

  claim result.size == count
  claim every strip in result {
    strip.from != strip.to and strip.from < first + count and strip.to < first + count
  }

  claim result.all(strip => strip.left == inside and strip.right == outside)
  claim every room: Room {
    every bead: BeadId { loose_ends(result, room, bead) == 0 }
  }

  var strips = List<Strip>()
  for i in 0..count - 1 {
    // The strips so far have the same two loose ends as one strip across all of them.
    invariant every room: Room {
      every bead: BeadId {
        loose_ends(strips, room, bead) == loose_ends(
          [Strip { from: first, to: first + i, left: inside, right: outside }],
          room,
          bead,
        )
      }
    }

    strips.push(Strip { from: first + i, to: first + i + 1, left: inside, right: outside })
  }

  strips.push(Strip { from: first + count - 1, to: first, left: inside, right: outside })
  strips
}
