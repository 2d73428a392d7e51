// Says what it means for a room's walls to have no gap, and proves that two changes make none.
// Nothing here runs.
import ./air { Room }
import ./strip { BeadId, Strip, with_beads_welded, with_rooms_joined }

// Walk along a room's walls, keeping it on the left. This counts how many more times the walk
// arrives at a bead than it leaves, which is 0 at every bead if the walls have no gap.
pub spec fn loose_ends(strips: [Strip], room: Room, bead: BeadId) -> Int {
  strips.sum(strip => arrivals(strip, room, bead))
}

spec fn arrivals(strip: Strip, room: Room, bead: BeadId) -> Int {
  forward = one_if(strip.to == bead) - one_if(strip.from == bead)
  (if strip.left == room { forward } else { 0 }) - (if strip.right == room { forward } else { 0 })
}

spec fn one_if(condition: Bool) -> Int {
  if condition { 1 } else { 0 }
}

// A joined room has the loose ends of both its parts.
pub proof fn joining_adds_loose_ends(
  strips: [Strip],
  kept: Room,
  gone: Room,
  room: Room,
  bead: BeadId,
) {
  require kept != gone

  spec inherited = if room == kept { loose_ends(strips, gone, bead) } else { 0 }
  spec own = if room == gone { 0 } else { loose_ends(strips, room, bead) }
  claim loose_ends(with_rooms_joined(strips, kept, gone), room, bead) == own + inherited

  if strips.size > 0 {
    joining_adds_loose_ends(strips[..strips.size - 1], kept, gone, room, bead)
  }
}

// A welded bead has the loose ends of both its parts.
pub proof fn welding_adds_loose_ends(
  strips: [Strip],
  kept: BeadId,
  gone: BeadId,
  room: Room,
  bead: BeadId,
) {
  spec inherited = if bead == kept { loose_ends(strips, room, gone) } else { 0 }
  spec own = if bead == gone { 0 } else { loose_ends(strips, room, bead) }
  claim loose_ends(with_beads_welded(strips, kept, gone), room, bead) == own + inherited

  if strips.size > 0 {
    welding_adds_loose_ends(strips[..strips.size - 1], kept, gone, room, bead)
  }
}
