// Says what it means for a room's walls to have no gap, and proves that three changes make none.
// Nothing here runs.
import ./air { Room }
import ./strip { BeadId, Strip, with_beads_welded, with_rooms_joined }

// Walk along a room's walls, keeping it on the left. This counts how many more times the walk
// arrives at a bead than it leaves, which is 0 at every bead if the walls have no gap.
pub spec fn loose_ends(strips: [Strip], room: Room, bead: BeadId) -> Int {
  strips.sum(strip => arrivals(strip, room, bead))
}

spec fn arrivals(strip: Strip, room: Room, bead: BeadId) -> Int {
  forward = one_if(strip.to == bead) - one_if(strip.from == bead)
  (if strip.left == room { forward } else { 0 }) - (if strip.right == room { forward } else { 0 })
}

spec fn one_if(condition: Bool) -> Int {
  if condition { 1 } else { 0 }
}

// A joined room has the loose ends of both its parts.
pub proof fn joining_adds_loose_ends(
  strips: [Strip],
  kept: Room,
  gone: Room,
  room: Room,
  bead: BeadId,
) {
  require kept != gone

  spec inherited = if room == kept { loose_ends(strips, gone, bead) } else { 0 }
  spec own = if room == gone { 0 } else { loose_ends(strips, room, bead) }
  claim loose_ends(with_rooms_joined(strips, kept, gone), room, bead) == own + inherited

  if strips.size > 0 {
    joining_adds_loose_ends(strips[..strips.size - 1], kept, gone, room, bead)
  }
}

// A welded bead has the loose ends of both its parts.
pub proof fn welding_adds_loose_ends(
  strips: [Strip],
  kept: BeadId,
  gone: BeadId,
  room: Room,
  bead: BeadId,
) {
  spec inherited = if bead == kept { loose_ends(strips, room, gone) } else { 0 }
  spec own = if bead == gone { 0 } else { loose_ends(strips, room, bead) }
  claim loose_ends(with_beads_welded(strips, kept, gone), room, bead) == own + inherited

  if strips.size > 0 {
    welding_adds_loose_ends(strips[..strips.size - 1], kept, gone, room, bead)
  }
}

// A bead that's given a new number has the loose ends that it had.
pub proof fn renumbering_keeps_loose_ends(
  before: [Strip],
  after: [Strip],
  room: Room,
  old_number: BeadId,
  new_number: BeadId,
) {
  require after.size == before.size
  require every i, strip in before {
    after[i].left == strip.left
      and after[i].right == strip.right
      and (after[i].from == new_number) == (strip.from == old_number)
      and (after[i].to == new_number) == (strip.to == old_number)
  }

  claim loose_ends(after, room, new_number) == loose_ends(before, room, old_number)

  if before.size > 0 {
    renumbering_keeps_loose_ends(
      before[..before.size - 1],
      after[..after.size - 1],
      room,
      old_number,
      new_number,
    )
  }
}
