// Whether the air could still add up to a room of the size that's wanted.
import ../physics/air { Air, Room, outside }
import ../physics/foam { Pop }
import ../physics/popping { is_air_summed, room_after, sum_of_parts }

// Whether some choice of rooms, even none, plus up to `breath` more puffs, makes just `wanted`.
pub spec fn adds_up(air: Air, breath: Int, wanted: Int) -> Bool {
  adds_up_below(air, air.puffs.size, breath, wanted)
}

// The same, choosing only rooms whose numbers are below `end`. Each is either left out or taken.
spec fn adds_up_below(air: Air, end: Int, breath: Int, wanted: Int) -> Bool {
  claim if result { wanted >= 0 }

  if end <= 1 { return 0 <= wanted <= breath }
  adds_up_below(air, end - 1, breath, wanted)
    or adds_up_below(air, end - 1, breath, wanted - (air.puffs.get(end - 1) else 0))
}

pub fn can_add_up(air: Air, breath: Int, wanted: Int) -> Bool {
  claim result == adds_up(air, breath, wanted)

  if wanted < 0 { return false }

  // Which totals can be made, from the breath and the rooms so far.
  var can_make = List.filled_by(wanted + 1, total => total <= breath)
  for room in 1..air.puffs.size {
    invariant every total in 0..=wanted {
      can_make[total] == adds_up_below(air, room, breath, total)
    }

    held = air.puffs[room]
    can_make = List.filled_by(
      wanted + 1,
      total => can_make[total] or (total >= held and can_make[total - held]),
    )
  }

  can_make[wanted]
}

// The rest are the steps by which game.stet proves that sums which don't come out never will.

pub proof fn one_room_adds_up(air: Air, room: Room, breath: Int) {
  require room != outside and breath >= 0

  claim adds_up(air, breath, air.held_by(room))

  one_room_below(air, air.puffs.size, room, breath)
}

proof fn one_room_below(air: Air, end: Int, room: Room, breath: Int) {
  require room != outside and breath >= 0

  claim adds_up_below(air, end, breath, 0)
  claim if room < end { adds_up_below(air, end, breath, air.held_by(room)) }

  if end > 1 { one_room_below(air, end - 1, room, breath) }
}

// A sum that comes out after a bubble came out before it, with that bubble or without.
pub proof fn blowing_adds_one_room(before: Air, after: Air, blown: Room, breath: Int, wanted: Int) {
  require before.held_by(blown) == 0
  require every other: Room {
    other == blown or after.held_by(other) == before.held_by(other)
  }

  claim if adds_up(after, breath, wanted) {
    adds_up(before, breath, wanted) or adds_up(before, breath, wanted - after.held_by(blown))
  }

  spec end = max(before.puffs.size, after.puffs.size)
  one_more_below(before, after, blown, end, breath, wanted)

  // The bubble may have taken a new number, so both are counted up to the same one.
  spare_numbers_add_nothing(after, end, breath, wanted)
  spare_numbers_add_nothing(before, end, breath, wanted)
  spare_numbers_add_nothing(before, end, breath, wanted - after.held_by(blown))
}

proof fn one_more_below(before: Air, after: Air, blown: Room, end: Int, breath: Int, wanted: Int) {
  require before.held_by(blown) == 0
  require every other: Room {
    other == blown or after.held_by(other) == before.held_by(other)
  }

  claim if adds_up_below(after, end, breath, wanted) {
    adds_up_below(before, end, breath, wanted)
      or (blown < end and adds_up_below(before, end, breath, wanted - after.held_by(blown)))
  }

  if end > 1 {
    one_more_below(before, after, blown, end - 1, breath, wanted)
    one_more_below(
      before,
      after,
      blown,
      end - 1,
      breath,
      wanted - (after.puffs.get(end - 1) else 0),
    )
  }
}

proof fn spare_numbers_add_nothing(air: Air, end: Int, breath: Int, wanted: Int) {
  require end >= air.puffs.size

  claim adds_up_below(air, end, breath, wanted) == adds_up(air, breath, wanted)

  if end > air.puffs.size { spare_numbers_add_nothing(air, end - 1, breath, wanted) }
}

// Puffs that have been blown could have been counted as breath.
pub proof fn breath_covers(air: Air, end: Int, breath: Int, puffs: Int, wanted: Int) {
  require puffs >= 0

  claim if adds_up_below(air, end, breath - puffs, wanted)
      or adds_up_below(air, end, breath - puffs, wanted - puffs) {
    adds_up_below(air, end, breath, wanted)
  }

  if end > 1 {
    breath_covers(air, end - 1, breath, puffs, wanted)
    breath_covers(air, end - 1, breath, puffs, wanted - (air.puffs.get(end - 1) else 0))
  }
}

// A sum that comes out after some pops came out before them, by choosing the parts of its rooms.
pub proof fn pops_add_no_sum(before: Air, pops: [Pop], after: Air, breath: Int, wanted: Int) {
  require is_air_summed(before, pops, after) and room_after(pops, outside) == outside

  claim if adds_up(after, breath, wanted) { adds_up(before, breath, wanted) }

  rooms_are_their_parts(before, pops, after, after.puffs.size, breath, wanted)
  parts_can_be_chosen(before, before.puffs.size, pops, after.puffs.size, breath, wanted)
}

// Like `adds_up_below`, for the rooms that the pops make of these parts.
spec fn parts_add_up(parts: [Int], pops: [Pop], end: Size, breath: Int, wanted: Int) -> Bool {
  if end <= 1 { return 0 <= wanted <= breath }
  parts_add_up(parts, pops, end - 1, breath, wanted)
    or parts_add_up(parts, pops, end - 1, breath, wanted - sum_of_parts(parts, pops, end - 1))
}

proof fn rooms_are_their_parts(
  before: Air,
  pops: [Pop],
  after: Air,
  end: Size,
  breath: Int,
  wanted: Int,
) {
  require is_air_summed(before, pops, after)

  claim adds_up_below(after, end, breath, wanted)
    == parts_add_up(before.puffs, pops, end, breath, wanted)

  if end > 1 {
    rooms_are_their_parts(before, pops, after, end - 1, breath, wanted)
    rooms_are_their_parts(before, pops, after, end - 1, breath, wanted - after.held_by(end - 1))
  }
}

proof fn parts_can_be_chosen(
  air: Air,
  count: Size,
  pops: [Pop],
  end: Size,
  breath: Int,
  wanted: Int,
) {
  require count <= air.puffs.size and room_after(pops, outside) == outside

  claim if parts_add_up(air.puffs[..count], pops, end, breath, wanted) {
    adds_up_below(air, count, breath, wanted)
  }

  last_part_is_taken_or_not(air.puffs[..count], pops, end, breath, wanted)
  if count > 0 {
    parts_can_be_chosen(air, count - 1, pops, end, breath, wanted)
    parts_can_be_chosen(air, count - 1, pops, end, breath, wanted - air.puffs[count - 1])
  }
}

proof fn last_part_is_taken_or_not(parts: [Int], pops: [Pop], end: Size, breath: Int, wanted: Int) {
  claim if parts_add_up(parts, pops, end, breath, wanted) {
    if parts.last() is some(last) {
      parts_add_up(parts[..parts.size - 1], pops, end, breath, wanted)
        or (outside < room_after(pops, parts.size - 1) < end
          and parts_add_up(parts[..parts.size - 1], pops, end, breath, wanted - last))
    } else {
      0 <= wanted <= breath
    }
  }

  if end > 1 {
    last_part_is_taken_or_not(parts, pops, end - 1, breath, wanted)
    last_part_is_taken_or_not(
      parts,
      pops,
      end - 1,
      breath,
      wanted - sum_of_parts(parts, pops, end - 1),
    )
  }
}
