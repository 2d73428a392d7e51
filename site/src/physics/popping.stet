// Says what a tick's pops may do to a foam, however many there are. Nothing here runs.
import ./air { Air, Room }
import ./foam { Foam, Pop, thorn_reach }
import ./geometry { Point, distance_to_line }
import ./strip { Strip }

// The room that `room` is a part of, after these pops.
pub spec fn room_after(pops: [Pop], room: Room) -> Room {
  last = pops.last() else return room
  earlier = room_after(pops[..pops.size - 1], room)
  if earlier == last.gone { last.kept } else { earlier }
}

// Each room holds exactly the sum of its parts. A room that no pop joined is its own only part.
pub spec fn is_air_summed(before: Air, pops: [Pop], after: Air) -> Bool {
  every room: Room {
    after.held_by(room) == sum_of_parts(before.puffs, pops, room)
  }
}

pub spec fn sum_of_parts(puffs: [Int], pops: [Pop], room: Room) -> Int {
  last = puffs.last() else return 0
  sum_of_parts(puffs[..puffs.size - 1], pops, room)
    + if room_after(pops, puffs.size - 1) == room { last } else { 0 }
}

// Every wall that didn't pop is still there, in the same place, and there's no new one.
pub spec fn do_other_walls_stand(before: Foam, pops: [Pop], after: Foam) -> Bool {
  after.strips == left_standing(before.strips, pops) and identical(after.beads, before.beads)
}

// The film that still has a different room on each side, after these pops.
pub spec fn left_standing(strips: [Strip], pops: [Pop]) -> [Strip] {
  strips
    .filter(strip => room_after(pops, strip.left) != room_after(pops, strip.right))
    .map(strip => Strip {
      ..strip,
      left: room_after(pops, strip.left),
      right: room_after(pops, strip.right),
    })
}

// Each pop is of a wall that was still standing, and that touched one of the thorns.
pub spec fn are_on_thorns(before: Foam, pops: [Pop], thorns: [Point]) -> Bool {
  every i, pop in pops {
    thorns.any(thorn => identical(thorn, pop.thorn))
      and any strip in left_standing(before.strips, pops[..i]) {
        strip.separates(pop.kept, pop.gone) and is_on_thorn(before, strip, pop.thorn)
      }
  }
}

// No wall touches any of the thorns.
pub spec fn is_clear_of(foam: Foam, thorns: [Point]) -> Bool {
  every thorn in thorns {
    every strip in foam.strips { not is_on_thorn(foam, strip, thorn) }
  }
}

spec fn is_on_thorn(foam: Foam, strip: Strip, thorn: Point) -> Bool {
  from = foam.beads.get(strip.from) else return false
  to = foam.beads.get(strip.to) else return false
  distance_to_line(thorn, from.position, to.position) <= thorn_reach
}

// The rest are the steps by which soap.stet proves these, one pop at a time.

pub proof fn no_pops_move_no_air(air: Air) {
  claim is_air_summed(air, [], air)

  prove every room: Room { air.held_by(room) == sum_of_parts(air.puffs, [], room) } by {
    own_only_part(air.puffs, room)
  }
}

proof fn own_only_part(puffs: [Int], room: Room) {
  claim sum_of_parts(puffs, [], room) == (puffs.get(room) else 0)

  if puffs.size > 0 { own_only_part(puffs[..puffs.size - 1], room) }
}

// One more pop adds the parts of one room to those of another.
pub proof fn pop_adds_parts(puffs: [Int], pops: [Pop], pop: Pop, room: Room) {
  require pop.kept != pop.gone

  spec inherited = if room == pop.kept { sum_of_parts(puffs, pops, pop.gone) } else { 0 }
  spec own = if room == pop.gone { 0 } else { sum_of_parts(puffs, pops, room) }
  claim sum_of_parts(puffs, pops + [pop], room) == own + inherited

  if puffs.size > 0 { pop_adds_parts(puffs[..puffs.size - 1], pops, pop, room) }
}

// One more pop takes away just the film between its two rooms.
pub proof fn pop_takes_one_wall(strips: [Strip], pops: [Pop], pop: Pop) {
  claim left_standing(strips, pops + [pop])
    == left_standing(strips, pops)
      .filter(strip => not strip.separates(pop.kept, pop.gone))
      .map(strip => strip.with_room(pop.gone, pop.kept))

  if strips.size > 0 { pop_takes_one_wall(strips[..strips.size - 1], pops, pop) }
}

// A room holds at least the air of any two of its parts.
pub proof fn parts_add_up(puffs: [Int], pops: [Pop], a: Room, b: Room) {
  require puffs.all(held => held >= 0)

  claim if a != b and room_after(pops, a) == room_after(pops, b) {
    sum_of_parts(puffs, pops, room_after(pops, a)) >= (puffs.get(a) else 0) + (puffs.get(b) else 0)
  }

  if puffs.size > 0 { parts_add_up(puffs[..puffs.size - 1], pops, a, b) }
}
