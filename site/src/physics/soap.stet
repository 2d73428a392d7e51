// One tick of the whole simulation.
import ./air { Room, outside }
import ./clinging
import ./foam { Foam, Pop }
import ./geometry { Point }
import ./mending
import ./motion
import ./popping {
  are_on_thorns, do_other_walls_stand, is_air_summed, is_clear_of, room_after, sum_of_parts,
}

// What happened in a tick, which the page makes seen and heard.
pub data News { pops: List<Pop> = [], has_stuck: Bool = false }

// Whether the pops joined a room to the outside, perhaps by way of its neighbors.
pub fn News.lets_out(self, room: Room) -> Bool {
  claim result == (room != outside and room_after(@pops, room) == outside)

  var whole = room
  for pop in @pops {
    if pop.gone == whole { whole = pop.kept }
  }

  room != outside and whole == outside
}

pub fn tick(edit foam: Foam, thorns: [Point]) -> News {
  claim is_lawful_tick(old foam, thorns, result.pops, foam)

  // The outside is never swallowed by a room.
  claim room_after(result.pops, outside) == outside

  // These are steps for the game's proofs.
  claim foam.air.blown == old foam.air.blown
  claim if result.pops.is_empty() {
    identical(foam.air, old foam.air) and foam.beads.size <= 2 * foam.strips.size
  }

  has_stuck = relax(edit foam)
  News { has_stuck, pops: prick_with_each(edit foam, thorns) }
}

// In a tick the walls move, and then those that touch a thorn pop, and nothing else happens.
pub spec fn is_lawful_tick(before: Foam, thorns: [Point], pops: [Pop], after: Foam) -> Bool {
  are_on_thorns(relaxed(before), pops, thorns)
    and is_clear_of(after, thorns)
    and do_other_walls_stand(relaxed(before), pops, after)
    and is_air_summed(before.air, pops, after.air)
}

// The foam halfway through a tick, when its walls have moved and no thorn has had its turn.
spec fn relaxed(foam: Foam) -> Foam {
  var moved = foam
  _ = relax(edit moved)
  moved
}

// Moves the walls. Returns true if two of them stuck together.
fn relax(edit foam: Foam) -> Bool {
  claim identical(foam.air, old foam.air) and foam.beads.size <= 2 * foam.strips.size

  // A wall can only shrink away a few short strips at a time, and nothing pops here.
  claim Foam.weld.calls.size <= 9
  claim never uses Foam.prick

  motion.advance(edit foam)
  mending.mend(edit foam)
  has_stuck = clinging.cling(edit foam)

  // A wall that's gone leaves its beads behind. A few are handy, but each is work in every tick.
  if foam.beads.size > 2 * foam.strips.size { foam.sweep() }
  has_stuck
}

fn prick_with_each(edit foam: Foam, thorns: [Point]) -> List<Pop> {
  claim are_on_thorns(old foam, result, thorns) and is_clear_of(foam, thorns)
  claim do_other_walls_stand(old foam, result, foam)
  claim is_air_summed(old foam.air, result, foam.air)
  claim if result.is_empty() { identical(foam, old foam) }
  claim foam.air.blown == old foam.air.blown and room_after(result, outside) == outside

  proof popping.no_pops_move_no_air(foam.air)
  var pops = List<Pop>(), done = 0
  while thorns.get(done) is some(thorn) {
    invariant are_on_thorns(old foam, pops, thorns) and is_clear_of(foam, thorns[..done])
    invariant do_other_walls_stand(old foam, pops, foam)
    invariant is_air_summed(old foam.air, pops, foam.air) and room_after(pops, outside) == outside

    // At a corner a thorn can touch several walls, and by the next tick it could be past them. So
    // it keeps its turn until it touches none.
    pop = foam.prick(thorn) else {
      done += 1
      continue
    }

    proof popping.pop_takes_one_wall(old foam.strips, pops, pop)
    prove every room: Room {
      foam.air.held_by(room) == sum_of_parts(old foam.air.puffs, pops + [pop], room)
    } by {
      popping.pop_adds_parts(old foam.air.puffs, pops, pop, room)
    }

    pops.push(pop)
  }

  pops
}
