// One tick of the whole simulation.
import ./air { Room }
import ./clinging
import ./foam { Foam, Pop }
import ./geometry { Point }
import ./mending
import ./motion

// What happened in a tick, which the page makes seen and heard.
pub data News { pops: List<Pop> = [], has_stuck: Bool = false }

pub fn tick(edit foam: Foam, thorns: [Point]) -> News {
  // Air moves from one room to another only by a pop, and only a thorn makes one.
  claim if result.pops.is_empty() { identical(foam.air, old foam.air) }
  claim result.pops.all(pop => thorns.any(thorn => identical(thorn, pop.thorn)))
  claim foam.air.blown == old foam.air.blown

  // A room never leaks: until it's joined to another, it keeps all the air that it had.
  claim every room: Room {
    foam.air.held_by(room) >= (old foam.air).held_by(room)
      or result.pops.any(pop => pop.gone == room)
  }

  // Any wall that's pushed on to a thorn pops.
  claim is_clear_of(foam, thorns)

  motion.advance(edit foam)
  mending.mend(edit foam)
  has_stuck = clinging.cling(edit foam)
  News { has_stuck, pops: prick_with_each(edit foam, thorns) }
}

pub spec fn is_clear_of(foam: Foam, thorns: [Point]) -> Bool {
  every thorn in thorns {
    every strip in foam.strips { not foam.touches(strip, thorn) }
  }
}

fn prick_with_each(edit foam: Foam, thorns: [Point]) -> List<Pop> {
  var pops = List<Pop>(), done = 0
  while thorns.get(done) is some(thorn) {
    invariant is_clear_of(foam, thorns[..done])
    invariant every room: Room {
      foam.air.held_by(room) >= (old foam.air).held_by(room) or pops.any(pop => pop.gone == room)
    }

    // At a corner a thorn can touch several walls, and by the next tick it could be past them. So
    // it keeps its turn until it touches none.
    if foam.prick(thorn) is some(pop) { pops.push(pop) } else { done += 1 }
  }

  pops
}
