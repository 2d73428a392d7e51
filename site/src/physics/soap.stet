// One tick of the whole simulation.
import ./air { Room }
import ./clinging
import ./foam { Foam, Pop }
import ./geometry { Point }
import ./mending
import ./motion

// What happened in a tick, which the page makes seen and heard.
pub data News { pops: List<Pop> = [], has_stuck: Bool = false }

pub fn tick(edit foam: Foam, thorns: [Point]) -> News {
  // Air moves from one room to another only by a pop, and only a thorn makes one.
  claim if result.pops.is_empty() { identical(foam.air, old foam.air) }
  claim result.pops.all(pop => thorns.any(thorn => identical(thorn, pop.thorn)))
  claim foam.air.blown == old foam.air.blown

  // A room never leaks: until it's joined to another, it keeps all the air that it had.
  claim every room: Room {
    foam.air.held_by(room) >= (old foam.air).held_by(room)
      or result.pops.any(pop => pop.gone == room)
  }

  motion.advance(edit foam)
  mending.mend(edit foam)
  var news = News { has_stuck: clinging.cling(edit foam) }
  for thorn in thorns {
    if foam.prick(thorn) is some(pop) { news.pops.push(pop) }
  }

  news
}
