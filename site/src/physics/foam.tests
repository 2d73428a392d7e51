import ./geometry { point }

test "a new bubble is one wall between its room and the outside" {
  var foam = Foam()
  room = foam.blow(point(10.0, 20.0), 4)
  expect foam.air.held_by(room) == 4
  expect foam.strips.all(strip => strip.separates(room, outside))
}

// A bubble of 4 puffs has a radius of 59.7, and its first bead is straight to the right.
test "a thorn spares a wall that's just out of reach, from inside or outside" {
  var foam = Foam()
  _ = foam.blow(middle, 4)
  expect foam.prick(point(each(0.0, 52.0, 67.0), 0.0)) is none
}

test "a thorn that touches an outer wall lets that room's air out, and no other's" {
  var foam = Foam()
  (pricked, spared) = (foam.blow(middle, 4), foam.blow(point(200.0, 0.0), 2))
  thorn = point(each(53.0, 66.5), 0.0)
  pop = foam.prick(thorn) else panic("nothing popped")
  expect (pop.thorn, pop.kept, pop.gone) == (thorn, outside, pricked)
  expect (pop.kept_puffs, pop.gone_puffs, pop.film.size) == (0, 4, 26)
  expect (foam.air.held_by(outside), foam.air.rooms()) == (4, [spared])
  expect not foam.strips.is_empty() and foam.strips.all(strip => strip.borders(spared))
}

fn walls_between(foam: Foam, a: Room, b: Room) -> Int {
  foam.strips.count(strip => strip.separates(a, b))
}

// Two bubbles of 13 beads each, which are welded at the first's bead 0 and the second's bead 19.
fn welded_pair() -> Foam {
  var foam = Foam()
  _ = foam.blow(middle, 1)
  _ = foam.blow(point(60.0, 0.0), 1)
  foam.weld(0, 19, Bead { position: point(30.0, 0.0) })
  foam
}

test "splitting a strip puts a bead halfway along it, and welding takes it out again" {
  var foam = Foam()
  _ = foam.blow(middle, 1)
  foam.split(0)
  expect (foam.strips.size, foam.position(13)) == (14, halfway(foam.position(0), foam.position(1)))
  foam.weld(0, 13, foam.beads[0])
  expect foam.strips.size == 13
  foam.split(5)
  expect foam.beads.size == 14
}

test "peeling apart the bead where two bubbles meet draws out a wall between them" {
  var foam = welded_pair()
  foam.peel(0, 18, 0, Bead { position: point(30.0, 5.0) })
  expect walls_between(foam, 1, 2) == 1
  expect (walls_between(foam, 1, outside), walls_between(foam, 2, outside)) == (13, 13)
}

test "two outer walls that lie on each other fuse into a shared one" {
  var foam = welded_pair()
  foam.weld(1, 18, Bead { position: point(30.0, 14.0) })
  foam.fuse(0, 18, 0)
  expect walls_between(foam, 1, 2) == 1
  expect (walls_between(foam, 1, outside), walls_between(foam, 2, outside)) == (12, 12)
}

test "sweeping drops a burst bubble's beads, and leaves the other's wall as it was" {
  var foam = Foam()
  (_, _) = (foam.blow(middle, 4), foam.blow(point(200.0, 0.0), 1))
  expect foam.prick(point(60.0, 0.0)) is not none and foam.beads.size == 26 + 13
  wall = foam.strips.map(strip => (foam.position(strip.from), foam.position(strip.to)))
  foam.sweep()
  expect foam.beads.size == 13
  expect foam.strips.map(strip => (foam.position(strip.from), foam.position(strip.to))) == wall
}
