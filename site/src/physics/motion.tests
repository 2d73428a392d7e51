import ./foam { puff_area, radius_of }
import ./geometry { distance, point }

test "a bubble drifts to the middle of the frame, and rests there with the area of its puffs" {
  var foam = Foam()
  puffs = each(1, 6)
  room = foam.blow(point(300.0, -200.0), puffs)
  for _ in 0..500 { advance(edit foam) }
  positions = foam.beads.map(bead => bead.position)
  expect (survey.areas(foam, positions)[room] / puff_area).is_near(F64(puffs), 0.01)
  expect positions.all(position => distance(position, middle).is_near(radius_of(puffs), 1.0))
  expect agitation(foam) < 0.01
}

test "a squashed bubble springs back to a circle" {
  var foam = Foam()
  _ = foam.blow(middle, 4)
  foam.move_beads(foam.beads.map(bead => Bead { position: bead.position * point(1.25, 0.8) }))
  for _ in 0..10 { advance(edit foam) }
  expect agitation(foam) > 0.1
  for _ in 0..300 { advance(edit foam) }
  expect foam.beads.all(bead => distance(bead.position, middle).is_near(radius_of(4), 1.0))
}

test "however hard a bubble is flung, no bead jumps as far as a thorn reaches" {
  var flung = Foam()
  _ = flung.blow(middle, 4)
  flung.move_beads(flung.beads.map(bead => Bead { ..bead, velocity: point(80.0, -60.0) }))
  before = copy flung
  advance(edit flung)
  for i, bead in flung.beads {
    expect distance(bead.position, before.position(i)).is_near(3.5, 0.001)
  }
}
