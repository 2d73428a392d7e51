import ../physics/soap

test "each half of a double bubble is one loop with two corners" {
  var foam = Foam()
  _ = foam.blow(middle, 4)
  _ = foam.blow(point(200.0, 0.0), 4)
  for _ in 0..500 { _ = soap.tick(edit foam, []) }
  shapes = outlines(foam)
  expect shapes.map(shape => (shape.room, shape.puffs, shape.loops.size)) == [(1, 4, 1), (2, 4, 1)]
  expect shapes.all(shape => shape.loops[0].count(node => node.is_corner) == 2)
  expect shapes[0].center.x.is_near(-44.7, 1.5) and shapes[1].center.x.is_near(44.7, 1.5)
}

expect clear_of(point(50.0, 0.0), middle, 20.0) == point(50.0, 0.0)
expect clear_of(middle, middle, 20.0) == point(0.0, -20.0)
