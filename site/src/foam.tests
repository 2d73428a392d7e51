import ./geometry { point }

test "a new bubble is one wall between its room and the outside" {
  var foam = Foam()
  room = foam.blow(point(10.0, 20.0), 4)
  expect foam.air.held_by(room) == 4
  expect foam.strips.all(strip => strip.separates(room, outside))
}

// A bubble of 4 puffs has a radius of 59.7, and its first bead is straight to the right.
test "a thorn spares a wall that's just out of reach, from inside or outside" {
  var foam = Foam()
  _ = foam.blow(middle, 4)
  expect foam.prick(point(each(0.0, 52.0, 67.0), 0.0)) is none
}

test "a thorn that touches an outer wall lets that room's air out, and no other's" {
  var foam = Foam()
  (pricked, spared) = (foam.blow(middle, 4), foam.blow(point(200.0, 0.0), 2))
  thorn = point(each(53.0, 66.5), 0.0)
  expect foam.prick(thorn) == Pop { thorn, kept: outside, gone: pricked }
  expect (foam.air.held_by(outside), foam.air.rooms()) == (4, [spared])
  expect not foam.strips.is_empty() and foam.strips.all(strip => strip.borders(spared))
}
