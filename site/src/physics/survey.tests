import ./foam { puff_area }
import ./geometry { middle, point }

// Room 1 has a radius of 59.7, and room 2 of 42.2.
fn two_bubbles() -> Foam {
  var foam = Foam()
  _ = foam.blow(middle, 4)
  _ = foam.blow(point(200.0, 100.0), 2)
  foam
}

test "a new bubble's area is close to that of its puffs" {
  foam = two_bubbles()
  measured = areas(foam, foam.beads.map(bead => bead.position))
  expect (measured[1] / puff_area).is_near(4.0, 0.05)
  expect (measured[2] / puff_area).is_near(2.0, 0.05)
}

test "a spot is in the room that's round it, even when it's level with a bead" {
  foam = two_bubbles()
  expect room_at(foam, each(middle, point(-55.0, 3.0), point(0.0, 55.0))) == 1
  expect room_at(foam, point(230.0, 100.0)) == 2
  expect room_at(foam, each(point(-70.0, 0.0), point(100.0, 100.0), point(50.0, 50.0))) == outside
}

expect clearance(two_bubbles(), point(70.0, 0.0)).is_near(10.3, 0.05)
expect Set.of(clusters(two_bubbles())).size == 2
expect degrees(two_bubbles()).all(degree => degree == 2)
