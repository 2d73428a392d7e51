import ../physics/geometry { distance, middle, point }

expect notch_toward(point(0.0, -50.0)) == 0
expect notch_toward(point(300.0, 4.0)) == 18
expect notch_toward(point(-100.0, -100.0)) == 63
expect turned(0, -1) == 71 and turned(71, 1) == 0

test "every notch is found again from its own angle" (notch: Notch) {
  expect notch_toward(polar(100.0, angle_of(notch))) == notch
}

// The radii are 59.7 and 29.9, and the walls cling when they're about 6 apart.
test "a bubble lands where it meets the cluster, or in the middle of an empty frame" {
  var foam = Foam()
  expect landing_distance(foam, 18, 1) == 0.0
  _ = foam.blow(middle, 4)
  expect landing_distance(foam, 18, 1).is_near(95.6, 0.1)
  expect distance(launch_point(foam, 400.0, 18, 1), point(358.1, 0.0)) < 0.1
}

test "a bubble never starts inside a cluster that has reached the rim" {
  var foam = Foam()
  _ = foam.blow(point(380.0, 0.0), 6)
  start = launch_point(foam, 400.0, each(16, 18, 20), 3)
  expect survey.room_at(foam, start) == 0 and survey.clearance(foam, start) > radius_of(3)
}

test "a thorn is in the way only if the bubble would meet it before the cluster" {
  var foam = Foam()
  _ = foam.blow(middle, 4)
  move = Move { notch: 18, puffs: 1 }
  expect bursting_distance(foam, 400.0, [point(200.0, 0.0)], move)?.is_near(237.9, 0.1) == true
  expect bursting_distance(foam, 400.0, [each(point(200.0, 38.0), point(40.0, 0.0))], move) is none
}
