test "a joined room holds the sum of its parts, and its neighbor is left alone" {
  var air = Air()
  (first, second, third) = (air.add_room(3), air.add_room(5), air.add_room(1))
  air.join(third, first)
  expect (air.held_by(third), air.held_by(second)) == (4, 5)
  expect air.rooms() == [second, third]
}

test "air that's let out is counted as the outside's" {
  var air = Air()
  (first, _) = (air.add_room(3), air.add_room(5))
  air.join(outside, first)
  expect (air.held_by(outside), air.enclosed(), air.blown) == (3, 5, 8)
}

test "the number of a room that has gone is used again" {
  var air = Air()
  (first, second) = (air.add_room(3), air.add_room(5))
  air.join(second, first)
  expect air.add_room(2) == first
}
