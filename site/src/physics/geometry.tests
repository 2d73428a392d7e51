// The proofs about thorns stop at this distance, so it's compared with a plain search.
test "the distance to a line is that to the nearest of many points along it" (
  a: (i8, i8),
  b: (i8, i8),
  c: (i8, i8),
) {
  [spot, from, to] = [a, b, c].map(((x, y)) => point(F64(x), F64(y)) * 0.1) else return
  nearest = List.filled_by(1001, i => distance(spot, from.mix(to, F64(i) / 1000.0))).min()
  expect nearest?.is_near(distance_to_line(spot, from, to), 0.02) == true
}

expect distance(point(1.0, -2.0), point(4.0, 2.0)) == 5.0
