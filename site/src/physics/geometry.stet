// Points on the flat of the frame. The frame's middle is at (0, 0), and y points down.
import vectors { Vec2 }

pub type Point = Vec2<F64>

pub const middle = point(0.0, 0.0)

pub fn point(x: F64, y: F64) -> Point { Vec2 { x, y } }

// The point at a distance from the middle, and at an angle in radians clockwise from the right.
pub fn polar(distance: F64, angle: F64) -> Point { point(angle.cos(), angle.sin()) * distance }

pub fn distance(a: Point, b: Point) -> F64 { (a - b).length_squared().sqrt() }

pub fn halfway(a: Point, b: Point) -> Point { (a + b) * 0.5 }

// The same direction, but no longer than `limit`.
pub fn limited(vector: Point, limit: F64) -> Point {
  length = vector.length_squared().sqrt()
  if length > limit { vector * (limit / length) } else { vector }
}

// How far `spot` is from the nearest point of the straight line between `from` and `to`.
pub fn distance_to_line(spot: Point, from: Point, to: Point) -> F64 {
  along = to - from
  if along.length_squared() == 0.0 { return distance(spot, from) }
  share = ((spot - from).dot(along) / along.length_squared()).clamp(0.0, 1.0)
  distance(spot, from + along * share)
}

expect distance_to_line(point(2.0, 3.0), middle, point(10.0, 0.0)) == 3.0
expect distance_to_line(point(13.0, 4.0), middle, point(10.0, 0.0)) == 5.0
expect distance_to_line(point(-3.0, -4.0), middle, point(10.0, 0.0)) == 5.0
expect distance_to_line(point(3.0, 4.0), middle, middle) == 5.0
expect limited(point(6.0, 8.0), 5.0) == point(3.0, 4.0)
expect limited(point(6.0, 8.0), 50.0) == point(6.0, 8.0)
