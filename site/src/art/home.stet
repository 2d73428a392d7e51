// Furnishes a finished room. The furniture is made for the doll, so a larger room holds more of it.
import browser
import ../physics/foam { radius_of }
import ../physics/geometry { Point, middle, point }
import ../rules/level { Decor }
import ./drawing {
  Pen, eased, fill_circle, fill_glow, fill_oval, fill_shape, stroke, stroke_shape, trace_lines,
  trace_loops,
}
import ./furniture { Piece }
import ./outline { Outline }

// How far below the room's center its floor is, as a share of its radius.
const floor_depth = 0.45
const piece_spacing = 54.0

// Where the doll stands, once she has moved in.
pub fn hearth(room: Outline) -> Point {
  room.center + point(0.0, radius_of(room.puffs) * floor_depth - 8.0)
}

// `age` is the number of seconds since the room was finished.
pub fn draw(pen: Pen, room: Outline, decor: Decor, age: F64) {
  radius = radius_of(room.puffs)
  (floor, bulb) = (radius * floor_depth, point(0.0, -radius * 0.55))
  pen.save()
  trace_loops(pen, room.loops)
  pen.clip()
  pen.translate(room.center.x, room.center.y)
  pen.global_alpha = eased(age / 0.9)
  draw_wallpaper(pen, radius * 2.0, decor.hue)
  fill_glow(pen, bulb, radius * 1.1, "42 100% 80%", 0.6)
  draw_floor(pen, radius * 2.0, floor)
  for side in [-1.0, 1.0] {
    draw_window(pen, point(side * radius * 0.46, -radius * 0.28), radius / 125.0)
  }

  draw_furniture(pen, decor.furniture, floor + 7.0, age)
  draw_lamp(pen, bulb, radius)
  pen.restore()
}

fn draw_wallpaper(pen: Pen, reach: F64, hue: F64) {
  fill_circle(pen, middle, reach, "hsl({hue} 36% 58%)")
  pen.begin_path()
  stripes = (reach / 16.0).to_int_clamped(0, 100)
  for i in -stripes..=stripes { pen.rect(F64(i) * 16.0 - 3.0, -reach, 6, reach * 2.0) }
  pen.fill_style = "hsl({hue} 40% 63%)"
  pen.fill()
}

fn draw_floor(pen: Pen, reach: F64, floor: F64) {
  pen.fill_style = "#a8703f"
  pen.fill_rect(-reach, floor, reach * 2.0, reach)
  for board in -12..=12 {
    trace_lines(pen, [point(F64(board) * 20.0, floor), point(F64(board) * 60.0, floor + 200.0)])
    stroke(pen, 0.8, "#85552e")
  }

  pen.fill_style = "#f3e4c8"
  pen.fill_rect(-reach, floor - 6.0, reach * 2.0, 6)
  for i, color in ["#8f2f45", "#f0c264", "#b8435a"] {
    fill_oval(pen, point(0.0, floor + 20.0), point(42.0, 12.0) - F64(i) * 2.0, color)
  }
}

fn draw_window(pen: Pen, center: Point, size: F64) {
  arch = "M-16 22V-8A16 16 0 0 1 16-8V22Z"
  pen.save()
  pen.translate(center.x, center.y)
  pen.scale(size, size)
  fill_shape(pen, arch, "#1b2450")
  if center.x > 0.0 {
    fill_shape(pen, "M8-16A6.5 6.5 0 1 0 13-6A6 6 0 0 1 8-16Z", "#ffeeb0")
  }

  for star in [point(-8.0, -10.0), point(-6.0, 12.0), point(9.0, 8.0)] {
    fill_circle(pen, star, 0.9, "white")
  }

  stroke_shape(pen, arch + "M0-24V22M-16 2H16M-19 23H19", 2.0, "#fff3dc")
  pen.restore()
}

// The pieces spring up one after another, from the middle outward.
fn draw_furniture(pen: Pen, pieces: [Piece], floor: F64, age: F64) {
  for i, piece in pieces {
    growth = eased((age - 0.7 - F64(i) * 0.18) / 0.35)
    side = if i % 2 == 0 { -1.0 } else { 1.0 }
    pen.save()
    pen.translate(side * (47.0 + F64(i / 2) * piece_spacing), floor)
    pen.scale(growth, growth)
    fill_oval(pen, middle, point(24.0, 3.0), "rgb(40 20 10 / 0.3)")
    for layer in furniture.layers(piece) { fill_shape(pen, layer.shape, layer.color) }
    pen.restore()
  }
}

fn draw_lamp(pen: Pen, bulb: Point, radius: F64) {
  trace_lines(pen, [point(0.0, -radius * 2.0), bulb])
  stroke(pen, 1.2, "#4d2c1b")
  pen.translate(bulb.x, bulb.y)
  pen.scale(radius / 110.0, radius / 110.0)
  fill_circle(pen, point(0.0, 3.0), 4.5, "#fffbe6")
  fill_shape(pen, "M-6-13H6L15 2Q10 5 5 2Q0 5-5 2Q-10 5-15 2Z", "#f6b94d")
}
