// Draws the doll. She fits in a circle of `game.doll_radius`, which is what walls have to clear.
import browser
import ../physics/geometry { Point, point }
import ./drawing { Pen, fill_circle, fill_oval, fill_shape, stroke_shape }

// Each mood has its own left arm, which is mirrored for the right, and its own mouth.
pub table Mood | arm: Str                 | mouth: Str {
  hopeful      | "M-4 -4 Q-11 -1 -15 6"   | "M-2 -10.5 Q0 -8.8 2 -10.5"
  delighted    | "M-4 -4 Q-13 -5 -18 -14" | "M-3 -11 Q0 -6.5 3 -11 Z"
  dismayed     | "M-4 -4 Q-9 2 -9 9"      | "M-2.2 -9 Q0 -11.2 2.2 -9"
}

const skin = "#f7dcc0"
const hair = "#7a3f24"
const dress = "#4f9be0"
const ink = "#35202a"

pub fn draw(pen: Pen, position: Point, mood: Mood, seconds: F64) {
  pen.save()
  pen.translate(position.x, position.y)
  pen.rotate((seconds * 1.3).sin() * 0.04)
  on_both_sides(pen, () => draw_limbs(pen, mood))
  fill_shape(pen, "M-5 -6 H5 L14 16 Q0 21 -14 16 Z", dress)
  fill_shape(pen, "M-3 -2 H3 L8 13 Q0 16 -8 13 Z", "#fff7ea")
  stroke_shape(pen, "M-5 2.5 H5", 1.4, "#f2b84b")
  draw_head(pen, mood, is_blinking: seconds % 4.0 > 3.85)
  pen.restore()
}

fn on_both_sides(pen: Pen, draw_left: fn()) {
  for _ in 0..2 {
    draw_left()
    pen.scale(-1, 1)
  }
}

fn draw_limbs(pen: Pen, mood: Mood) {
  stroke_shape(pen, "M-4 16 V26", 3.4, "#fff7ea")
  fill_oval(pen, point(-5.0, 27.0), point(3.6, 2.2), "#c2413f")
  stroke_shape(pen, mood.arm, 3.2, skin)
  fill_circle(pen, point(-5.5, -3.5), 3.2, dress)
}

fn draw_head(pen: Pen, mood: Mood, is_blinking: Bool = false) {
  fill_circle(pen, point(0.0, -17.5), 11.0, hair)
  fill_circle(pen, point(0.0, -15.0), 9.2, skin)
  fill_shape(pen, "M-10 -16 Q-9 -27 0 -27 Q9 -27 10 -16 Q3 -18 0 -23 Q-3 -18 -10 -16", hair)
  on_both_sides(pen, () => {
    fill_circle(pen, point(-11.0, -22.0), 4.4, hair)
    fill_circle(pen, point(-8.2, -23.5), 1.8, "#f2b84b")
    fill_oval(pen, point(-3.6, -14.6), point(1.3, if is_blinking { 0.3 } else { 1.5 }), ink)
    fill_circle(pen, point(-5.8, -11.4), 1.9, "rgb(235 110 110 / 0.55)")
  })

  stroke_shape(pen, mood.mouth, 1.0, "#a8323c")
}
