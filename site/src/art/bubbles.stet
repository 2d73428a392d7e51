// Draws soap film.
import browser
import ../physics/air { Room }
import ../physics/foam { radius_of }
import ../physics/geometry { Point, point, polar }
import ./drawing { Pen, glow, stroke, trace_loops }
import ./outline { Outline }

// Only the doll's room is gold.
const dolls_hue = 40.0
const hues = [190.0, 285.0, 155.0, 225.0, 320.0]

pub fn hue_of(room: Room, shown_room: Room) -> F64 {
  if room == shown_room { dolls_hue } else { hues[room % hues.size] }
}

// As the picture draws back, a number keeps its size on the screen, so far as its room allows. To
// be `legible` it may take up more of the room.
pub fn label_size(puffs: Int, widening: F64, legible: F64) -> F64 {
  radius = radius_of(puffs)
  max(min((16.0 + radius * 0.09) * widening, radius), min(legible, radius * 1.5))
}

// Fills a room with warm light, which comes from `source`.
pub fn light_lamp(pen: Pen, shape: Outline, source: Point) {
  trace_loops(pen, shape.loops)
  pen.fill_style = glow(pen, source, radius_of(shape.puffs) * 2.6, "22 95% 55%", 0.5)
  pen.fill()
}

pub fn draw_bubble(pen: Pen, shape: Outline, hue: F64, seconds: F64) {
  trace_loops(pen, shape.loops)
  pen.fill_style = "hsl({hue} 85% 62% / 0.13)"
  pen.fill()
  draw_glaze(pen, shape, seconds)
}

// Draws a bubble's shine and its walls, over whatever is inside it.
pub fn draw_glaze(pen: Pen, shape: Outline, seconds: F64) {
  pen.save()
  trace_loops(pen, shape.loops)
  pen.clip()

  // Film looks thicker toward a bubble's edge, where it's seen from the side.
  pen.stroke_style = sheen(pen, shape, seconds)
  pen.global_alpha = 0.075
  for width in [34.0, 26.0, 19.0, 13.0, 8.0, 5.0] {
    pen.line_width = width
    pen.stroke()
  }

  pen.global_alpha = 1
  draw_highlights(pen, shape)
  pen.restore()
  draw_film(pen, shape, seconds)
}

fn draw_film(pen: Pen, shape: Outline, seconds: F64) {
  trace_loops(pen, shape.loops)
  pen.stroke_style = sheen(pen, shape, seconds)
  pen.line_width = 2.4
  pen.stroke()
  stroke(pen, 0.8, "rgb(255 255 255 / 0.7)")
}

// Bands of color that turn slowly, and differently in each room.
fn sheen(pen: Pen, shape: Outline, seconds: F64) -> CanvasGradient {
  phase = F64(shape.room) * 2.4
  across = polar(radius_of(shape.puffs) * 1.1, phase + seconds * 0.25)
  (from, to) = (shape.center - across, shape.center + across)
  bands = pen.create_linear_gradient(from.x, from.y, to.x, to.y)
  for i in 0..=6 {
    hue = (phase * 40.0 + F64(i) * 65.0 + seconds * 14.0) % 360.0
    bands.add_color_stop(F64(i) / 6.0, "hsl({hue} 95% 74%)")
  }

  bands
}

// A highlight is a smaller copy of the outline, which only shows where the light falls.
fn draw_highlights(pen: Pen, shape: Outline) {
  radius = radius_of(shape.puffs)
  shrink = 0.9 - 4.0 / radius
  pen.translate(shape.center.x, shape.center.y)
  pen.scale(shrink, shrink)
  pen.translate(-shape.center.x, -shape.center.y)
  trace_loops(pen, shape.loops)
  pen.line_width = 2.5 + radius * 0.03
  for (toward, strength) in [(point(-0.66, -0.74), 0.85), (point(0.7, 0.7), 0.25)] {
    pen.stroke_style =
      glow(pen, shape.center + toward * radius, radius * 0.55, "0 0% 100%", strength)
    pen.stroke()
  }
}
