// Small helpers for drawing on a canvas.
import browser
import math { tau }
import ../physics/geometry { Point, halfway }
import ./outline { Node }

pub type Pen = CanvasRenderingContext2D

pub const serif = `"Iowan Old Style", "Palatino Linotype", Palatino, Georgia, serif`

pub fn trace_circle(pen: Pen, center: Point, radius: F64) {
  pen.begin_path()
  pen.arc(center.x, center.y, radius, 0, tau)
}

pub fn fill_circle(pen: Pen, center: Point, radius: F64, color: Str) {
  trace_circle(pen, center, radius)
  pen.fill_style = color
  pen.fill()
}

pub fn fill_oval(pen: Pen, center: Point, radii: Point, color: Str, tilt: F64 = 0.0) {
  pen.begin_path()
  pen.ellipse(center.x, center.y, radii.x, radii.y, tilt, 0, tau)
  pen.fill_style = color
  pen.fill()
}

// Fills a shape that's written as an SVG path.
pub fn fill_shape(pen: Pen, shape: Str, color: Str) {
  pen.fill_style = color
  pen.fill(Path2D(shape))
}

pub fn stroke_shape(pen: Pen, shape: Str, width: F64, color: Str) {
  pen.line_width = width
  pen.stroke_style = color
  pen.stroke(Path2D(shape))
}

// Strokes the path that was last traced.
pub fn stroke(pen: Pen, width: F64, color: Str) {
  pen.line_width = width
  pen.stroke_style = color
  pen.stroke()
}

pub fn trace_lines(pen: Pen, points: [Point]) {
  pen.begin_path()
  for corner in points { pen.line_to(corner.x, corner.y) }
}

// A soft light, which fades to nothing at `radius`. `color` is a hue, a saturation and a lightness.
pub fn glow(pen: Pen, center: Point, radius: F64, color: Str, strength: F64) -> CanvasGradient {
  light = pen.create_radial_gradient(center.x, center.y, 0, center.x, center.y, radius)
  light.add_color_stop(0, "hsl({color} / {strength})")
  light.add_color_stop(1, "hsl({color} / 0)")
  light
}

pub fn fill_glow(pen: Pen, center: Point, radius: F64, color: Str, strength: F64) {
  trace_circle(pen, center, radius)
  pen.fill_style = glow(pen, center, radius, color, strength)
  pen.fill()
}

// Traces closed curves that pass smoothly by their nodes, and sharply through their corners.
pub fn trace_loops(pen: Pen, loops: [List<Node>]) {
  pen.begin_path()
  for nodes in loops {
    start = halfway(nodes[nodes.size - 1].position, nodes[0].position)
    pen.move_to(start.x, start.y)
    for i, node in nodes {
      (here, onward) = (node.position, halfway(node.position, nodes[(i + 1) % nodes.size].position))
      if node.is_corner { pen.line_to(here.x, here.y) }
      pen.quadratic_curve_to(here.x, here.y, onward.x, onward.y)
    }

    pen.close_path()
  }
}

pub fn write(pen: Pen, text: Str, center: Point, size: F64, color: Str) {
  pen.text_align = :center
  pen.text_baseline = :middle
  pen.fill_style = color
  Lettering.paint(pen, text, center, size)
}

// Pixels can't be read back as text, so it's painted through a port, where a test can read it.
pub port Lettering {
  paint(pen: Pen, text: Str, center: Point, size: F64)
}

pub data CanvasLettering {}

pub CanvasLettering is Lettering {
  fn paint(self, pen: Pen, text: Str, center: Point, size: F64) {
    pen.font = "600 {size}px {serif}"
    pen.fill_text(text, center.x, center.y)
  }
}

// Goes from 0 to 1 as `share` does, but starts and stops gently.
pub fn eased(share: F64) -> F64 {
  t = share.clamp(0.0, 1.0)
  t * t * (3.0 - 2.0 * t)
}
