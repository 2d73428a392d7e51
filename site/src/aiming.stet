// Draws the wand, its bubble, and where that will land.
import browser
import math { tau }
import ./bubbles
import ./drawing {
  Pen, fill_circle, fill_glow, fill_oval, fill_shape, stroke, stroke_shape, trace_circle,
  trace_lines, write,
}
import ./foam { radius_of }
import ./game { Game }
import ./geometry { Point, middle, point, polar }
import ./outline { Node, Outline }
import ./wand { Move, Notch }

pub fn draw_wand(pen: Pen, rim: F64, notch: Notch) {
  pen.save()
  pen.rotate(wand.angle_of(notch))
  pen.translate(rim, 0)
  fill_shape(pen, "M-10 -13 Q0 -5 16 -4.5 H40 V4.5 H16 Q0 5 -10 13 Z", "#f4ead8")
  stroke_shape(pen, "M18 0 H40", 10.0, "#d9574f")
  stroke_shape(pen, "M24 -4 L27 4 M33 -4 L36 4", 2.5, "#f4ead8")
  fill_oval(pen, point(-10.0, 0.0), point(3.5, 13.5), "#e9c87d")
  pen.restore()
}

// Points out the notch that a hint names.
pub fn draw_mark(pen: Pen, rim: F64, notch: Notch) {
  pen.save()
  pen.rotate(wand.angle_of(notch))
  pen.translate(rim, 0)
  fill_glow(pen, point(14.0, 0.0), 32.0, "44 100% 70%", 0.7)
  fill_shape(pen, "M12 0 L40 -16 L35 0 L40 16 Z", "#ffd873")
  pen.restore()
}

pub fn draw_loaded(pen: Pen, game: Game, move: Move, seconds: F64) {
  center = wand.launch_point(game.foam, game.level.rim, move.notch, move.puffs)
  if game.phase == :aiming { draw_path(pen, game, move, center) }
  bubbles.draw_bubble(pen, quivering(center, move.puffs, seconds), 200.0, seconds)
  write(pen, "{move.puffs}", center, bubbles.label_size(move.puffs), "#e8f4ff")
}

// A dotted line runs to the spot where the bubble will first meet the cluster.
fn draw_path(pen: Pen, game: Game, move: Move, start: Point) {
  (angle, radius) = (wand.angle_of(move.notch), radius_of(move.puffs))
  landing = wand.landing_distance(game.foam, move.notch, move.puffs)
  pen.set_line_dash([0.5, 7.0])
  trace_circle(pen, polar(landing, angle), radius)
  stroke(pen, 1.8, "rgb(220 238 255 / 0.45)")
  if start.length() - landing > radius * 2.0 {
    trace_lines(pen, [polar(landing + radius, angle), start - polar(radius, angle)])
    pen.stroke()
  }

  pen.set_line_dash(List<F64>())
}

fn quivering(center: Point, puffs: Int, seconds: F64) -> Outline {
  nodes = List.filled_by(28, i => {
    angle = tau * F64(i) / 28.0
    swell = 1.0 + 0.018 * (angle * 2.0 + seconds).sin() * (seconds * 4.0).sin()
    Node { position: center + polar(radius_of(puffs) * swell, angle) }
  })

  Outline { room: 0, puffs, loops: [nodes], center }
}
