// Draws the wand, its bubble, where that will land, and what it would do.
import browser
import math { tau }
import ../physics/foam { radius_of }
import ../physics/geometry { Point, distance, middle, point, polar }
import ../rules/forecast { Forecast }
import ../rules/game { Game }
import ../rules/wand { Move, Notch }
import ./bubbles
import ./drawing {
  Pen, fill_glow, fill_oval, fill_shape, stroke, stroke_shape, trace_circle, trace_lines, write,
}
import ./framing
import ./outline { Node, Outline }
import ./picture { Scene }
import ./scenery

const ring_radius = 23.0
const ring_width = 3.5

// These are --mint and --rose in style.css, as the forecast's line is.
const hopeful_green = "#8cffd7"
const warning_red = "#ff8d98"

pub fn draw_wand(pen: Pen, wand_distance: F64, notch: Notch) {
  pen.save()
  pen.rotate(wand.angle_of(notch))
  pen.translate(wand_distance, 0)
  fill_shape(pen, "M-10 -13 Q0 -5 16 -4.5 H40 V4.5 H16 Q0 5 -10 13 Z", "#f4ead8")
  stroke_shape(pen, "M18 0 H40", 10.0, "#d9574f")
  stroke_shape(pen, "M24 -4 L27 4 M33 -4 L36 4", 2.5, "#f4ead8")
  fill_oval(pen, point(-10.0, 0.0), point(3.5, 13.5), "#e9c87d")
  pen.restore()
}

// Points out the notch that a hint names.
pub fn draw_mark(pen: Pen, rim: F64, notch: Notch) {
  pen.save()
  pen.rotate(wand.angle_of(notch))
  pen.translate(rim, 0)
  fill_glow(pen, point(14.0, 0.0), 32.0, "44 100% 70%", 0.7)
  fill_shape(pen, "M12 0 L40 -16 L35 0 L40 16 Z", "#ffd873")
  pen.restore()
}

// Where the number of the wand's bubble goes, which is at its center, and its size.
pub fn loaded_label(game: Game, move: Move, scene: Scene) -> (Point, F64) {
  growth = framing.growth(game)
  reach = wand.on_wand(scene.wand_distance, radius_of(move.puffs) * growth)
  (polar(reach, wand.angle_of(move.notch)), scene.label_size(game.level, move.puffs) * growth)
}

pub fn draw_loaded(pen: Pen, game: Game, move: Move, scene: Scene) {
  growth = framing.growth(game)
  if growth < 0.1 { return }
  radius = radius_of(move.puffs) * growth
  (center, size) = loaded_label(game, move, scene)
  if game.phase == :aiming { draw_path(pen, game, move, center) }
  shape = Outline {
    room: 0,
    puffs: move.puffs,
    loops: [quivering(center, radius, scene.seconds)],
    center,
  }

  bubbles.draw_bubble(pen, shape, 200.0, scene.seconds)
  scenery.shade_rim(pen, game.level.rim, center, size)
  write(pen, "{move.puffs}", center, size, "#e8f4ff")
}

// A dotted line runs to where the bubble will first meet the cluster. It's red if it ends at a
// thorn.
fn draw_path(pen: Pen, game: Game, move: Move, start: Point) {
  (angle, radius) = (wand.angle_of(move.notch), radius_of(move.puffs))
  burst = wand.bursting_distance(game.foam, game.level.rim, game.level.thorns, move)
  end = min(burst else wand.landing_distance(game.foam, move.notch, move.puffs), start.length())
  pen.set_line_dash([0.5, 7.0])
  trace_circle(pen, polar(end, angle), radius)
  if burst is none {
    stroke(pen, 1.8, "rgb(220 238 255 / 0.5)")
  } else {
    stroke(pen, 3.2, "#ff5d6c")
  }

  if start.length() - end > radius * 2.0 {
    trace_lines(pen, [polar(end + radius, angle), start - polar(radius, angle)])
    pen.stroke()
  }

  pen.set_line_dash(List<F64>())
}

// Shows faintly where the walls would come to rest, and rings each thorn that would pop one.
pub fn draw_forecast(pen: Pen, forecast: Forecast, labels: [(Point, F64)]) {
  foam = forecast.after.foam
  pen.begin_path()
  for strip in foam.strips {
    (from, to) = (foam.position(strip.from), foam.position(strip.to))
    pen.move_to(from.x, from.y)
    pen.line_to(to.x, to.y)
  }

  stroke(pen, 4.0, "rgb(140 255 215 / 0.38)")
  color = if forecast.after.phase == :opened { warning_red } else { hopeful_green }
  for thorn in forecast.popping_thorns { draw_ring(pen, thorn, color, labels) }
}

// A pale number can't be read on a bright ring, so the ring breaks off round each one.
fn draw_ring(pen: Pen, thorn: Point, color: Str, labels: [(Point, F64)]) {
  pen.save()
  for (spot, size) in labels {
    gap = size * 0.75
    if distance(thorn, spot) > ring_radius + ring_width + gap { continue }

    // This leaves all but the gap. Each has a clip of its own, since two that overlap would cancel.
    trace_circle(pen, spot, gap)
    pen.rect(
      thorn.x - 2.0 * ring_radius,
      thorn.y - 2.0 * ring_radius,
      4.0 * ring_radius,
      4.0 * ring_radius,
    )
    pen.clip(:evenodd)
  }

  trace_circle(pen, thorn, ring_radius)
  stroke(pen, ring_width, color)
  pen.restore()
}

fn quivering(center: Point, radius: F64, seconds: F64) -> List<Node> {
  List.filled_by(28, i => {
    angle = tau * F64(i) / 28.0
    swell = 1.0 + 0.018 * (angle * 2.0 + seconds).sin() * (seconds * 4.0).sin()
    Node { position: center + polar(radius * swell, angle) }
  })
}
