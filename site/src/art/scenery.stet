// Draws what stands still: the frame, its threads, and the briars that grow behind it.
import browser
import math { pi, tau }
import ../physics/foam { thorn_reach }
import ../physics/geometry { Point, distance, middle, point, polar }
import ../rules/wand
import ./drawing {
  Pen, fill_circle, fill_glow, fill_shape, stroke, stroke_shape, trace_circle, trace_lines,
}

const thread_count = 12
const night = "#0b1524"

pub fn draw_threads(pen: Pen, rim: F64) {
  fill_circle(pen, middle, rim, night)
  fill_glow(pen, middle, rim, "205 55% 26%", 0.5)
  pen.begin_path()
  for i in 0..thread_count {
    (angle, next) = (tau * F64(i) / F64(thread_count), tau * F64(i + 1) / F64(thread_count))
    end = polar(rim, angle)
    pen.move_to(0, 0)
    pen.line_to(end.x, end.y)
    for share in [0.2, 0.4, 0.6, 0.8] {
      (from, to) = (polar(rim * share, angle), polar(rim * share, next))
      sagging = polar(rim * share * 0.9, (angle + next) / 2.0)
      pen.move_to(from.x, from.y)
      pen.quadratic_curve_to(sagging.x, sagging.y, to.x, to.y)
    }
  }

  stroke(pen, 0.8, "rgb(190 215 255 / 0.09)")
}

pub fn draw_rim(pen: Pen, rim: F64) {
  brass = pen.create_linear_gradient(-rim, -rim, rim, rim)
  for i, color in ["#f6dfa4", "#b98a3e", "#e9c87d", "#7d5622", "#c49a4d"] {
    brass.add_color_stop(F64(i) / 4.0, color)
  }

  trace_circle(pen, middle, rim + 5.0)
  stroke(pen, 15.0, "#05080f")
  pen.line_width = 10
  pen.stroke_style = brass
  pen.stroke()
  for notch in 0..wand.notch_count {
    size = if notch % 6 == 0 { 2.2 } else { 1.1 }
    fill_circle(pen, polar(rim + 5.0, wand.angle_of(notch)), size, "#4a3112")
  }
}

// A pale number can't be read on brass, so one that's over the rim, or a hint's mark beside it,
// gets a dark ground.
pub fn shade_rim(pen: Pen, rim: F64, spot: Point, size: F64) {
  radius = size * 0.6
  if rim - radius < spot.length() < rim + 40.0 + radius { fill_circle(pen, spot, radius, night) }
}

// A briar winds in from the rim to each thorn. It's kept dim, since it lies behind the bubbles and
// pops nothing.
pub fn draw_briar(pen: Pen, rim: F64, thorn: Point) {
  root = polar(rim, thorn.y.atan2(thorn.x) + 0.35)
  length = distance(root, thorn)
  steps = (length / 6.0).to_int_clamped(2, 200)
  stem = List.filled_by(steps + 1, i => {
    share = F64(i) / F64(steps)
    sway = (share * length / 45.0).sin() * (share * pi).sin() * 16.0
    root.mix(thorn, share) + (thorn - root).perpendicular() * (sway / length)
  })

  trace_lines(pen, stem)
  stroke(pen, 2.6, "#27473f")
  for i in 3..steps - 2 by 5 {
    along = stem[i + 1] - stem[i]
    draw_leaf(pen, stem[i], along.y.atan2(along.x) + (if i % 2 == 0 { 0.8 } else { -0.8 }))
  }
}

fn draw_leaf(pen: Pen, stalk: Point, angle: F64) {
  pen.save()
  pen.translate(stalk.x, stalk.y)
  pen.rotate(angle)
  fill_shape(pen, "M2 0 Q10 -9 23 0 Q10 9 2 0", "#1f413a")
  stroke_shape(pen, "M0 0 H17", 0.8, "#356052")
  pen.restore()
}

// `alarm` runs from 0, when no wall is near, to 1 when one is about to touch.
pub fn draw_thorn(pen: Pen, thorn: Point, alarm: F64) {
  fill_glow(pen, thorn, 20.0 + 14.0 * alarm, "352 100% 62%", 0.3 + 0.4 * alarm)
  trace_lines(pen, List.filled_by(14, i => {
    thorn + polar(if i % 2 == 0 { thorn_reach + 3.5 } else { 3.6 }, tau * F64(i) / 14.0 - pi / 2.0)
  }))

  pen.fill_style = "#ff5d6c"
  pen.fill()
  fill_circle(pen, thorn, 2.0, "#ffe3df")
}

// Marks the thorn that the keys move.
pub fn ring_thorn(pen: Pen, thorn: Point) {
  trace_circle(pen, thorn, 18.0)
  stroke(pen, 2.0, "#ffd873")
}
