// Draws a pop: the wall tears open from the thorn and flies apart, and the sum floats up.
import browser
import ../physics/air { outside }
import ../physics/foam { Pop }
import ../physics/geometry { Point, distance, point, polar }
import ./drawing { Pen, fill_circle, stroke, trace_circle, write }

// `began` is in seconds, on the frames' clock.
pub data Burst { pop: Pop, began: F64 }

pub const burst_seconds = 1.8
const droplet_seconds = 0.7
const tearing_speed = 900.0

pub fn draw(pen: Pen, burst: Burst, now: F64, legible: F64) {
  age = max(now - burst.began, 0.0)
  if age >= burst_seconds { return }
  for i, bead in burst.pop.film {
    draw_droplets(pen, bead, i, age - distance(bead, burst.pop.thorn) / tearing_speed)
  }

  trace_circle(pen, burst.pop.thorn, 8.0 + age * 130.0)
  stroke(pen, 2.0, "rgb(255 200 205 / {max(0.8 - age * 2.4, 0.0)})")
  draw_caption(pen, burst.pop, age, max(24.0, legible))
}

// `age` is negative until the tear has reached this bead.
fn draw_droplets(pen: Pen, bead: Point, index: Int, age: F64) {
  share = max(age, 0.0) / droplet_seconds
  if share >= 1.0 { return }
  for seed in [F64(index), F64(index) + 100.5] {
    // Steps of the golden angle look random, and are the same in every frame.
    flight = polar((14.0 + (seed * 17.0) % 26.0) * share.sqrt(), seed * 2.4)
    color = "hsl({(seed * 47.0) % 360.0} 95% 82% / {1.0 - share})"
    fill_circle(pen, bead + flight + point(0.0, 22.0 * share * share), 2.4 - share, color)
  }
}

fn draw_caption(pen: Pen, pop: Pop, age: F64, size: F64) {
  pen.save()
  pen.global_alpha = min((burst_seconds - age) * 2.0, 1.0)
  pen.shadow_color = "#0b0e1e"
  pen.shadow_blur = 8
  color = if pop.kept == outside { "#ff8d98" } else { "#fff3cf" }
  write(pen, caption(pop), pop.thorn + point(0.0, -58.0 - age * 20.0), size, color)
  pen.restore()
}

fn caption(pop: Pop) -> Text {
  if pop.kept == outside { return "{pop.gone_puffs} lost" }
  "{pop.kept_puffs} + {pop.gone_puffs} = {pop.kept_puffs + pop.gone_puffs}"
}

const sample = Pop {
  thorn: point(0.0, 0.0),
  film: [],
  kept: 1,
  gone: 2,
  kept_puffs: 6,
  gone_puffs: 4,
}

expect caption(sample) == "6 + 4 = 10"
expect caption(Pop { ..sample, kept: outside }) == "4 lost"
