// Puts the whole picture together.
import browser
import ./aiming
import ./wand { Move, Notch }
import ./bubbles
import ./bursts { Burst }
import ./doll { Mood }
import ./foam { radius_of }
import ./game { Game, doll_radius }
import ./geometry { Point }
import ./hints { Hint }
import ./outline { Outline, clear_of }
import ./drawing { Pen, write }
import ./scenery
import ./survey

// The room that's left round the frame, for the wand.
const margin = 46.0

// What there is to draw besides the game itself.
pub data Scene { notch: Notch, loaded: Move?, hint: Hint?, pops: List<Burst>, seconds: F64 }

// `pixels` is the width of the canvas, which is square.
pub fn draw(pen: Pen, pixels: F64, game: Game, scene: Scene) {
  pen.reset()
  scale = pixels / 2.0 / (game.level.rim + margin)
  pen.set_transform(scale, 0, 0, scale, pixels / 2.0, pixels / 2.0)
  pen.line_cap = :round
  pen.line_join = :round

  scenery.draw_threads(pen, game.level.rim)
  for thorn in game.level.thorns { scenery.draw_briar(pen, game.level.rim, thorn) }
  scenery.draw_rim(pen, game.level.rim)
  draw_rooms(pen, game, scene.seconds)
  if scene.loaded is some(move) { aiming.draw_loaded(pen, game, move, scene.seconds) }
  if scene.hint is some(:blow(move)) { aiming.draw_mark(pen, game.level.rim, move.notch) }
  aiming.draw_wand(pen, game.level.rim, scene.notch)
  for thorn in game.level.thorns { scenery.draw_thorn(pen, thorn, alarm(game, thorn)) }
  doll.draw(pen, game.level.doll, mood(game), scene.seconds)
  for burst in scene.pops { bursts.draw(pen, burst, scene.seconds) }
}

fn draw_rooms(pen: Pen, game: Game, seconds: F64) {
  dolls_room = game.dolls_room()
  for shape in outline.outlines(game.foam) {
    hue = if shape.room == dolls_room { bubbles.dolls_hue } else { bubbles.hue_of(shape.room) }
    if shape.room == dolls_room { bubbles.light_lamp(pen, shape, game.level.doll) }
    bubbles.draw_bubble(pen, shape, hue, seconds)
    size = bubbles.label_size(shape.puffs)
    write(pen, "{shape.puffs}", label_spot(game, shape, size), size, "hsl({hue} 90% 86%)")
  }
}

fn label_spot(game: Game, shape: Outline, size: F64) -> Point {
  var spot = clear_of(shape.center, game.level.doll, doll_radius + size * 0.6)
  for thorn in game.level.thorns { spot = clear_of(spot, thorn, 10.0 + size * 0.6) }
  spot
}

fn alarm(game: Game, thorn: Point) -> F64 {
  (1.2 - survey.clearance(game.foam, thorn) / 35.0).clamp(0.0, 1.0)
}

fn mood(game: Game) -> Mood {
  match game.phase {
    :aiming | :settling => :hopeful
    :won => :delighted
    :opened | :breathless => :dismayed
  }
}
