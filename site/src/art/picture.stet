// Puts the whole picture together.
import browser
import ../physics/foam { radius_of }
import ../physics/geometry { Point, distance, middle, point }
import ../physics/survey
import ../rules/forecast { Forecast }
import ../rules/game { Game, doll_radius }
import ../rules/hints { Hint }
import ../rules/level { Level }
import ../rules/wand { Move, Notch }
import ./aiming
import ./bubbles
import ./bursts { Burst }
import ./doll { Mood }
import ./drawing { Pen, eased, trace_circle, write }
import ./framing
import ./home
import ./outline { Outline, clear_of }
import ./scenery

// What there is to draw besides the game itself.
pub data Scene {
  // How many units across the picture is.
  width: F64,
  // How wide it is on the screen, in CSS pixels.
  screen_width: F64,
  notch: Notch,
  wand_distance: F64,
  loaded: Move?,
  hint: Hint?,
  forecast: Frozen<Forecast>?,
  chosen_thorn: Size?,
  // The rest is what moves only for show. Left out, it gives a still picture.
  pops: List<Burst> = [],
  seconds: F64 = 0.0,
  seconds_since_win: F64 = 60.0,
}

// How many times its usual width the picture is.
fn Scene.widening(self, level: Level) -> F64 { @width / framing.usual_width(level) }

// The least size for a number: 11 pixels on the screen, and a little over to allow for rounding.
fn Scene.legible(self) -> F64 { 11.25 * @width / @screen_width }

pub fn Scene.label_size(self, level: Level, puffs: Int) -> F64 {
  bubbles.label_size(puffs, @widening(level), @legible())
}

// `pixels` is the width of the canvas, which is square.
pub fn draw(pen: Pen, pixels: F64, game: Game, scene: Scene) {
  scale = pixels / scene.width
  pen.reset_transform()
  pen.clear_rect(0, 0, pixels, pixels)
  pen.set_transform(scale, 0, 0, scale, pixels / 2.0, pixels / 2.0)
  pen.line_cap = :round
  pen.line_join = :round
  if game.phase == :won { draw_finished(pen, game, scene) } else { draw_playing(pen, game, scene) }
}

// Rooms can lie across the rim, so it goes behind them. Their numbers go in front of everything.
fn draw_playing(pen: Pen, game: Game, scene: Scene) {
  draw_backdrop(pen, game.level)
  scenery.draw_rim(pen, game.level.rim)
  if scene.hint is some(:blow(move)) { aiming.draw_mark(pen, game.level.rim, move.notch) }
  shapes = outline.outlines(game.foam)
  draw_cluster(pen, game, shapes, scene.seconds)
  labels = labels_of(game.level, shapes, scene)
  if scene.forecast is some(forecast) and scene.loaded is some(move) {
    aiming.draw_forecast(pen, forecast, labels + [aiming.loaded_label(game, move, scene)])
  }

  doll.draw(pen, game.level.doll, mood(game), scene.seconds)
  if scene.chosen_thorn is some(thorn) { scenery.ring_thorn(pen, game.level.thorns[thorn]) }
  if scene.loaded is some(move) { aiming.draw_loaded(pen, game, move, scene) }
  aiming.draw_wand(pen, scene.wand_distance, scene.notch)
  draw_numbers(pen, game, shapes, labels)
  for burst in scene.pops { bursts.draw(pen, burst, scene.seconds, scene.legible()) }
}

// The frame becomes a lens, and closes in on the doll as she moves into her room.
fn draw_finished(pen: Pen, game: Game, scene: Scene) {
  (shapes, shown_room) = (outline.outlines(game.foam), game.shown_room())
  room = shapes.first_where(shape => shape.room == shown_room)
    else panic("a game was won with the doll outside")
  arrival = eased(scene.seconds_since_win / 1.4)
  zoom = 1.0 + arrival * (game.level.rim / (radius_of(room.puffs) * 1.22) - 1.0)
  pen.save()
  trace_circle(pen, middle, game.level.rim)
  pen.clip()
  pen.scale(zoom, zoom)
  pen.translate(-room.center.x * arrival, -room.center.y * arrival)
  draw_backdrop(pen, game.level)
  draw_cluster(pen, game, shapes, scene.seconds)
  draw_numbers(pen, game, shapes, labels_of(game.level, shapes, scene))
  home.draw(pen, room, game.level.decor, scene.seconds_since_win)
  bubbles.draw_glaze(pen, room, scene.seconds)
  hop = point(0.0, -5.0 * (scene.seconds * 3.0).sin().abs())
  doll.draw(pen, game.level.doll.mix(home.hearth(room) + hop, arrival), mood(game), scene.seconds)
  pen.restore()
  scenery.draw_rim(pen, game.level.rim)
}

fn draw_backdrop(pen: Pen, level: Level) {
  scenery.draw_threads(pen, level.rim)
  for thorn in level.thorns { scenery.draw_briar(pen, level.rim, thorn) }
}

fn draw_cluster(pen: Pen, game: Game, shapes: [Outline], seconds: F64) {
  shown_room = game.shown_room()
  for shape in shapes {
    if shape.room == shown_room { bubbles.light_lamp(pen, shape, game.level.doll) }
    bubbles.draw_bubble(pen, shape, bubbles.hue_of(shape.room, shown_room), seconds)
  }

  for thorn in game.level.thorns { scenery.draw_thorn(pen, thorn, alarm(game, thorn)) }
}

// Where each room's number goes, and its size.
fn labels_of(level: Level, shapes: [Outline], scene: Scene) -> List<(Point, F64)> {
  shapes.map(shape => {
    size = scene.label_size(level, shape.puffs)
    (label_spot(level, shape, size), size)
  })
}

fn draw_numbers(pen: Pen, game: Game, shapes: [Outline], labels: [(Point, F64)]) {
  // In a crowd, one number's dark ground mustn't cover the next number.
  for (spot, size) in labels { scenery.shade_rim(pen, game.level.rim, spot, size) }
  shown_room = game.shown_room()
  for i, shape in shapes {
    (spot, size) = labels[i]
    write(pen, "{shape.puffs}", spot, size, "hsl({bubbles.hue_of(shape.room, shown_room)} 90% 86%)")
  }
}

// A room's number goes near its center, clear of the doll and the thorns. If that would put it on a
// wall or beyond one, it goes just inside a wall, as far from them as it can.
fn label_spot(level: Level, shape: Outline, size: F64) -> Point {
  var obstacles: List<(Point, F64)> = [(level.doll, doll_radius)], spot = shape.center
  for thorn in level.thorns { obstacles.push((thorn, 10.0)) }
  for (center, radius) in obstacles { spot = clear_of(spot, center, radius + size * 0.6) }
  if shape.surrounds(spot, size * 0.4) { return spot }

  // Only a sliver of a room would leave no choice, and a panic here would stop all the drawing.
  choices =
    shape.spots_along_walls(size * 0.6).filter(choice => shape.surrounds(choice, size * 0.4))
  choices.max_by(choice => gap_to_nearest(choice, obstacles)) else shape.center
}

fn gap_to_nearest(spot: Point, circles: [(Point, F64)]) -> F64 {
  circles.map(((center, radius)) => distance(spot, center) - radius).min() else F64.infinity()
}

fn alarm(game: Game, thorn: Point) -> F64 {
  (1.2 - survey.clearance(game.foam, thorn) / 35.0).clamp(0.0, 1.0)
}

fn mood(game: Game) -> Mood {
  match game.phase {
    :aiming if game.is_at_dead_end() => :dismayed
    :aiming | :settling => :hopeful
    :won => :delighted
    :opened | :breathless => :dismayed
  }
}
