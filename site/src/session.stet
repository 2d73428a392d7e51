// The game that's being played. Every change to it is made here.
import ./aim
import ./dragging
import ./effects
import ./hinting
import ./history { Step }
import ./keeping
import ./physics/geometry { Point }
import ./rules/game { Game }
import ./rules/level { Level }
import ./rules/levels { levels }
import ./rules/wand { Move }
import ./sound

pub var game = keeping.game_of(keeping.latest_level())

// The game as it last stood at rest, which is how it's kept.
var rested = copy @game

// A bubble that was blown while the walls were still moving. It goes when they stop.
pub var waiting: Move? = none

pub live level_number = 1 + (levels.find_where(level => level.name == @game.level.name) else 0)
pub live next_level = levels[@level_number % levels.size]
pub live is_daydream = @game.level.is_daydream()
pub live is_over = @game.phase is :won | :opened | :breathless
pub live has_just_blown = @game.foam.air.blown > @rested.foam.air.blown
pub live can_undo = history.can_undo(@game)

pub fn blow() {
  move = aim.loaded else return
  if @game.phase == :settling { @waiting = move } else { launch(move) }
}

fn launch(move: Move) {
  hinting.drop()
  before = present()
  if not @game.blow(move) { return }
  history.record(before)
  sound.blow(move.puffs)
}

pub fn take_deep_breath() {
  before = present()
  if not @game.take_deep_breath() { return }
  hinting.drop()
  history.record(before)
  keep(@game)
}

pub fn begin_drag() { history.record(present()) }

pub fn drag_thorn(thorn: Size, toward: Point) { @game.drag_thorn(thorn, toward) }

// `now` is in seconds, on the frames' clock.
pub fn tick(now: F64) {
  effects.announce(@game.tick(), now)
  if @game.phase == :settling { return }

  // A won game is let go first, which makes room in the browser for its stars.
  keep(@game)
  if @game.phase == :won {
    effects.celebrate(now)
    keeping.record_win(@game)
  }

  if @waiting.take() is some(move) { launch(move) }
}

// Takes back a bubble that hasn't left the wand yet, or else the latest step.
pub fn take_back() {
  was_waiting = @waiting is not none
  let_go()
  if was_waiting or not @can_undo { return }
  undone = history.step_before(present())
  @game = undone.game
  keep(undone.rested)
}

pub fn start_over() {
  if not @game.has_begun() { return }
  history.record(present())
  begin(Game(levels[@level_number - 1]))
  keep(@game)
}

pub fn open(level: Level) {
  history.clear()
  begin(keeping.game_of(level))
  keeping.record_visit(level)
}

fn begin(take at_rest: Game) {
  let_go()
  dragging.choose_none()
  @game = at_rest
  @rested = @game
}

// Drops all that's pending in the game as it stands, before another takes its place.
fn let_go() {
  @waiting = none
  effects.clear_pops()
  hinting.drop()
  dragging.let_go()
}

fn present() -> Step { Step { game: @game, rested: @rested } }

fn keep(take at_rest: Game) {
  keeping.keep(at_rest)
  @rested = at_rest
}
