// The game that's being played, and all that the player can do to it.
import storage
import extra/undo
import ./aim
import ./art/bursts { Burst, burst_seconds }
import ./dragging
import ./hinting
import ./keeping
import ./physics/air { outside }
import ./physics/geometry { Point }
import ./physics/soap { News }
import ./rules/game { Game }
import ./rules/level { Level }
import ./rules/levels { levels }
import ./rules/progress { Progress }
import ./rules/replay
import ./rules/wand { Move }
import ./sound

const ticks_a_second = 140.0

// How much faster the walls settle when the player is waiting to blow again.
const hurry = 4.0

live saved = storage.slot("progress", Progress {})
pub live progress = @saved.value

pub var game =
  keeping.game_of(levels.first_where(level => level.name == @saved.value.latest) else levels[0])

// The game as it last stood at rest, which is how it's kept.
var rested = copy @game

data Step { game: Game, rested: Game }

// The game as it was before each bubble, deep breath, drag and fresh start.
var history = undo.History<Step>.new(max_steps: 200)

// A bubble that was blown while the walls were still moving. It goes when they stop.
pub var waiting: Move? = none

pub var recent_pops = List<Burst>()

// When the last game was won, in seconds on the frames' clock.
pub var won_at = 0.0

pub live can_undo = @history.can_undo() or (not @is_daydream and @game.has_begun())
pub live level_number = 1 + (levels.find_where(level => level.name == @game.level.name) else 0)
pub live next_level = levels[@level_number % levels.size]
pub live is_daydream = @game.level.is_daydream()
pub live is_over = @game.phase is :won | :opened | :breathless
pub live has_just_blown = @game.foam.air.blown > @rested.foam.air.blown

pub fn blow() {
  move = aim.loaded else return
  if @game.phase == :settling { @waiting = move } else { launch(move) }
}

fn launch(move: Move) {
  hinting.drop()
  before = step()
  if not @game.blow(move) { return }
  @history.record(before)
  sound.blow(move.puffs)
}

pub fn take_deep_breath() {
  before = step()
  if not @game.take_deep_breath() { return }
  hinting.drop()
  @history.record(before)
  keep(@game)
}

fn step() -> Step { Step { game: @game, rested: @rested } }

fn keep(take at_rest: Game) {
  keeping.keep(at_rest)
  @rested = at_rest
}

pub fn begin_drag() { @history.record(step()) }

pub fn drag_thorn(thorn: Size, toward: Point) { @game.drag_thorn(thorn, toward) }

// Takes back a bubble that hasn't left the wand yet, or else the latest change.
pub fn take_back() {
  was_waiting = @waiting is not none
  let_go()
  if was_waiting or not @can_undo { return }

  // A puzzle that has come back has no steps yet. Working them out takes a moment, so it waits
  // until they're wanted.
  if not @history.can_undo() {
    for earlier in replay.earlier_stages(@game) {
      @history.record(Step { game: earlier, rested: earlier })
    }
  }

  var undone = step()
  @history.undo(edit undone)
  @game = undone.game
  keep(undone.rested)
}

pub fn open(level: Level) {
  @history.clear()
  begin(keeping.game_of(level))
  @saved.change(it => it.latest = copy level.name)
}

pub fn open_next() { open(@next_level) }

pub fn start_over() {
  if not @game.has_begun() { return }
  @history.record(step())
  begin(Game(levels[@level_number - 1]))
  keep(@game)
}

fn begin(take at_rest: Game) {
  let_go()
  dragging.choose_none()
  @game = at_rest
  @rested = @game
}

// Drops all that's pending in the game as it stands, before another takes its place.
fn let_go() {
  @waiting = none
  @recent_pops.clear()
  hinting.drop()
  dragging.let_go()
}

// Ticks are all the same length, so a move turns out the same on any screen.
task settle {
  run while @game.phase == :settling

  var last_frame = await Window.next_frame(), ticks_due = 0.0
  loop {
    now = await Window.next_frame()

    // A hidden tab gets no frames, so a long gap counts as a short one.
    seconds = min(now - last_frame, 100.0) / 1000.0
    last_frame = now
    ticks_due += seconds * ticks_a_second * (if @waiting is none { 1.0 } else { hurry })
    while ticks_due >= 1.0 and @game.phase == :settling {
      ticks_due -= 1.0
      tick(now / 1000.0)
    }
  }
}

fn tick(now: F64) {
  announce(@game.tick(), now)
  if @game.phase == :settling { return }

  // A won game is let go first, which makes room in the browser for its stars.
  keep(@game)
  if @game.phase == :won { celebrate(now) }
  if @waiting.take() is some(move) { launch(move) }
}

fn announce(news: News, now: F64) {
  if news.has_stuck { sound.stick() }
  for pop in news.pops {
    if pop.kept == outside { sound.escape() } else { sound.join(pop.kept_puffs + pop.gone_puffs) }
    @recent_pops.retain(burst => now - burst.began < burst_seconds)
    @recent_pops.push(Burst { pop, began: now })
  }
}

fn celebrate(now: F64) {
  @won_at = now
  (name, bubbles) = (copy @game.level.name, @game.moves.size)
  took_deep_breath = @game.took_deep_breath()
  sound.win()
  @saved.change(it => it.record_win(name, bubbles, took_deep_breath))
}
