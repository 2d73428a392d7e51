import random
import test_tabs { BrowserTab, becomes_true, css, role }
import ./art/drawing { Lettering }
import ./physics/geometry { point }
import ./pixels { picture_of }
import ./playing {
  aim_at, blow, breath, choose_level, ending, expect_stillness, figures, open_game, open_kept,
  open_still_game, play, room_sizes, status, text_of, wait_for_rest,
}
import ./reading { Painted, UnseenLettering, next_painted }
import ./rules/samples { cupboard, daydream, greenhouse, pantry, played, porch }
import ./rules/wand { Move }
import ./rules/words

with test_tabs, Lettering = UnseenLettering {}

// Each room's number, and just where it is. The first that's painted is the wand's.
fn rooms(tab: BrowserTab) -> List<Painted> {
  painted = next_painted()
  copy painted[1..]
}

test "a full daydream comes back after a visit to another level, and after a reload" {
  set_time_limit(6m)
  tab = open_still_game()
  choose_level(tab, daydream)
  for _ in 0..12 { play(tab, Move { notch: 18, puffs: 6 }) }
  left = rooms(tab)
  expect left.map(room => room.text).sorted() == ["2", "3", "49", "5", "6", "6", "6", "6", "6"]
  choose_level(tab, cupboard)
  choose_level(tab, daydream)
  for _ in 0..2 {
    // The wand sets the picture's scale, and so how far a number stands from the doll.
    aim_at(tab, 18)
    expect status(tab) == "89 puffs in 9 rooms, and 0 let out."
    expect rooms(tab) == left and breath(tab) == "1 puff"
    tab.reload()
  }
}

test "a daydream of 1,500 bubbles comes back, and leaves room for the puzzles' games" {
  set_time_limit(6m)
  bursting = Move { notch: 6, puffs: 6 }
  tab = open_kept(played(daydream, List.filled(1498, bursting)))
  for _ in 0..2 { play(tab, bursting) }
  for _ in 0..2 {
    expect status(tab) == "17 puffs in 4 rooms, and 9000 let out."
    tab.reload()
  }

  expect tab.stored(:local, "game/A Daydream") is some(kept) and kept.size < 50_000
  choose_level(tab, pantry)
  for puffs in [2, 5] { play(tab, Move { notch: 63, puffs }) }
  tab.reload()
  expect figures(tab) == ("13 of 19 puffs", "8 puffs")
}

fn reload_in_pantry() -> BrowserTab {
  tab = open_still_game()
  choose_level(tab, pantry)
  for puffs in [2, 5] { play(tab, Move { notch: 63, puffs }) }
  tab.reload()
  tab
}

test "a puzzle that has come back counts all its bubbles, and opens afresh once it's won" {
  tab = reload_in_pantry()
  expect figures(tab) == ("13 of 19 puffs", "8 puffs")
  tab.click("Hint")
  expect status(tab) == "Blow 6 puffs from the gold mark."
  expect tab.name_of(css("canvas")).contains("The wand is 315 degrees")
  tab.click("Blow")
  wait_for_rest(tab)
  expect text_of(tab, ".ending p") == "You built it with 3 bubbles."
  expect tab.is_visible(role(:img, "3 of 3 stars"))
  tab.reload()
  expect figures(tab) == ("6 of 19 puffs", "15 puffs") and tab.is_disabled("Undo")
  tab.click("Choose a room")
  expect tab.attribute(css(".built .stars"), "aria-label") == "3 of 3 stars"
}

test "after a reload, Undo takes back a puzzle's bubbles one at a time, and the rest is kept" {
  tab = reload_in_pantry()
  tab.click("Undo")
  expect figures(tab) == ("8 of 19 puffs", "13 puffs")
  tab.reload()
  tab.click("Undo")
  expect figures(tab) == ("6 of 19 puffs", "15 puffs") and tab.is_disabled("Undo")
}

test "a bubble that's still moving isn't kept, and earns nothing" {
  tab = open_still_game()
  blow(tab, Move { notch: 18, puffs: 4 })
  expect status(tab) == "The walls are settling…"
  tab.reload()
  expect_stillness(tab)
  expect figures(tab) == ("6 of 10 puffs", "12 puffs")
  tab.click("Choose a room")
  expect tab.is_visible("0 of 12 rooms built")
}

// The thorn is left where it bursts a bubble from the right.
fn drag_outer_thorn(tab: BrowserTab) {
  choose_level(tab, daydream)
  picture_of(tab, daydream).point_at(point(150.0, -245.0))
  tab.pointer_down()
  picture_of(tab, daydream).point_at(point(240.0, 0.0))
  tab.pointer_up()
  wait_for_rest(tab)
}

test "a dragged thorn comes back where it was left, and the next bubble turns out the same" {
  tab = open_still_game()
  drag_outer_thorn(tab)
  play(tab, Move { notch: 18, puffs: 6 })
  unbroken = rooms(tab)
  expect status(tab) == "17 puffs in 4 rooms, and 6 let out."
  tab.click("Undo")
  tab.reload()
  play(tab, Move { notch: 18, puffs: 6 })
  expect status(tab) == "17 puffs in 4 rooms, and 6 let out."
  expect rooms(tab) == unbroken
}

test "a kept game that's been spoiled opens afresh, and costs no star" {
  tab = open_still_game()
  play(tab, Move { notch: 18, puffs: 4 })
  drag_outer_thorn(tab)
  kept = tab.stored(:local, "game/A Daydream") else panic("the game wasn't kept")
  tab.store(
    :local,
    "game/A Daydream",
    each("nonsense", kept.first_bytes(900), kept.replace("7", "8")),
  )
  tab.reload()
  expect status(tab) == "17 puffs in 4 rooms, and 0 let out."
  expect tab.is_disabled("Start over")
  tab.click("Choose a room")
  expect tab.attribute(css(".built .stars"), "aria-label") == "3 of 3 stars"
}

test "if the browser won't store a game, play goes on, and an older one doesn't come back" {
  tab = open_still_game()
  play(tab, Move { notch: 18, puffs: 4 })
  tab.click("Next room")
  play(tab, Move { notch: 63, puffs: 2 })
  tab.set_storage_full(true)
  play(tab, Move { notch: 63, puffs: 5 })
  choose_level(tab, porch)
  choose_level(tab, pantry)
  expect figures(tab) == ("13 of 19 puffs", "8 puffs")
  tab.reload()
  expect figures(tab) == ("6 of 19 puffs", "15 puffs")
  tab.click("Choose a room")
  expect tab.attribute(css(".built .stars"), "aria-label") == "3 of 3 stars"
}

test "Next room goes back to the game that was left there" {
  tab = reload_in_pantry()
  choose_level(tab, cupboard)
  play(tab, Move { notch: 18, puffs: 4 })
  tab.click("Next room")
  expect figures(tab) == ("13 of 19 puffs", "8 puffs")
}

test "a game is kept between one bubble and the next, which was waiting" {
  tab = open_still_game()
  for puffs in [1, 2] { blow(tab, Move { notch: 18, puffs }) }
  expect becomes_true(5s, () => breath(tab) == "9 puffs")
  tab.reload()
  expect figures(tab) == ("7 of 10 puffs", "11 puffs")
}

test "a Start over in mid-flight that's been undone doesn't cost the game" {
  tab = reload_in_pantry()
  for key in ["space", "r", "z"] { tab.press(key) }
  expect status(tab) == "The walls are settling…"
  tab.reload()
  expect figures(tab) == ("13 of 19 puffs", "8 puffs")
}

test "a tab that only looks at a level doesn't spoil the game that another is playing there" {
  (tab, idle) = (open_still_game(), open_still_game())
  play(tab, Move { notch: 18, puffs: 1 })
  idle.press("z")
  choose_level(idle, pantry)
  choose_level(idle, cupboard)
  expect figures(idle) == ("7 of 10 puffs", "11 puffs")
}

test "progress that's saved with no kept game and no list of deep breaths still opens" {
  tab = open_still_game()
  tab.store(:local, "progress", `{"fewest":{"The Cupboard":2},"latest":"The Pantry"}`)
  tab.reload()
  expect figures(tab) == ("6 of 19 puffs", "15 puffs")
  tab.click("Choose a room")
  expect tab.attribute(css(".built .stars"), "aria-label") == "2 of 3 stars"
}

test "saved progress that makes no sense is ignored" {
  tab = open_game()
  tab.store(:local, "progress", each("nonsense", `{"latest": "The Dungeon"}`))
  tab.reload()
  expect text_of(tab, "h2") == "The Cupboard"
}

test "a daydream comes back with nothing to undo, and is kept again if Start over is undone" {
  set_time_limit(120s)
  (fresh, played_in) =
    ("17 puffs in 4 rooms, and 0 let out.", "17 puffs in 4 rooms, and 18 let out.")
  tab = open_still_game()
  choose_level(tab, daydream)
  for _ in 0..3 { play(tab, Move { notch: 6, puffs: 6 }) }
  tab.reload()
  expect status(tab) == played_in and tab.is_disabled("Undo")
  tab.click("Start over")
  expect status(tab) == fresh
  tab.click("Undo")
  expect status(tab) == played_in
  tab.reload()
  expect status(tab) == played_in
}

test "if two tabs play one level, the game that came to rest last is kept, even if it's empty" {
  set_time_limit(120s)
  (first, second) = (open_still_game(), open_still_game())
  for tab in [first, second] { choose_level(tab, porch) }
  for puffs in [3, 4] { play(first, Move { notch: 0, puffs }) }
  expect breath(first) == "15 puffs"
  for key in ["d", "z"] { second.press(key) }
  first.reload()
  expect text_of(first, "h2, #breath") == "The Porch|22 puffs" and first.is_disabled("Undo")
}

test "a star that the browser won't store lasts until the next reload" {
  tab = open_still_game()
  tab.set_storage_full(true)
  play(tab, Move { notch: 18, puffs: 4 })
  expect ending(tab) == "She’s moved in!"
  tab.click("Choose a room")
  expect tab.is_visible("1 of 12 rooms built")
  tab.reload()
  tab.click("Choose a room")
  expect tab.is_visible("0 of 12 rooms built")
}

// One level, as a player expects it to behave. An attempt is how its game stood after each step.
data Model { attempt: List<Game>, undo_steps: List<List<Game>> = [] }

fn Model.new(level: Level) -> Model { Model { attempt: [Game(level)] } }

fn Model.game(self) -> Game { @attempt[@attempt.size - 1] }

fn Model.play(edit self, move: Move) {
  var game = @game()
  expect game.play(move)
  @undo_steps.push(@attempt)
  @attempt.push(game)
}

fn Model.has_deep_breath_left(self) -> Bool {
  @game().level.is_puzzle() and not @attempt.any(game => game.took_deep_breath())
}

fn Model.take_deep_breath(edit self) {
  var game = @game()
  if game.phase != :aiming or not @has_deep_breath_left() { return }
  expect game.take_deep_breath()
  @undo_steps.push(@attempt)
  @attempt.push(game)
}

fn Model.start_over(edit self) {
  if @attempt.size > 1 { @undo_steps.push(@attempt) }
  @attempt.truncate(1)
}

fn Model.undo(edit self) {
  if @undo_steps.pop() is some(earlier) { @attempt = earlier }
}

fn Model.leave(edit self) {
  if @game().phase != :aiming { @attempt.truncate(1) }
  steps = if @game().level.is_daydream() { 0 } else { @attempt.size - 1 }
  @undo_steps = List.filled_by(steps, i => copy @attempt[..=i])
}

fn expect_shown(tab: BrowserTab, model: Model) {
  game = model.game()
  expect room_sizes(tab) == words.picture(game, 0).cut('.').0
  expect text_of(tab, "h2") == game.level.name and status(tab) == words.situation(game)
  if game.phase != :aiming { return }
  expect breath(tab) == words.count_puffs(game.breath_left())
  expect tab.is_disabled("Undo") == model.undo_steps.is_empty()
  expect tab.is_disabled("Start over") == (model.attempt.size == 1)
  if game.level.is_daydream() { return }
  expect tab.is_enabled("Deep breath") == model.has_deep_breath_left()
  expect game.breath_left() + game.moves.sum(move => move.puffs) - game.level.breath
    == (if model.has_deep_breath_left() { 0 } else { 3 })
}

type Step = play | deep_breath | undo | start_over | leave | leave_in_flight

test "whatever I do, and however I leave, each level comes back as I left it" {
  set_time_limit(6m)
  var rng = random.new(each(0..4)), at = 0
  var models = [Model(cupboard), Model(greenhouse), Model(daydream)]
  tab = open_still_game()
  for _ in 0..28 {
    step = if rng.chance(0.3) { Step.play } else { Step.all[rng.below(Step.all.size)] }
    game = models[at].game()
    move = Move {
      notch: 18 * rng.below(4),
      puffs: max(1, min(rng.between(2, 6), game.breath_left())),
    }

    match step {
      :play => if game.phase == :aiming {
        play(tab, move)
        models[at].play(move)
      }
      :deep_breath => {
        tab.press("d")
        models[at].take_deep_breath()
      }
      :undo => {
        tab.press("z")
        models[at].undo()
      }
      :start_over => {
        tab.press("r")
        models[at].start_over()
      }
      :leave | :leave_in_flight => {
        if step == :leave_in_flight and game.phase == :aiming { blow(tab, move) }
        models[at].leave()
        next = rng.below(models.size)
        if next == at { tab.reload() } else { choose_level(tab, models[next].game().level) }
        at = next
      }
    }

    expect_shown(tab, models[at])
  }
}
