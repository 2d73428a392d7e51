import test_tabs { BrowserTab, css, wait }
import ./physics/air { BubbleSize }
import ./physics/geometry { distance, limited }
import ./playing {
  aim_at, breath, choose_level, figures, open_game, open_kept, point_in_daydream, room_size,
  room_sizes, status, wait_for_rest, wand_notch,
}
import ./rules/game { Game }
import ./rules/keepsake
import ./rules/samples { daydream, played, porch, scullery }
import ./rules/wand { Move, Notch }

with test_tabs

fn hold_inner_thorn(tab: BrowserTab) {
  point_in_daydream(tab, -30.0, 18.0)
  tab.pointer_down()
}

fn drag_inner_thorn(tab: BrowserTab, x: F64, y: F64) {
  hold_inner_thorn(tab)
  point_in_daydream(tab, x, y)
  tab.pointer_up()
  wait_for_rest(tab)
}

test "in the daydream, dragging a thorn pops walls and blows nothing, and it can be put back" {
  tab = open_game()
  choose_level(tab, daydream)
  expect status(tab) == "17 puffs in 4 rooms, and 0 let out."
  for way_back in ["Undo", "Start over"] {
    drag_inner_thorn(tab, 20.0, 40.0)
    expect status(tab) == "17 puffs in 3 rooms, and 0 let out."
    expect figures(tab) == ("12 puffs", "73 puffs")
    tab.click(way_back)
    expect room_size(tab) == "7 puffs"
  }

  drag_inner_thorn(tab, 20.0, 40.0)
  expect room_size(tab) == "12 puffs"
}

test "Undo in the middle of a drag puts the thorn back, and lets go of it" {
  tab = open_game()
  choose_level(tab, daydream)
  hold_inner_thorn(tab)
  point_in_daydream(tab, 20.0, 40.0)
  tab.press("z")
  point_in_daydream(tab, 22.0, 40.0)
  tab.pointer_up()
  wait(500ms)
  expect room_size(tab) == "7 puffs" and breath(tab) == "73 puffs"
}

fn kept_daydream(tab: BrowserTab) -> Game {
  text = tab.stored(:local, "game/A Daydream") else panic("the game wasn't kept")
  keepsake.game_in(text, daydream) else panic("the game can't be read")
}

// How many pixels a unit takes, once the walls and the picture are at rest.
fn resting_scale(tab: BrowserTab) -> F64 {
  game = kept_daydream(tab)
  notch = Notch.of(wand_notch(tab) else -1) else panic("there's no wand")
  standing = framing.wand_distance(game, notch, BubbleSize.of(min(3, game.breath_left())), false)
  tab.bounding_box(css("canvas")).width / framing.width_for(game, notch, standing)
}

// Points at a spot that's given in pixels from the frame's middle.
fn point_from_middle(tab: BrowserTab, spot: Point) {
  half = tab.bounding_box(css("canvas")).width / 2.0
  tab.point_at(css("canvas"), half + spot.x, half + spot.y)
}

fn hold_outer_thorn(tab: BrowserTab) {
  point_from_middle(tab, daydream.thorns[1] * resting_scale(tab))
  tab.pointer_down()
}

fn expect_held_at(tab: BrowserTab, pointer: Point) {
  for _ in 0..2 {
    wait_for_rest(tab)
    wait(1500ms)
  }

  expect status(tab) != "The walls are settling…"
  scale = resting_scale(tab)
  thorn = kept_daydream(tab).level.thorns[1] * scale
  expect distance(thorn, limited(pointer, 410.0 * scale)) < 1.0

  // That's where it's painted, too.
  pixel = thorn + point(0.0, -4.0 * scale) + tab.bounding_box(css("canvas")).width / 2.0
  color = tab.color_at(css("canvas"), pixel.x, pixel.y)
  expect color.r > 240 and color.g < 140
}

test "a thorn that's held still stays under the pointer as the picture closes in" {
  set_time_limit(3m)
  crowded = played(daydream, List.filled(12, Move { notch: 18, puffs: 6 }))
  tab = open_kept(crowded)
  aim_at(tab, 18)
  wait(2s)
  scale = resting_scale(tab)
  hold_outer_thorn(tab)
  point_from_middle(tab, point(214.0, 0.0))
  expect_held_at(tab, point(214.0, 0.0))
  expect resting_scale(tab) > scale * 1.1
  tab.pointer_up()
  tab.click("Undo")
  expect kept_daydream(tab) == crowded and tab.is_disabled("Undo")
}

fn blow_six(tab: BrowserTab) {
  for key in ["6", "space", "3"] { tab.press(key) }
}

type Upset = rooms_burst | bubble_is_blown | bubble_is_in_flight | beyond_rim

test "so it does, or as near as the rim allows, whatever rescales the picture" {
  set_time_limit(3m)
  upset = each(Upset.all)
  tab = open_kept(played(daydream, List.filled(10, Move { notch: 18, puffs: 6 })))
  if each(false, true) {
    tab.resize(390, 720, pixel_ratio: 3.0)
    tab.set_reduced_motion(true)
  }

  aim_at(tab, 18)
  wait(2s)
  scale = resting_scale(tab)
  if upset == :bubble_is_in_flight { blow_six(tab) }
  hold_outer_thorn(tab)
  if upset == :beyond_rim {
    point_from_middle(tab, point(400.0, -60.0) * scale)
    wait(1s)
  }

  spot = match upset {
    :rooms_burst => point(330.0, 10.0)
    :bubble_is_blown | :bubble_is_in_flight => point(-150.0, -300.0)
    :beyond_rim => point(500.0, -300.0)
  }

  pointer = spot * scale
  point_from_middle(tab, pointer)
  if upset == :bubble_is_blown { blow_six(tab) }
  expect_held_at(tab, pointer)
  expect not resting_scale(tab).is_near(scale, scale * 0.02)
}

test "a thorn that's been let go stays where it was left, as the picture closes in" {
  set_time_limit(3m)
  tab = open_kept(played(daydream, List.filled(12, Move { notch: 18, puffs: 6 })))
  aim_at(tab, 18)
  wait(2s)
  scale = resting_scale(tab)
  hold_outer_thorn(tab)
  point_from_middle(tab, point(214.0, 0.0))
  tab.pointer_up()
  wait_for_rest(tab)
  expect distance(kept_daydream(tab).level.thorns[1] * scale, point(214.0, 0.0)) < 1.0
  expect resting_scale(tab) > scale * 1.1
}

fn rooms_and_breath(tab: BrowserTab) -> Text {
  wait(500ms)
  "{room_sizes(tab)}, with {breath(tab)} left"
}

type Change = drag | blow | start_over

test "whatever changes the frame, and whatever came before it, one Undo takes it back" {
  set_time_limit(120s)
  tab = open_game()
  choose_level(tab, daydream)
  hold_inner_thorn(tab)
  tab.press(each("3", "z", "r"))
  change = each(Change.drag, :blow, :start_over)
  if change == :start_over { tab.press("space") }
  before = rooms_and_breath(tab)
  match change {
    :drag => point_in_daydream(tab, 20.0, 40.0)
    :blow => tab.press("space")
    :start_over => tab.press("r")
  }

  if rooms_and_breath(tab) != before { tab.press("z") }
  expect rooms_and_breath(tab) == before
}

// The scullery's picture is 752 units wide. A bubble of 1 puff, whose radius is 30, bursts on the
// thorn at (0, 215) when its center is at (0, 252). The ring is dotted, so this looks along its
// side.
fn is_warning_drawn(tab: BrowserTab) -> Bool {
  wait(200ms)
  scale = tab.bounding_box(css("canvas")).width / 752.0
  List
    .filled_by(8, i => 248.0 + F64(i))
    .any(y => tab.color_at(css("canvas"), 346.0 * scale, (376.0 + y) * scale).r > 240)
}

test "the bubble's path is red only when it ends at a thorn" {
  tab = open_game()
  choose_level(tab, scullery)
  tab.click("1 puff")
  aim_at(tab, 18)
  expect not is_warning_drawn(tab)
  aim_at(tab, 36)
  expect is_warning_drawn(tab)
}

// The porch's picture is 732 units wide, and its one bubble is in the middle.
test "a room isn't lit while the doll is outside it" {
  tab = open_game()
  choose_level(tab, porch)
  wait(200ms)
  scale = tab.bounding_box(css("canvas")).width / 732.0
  color = tab.color_at(css("canvas"), 346.0 * scale, 381.0 * scale)
  expect color.b > color.r + 30 and room_size(tab) == "0 of 23 puffs"
}

test "clicking about at random breaks nothing" {
  set_time_limit(120s)
  tab = open_game()
  tab.run_random_steps(60)
  expect tab.count(css("canvas")) == 1
}

test "a pointer drags its thorn only while that's the one that was picked up last" {
  set_time_limit(120s)
  (pressed, room) = each(("n n shift+up", "7 puffs"), ("n n shift+up n shift+up", "12 puffs"))

  tab = open_game()
  choose_level(tab, daydream)
  hold_inner_thorn(tab)
  for key in pressed.words() { tab.press(key) }
  point_in_daydream(tab, 20.0, 40.0)
  tab.pointer_up()
  wait_for_rest(tab)
  expect figures(tab) == ("{room}", "73 puffs")
}
