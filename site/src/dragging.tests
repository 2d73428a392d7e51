import test_tabs { BrowserTab, css, wait }
import ./art/framing
import ./physics/air { BubbleSize }
import ./physics/geometry { distance, limited, point }
import ./pixels { Picture, drawn_back, next_picture, picture_of }
import ./playing {
  aim_at, breath, choose_level, figures, open_game, open_kept, room_size, room_sizes, status,
  wait_for_rest, wand_notch,
}
import ./rules/game { Game }
import ./rules/keepsake
import ./rules/samples { daydream, long_daydream, played }
import ./rules/wand { Move, Notch }

with test_tabs

fn hold_inner_thorn(tab: BrowserTab) {
  picture_of(tab, daydream).point_at(point(-30.0, 18.0))
  tab.pointer_down()
}

fn drag_inner_thorn(tab: BrowserTab, x: F64, y: F64) {
  hold_inner_thorn(tab)
  picture_of(tab, daydream).point_at(point(x, y))
  tab.pointer_up()
  wait_for_rest(tab)
}

test "in the daydream, dragging a thorn pops walls and blows nothing, and it can be put back" {
  tab = open_game()
  choose_level(tab, daydream)
  expect status(tab) == "17 puffs in 4 rooms, and 0 let out."
  for way_back in ["Undo", "Start over"] {
    drag_inner_thorn(tab, 20.0, 40.0)
    expect status(tab) == "17 puffs in 3 rooms, and 0 let out."
    expect figures(tab) == ("12 puffs", "73 puffs")
    tab.click(way_back)
    expect room_size(tab) == "7 puffs"
  }

  drag_inner_thorn(tab, 20.0, 40.0)
  expect room_size(tab) == "12 puffs"
}

test "Undo in the middle of a drag puts the thorn back, and lets go of it" {
  tab = open_game()
  choose_level(tab, daydream)
  hold_inner_thorn(tab)
  picture_of(tab, daydream).point_at(point(20.0, 40.0))
  tab.press("z")
  picture_of(tab, daydream).point_at(point(22.0, 40.0))
  tab.pointer_up()
  wait(500ms)
  expect room_size(tab) == "7 puffs" and breath(tab) == "73 puffs"
}

test "a pointer drags its thorn only while that's the one that was picked up last" {
  set_time_limit(120s)
  (pressed, room) = each(("n n shift+up", "7 puffs"), ("n n shift+up n shift+up", "12 puffs"))

  tab = open_game()
  choose_level(tab, daydream)
  hold_inner_thorn(tab)
  for key in pressed.words() { tab.press(key) }
  picture_of(tab, daydream).point_at(point(20.0, 40.0))
  tab.pointer_up()
  wait_for_rest(tab)
  expect figures(tab) == ("{room}", "73 puffs")
}

fn rooms_and_breath(tab: BrowserTab) -> Text {
  wait(500ms)
  "{room_sizes(tab)}, with {breath(tab)} left"
}

type Change = drag | blow | start_over

test "whatever changes the frame, and whatever came before it, one Undo takes it back" {
  set_time_limit(120s)
  tab = open_game()
  choose_level(tab, daydream)
  hold_inner_thorn(tab)
  tab.press(each("3", "z", "r"))
  change = each(Change.drag, :blow, :start_over)
  if change == :start_over { tab.press("space") }
  before = rooms_and_breath(tab)
  match change {
    :drag => picture_of(tab, daydream).point_at(point(20.0, 40.0))
    :blow => tab.press("space")
    :start_over => tab.press("r")
  }

  if rooms_and_breath(tab) != before { tab.press("z") }
  expect rooms_and_breath(tab) == before
}

test "a thorn is dragged to where the pointer is, in a picture that has drawn back" {
  tab = open_kept(long_daydream())
  aim_at(tab, 18)
  wait(2s)
  drawn_back(tab).point_at(point(150.0, -245.0))
  wait(1s)
  tab.pointer_down()
  drawn_back(tab).point_at(point(-100.0, -350.0))
  tab.pointer_up()
  wait(2s)
  expect drawn_back(tab).has_thorn_at(point(-100.0, -350.0))
}

fn kept_daydream(tab: BrowserTab) -> Game {
  text = tab.stored(:local, "game/A Daydream") else panic("the game wasn't kept")
  keepsake.game_in(text, daydream) else panic("the game can't be read")
}

// The picture that there will be once the walls are at rest, and it has finished rescaling.
fn resting_picture(tab: BrowserTab) -> Picture {
  game = kept_daydream(tab)
  notch = Notch.of(wand_notch(tab) else -1) else panic("there's no wand")
  standing = framing.wand_distance(game, notch, BubbleSize.of(min(3, game.breath_left())), false)
  Picture { tab, reach: framing.width_for(game, notch, standing) / 2.0 }
}

// Points at a spot that's given in pixels from the frame's middle.
fn point_from_middle(tab: BrowserTab, spot: Point) {
  half = tab.bounding_box(css("canvas")).width / 2.0
  tab.point_at(css("canvas"), half + spot.x, half + spot.y)
}

fn hold_outer_thorn(tab: BrowserTab) {
  resting_picture(tab).point_at(daydream.thorns[1])
  tab.pointer_down()
}

fn expect_held_at(tab: BrowserTab, pointer: Point) {
  for _ in 0..2 {
    wait_for_rest(tab)
    wait(1500ms)
  }

  expect status(tab) != "The walls are settling…"
  (picture, thorn) = (resting_picture(tab), kept_daydream(tab).level.thorns[1])
  scale = picture.scale()
  expect distance(thorn * scale, limited(pointer, 410.0 * scale)) < 1.0
  expect picture.has_thorn_at(thorn)
}

test "a thorn that's held still stays under the pointer as the picture closes in" {
  set_time_limit(3m)
  crowded = long_daydream()
  tab = open_kept(crowded)
  aim_at(tab, 18)
  wait(2s)
  scale = resting_picture(tab).scale()
  hold_outer_thorn(tab)
  point_from_middle(tab, point(214.0, 0.0))
  expect_held_at(tab, point(214.0, 0.0))
  expect resting_picture(tab).scale() > scale * 1.1
  tab.pointer_up()
  tab.click("Undo")
  expect kept_daydream(tab) == crowded and tab.is_disabled("Undo")
}

fn blow_six(tab: BrowserTab) {
  for key in ["6", "space", "3"] { tab.press(key) }
}

type Upset = rooms_burst | bubble_is_blown | bubble_is_in_flight | beyond_rim

test "a held thorn stays as near the pointer as the rim allows, whatever rescales the picture" {
  set_time_limit(3m)
  upset = each(Upset.all)
  tab = open_kept(played(daydream, List.filled(10, Move { notch: 18, puffs: 6 })))
  if each(false, true) {
    tab.resize(390, 720, pixel_ratio: 3.0)
    tab.set_reduced_motion(true)
  }

  aim_at(tab, 18)
  wait(2s)
  scale = resting_picture(tab).scale()
  if upset == :bubble_is_in_flight { blow_six(tab) }
  hold_outer_thorn(tab)
  if upset == :beyond_rim {
    point_from_middle(tab, point(400.0, -60.0) * scale)
    wait(1s)
  }

  spot = match upset {
    :rooms_burst => point(330.0, 10.0)
    :bubble_is_blown | :bubble_is_in_flight => point(-150.0, -300.0)
    :beyond_rim => point(500.0, -300.0)
  }

  pointer = spot * scale
  point_from_middle(tab, pointer)
  if upset == :bubble_is_blown { blow_six(tab) }
  expect_held_at(tab, pointer)
  expect not resting_picture(tab).scale().is_near(scale, scale * 0.02)
}

test "a thorn that's been let go stays where it was left, as the picture closes in" {
  set_time_limit(3m)
  tab = open_kept(long_daydream())
  aim_at(tab, 18)
  wait(2s)
  scale = resting_picture(tab).scale()
  hold_outer_thorn(tab)
  point_from_middle(tab, point(214.0, 0.0))
  tab.pointer_up()
  wait_for_rest(tab)
  expect distance(kept_daydream(tab).level.thorns[1] * scale, point(214.0, 0.0)) < 1.0
  expect resting_picture(tab).scale() > scale * 1.1
}

test "in the daydream, the keys alone can move a thorn through a wall, and one Undo takes it back" {
  tab = open_game()
  choose_level(tab, daydream)
  tab.key_down("shift")
  tab.key_down("right")
  for _ in 0..4 {
    wait(200ms)
    tab.key_repeat("right")
  }

  tab.key_up("right")
  tab.key_up("shift")
  wait_for_rest(tab)
  expect room_size(tab) == "12 puffs"
  tab.press("z")
  expect room_size(tab) == "7 puffs" and tab.is_disabled("Undo")
}

test "every thorn that a pointer can drag can be moved by the keys, in every direction" {
  set_time_limit(120s)
  tab = open_game()
  choose_level(tab, daydream)
  for thorn in daydream.thorns {
    tab.press("n")
    for (key, x, y) in [
      ("up", 0.0, -12.0), ("right", 12.0, -12.0), ("down", 12.0, 0.0), ("left", 0.0, 0.0),
    ] {
      expect not next_picture(tab, daydream).has_thorn_at(thorn + point(x, y))
      tab.press("shift+{key}")
      expect next_picture(tab, daydream).has_thorn_at(thorn + point(x, y))
    }
  }
}

test "the thorn that N chose stays chosen after Undo, and not after Start over" {
  set_time_limit(120s)
  (key, moved) = each(("z", 1), ("r", 0))
  tab = open_game()
  choose_level(tab, daydream)
  for earlier in ["n", "n", "shift+up", key, "shift+up"] { tab.press(earlier) }
  for i, thorn in daydream.thorns {
    expect next_picture(tab, daydream).has_thorn_at(thorn + point(0.0, -12.0)) == (i == moved)
  }
}

test "the keys don't move a puzzle's thorn" {
  tab = open_game()
  for key in ["n", "shift+right"] { tab.press(key) }
  expect tab.is_disabled("Undo") and tab.is_disabled("Start over")
}
