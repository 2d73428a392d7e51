import test_tabs { BrowserTab, css }
import ./playing {
  aim_at, breath, choose_level, ending, open_game, open_kept, open_still_game, play, room_sizes,
  status, wait_for_rest,
}
import ./rules/samples { cupboard, long_daydream, pantry, played }
import ./rules/wand { Move }

with test_tabs

test "after a click on Undo, Space presses it again" {
  set_time_limit(120s)
  tab = open_kept(played(cupboard, List.filled(2, Move { notch: 54, puffs: 1 })))
  tab.click("Undo")
  expect breath(tab) == "11 puffs"
  tab.press("space")
  expect breath(tab) == "12 puffs"
}

test "after a click on Deep breath, Space blows" {
  tab = open_still_game()
  tab.click("Deep breath")
  tab.press("space")
  expect breath(tab) == "12 puffs" and status(tab) == "The walls are settling…"
}

test "after a click on Undo and an arrow key, Space blows" {
  tab = open_game()
  play(tab, Move { notch: 18, puffs: 1 })
  play(tab, Move { notch: 18, puffs: 2 })
  tab.click("Undo")
  tab.press("right")
  tab.press("space")
  expect breath(tab) == "9 puffs"
}

test "after a click on Undo and aiming with the mouse, Space blows, until Undo is reached by Tab" {
  set_time_limit(120s)
  tab = open_game()
  play(tab, Move { notch: 54, puffs: 3 })
  play(tab, Move { notch: 0, puffs: 2 })
  tab.click("Undo")
  aim_at(tab, 18)
  tab.press("space")
  wait_for_rest(tab)
  expect breath(tab) == "7 puffs"
  expect room_sizes(tab) == "Puffs in each room: 6, 3, 2"
  for _ in 0..2 { tab.press("tab") }
  expect tab.is_focused("Undo")
  tab.press("space")
  expect breath(tab) == "9 puffs"
}

test "after a click on a size or on a room, and aiming with the mouse, Space blows" {
  set_time_limit(120s)
  tab = open_game()
  tab.click("4 puffs")
  aim_at(tab, 18)
  tab.press("space")
  wait_for_rest(tab)
  expect ending(tab) == "She’s moved in!"
  choose_level(tab, pantry)
  aim_at(tab, 63)
  tab.press("space")
  expect breath(tab) == "11 puffs" and tab.count(css("dialog")) == 0
}

fn aim_somehow(tab: BrowserTab, is_by_mouse: Bool) {
  if is_by_mouse { aim_at(tab, 18) } else { tab.press("right") }
}

test "whichever control was used last, aiming gives Space back to Blow" {
  set_time_limit(3m)
  is_by_mouse = each(true, false)
  tab = open_kept(played(cupboard, [Move { notch: 54, puffs: 1 }]))
  tab.set_frame_rate(1)
  tab.click("1 puff")
  controls = tab.count(css("button, input"))
  for tabs in 0..controls {
    tab.focus("Choose a room")
    for _ in 0..tabs { tab.press("tab") }
    expect tab.count(css("button:focus, input:focus")) == 1
    aim_somehow(tab, is_by_mouse)
    tab.press("space")
    expect (status(tab), breath(tab)) == ("The walls are settling…", "10 puffs")
    tab.press("z")
    tab.hover(css("h1"))
  }
}

test "if the frame is too full to blow, Space does nothing after aiming" {
  set_time_limit(120s)
  var full = long_daydream()
  expect full.play(Move { notch: 54, puffs: 1 })
  tab = open_kept(full)
  tab.set_frame_rate(1)
  for key in ["r", "z"] { tab.press(key) }
  tab.focus("Start over")
  aim_somehow(tab, each(true, false))
  tab.press("space")
  expect status(tab) == "The frame is full. Drag a thorn to let some air out."
}

test "an ending's buttons keep Space, wherever the mouse goes" {
  set_time_limit(120s)
  tab = open_kept(played(cupboard, [Move { notch: 18, puffs: 6 }]))
  play(tab, Move { notch: 18, puffs: 6 })
  (tabs, breath_left) = each((0, "6 puffs"), (1, "12 puffs"))
  for _ in 0..tabs { tab.press("tab") }
  aim_at(tab, 54)
  tab.press("space")
  expect breath(tab) == breath_left
}

test "a dialog's buttons keep Space, wherever the mouse goes" {
  tab = open_game()
  tab.click("How to play")
  tab.focus("Close")
  tab.point_at(css("dialog"), -200.0, 100.0)
  tab.press("space")
  expect tab.count(css("dialog")) == 0 and breath(tab) == "12 puffs"
}

test "aiming with the mouse while Space is down blows just one bubble" {
  set_time_limit(120s)
  tab = open_game()
  tab.click(each(css("h1"), "3 puffs"))
  aim_at(tab, 0)
  tab.key_down("space")
  aim_at(tab, 54)
  tab.key_up("space")
  wait_for_rest(tab)
  expect breath(tab) == "9 puffs"
}

test "aiming with the mouse doesn't scroll a window that's too short to show Blow" {
  tab = open_game()
  tab.resize(390, 480)
  tab.click("Turn the sound off")
  frame = tab.bounding_box(css("canvas"))
  expect tab.bounding_box("Blow").y > 480.0
  aim_at(tab, 0)
  expect tab.bounding_box(css("canvas")) == frame
}
