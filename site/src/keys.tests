import test_tabs { BrowserTab, css, wait }
import ./pixels { next_picture, straw_red }
import ./playing {
  aim_at, breath, choose_level, ending, open_game, open_kept, play, room_size, room_sizes, status,
  text_of, wait_for_rest,
}
import ./rules/samples { cupboard, daydream, pantry, played }
import ./rules/wand { Move }

with test_tabs

// The wand begins at two o'clock, which is six notches before three o'clock.
test "a level can be won with the keys alone" {
  tab = open_game()
  for key in ["right", "right", "right", "right", "right", "right", "right", "left"] {
    tab.press(key)
  }

  expect next_picture(tab, cupboard).color_at(point(290.0, 0.0)) == straw_red
  for key in ["6", "up", "down", "down", "9", "space"] { tab.press(key) }
  wait_for_rest(tab)
  expect ending(tab) == "She’s moved in!"
  tab.press("space")
  expect text_of(tab, "h2") == "The Pantry"
}

test "Space blows once however long it's held, and Z and R take bubbles back" {
  tab = open_game()
  tab.key_down("space")
  for _ in 0..3 { tab.key_repeat("space") }
  tab.key_up("space")
  wait_for_rest(tab)
  expect breath(tab) == "9 puffs"
  tab.press("space")
  tab.press("z")
  expect breath(tab) == "9 puffs"
  tab.press("r")
  expect breath(tab) == "12 puffs"
}

test "after a click on Undo and an arrow key, Space blows" {
  tab = open_game()
  play(tab, Move { notch: 18, puffs: 1 })
  play(tab, Move { notch: 18, puffs: 2 })
  tab.click("Undo")
  tab.press("right")
  tab.press("space")
  expect breath(tab) == "9 puffs"
}

test "after a click on Undo and aiming with the mouse, Space blows, until Undo is reached by Tab" {
  set_time_limit(120s)
  tab = open_game()
  play(tab, Move { notch: 54, puffs: 3 })
  play(tab, Move { notch: 0, puffs: 2 })
  tab.click("Undo")
  aim_at(tab, 18)
  tab.press("space")
  wait_for_rest(tab)
  expect breath(tab) == "7 puffs"
  expect room_sizes(tab) == "Puffs in each room: 6, 3, 2"
  for _ in 0..2 { tab.press("tab") }
  expect tab.is_focused("Undo")
  tab.press("space")
  expect breath(tab) == "9 puffs"
}

test "after a click on a size or on a room, and aiming with the mouse, Space blows" {
  set_time_limit(120s)
  tab = open_game()
  tab.click("4 puffs")
  aim_at(tab, 18)
  tab.press("space")
  wait_for_rest(tab)
  expect ending(tab) == "She’s moved in!"
  choose_level(tab, pantry)
  aim_at(tab, 63)
  tab.press("space")
  expect breath(tab) == "11 puffs" and tab.count(css("dialog")) == 0
}

fn aim(tab: BrowserTab, is_by_mouse: Bool) {
  if is_by_mouse { aim_at(tab, 18) } else { tab.press("right") }
}

test "whichever control was used last, aiming gives Space back to Blow" {
  set_time_limit(3m)
  is_by_mouse = each(true, false)
  tab = open_kept(played(cupboard, [Move { notch: 54, puffs: 1 }]))
  tab.set_frame_rate(1)
  tab.click("1 puff")
  controls = tab.count(css("button, input"))
  for tabs in 0..controls {
    tab.focus("Choose a room")
    for _ in 0..tabs { tab.press("tab") }
    expect tab.count(css("button:focus, input:focus")) == 1
    aim(tab, is_by_mouse)
    tab.press("space")
    expect (status(tab), breath(tab)) == ("The walls are settling…", "10 puffs")
    tab.press("z")
    tab.hover(css("h1"))
  }
}

test "if the frame is too full to blow, Space does nothing after aiming" {
  set_time_limit(120s)
  var full = played(daydream, List.filled(12, Move { notch: 18, puffs: 6 }))
  expect full.play(Move { notch: 54, puffs: 1 })
  tab = open_kept(full)
  tab.set_frame_rate(1)
  for key in ["r", "z"] { tab.press(key) }
  tab.focus("Start over")
  aim(tab, each(true, false))
  tab.press("space")
  expect status(tab) == "The frame is full. Drag a thorn to let some air out."
}

test "an ending's buttons keep Space, wherever the mouse goes" {
  set_time_limit(120s)
  tab = open_kept(played(cupboard, [Move { notch: 18, puffs: 6 }]))
  play(tab, Move { notch: 18, puffs: 6 })
  (tabs, breath_left) = each((0, "6 puffs"), (1, "12 puffs"))
  for _ in 0..tabs { tab.press("tab") }
  aim_at(tab, 54)
  tab.press("space")
  expect breath(tab) == breath_left
}

test "a dialog's buttons keep Space, wherever the mouse goes" {
  tab = open_game()
  tab.click("How to play")
  tab.focus("Close")
  tab.point_at(css("dialog"), -200.0, 100.0)
  tab.press("space")
  expect tab.count(css("dialog")) == 0 and breath(tab) == "12 puffs"
}

test "aiming with the mouse while Space is down blows just one bubble" {
  set_time_limit(120s)
  tab = open_game()
  tab.click(each(css("h1"), "3 puffs"))
  aim_at(tab, 0)
  tab.key_down("space")
  aim_at(tab, 54)
  tab.key_up("space")
  wait_for_rest(tab)
  expect breath(tab) == "9 puffs"
}

test "aiming with the mouse doesn't scroll a window that's too short to show Blow" {
  tab = open_game()
  tab.resize(390, 480)
  tab.click("Turn the sound off")
  frame = tab.bounding_box(css("canvas"))
  expect tab.bounding_box("Blow").y > 480.0
  aim_at(tab, 0)
  expect tab.bounding_box(css("canvas")) == frame
}

test "the keys don't play while the help is open" {
  tab = open_game()
  play(tab, Move { notch: 18, puffs: 1 })
  tab.click("How to play")
  expect tab.is_visible("Move the wand clockwise")
  tab.press("r")
  tab.press("escape")
  expect not tab.is_visible("Move the wand clockwise") and breath(tab) == "11 puffs"
}

test "Start over by R can be undone, and so can the moves before it" {
  tab = open_game()
  play(tab, Move { notch: 18, puffs: 2 })
  for key in ["r", "r", "z"] { tab.press(key) }
  expect room_size(tab) == "8 of 10 puffs"
  tab.press("z")
  expect room_size(tab) == "6 of 10 puffs" and tab.is_disabled("Undo")
}

test "Space that's still held when the game is won doesn't skip to the next room" {
  tab = open_game()
  tab.click("4 puffs")
  tab.click(css("h1"))
  aim_at(tab, 18)
  tab.key_down("space")
  wait_for_rest(tab)
  tab.key_repeat("space")
  tab.key_up("space")
  expect text_of(tab, "h2, h3") == "The Cupboard|She’s moved in!"
}

test "no key that's held down as a game ends presses the ending's button" {
  set_time_limit(120s)
  key = each("space", "enter")
  tab = open_game()
  is_won = each(true, false)
  if not is_won { play(tab, Move { notch: 18, puffs: 6 }) }
  aim_at(tab, 18)
  tab.press(if is_won { "4" } else { "6" })
  tab.press("space")
  tab.key_down(key)
  wait_for_rest(tab)
  tab.key_repeat(key)
  tab.key_up(key)
  expect ending(tab) == if is_won { "She’s moved in!" } else { "Out of breath" }
}

test "in the daydream, the keys alone can move a thorn through a wall, and one Undo takes it back" {
  tab = open_game()
  choose_level(tab, daydream)
  tab.key_down("shift")
  tab.key_down("right")
  for _ in 0..4 {
    wait(200ms)
    tab.key_repeat("right")
  }

  tab.key_up("right")
  tab.key_up("shift")
  wait_for_rest(tab)
  expect room_size(tab) == "12 puffs"
  tab.press("z")
  expect room_size(tab) == "7 puffs" and tab.is_disabled("Undo")
}

test "every thorn that a pointer can drag can be moved by the keys, in every direction" {
  set_time_limit(120s)
  tab = open_game()
  choose_level(tab, daydream)
  for thorn in daydream.thorns {
    tab.press("n")
    for (key, x, y) in [
      ("up", 0.0, -12.0), ("right", 12.0, -12.0), ("down", 12.0, 0.0), ("left", 0.0, 0.0),
    ] {
      expect not next_picture(tab, daydream).has_thorn_at(thorn + point(x, y))
      tab.press("shift+{key}")
      expect next_picture(tab, daydream).has_thorn_at(thorn + point(x, y))
    }
  }
}

test "the keys don't move a puzzle's thorn" {
  tab = open_game()
  for key in ["n", "shift+right"] { tab.press(key) }
  expect tab.is_disabled("Undo") and tab.is_disabled("Start over")
}

test "the help explains looking ahead, dead ends and hints, and lists L" {
  tab = open_game()
  tab.click("How to play")
  for topic in ["Look ahead foretells", "At a dead end", "Hint gives"] {
    expect tab.has_text(css("dialog"), topic)
  }

  expect tab.has_text(css("dl.shortcuts"), "Look ahead")
}

test "the help explains the deep breath, and lists D only in a puzzle" {
  (level, has_key) = each((cupboard, true), (daydream, false))
  tab = open_game()
  choose_level(tab, level)
  tab.click("How to play")
  expect tab.has_text(css("dialog"), "Deep breath adds 3 puffs")
  expect tab.has_text(css("dl.shortcuts"), "Deep breath") == has_key
}

test "after a click on Undo, Space presses it again" {
  set_time_limit(120s)
  tab = open_kept(played(cupboard, List.filled(2, Move { notch: 54, puffs: 1 })))
  tab.click("Undo")
  expect breath(tab) == "11 puffs"
  tab.press("space")
  expect breath(tab) == "12 puffs"
}

test "the thorn that N chose stays chosen after Undo, and not after Start over" {
  set_time_limit(120s)
  (key, moved) = each(("z", 1), ("r", 0))
  tab = open_game()
  choose_level(tab, daydream)
  for earlier in ["n", "n", "shift+up", key, "shift+up"] { tab.press(earlier) }
  for i, thorn in daydream.thorns {
    expect next_picture(tab, daydream).has_thorn_at(thorn + point(0.0, -12.0)) == (i == moved)
  }
}
