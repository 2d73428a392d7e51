import test_tabs
import ./playing { breath, expect_stillness, figures, open_game, open_still_game, play, room_size }
import ./rules/wand { Move }

with test_tabs

test "Undo takes back one bubble at a time, even one that's waiting or in flight" {
  tab = open_game()
  expect tab.is_disabled("Undo")
  play(tab, Move { notch: 18, puffs: 2 })
  tab.double_click("Blow")
  tab.click("Undo")
  expect breath(tab) == "8 puffs"
  tab.click("Undo")
  expect_stillness(tab)
  expect figures(tab) == ("8 of 10 puffs", "10 puffs")
  tab.click("Undo")
  expect room_size(tab) == "6 of 10 puffs" and tab.is_disabled("Undo")
}

test "Start over by R can be undone, and so can the moves before it" {
  tab = open_game()
  play(tab, Move { notch: 18, puffs: 2 })
  for key in ["r", "r", "z"] { tab.press(key) }
  expect room_size(tab) == "8 of 10 puffs"
  tab.press("z")
  expect room_size(tab) == "6 of 10 puffs" and tab.is_disabled("Undo")
}

test "Undo keeps the latest 200 steps, and no more" {
  set_time_limit(3m)
  tab = open_still_game()
  tab.set_frame_rate(1)
  for _ in 0..101 {
    for key in ["d", "r"] { tab.press(key) }
  }

  for _ in 0..199 { tab.press("z") }
  expect breath(tab) == "15 puffs" and tab.is_enabled("Undo")
  tab.press("z")
  expect breath(tab) == "12 puffs" and tab.is_disabled("Undo")
}
