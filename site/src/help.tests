import test_tabs { css }
import ./playing { breath, choose_level, open_game, play }
import ./rules/samples { cupboard, daydream }
import ./rules/wand { Move }

with test_tabs

test "the help explains looking ahead, dead ends and hints, and lists L" {
  tab = open_game()
  tab.click("How to play")
  for topic in ["Look ahead foretells", "At a dead end", "Hint gives"] {
    expect tab.has_text(css("dialog"), topic)
  }

  expect tab.has_text(css("dl.shortcuts"), "Look ahead")
}

test "the help explains the deep breath, and lists D only in a puzzle" {
  (level, has_key) = each((cupboard, true), (daydream, false))
  tab = open_game()
  choose_level(tab, level)
  tab.click("How to play")
  expect tab.has_text(css("dialog"), "Deep breath adds 3 puffs")
  expect tab.has_text(css("dl.shortcuts"), "Deep breath") == has_key
}

test "the keys don't play while the help is open" {
  tab = open_game()
  play(tab, Move { notch: 18, puffs: 1 })
  tab.click("How to play")
  expect tab.is_visible("Move the wand clockwise")
  tab.press("r")
  tab.press("escape")
  expect not tab.is_visible("Move the wand clockwise") and breath(tab) == "11 puffs"
}
