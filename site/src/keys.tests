import test_tabs { css }
import ./pixels { next_picture, straw_red }
import ./playing { aim_at, breath, ending, open_game, play, text_of, wait_for_rest }
import ./rules/samples { cupboard }
import ./rules/wand { Move }

with test_tabs

test "the keys that README.md gives win the Cupboard" {
  tab = open_game()
  for key in ["4"] + List.filled(6, "right") + ["space"] { tab.press(key) }
  wait_for_rest(tab)
  expect ending(tab) == "She’s moved in!"
}

// The wand begins at two o'clock, which is six notches before three o'clock.
test "a level can be won with the keys alone" {
  tab = open_game()
  for key in ["right", "right", "right", "right", "right", "right", "right", "left"] {
    tab.press(key)
  }

  expect next_picture(tab, cupboard).color_at(point(290.0, 0.0)) == straw_red
  for key in ["6", "up", "down", "down", "9", "space"] { tab.press(key) }
  wait_for_rest(tab)
  expect ending(tab) == "She’s moved in!"
  tab.press("space")
  expect text_of(tab, "h2") == "The Pantry"
}

test "Space blows once however long it's held, and Z and R take bubbles back" {
  tab = open_game()
  tab.key_down("space")
  for _ in 0..3 { tab.key_repeat("space") }
  tab.key_up("space")
  wait_for_rest(tab)
  expect breath(tab) == "9 puffs"
  tab.press("space")
  tab.press("z")
  expect breath(tab) == "9 puffs"
  tab.press("r")
  expect breath(tab) == "12 puffs"
}

test "Space that's still held when the game is won doesn't skip to the next room" {
  tab = open_game()
  tab.click("4 puffs")
  tab.click(css("h1"))
  aim_at(tab, 18)
  tab.key_down("space")
  wait_for_rest(tab)
  tab.key_repeat("space")
  tab.key_up("space")
  expect text_of(tab, "h2, h3") == "The Cupboard|She’s moved in!"
}

test "no key that's held down as a game ends presses the ending's button" {
  set_time_limit(120s)
  key = each("space", "enter")
  tab = open_game()
  is_won = each(true, false)
  if not is_won { play(tab, Move { notch: 18, puffs: 6 }) }
  aim_at(tab, 18)
  tab.press(if is_won { "4" } else { "6" })
  tab.press("space")
  tab.key_down(key)
  wait_for_rest(tab)
  tab.key_repeat(key)
  tab.key_up(key)
  expect ending(tab) == if is_won { "She’s moved in!" } else { "Out of breath" }
}
